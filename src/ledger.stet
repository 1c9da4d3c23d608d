// Moves cocoa into a blend, and back out if that's deleted.
//
// Which lots a blend holds is settled to the gram when it's recorded. If it were worked out for
// each view, two batches could both round the same lot up, and together show more than it weighs.
import calls
import server/saved_state { Tx }
import ../share/weights { Grams, Part }
import ./shares
import ./state { Ingredient, Portion, Route, State }

// Adds an ingredient to the blend `number`. The caller checks that there's enough of it.
pub fn pour(edit db: State, edit tx: Tx, number: Int, ingredient: Ingredient) {
  grams = ingredient.grams
  match ingredient.source {
    :lot(lot_id) =>
      add_portion(edit db, tx.new_id(), Portion { blend: number, lot_id, grams, left: grams })
    :blend(source) => {
      for portion in draw(db, source, grams, number) { add_portion(edit db, tx.new_id(), portion) }
    }
  }
}

// Returns the portions that the blend `number` gets by taking `wanted` grams of the blend `source`.
fn draw(db: State, source: Int, wanted: Grams, number: Int) -> List<Portion> {
  claim if succeeds { result.sum(portion => Int(portion.grams)) == wanted }
  claim if succeeds {
    every portion in result { portion.blend == number }
  }

  // This order settles ties. No two portions of a blend have the same lot and route, so it doesn't
  // depend on how any recipe was listed. Lot ids sort in the order that the lots were recorded.
  var held = db.portions.all_with_key(it => it.blend, source).to_list()
  held.sort_by(((_, portion)) => (portion.route.size, portion.lot_id[..], portion.route[..]))

  stocks: List<Part> = held.map(row => row.1.left)
  var drawn = List<Portion>()
  for at, grams in shares.split(wanted, stocks, stocks.sum(stock => Int(stock))) {
    if grams == 0 { continue }
    (parent_id, parent) = held[at]
    route = Route.of([source] + parent.route)
      else fail calls.invalid("Some of that cocoa has been through too many blends to trace.")
    drawn.push(Portion {
      blend: number,
      lot_id: parent.lot_id,
      parent_id,
      route,
      grams,
      left: grams,
    })
  }

  drawn
}

fn add_portion(edit db: State, id: Str, portion: Portion) {
  require portion.left == portion.grams

  take_from_source(edit db, portion, portion.grams)
  db.portions.insert(id, portion)
}

// Puts all of a blend's cocoa back where it came from. None of it may be in another blend.
pub fn empty(edit db: State, number: Int) {
  for id in db.portions.all_with_key(it => it.blend, number).keys() {
    portion = db.portions.get(id) else panic("the index has just given its id")
    if portion.left != portion.grams { panic("part of it is in another blend") }
    db.portions.remove(id)
    take_from_source(edit db, portion, -portion.grams)
  }
}

// Takes from the lot or the earlier portion that this one came from. Negative grams go back to it.
fn take_from_source(edit db: State, portion: Portion, grams: Int) {
  is_found = match portion.parent_id {
    none => db.lots.update(portion.lot_id, lot => { lot.used += grams })
    some(parent_id) => db.portions.update(parent_id, parent => {
      if parent.lot_id != portion.lot_id { panic("cocoa never changes its lot") }
      parent.left -= grams
    })
  }

  if not is_found { panic("every portion comes from somewhere") }
}
