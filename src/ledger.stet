// Moves cocoa into a blend or a delivery, and back out if that's deleted or canceled.
//
// Which lots a blend holds is settled to the gram when it's recorded. If it were worked out for
// each view, two batches could both round the same lot up, and together show more than it weighs.
import calls
import server/saved_state { Tx }
import ../share/weights { Grams, Part }
import ./proportions
import ./state { Ingredient, Parcel, Portion, Route, Source, State }

// So it has to be proved that no write here breaks the `where` of a Lot or a Portion.
must only panic explicitly

// ## Blends

// Whether `grams` have gone from `source` to the blend `number`, and no other stock has changed.
pub spec fn has_moved(was: State, now: State, source: Source, number: Int, grams: Int) -> Bool {
  stocks_agree = every other: Source {
    gained = if other == :blend(number) { grams } else { 0 }
    lost = if other == source { grams } else { 0 }
    now.left_in(other) == was.left_in(other) + gained - lost
  }

  stocks_agree and has_grown(was, now, number, grams) and only_adds_to(was, now, number)
}

// Whether each portion is as it was, but for what's left of it, or is new in the blend `number`.
pub spec fn only_adds_to(was: State, now: State, number: Int) -> Bool {
  every id: Text {
    match (was.portions.row(id), now.portions.row(id)) {
      (some(saved), some(edited)) =>
        identical(Portion { ..saved, left: 0 }, Portion { ..edited, left: 0 })
      (none, some(added)) => added.blend == number
      (saved, none) => saved is none
    }
  }
}

// Whether the portions of the blend `number` alone weigh `grams` more, which their sources have
// lost.
pub spec fn has_grown(was: State, now: State, number: Int, grams: Int) -> Bool {
  (now.accounts_for_losses() or not was.accounts_for_losses()) and every other: Int {
    now.poured_into(other) == was.poured_into(other) + if other == number { grams } else { 0 }
  }
}

// Whether a new portion is really cocoa from `source`, and there's that much of it left.
spec fn can_supply(db: State, source: Source, portion: Portion) -> Bool {
  id = portion.parent_id
    else return source == :lot(portion.lot_id)
      and portion.route.is_empty()
      and portion.grams <= db.left_in(source)

  db.portions.row(id) is some(parent)
    and source == :blend(parent.blend)
    and portion.lot_id == parent.lot_id
    and portion.route == [parent.blend] + parent.route
    and portion.grams <= parent.left
}

spec fn source_of(portion: Portion) -> Source {
  if portion.route.first() is some(number) { :blend(number) } else { :lot(portion.lot_id) }
}

const too_little = "There isn't that much of it left."

// Adds an ingredient to the blend `number`. It refuses too much, whatever its caller has checked.
pub fn pour(edit db: State, edit tx: Tx, number: Int, ingredient: Ingredient) {
  claim if ingredient.grams > (old db).left_in(ingredient.source) {
    fails and identical(db, old db)
  }

  claim if succeeds {
    has_moved(old db, db, ingredient.source, number, ingredient.grams)
  }

  grams = ingredient.grams
  match ingredient.source {
    :lot(lot_id) => {
      if grams > (db.lots.get(lot_id)?.left() else 0) { fail calls.invalid(too_little) }
      add_portion(edit db, tx.new_id(), Portion { blend: number, lot_id, grams, left: grams })
    }
    :blend(source) => {
      drawn = draw(db, source, grams, number)
      for at, portion in drawn {
        invariant every i in at..drawn.size { can_supply(db, :blend(source), drawn[i]) }
        invariant has_moved(old db, db, :blend(source), number, weight_of(drawn[..at]))

        add_portion(edit db, tx.new_id(), portion)
      }
    }
  }
}

spec fn weight_of(portions: [Portion]) -> Int { portions.sum(portion => Int(portion.grams)) }

// Returns the portions that the blend `number` gets by taking `wanted` grams of the blend `source`.
fn draw(db: State, source: Int, wanted: Grams, number: Int) -> List<Portion> {
  claim if succeeds {
    weight_of(result) == wanted and wanted <= db.left_in(:blend(source))
  }

  claim if succeeds { result.all_distinct(portion => portion.parent_id) }
  claim if succeeds {
    every it in result {
      it.blend == number and it.left == it.grams and can_supply(db, :blend(source), it)
    }
  }

  cuts = cuts_for(db, source, wanted)
  var drawn = List<Portion>()
  for Cut { portion_id, portion, grams } in cuts {
    route = Route.of([source] + portion.route)
      else fail calls.invalid("Some of that cocoa has been through too many blends to trace.")
    drawn.push(Portion {
      blend: number,
      lot_id: portion.lot_id,
      parent_id: portion_id,
      route,
      grams,
      left: grams,
      delivered: 0,
    })
  }

  drawn
}

// So many grams to take from one portion.
data Cut { portion_id: Text, portion: Portion, grams: Grams }

// Returns where `wanted` grams of the blend `source` come from, for a later blend or a delivery.
fn cuts_for(db: State, source: Int, wanted: Grams) -> List<Cut> {
  claim succeeds == (wanted <= db.left_in(:blend(source)))
  claim if succeeds { result.sum(cut => Int(cut.grams)) == wanted }
  claim if succeeds { result.all_distinct(cut => cut.portion_id) }
  claim if succeeds {
    every cut in result {
      identical(db.portions.row(cut.portion_id), some(cut.portion))
        and cut.portion.blend == source
        and cut.grams <= cut.portion.left
    }
  }

  // This order settles ties. No two portions of a blend have the same lot and route, so it doesn't
  // depend on how any recipe was listed. Lot ids sort in the order that the lots were recorded.
  var held = db.portions_of(source)
  held.sort_by(((_, portion)) => (portion.route.size, portion.lot_id[..], portion.route[..]))

  stocks: List<Part> = held.map(row => row.1.left)
  whole = stocks.sum(stock => Int(stock))
  if wanted > whole { fail calls.invalid(too_little) }

  var cuts = List<Cut>()
  for at, grams in proportions.split(wanted, stocks, whole) {
    // No portion is drawn on twice.
    invariant every cut in cuts {
      every i in at..held.size { cut.portion_id != held[i].0 }
    }

    if grams == 0 { continue }
    (portion_id, portion) = held[at]
    cuts.push(Cut { portion_id, portion, grams })
  }

  cuts
}

fn add_portion(edit db: State, id: Str, portion: Portion) {
  require portion.left == portion.grams
  proved require can_supply(db, source_of(portion), portion)
  claim has_moved(old db, db, source_of(portion), portion.blend, portion.grams)

  _ = match portion.parent_id {
    none => db.lots.update(portion.lot_id, lot => { lot.used += portion.grams })
    some(parent_id) => db.portions.update(parent_id, parent => { parent.left -= portion.grams })
  }

  db.portions.insert(id, portion)
}

// Puts all of a blend's cocoa back where it came from. None of it may have gone further.
pub fn empty(edit db: State, number: Int) {
  claim has_grown(old db, db, number, -(old db).poured_into(number))

  held = db.portions_of(number)
  for at, (id, _) in held {
    invariant every i in at..held.size {
      db.portions.row(held[i].0) is some(it) and it.blend == number and it.grams == held[i].1.grams
    }

    invariant has_grown(old db, db, number, -held[..at].sum(row => Int(row.1.grams)))

    remove_portion(edit db, id)
  }
}

fn remove_portion(edit db: State, id: Str) {
  claim (old db).portions.row(id) is some(it) and has_grown(old db, db, it.blend, -it.grams)

  portion = db.portions.get(id) else panic("the index has just given its id")
  if portion.left != portion.grams { panic("part of it is in another blend or a delivery") }
  db.portions.remove(id)
  is_found = match portion.parent_id {
    none => db.lots.update(portion.lot_id, lot => {
      if lot.used < portion.grams { panic("a lot gets back only what it gave") }
      lot.used -= portion.grams
    })
    some(parent_id) => db.portions.update(parent_id, parent => {
      if parent.lot_id != portion.lot_id { panic("cocoa never changes its lot") }
      given = parent.grams - parent.left - parent.delivered
      if given < portion.grams { panic("a blend gets back only what it gave") }
      parent.left += portion.grams
    })
  }

  if not is_found { panic("every portion comes from somewhere") }
}

// ## Deliveries

// Whether the parcels of the delivery `number` alone weigh `grams` more, and the books have
// followed.
pub spec fn has_packed(was: State, now: State, number: Int, grams: Int) -> Bool {
  (now.accounts_for_losses() or not was.accounts_for_losses()) and every other: Int {
    now.packed_into(other) == was.packed_into(other) + (if other == number { grams } else { 0 })
      and now.poured_into(other) == was.poured_into(other)
  }
}

// Whether the blend `number` has `grams` less left, and no other stock has changed.
pub spec fn has_lost(was: State, now: State, number: Int, grams: Int) -> Bool {
  every source: Source {
    now.left_in(source) == was.left_in(source) - if source == :blend(number) { grams } else { 0 }
  }
}

// Fills the delivery `number` from the blend `source`. It refuses too much, as `pour` does.
pub fn pack(edit db: State, edit tx: Tx, number: Int, source: Int, wanted: Grams) {
  claim succeeds == (wanted <= (old db).left_in(:blend(source)))
  claim if succeeds {
    has_packed(old db, db, number, wanted) and has_lost(old db, db, source, wanted)
  }

  cuts = cuts_for(db, source, wanted)
  for at, Cut { portion_id, portion, grams } in cuts {
    invariant every i in at..cuts.size {
      identical(db.portions.row(cuts[i].portion_id), some(cuts[i].portion))
    }

    invariant has_packed(old db, db, number, cuts[..at].sum(cut => Int(cut.grams)))
    invariant has_lost(old db, db, source, cuts[..at].sum(cut => Int(cut.grams)))

    parcel = Parcel { delivery: number, portion_id, lot_id: portion.lot_id, grams }
    add_parcel(edit db, tx.new_id(), parcel)
  }
}

fn add_parcel(edit db: State, id: Str, parcel: Parcel) {
  proved require db.portions.row(parcel.portion_id) is some(it)
    and it.lot_id == parcel.lot_id
    and parcel.grams <= it.left
  claim has_packed(old db, db, parcel.delivery, parcel.grams)
  claim (old db).portions.row(parcel.portion_id) is some(it)
    and has_lost(old db, db, it.blend, parcel.grams)

  _ = db.portions.update(parcel.portion_id, portion => {
    portion.left -= parcel.grams
    portion.delivered += parcel.grams
  })

  db.parcels.insert(id, parcel)
}

// Whether each portion has got back just what `parcels` took from it, and is otherwise as it was.
pub spec fn has_returned(was: State, now: State, parcels: [(Text, Parcel)]) -> Bool {
  every id: Text {
    grams = parcels.sum(((_, it)) => if it.portion_id == id { Int(it.grams) } else { 0 })
    match (was.portions.row(id), now.portions.row(id)) {
      (some(saved), some(edited)) => edited.left == saved.left + grams
        and edited.delivered == saved.delivered - grams
        and edited.grams == saved.grams
      (saved, edited) => saved is none and edited is none
    }
  }
}

// Puts a delivery's cocoa back in the portions that it came from.
pub fn unpack(edit db: State, number: Int) {
  claim has_packed(old db, db, number, -(old db).packed_into(number))
  claim has_returned(old db, db, (old db).parcels_of(number))

  held = db.parcels_of(number)
  for at, (id, _) in held {
    invariant every i in at..held.size { identical(db.parcels.row(held[i].0), some(held[i].1)) }
    invariant has_packed(old db, db, number, -held[..at].sum(row => Int(row.1.grams)))
    invariant has_returned(old db, db, held[..at])

    remove_parcel(edit db, id)
  }
}

fn remove_parcel(edit db: State, id: Str) {
  claim (old db).parcels.row(id) is some(it) and has_packed(old db, db, it.delivery, -it.grams)

  parcel = db.parcels.get(id) else panic("the index has just given its id")
  db.parcels.remove(id)
  is_found = db.portions.update(parcel.portion_id, portion => {
    if portion.lot_id != parcel.lot_id { panic("cocoa never changes its lot") }
    if portion.delivered < parcel.grams { panic("a blend gets back only what it gave") }
    portion.delivered -= parcel.grams
    portion.left += parcel.grams
  })

  if not is_found { panic("a blend that has been delivered isn't deleted") }
}
