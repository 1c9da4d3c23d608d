// The staff's record of the blends that are made from lots, and from earlier blends.
import calls { Edit }
import fields
import time
import server/backend { Staff, Tx }
import ../share/codes { blend_code }
import ../share/products { Product }
import ../share/weights { Grams, in_grams }
import ./access
import ./buyers
import ./dates
import ./ledger
import ./lots
import ./state { Blend, Name, State }

pub type Source = state.Source
pub type Ingredient = state.Ingredient
pub type Recipe = state.Recipe

// What can still be corrected once a blend is recorded.
pub data BlendDetails { name: Name, product: Product }

pub data ListedBlend {
  key number: Int,
  code: Text,
  details: BlendDetails,
  made_on: time.Date,
  grams: Int,
  left: Int,
  released_to: Text,
}

pub BlendDetails is fields.Fields
pub ListedBlend is fields.Fields

// A lot or a blend, as something to make a blend from. Only a lot has a `farm_id`.
pub data Stock {
  source: Source,
  code: Text,
  name: Text,
  farm_id: Text?,
  since: time.Date,
  left: Int,
}

// Blending the same cocoa again and again can double its routes each time, so they're limited.
const max_routes = 2_000

fn listed(db: State, staff: Staff, number: Int) -> ListedBlend {
  Blend { name, product, made_on, grams, .. } = access.blend(db, staff, number)
  ListedBlend {
    number,
    code: blend_code(number),
    details: BlendDetails { name, product },
    made_on,
    grams,
    left: db.left_of_blend(number),
    released_to: buyers.names_of(db, staff, db.recipients_of(number)),
  }
}

pub fn stock_of(db: State, staff: Staff, source: Source) -> Stock {
  match source {
    :lot(id) => {
      lot = lots.listed(db, staff, id)
      Stock {
        source,
        code: lot.details.label,
        name: lot.farm_name,
        farm_id: lot.details.farm_id,
        since: lot.details.received_on,
        left: lot.left,
      }
    }
    :blend(number) => {
      blend = listed(db, staff, number)
      Stock {
        source,
        code: blend.code,
        name: blend.details.name,
        farm_id: none,
        since: blend.made_on,
        left: blend.left,
      }
    }
  }
}

// Gives the newest first.
export query list(staff: Staff, db: State) -> List<ListedBlend> {
  db.blends.all().reversed().keys().map(number => listed(db, staff, number))
}

// Gives the oldest lots first. Those that are used up come too, since an open form may list one.
export query stocks(staff: Staff, db: State) -> List<Stock> {
  sources = db.lots.all().keys().map(id => Source.lot(id))
    + db.blends.all().keys().map(number => Source.blend(number))
  sources.map(source => stock_of(db, staff, source))
}

// So many grams that came from, or went to, `other`.
pub data Transfer { other: Stock, grams: Int }

pub data BlendRecord { blend: ListedBlend, made_from: List<Transfer>, used_in: List<Transfer> }

export query one(staff: Staff, db: State, number: Int) -> BlendRecord {
  recipe = access.blend(db, staff, number).recipe
  BlendRecord {
    blend: listed(db, staff, number),
    made_from: recipe.map(it => Transfer {
      other: stock_of(db, staff, it.source),
      grams: it.grams,
    }),
    used_in: uses_of(db, staff, number),
  }
}

fn uses_of(db: State, staff: Staff, number: Int) -> List<Transfer> {
  var found = List<Transfer>()
  for later in db.blends.all().after(number).keys() {
    for ingredient in access.blend(db, staff, later).recipe {
      if ingredient.source != :blend(number) { continue }
      found.push(Transfer { other: stock_of(db, staff, :blend(later)), grams: ingredient.grams })
    }
  }

  found
}

pub data NewBlend { details: BlendDetails, made_on: time.Date, recipe: Recipe }

// Returns the new blend's number.
export mutation add(staff: Staff, edit db: State, edit tx: Tx, blend: NewBlend) -> Int {
  claim if succeeds {
    has_taken(old db, db, blend.recipe, result) and ledger.only_adds_to(old db, db, result)
  }

  claim if succeeds and (old db).is_balanced() { db.is_balanced() }

  NewBlend { details, made_on, recipe } = blend
  dates.check_new(made_on, tx.now)
  check_recipe(db, staff, recipe, made_on)
  grams = Grams.of(recipe.sum(ingredient => Int(ingredient.grams)))
    else fail calls.invalid("A blend can weigh at most a billion grams.")

  db.last_blend_number += 1
  number = db.last_blend_number
  db.blends.insert(number, Blend {
    name: details.name,
    product: details.product,
    made_on,
    recipe,
    grams,
  })

  for at, ingredient in recipe {
    invariant has_taken(old db, db, recipe[..at], number)
    invariant ledger.only_adds_to(old db, db, number)
    invariant ledger.has_grown(old db, db, number, recipe[..at].sum(it => Int(it.grams)))

    ledger.pour(edit db, edit tx, number, ingredient)
    if db.portions.count_by(it => it.blend, number) > max_routes {
      fail calls.invalid("This blend's cocoa would have come by too many routes to trace.")
    }
  }

  number
}

// Whether every lot, and every blend but `number`, had what the recipe asks of it, and has lost
// just that.
spec fn has_taken(was: State, now: State, recipe: [Ingredient], number: Int) -> Bool {
  every source: Source {
    asked = recipe.sum(it => if it.source == source { Int(it.grams) } else { 0 })
    source == :blend(number)
      or (now.left_in(source) == was.left_in(source) - asked
        and (asked == 0 or asked <= was.left_in(source)))
  }
}

fn check_recipe(db: State, staff: Staff, recipe: [Ingredient], made_on: time.Date) {
  for ingredient in recipe {
    stock = stock_of(db, staff, ingredient.source)
    if recipe.count(other => other.source == ingredient.source) > 1 {
      fail calls.invalid("{stock.code} is listed twice.")
    }

    if ingredient.grams > stock.left {
      fail calls.invalid("Only {in_grams(stock.left)} of {stock.code} is left.")
    }

    if made_on < stock.since {
      fail calls.invalid(
        "This blend can't be older than {stock.code}, which is from {stock.since}."
      )
    }
  }
}

export mutation update(
  staff: Staff,
  edit db: State,
  number: Int,
  change: Edit<BlendDetails>,
) -> BlendDetails {
  saved = access.blend(db, staff, number)
  details = change.over(BlendDetails { name: saved.name, product: saved.product })
  db.blends.put(number, Blend { ..saved, name: details.name, product: details.product })
  details
}

// A recipe never changes and a number is never reused, so the number says just what will go.
export mutation delete(staff: Staff, edit db: State, number: Int) {
  claim if (old db).is_balanced() { db.is_balanced() }

  if db.deliveries.count_by(it => it.blend, number) > 0 {
    fail calls.invalid("Some of this blend has been delivered, so it can't be deleted.")
  }

  if db.left_of_blend(number) < access.blend(db, staff, number).grams {
    fail calls.invalid("This blend is in a later one, so it can't be deleted.")
  }

  if db.releases.count_under(number) > 0 {
    fail calls.invalid("This blend is released to a buyer. Take it back before you delete it.")
  }

  ledger.empty(edit db, number)
  db.blends.remove(number)
}
