// Where the cocoa in a batch or a statement came from, as one person may see it. The server sends
// that as strands, in a batch's Trace or in a Statement, and the page works out every figure and
// drawing from those.
import time
import ./codes { blend_code }
import ./countries { Country }
import ./names { with_place }
import ./products { Product }

// All that a buyer is told about a blend. None of it is text that someone typed.
pub data BlendTag { key number: Int, product: Product, made_on: time.Date }

pub fn BlendTag.title(self) -> Text { "{@product.label} {blend_code(@number)}" }

// All that a buyer is told about a delivery of their own.
pub data DeliveryNote { key number: Int, blend: Int, delivered_on: time.Date, grams: Int }

pub data NamedFarm { key id: Text, name: Text, region: Text, story: Text }

pub fn NamedFarm.full_name(self) -> Text { with_place(@name, @region) }

pub data NamedLot { farm_id: Text, label: Text }

// With no `lot`, this is the pool of that country's unnamed farms.
pub data Origin { country: Country, lot: NamedLot? = none }

// The cocoa from one origin, which stands for one or more of the saved portions or parcels. In a
// batch, it came through the blends in `route`, nearest first. A statement's have no route.
pub data Strand { origin: Origin, route: List<Int>, grams: Int }

// One batch. `deliveries` has just those of the buyer who is looking, with the newest first.
pub data Trace {
  batch: BlendTag,
  grams: Int,
  strands: List<Strand>,
  blends: List<BlendTag>,
  farms: List<NamedFarm>,
  deliveries: List<DeliveryNote> = [],
} where weight_of(strands) == grams

pub fn weight_of(strands: [Strand]) -> Int { strands.sum(strand => strand.grams) }

pub spec fn country_weight(strands: [Strand], country: Country) -> Int {
  strands.sum(it => if it.origin.country == country { it.grams } else { 0 })
}

// What one named lot, or one pool, gave by all routes.
pub spec fn origin_weight(strands: [Strand], origin: Origin) -> Int {
  strands.sum(it => if it.origin == origin { it.grams } else { 0 })
}

pub spec fn route_weight(strands: [Strand], origin: Origin, route: List<Int>) -> Int {
  strands.sum(it => if it.origin == origin and it.route == route { it.grams } else { 0 })
}

// The heaviest come first, and a named lot comes before a pool.
fn Strand.rank(self) -> (Int, Bool, Int, Text, Text, List<Int>) {
  Origin { country, lot } = @origin
  (-@grams, lot is none, Int(country), lot?.label else "", lot?.farm_id else "", @route)
}

// A rank comes from the strand alone, and no two tie. So there's just one way to list some strands
// in order, and it tells a buyer nothing that they don't.
pub spec fn are_in_order(strands: [Strand]) -> Bool {
  every i in 1..strands.size { strands[i - 1].rank() < strands[i].rank() }
}

// Joins the strands that have the same origin and route. A pool then doesn't show how many lots
// are in it, or what each weighs.
pub fn fold(strands: [Strand]) -> List<Strand> {
  claim result.sum(strand => strand.grams) == strands.sum(strand => strand.grams)

  // No gram moves to another country, named lot, pool or route.
  claim every country: Country {
    country_weight(result, country) == country_weight(strands, country)
  }

  claim every origin: Origin {
    origin_weight(result, origin) == origin_weight(strands, origin)
  }

  claim every way: (Origin, List<Int>) {
    route_weight(result, way.0, way.1) == route_weight(strands, way.0, way.1)
  }

  // A pool is one strand for each route, and no empty strand is left over to count.
  claim result.all_distinct(strand => (strand.origin, strand.route))
  claim if strands.all(it => it.grams > 0) { result.all(it => it.grams > 0) }
  claim are_in_order(result)

  var weights = Map<(Origin, List<Int>), Int>()
  for at, strand in strands {
    invariant weights.values().sum() == strands[..at].sum(it => it.grams)
    invariant every country: Country {
      weights.entry_list().sum(it => if it.key.0.country == country { it.value } else { 0 })
        == country_weight(strands[..at], country)
    }

    invariant every origin: Origin {
      weights.entry_list().sum(it => if it.key.0 == origin { it.value } else { 0 })
        == origin_weight(strands[..at], origin)
    }

    invariant every way: (Origin, List<Int>) {
      weights.entry_list().sum(it => if it.key == way { it.value } else { 0 })
        == route_weight(strands[..at], way.0, way.1)
    }

    invariant if strands.all(it => it.grams > 0) {
      every _, grams in weights { grams > 0 }
    }

    weights.get_or_insert((copy strand.origin, copy strand.route), 0) += strand.grams
  }

  folded = weights.map(((origin, route), grams) => Strand { origin, route, grams })
  prove folded.sum(strand => strand.grams) == weights.values().sum()
  prove every country: Country {
    country_weight(folded, country) == country_weight(strands, country)
  }

  prove every origin: Origin {
    origin_weight(folded, origin) == origin_weight(strands, origin)
  }

  prove every way: (Origin, List<Int>) {
    route_weight(folded, way.0, way.1) == route_weight(strands, way.0, way.1)
  }

  prove folded.all_distinct(strand => (strand.origin, strand.route))
  in_order(folded)
}

fn in_order(strands: [Strand]) -> List<Strand> {
  proved require strands.all_distinct(strand => (strand.origin, strand.route))
  claim is_permutation(result, strands)
  claim are_in_order(result)

  sorted = strands.sorted_by(strand => strand.rank())
  prove every i in 1..sorted.size { sorted[i - 1].rank() <= sorted[i].rank() }
  prove sorted.all_distinct(strand => (strand.origin, strand.route))
  prove every i in 1..sorted.size { sorted[i - 1].rank() < sorted[i].rank() } by {
    no_tie(sorted[i - 1], sorted[i])
  }

  sorted
}

proof fn no_tie(first: Strand, second: Strand) {
  require first.rank() <= second.rank()
  require (first.origin, first.route) != (second.origin, second.route)
  claim first.rank() < second.rank()
}
