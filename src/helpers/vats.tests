// A plain model of the ledger, which hands out the spare grams one at a time. It shares no code
// with what it checks, so that one slip can't change both.
import random
import ../state { Source }

// The cocoa from one lot by one route. The lots are numbered in the order that they're recorded.
pub data ModelPortion { lot: Int, route: List<Int>, grams: Int }

// A lot or a blend, with the portions that are left in it.
pub data Vat { source: Source, portions: List<ModelPortion> }

pub fn Vat.left(self) -> Int { @portions.sum(portion => portion.grams) }

// Takes cocoa out, and returns it as the next blend holds it.
pub fn Vat.take_out(edit self, wanted: Int) -> List<ModelPortion> {
  whole = @left()
  var taken =
    @portions.map(portion => ModelPortion { ..portion, grams: wanted * portion.grams / whole })
  var fractions = @portions.map(portion => wanted * portion.grams % whole)
  while taken.sum(portion => portion.grams) < wanted {
    var best = 0
    for at, fraction in fractions {
      if fraction > fractions[best]
          or (fraction == fractions[best] and wins_tie(taken[at], taken[best])) {
        best = at
      }
    }

    taken[best].grams += 1
    fractions[best] = 0
  }

  for at in 0..taken.size {
    @portions[at].grams -= taken[at].grams
    if @source is :blend(number) { taken[at].route.insert(0, number) }
  }

  taken.filter(portion => portion.grams > 0)
}

fn wins_tie(portion: ModelPortion, other: ModelPortion) -> Bool {
  if portion.route.size != other.route.size { return portion.route.size < other.route.size }
  if portion.lot != other.lot { return portion.lot < other.lot }
  for at, number in portion.route {
    if number != other.route[at] { return number < other.route[at] }
  }

  false
}

// The lots' vats have to come first.
pub fn put_back(edit vats: List<Vat>, mixture: [ModelPortion]) {
  for returned in mixture {
    nearest = returned.route.first() else {
      vats[returned.lot].portions[0].grams += returned.grams
      continue
    }

    at = vats.find_where(vat => vat.source == :blend(nearest)) else panic("it's an earlier blend")
    for edit portion in vats[at].portions {
      if portion.lot == returned.lot and portion.route == returned.route[1..] {
        portion.grams += returned.grams
      }
    }
  }
}

// How many sevenths to take of what's left in a vat. Eight is too many.
pub type Sevenths = Int where 1 <= it <= 8

pub data Scoop { vat: u8, sevenths: Sevenths }

pub fn roll(edit dice: random.Rng) -> Scoop {
  Scoop { vat: u8(dice.below(256)), sevenths: dice.below(6) + 1 }
}
