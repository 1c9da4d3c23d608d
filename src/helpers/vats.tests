// A plain model of the ledger, which hands out the spare grams one at a time. It shares no code
// with what it checks, so that one slip can't change both.
import random
import ../state { Source }

// The cocoa from one lot by one route. The lots are numbered in the order that they're recorded.
pub data Share { lot: Int, route: List<Int>, grams: Int }

// A lot or a blend, with the shares that are left in it.
pub data Vat { source: Source, shares: List<Share> }

pub fn Vat.left(self) -> Int { @shares.sum(share => share.grams) }

// Takes cocoa out, and returns it as the next blend holds it.
pub fn Vat.take_out(edit self, wanted: Int) -> List<Share> {
  whole = @left()
  var taken = @shares.map(share => Share { ..share, grams: wanted * share.grams / whole })
  var fractions = @shares.map(share => wanted * share.grams % whole)
  while taken.sum(share => share.grams) < wanted {
    var best = 0
    for at, fraction in fractions {
      if fraction > fractions[best]
          or (fraction == fractions[best] and wins_tie(taken[at], taken[best])) {
        best = at
      }
    }

    taken[best].grams += 1
    fractions[best] = 0
  }

  for at in 0..taken.size {
    @shares[at].grams -= taken[at].grams
    if @source is :blend(number) { taken[at].route.insert(0, number) }
  }

  taken.filter(share => share.grams > 0)
}

fn wins_tie(share: Share, other: Share) -> Bool {
  if share.route.size != other.route.size { return share.route.size < other.route.size }
  if share.lot != other.lot { return share.lot < other.lot }
  for at, number in share.route {
    if number != other.route[at] { return number < other.route[at] }
  }

  false
}

// The lots' vats have to come first.
pub fn put_back(edit vats: List<Vat>, mixture: [Share]) {
  for returned in mixture {
    nearest = returned.route.first() else {
      vats[returned.lot].shares[0].grams += returned.grams
      continue
    }

    at = vats.find_where(vat => vat.source == :blend(nearest)) else panic("it's an earlier blend")
    for edit share in vats[at].shares {
      if share.lot == returned.lot and share.route == returned.route[1..] {
        share.grams += returned.grams
      }
    }
  }
}

// How many sevenths to take of what's left in a vat. Eight is too many.
pub type Sevenths = Int where 1 <= it <= 8

pub data Scoop { vat: u8, sevenths: Sevenths }

pub fn roll(edit dice: random.Rng) -> Scoop {
  Scoop { vat: u8(dice.below(256)), sevenths: dice.below(6) + 1 }
}
