// Rounds the parts of a whole so that they still add up. The ledger does that to whole grams, and a
// statement to whole kilograms.

must only panic explicitly

// What a part loses by being rounded down.
pub type Fraction = Int where it >= 0

// Once each part has been rounded down, `spare` units are left to hand out. Returns 1 for each part
// that gets one, and 0 for the rest. The fractions are counted so that `unit` of them make one.
pub fn hand_out(spare: Int, fractions: [Fraction], unit: Int) -> List<Int> {
  proved require unit > 0 and every fraction in fractions { fraction < unit }
  proved require -unit < spare * unit - fractions.sum(it => Int(it)) < unit
  claim result.size == fractions.size and result.sum() == spare

  // A part that was already whole gets none.
  claim every i in 0..fractions.size { result[i] == 0 or (result[i] == 1 and fractions[i] > 0) }

  // They go to the largest fractions, and a tie goes to the earlier part.
  claim every up in 0..fractions.size {
    every down in 0..fractions.size {
      if result[up] > result[down] {
        fractions[up] > fractions[down] or (fractions[up] == fractions[down] and up < down)
      }
    }
  }

  // No fraction makes a unit, so there are enough parts for each spare one to go to its own.
  proof sum_bounds(fractions, fraction => Int(fraction), 0, unit)
  prove 0 <= spare <= fractions.size

  // No two ranks are equal, so just `spare` of them come before the first that misses out.
  ranks = List.filled_by(fractions.size, at => (-Int(fractions[at]), at))
  ranked = ranks.sorted()
  prove ranks.sum(rank => -rank.0) == fractions.sum(it => Int(it))
  prove ranked.sum(rank => -rank.0) == fractions.sum(it => Int(it))
  prove ranks.all_distinct(rank => rank)
  prove ranked.all_distinct(rank => rank)
  cutoff = ranked.get(spare) else (1, 0)  // If none misses out, this is after them all.
  prove every k in 0..ranked.size { (ranked[k] < cutoff) == (k < spare) }
  proof sum_bounds(ranked[..spare], rank => Int(rank < cutoff), 1, 1)
  proof sum_bounds(ranked[spare..], rank => Int(rank < cutoff), 0, 0)
  prove ranked.sum(rank => Int(rank < cutoff)) == spare

  // If the last to get one had no fraction, those before it would make too few units.
  prove every k in 0..spare { ranked[k].0 < 0 } by {
    sum_bounds(ranked[..k], rank => -rank.0, 0, unit)
    sum_bounds(ranked[k..], rank => -rank.0, 0, -ranked[k].0)
  }

  ranks.map(rank => Int(rank < cutoff))
}

expect hand_out(2, [200, 900, 0, 900], 1000) == [0, 1, 0, 1]
expect hand_out(1, [400, 400, 400], 1000) == [1, 0, 0]
expect hand_out(0, [], 1000) == []
