// Divides a weight into whole grams, without making or losing one.
import ../share/rounding
import ../share/weights { Grams, Part }

must only panic explicitly

// Returns how much to take from each of `stocks`, to get `wanted` grams of their mixture. Each
// part gets the whole grams of its proportion, and the spare grams go to the largest fractions. A
// tie goes to the earlier stock.
pub fn split(wanted: Grams, stocks: [Part], whole: Int) -> List<Part> {
  require wanted <= whole
  proved require whole == stocks.sum(stock => Int(stock))
  claim result.size == stocks.size
  claim result.sum(part => Int(part)) == wanted

  // Each part is less than a gram from its exact proportion.
  claim every i in 0..stocks.size { -whole < result[i] * whole - wanted * stocks[i] < whole }

  // Rounding up never takes more than there is.
  claim every i in 0..stocks.size { result[i] <= stocks[i] }

  // No part is rounded up while one with a larger fraction, or an earlier one with the same
  // fraction, is rounded down.
  claim every up in 0..stocks.size {
    every down in 0..stocks.size {
      if result[up] * whole > wanted * stocks[up] and result[down] * whole < wanted * stocks[down] {
        lead = wanted * stocks[up] % whole - wanted * stocks[down] % whole
        lead > 0 or (lead == 0 and up < down)
      }
    }
  }

  // The fractions are counted so that `whole` of them make a gram.
  var parts = List<Part>(), fractions = List<rounding.Fraction>()
  for at, stock in stocks {
    invariant parts.sum(part => Int(part)) * whole + fractions.sum(it => Int(it))
      == wanted * stocks[..at].sum(it => Int(it))
    invariant every i in 0..at { fractions[i] == wanted * stocks[i] % whole }

    parts.push(wanted * stock / whole)
    fractions.push(wanted * stock % whole)
  }

  extras = rounding.hand_out(wanted - parts.sum(part => Int(part)), fractions, whole)
  spec floors = parts
  for at, extra in extras {
    invariant parts.size == floors.size
    invariant every i in 0..parts.size {
      parts[i] == floors[i] + if i < at { extras[i] } else { 0 }
    }

    invariant parts.sum(it => Int(it)) == floors.sum(it => Int(it)) + extras[..at].sum()

    parts[at] += extra
  }

  // How far each part has ended up from its exact proportion.
  prove every i in 0..stocks.size {
    parts[i] * whole - wanted * stocks[i]
      == (if parts[i] > floors[i] { whole } else { 0 }) - fractions[i]
  }

  parts
}

expect split(50, [60, 40], 100) == [30, 20]
expect split(100, [100, 100, 100], 300) == [34, 33, 33]
expect split(3, [1, 0, 2], 3) == [1, 0, 2]
expect split(999_999_999, [1, 999_999_999], 1_000_000_000) == [1, 999_999_998]
