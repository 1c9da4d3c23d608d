// Divides a weight into whole grams, without making or losing one.
import ../share/weights { Grams, Part }

// Returns how much to take from each of `stocks`, to get `wanted` grams of their mixture. What's
// rounded off one share is carried on to the next.
pub fn split(wanted: Grams, stocks: [Part], whole: Grams) -> List<Part> {
  require whole == stocks.sum(stock => Int(stock)) and wanted <= whole
  claim result.size == stocks.size
  claim result.sum(share => Int(share)) == wanted

  // Each share is less than a gram from its exact proportion.
  claim every i in 0..stocks.size { -whole < result[i] * whole - wanted * stocks[i] < whole }

  // Rounding up never takes more than there is.
  claim every i in 0..stocks.size { result[i] <= stocks[i] }

  // No share is rounded up while one with a larger fraction, or an earlier one with the same
  // fraction, is rounded down.
  claim every up in 0..stocks.size {
    every down in 0..stocks.size {
      if result[up] * whole > wanted * stocks[up] and result[down] * whole < wanted * stocks[down] {
        lead = wanted * stocks[up] % whole - wanted * stocks[down] % whole
        lead > 0 or (lead == 0 and up < down)
      }
    }
  }

  var shares = List<Part>(), carried = 0
  for at, stock in stocks {
    invariant 0 <= carried < whole
    invariant shares.sum(share => Int(share)) * whole + carried
      == wanted * stocks[..at].sum(it => Int(it))

    due = wanted * stock + carried
    shares.push(due / whole)
    carried = due % whole
  }

  shares
}

expect split(50, [60, 40], 100) == [30, 20]
expect split(100, [100, 100, 100], 300) == [33, 33, 34]
expect split(3, [1, 0, 2], 3) == [1, 0, 2]
expect split(999_999_999, [1, 999_999_999], 1_000_000_000) == [0, 999_999_999]
