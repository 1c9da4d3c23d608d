// What the forms list for the words that were typed. Enter takes the first in a list, so whatever
// was named in full comes before what merely contains the words.
import text_search
import ../../share/names { name_key }
import ../../src/blends { Source, Stock }
import ../../src/farms { ListedFarm }
import ./full_names { farm_name }

// A farm's whole name may be typed with its region, or without.
fn farms_called(farms: [ListedFarm], key: Str) -> List<ListedFarm> {
  farms.filter(
    farm => name_key(farm.details.name) == key or name_key(farm_name(farm.details)) == key
  )
}

pub fn farms_for(farms: [ListedFarm], typed: Str) -> List<ListedFarm> {
  called = farms_called(farms, name_key(typed))
  called + farms.filter(
    farm => text_search.contains(farm_name(farm.details), typed) and not called.has(farm)
  )
}

// Enter takes the first of the `options`, unless there's a `refusal`, which says why it doesn't.
pub data Offer { options: List<Stock>, refusal: Text? }

// `chosen` is what's in the recipe.
pub fn stock_for(stocks: [Stock], farms: [ListedFarm], chosen: [Source], typed: Str) -> Offer {
  // A whole label never gives Enter anything with another label, and is refused just when nothing
  // with that label is free.
  claim if stocks.any(it => has_label(it, name_key(typed))) {
    (result.refusal is none)
        == stocks.any(it => has_label(it, name_key(typed)) and is_free(it, chosen))
      and (result.refusal is not none
        or (result.options.size > 0 and has_label(result.options[0], name_key(typed))))
  }

  key = name_key(typed)
  called = farms_called(farms, key)
  labeled = stocks.filter(stock => has_label(stock, key))
  var grown = List<Stock>(), others = List<Stock>()
  for stock in stocks {
    if labeled.has(stock) { continue }
    if called.any(farm => farm.id == stock.farm_id) {
      grown.push(stock)
    } else if text_search.contains("{stock.code} {stock.name}", typed) {
      others.push(stock)
    }
  }

  // A label outranks a farm of the same name.
  refusal = if labeled.first() is some(first) {
    refusal_of(labeled, chosen, first.code)
  } else if called.first() is some(farm) {
    refusal_of(grown, chosen, "{farm.details.name}'s cocoa")
  } else {
    none
  }

  Offer { options: free_of(labeled, chosen) + free_of(grown + others, chosen), refusal }
}

// A blend's number counts as its label.
fn has_label(stock: Stock, key: Str) -> Bool { name_key(stock.code) == key }

fn free_of(stocks: [Stock], chosen: [Source]) -> List<Stock> {
  stocks.filter(stock => is_free(stock, chosen))
}

fn is_free(stock: Stock, chosen: [Source]) -> Bool {
  stock.left > 0 and not chosen.has(stock.source)
}

fn refusal_of(meant: [Stock], chosen: [Source], name: Str) -> Text? {
  if meant.any(stock => is_free(stock, chosen)) { return none }
  if meant.any(stock => chosen.has(stock.source)) { return "{name} is already in the recipe." }
  "None of {name} is left."
}
