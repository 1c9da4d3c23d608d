// Works out a statement's weights in whole kilograms. Rounding each by itself would leave rows that
// don't add up, so the total is rounded first, and then divided among what it's made of. This sees
// only what the buyer does, so a pool's kilograms say nothing of the lots in it.
import ../../share/traces { DeliveryNote, NamedFarm, Strand, weight_of }
import ../../share/weights { in_grams, in_whole_kilos }
import ./supply { CountryShare, Supply }

// A true weight, and the kilograms that stand for it. They're less than a kilogram apart.
pub type Weight { pub readonly grams: Int, pub readonly kilos: Int }
  claim -1000 < @kilos * 1000 - @grams < 1000

pub table Unit | label: Str {
  grams        | "Grams"
  kilograms    | "Kilograms"
}

pub fn Weight.shown_in(self, unit: Unit) -> Text {
  match unit {
    :grams => in_grams(@grams)
    :kilograms => in_whole_kilos(@kilos)
  }
}

// The nearest kilogram, and a half goes up.
pub fn total(grams: Int) -> Weight {
  claim result.grams == grams and -500 < result.kilos * 1000 - grams <= 500

  Weight { grams, kilos: (grams + 500).floor_div(1000) }
}

// Each part gets its whole kilograms, and the spare ones go to the largest fractions. A tie goes to
// the earlier part.
fn divide(whole: Weight, parts: [Int]) -> List<Weight> {
  proved require parts.sum() == whole.grams
  claim result.size == parts.size
  claim every i in 0..parts.size { result[i].grams == parts[i] }
  claim result.sum(it => it.kilos) == whole.kilos

  var divided = parts.map(grams => Weight { grams, kilos: grams.floor_div(1000) })
  fractions = parts.map(grams => grams.floor_mod(1000))
  spare = whole.kilos - divided.sum(it => it.kilos)
  ranked = List.filled_by(parts.size, at => at).sorted_by(at => (-fractions[at], at))
  for at in ranked[..spare] {
    divided[at] = Weight { grams: parts[at], kilos: parts[at].floor_div(1000) + 1 }
  }

  divided
}

// Returns a weight for each of `notes`.
pub fn of_deliveries(notes: [DeliveryNote]) -> List<Weight> {
  claim result.size == notes.size
  claim every i in 0..notes.size { result[i].grams == notes[i].grams }
  claim result.sum(it => it.kilos) == total(notes.sum(note => note.grams)).kilos

  divide(total(notes.sum(note => note.grams)), notes.map(note => note.grams))
}

pub data CountryLine { share: CountryShare, weight: Weight }

pub fn by_country(strands: [Strand]) -> List<CountryLine> {
  claim result.all_distinct(line => line.share.country)
  claim every line in result {
    line.weight.grams == traces.country_weight(strands, line.share.country)
  }

  claim result.sum(line => line.weight.kilos) == total(weight_of(strands)).kilos

  shares = supply.by_country(strands)
  divided = divide(total(weight_of(strands)), shares.map(share => share.grams))
  List.filled_by(shares.size, at => CountryLine { share: shares[at], weight: divided[at] })
}

// `lots` has a weight for each of the supply's lots.
pub data SupplyLine { supply: Supply, weight: Weight, lots: List<Weight> }

// The lines are in the same order as `supply.by_supplier` gives.
pub fn by_supplier(strands: [Strand], farms: [NamedFarm]) -> List<SupplyLine> {
  supplies = supply.by_supplier(strands, farms)
  places = Map.of(List.filled_by(supplies.size, at => at), at => (supplies[at].supplier, at))
  var lines = List<SupplyLine>()
  for CountryLine { share, weight } in by_country(strands) {
    lines.append(lines_of(weight, supplies.filter(it => it.supplier.country == share.country)))
  }

  lines.sorted_by(line => places[line.supply.supplier])
}

fn lines_of(country: Weight, supplies: [Supply]) -> List<SupplyLine> {
  divided = divide(country, supplies.map(it => it.grams))
  List.filled_by(supplies.size, at => line_of(supplies[at], divided[at]))
}

fn line_of(given: Supply, weight: Weight) -> SupplyLine {
  if given.lots.is_empty() { return SupplyLine { supply: given, weight, lots: [] } }
  SupplyLine { supply: given, weight, lots: divide(weight, given.lots.map(lot => lot.grams)) }
}
