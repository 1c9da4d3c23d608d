// Works out a statement's weights in whole kilograms. Rounding each by itself would leave rows that
// don't add up, so the total is rounded first, and then divided among what it's made of. This sees
// only what the buyer does, so a pool's kilograms say nothing of the lots in it.
import ../../share/countries { Country }
import ../../share/rounding
import ../../share/traces { DeliveryNote, NamedFarm, Strand, weight_of }
import ../../share/weights { in_grams, in_whole_kilos }
import ./supply { CountrySubtotal, LotSubtotal, Supply }

// A true weight, and the kilograms that stand for it. They're less than a kilogram apart.
pub type Weight { pub readonly grams: Int, pub readonly kilos: Int }
  claim -1000 < @kilos * 1000 - @grams < 1000

pub table Unit | label: Str {
  grams        | "Grams"
  kilograms    | "Kilograms"
}

pub fn Weight.shown_in(self, unit: Unit) -> Text {
  match unit {
    :grams => in_grams(@grams)
    :kilograms => in_whole_kilos(@kilos)
  }
}

// The nearest kilogram, and a half goes up.
pub fn total(grams: Int) -> Weight {
  claim result.grams == grams and -500 < result.kilos * 1000 - grams <= 500

  Weight { grams, kilos: (grams + 500).floor_div(1000) }
}

// Each part gets its whole kilograms, and the spare ones go to the largest fractions. A tie goes to
// the earlier part.
fn divide(whole: Weight, parts: [Int]) -> List<Weight> {
  proved require parts.sum() == whole.grams
  claim result.size == parts.size
  claim every i in 0..parts.size { result[i].grams == parts[i] }
  claim result.sum(it => it.kilos) == whole.kilos

  // A heavier part never reads less than a lighter one.
  claim every a in result {
    every b in result { a.grams <= b.grams or a.kilos >= b.kilos }
  }

  floors = parts.map(grams => grams.floor_div(1000))
  fractions = parts.map(grams => rounding.Fraction(grams.floor_mod(1000)))
  prove floors.sum() * 1000 + fractions.sum(it => Int(it)) == whole.grams

  extras = rounding.hand_out(whole.kilos - floors.sum(), fractions, 1000)
  List.filled_by(parts.size, at => Weight { grams: parts[at], kilos: floors[at] + extras[at] })
}

// Each kind of line is a row of the statement, and its weight.
pub data DeliveryLine { note: DeliveryNote, weight: Weight }

pub fn by_delivery(notes: [DeliveryNote]) -> List<DeliveryLine> {
  claim result.size == notes.size
  claim every i in 0..notes.size {
    result[i].note == notes[i] and result[i].weight.grams == notes[i].grams
  }

  claim result.sum(line => line.weight.kilos) == total(notes.sum(note => note.grams)).kilos

  divided = divide(total(notes.sum(note => note.grams)), notes.map(note => note.grams))
  List.filled_by(notes.size, at => DeliveryLine { note: notes[at], weight: divided[at] })
}

pub data CountryLine { subtotal: CountrySubtotal, weight: Weight }

pub fn by_country(strands: [Strand]) -> List<CountryLine> {
  claim result.all_distinct(line => line.subtotal.country)
  claim every line in result {
    line.weight.grams == traces.country_weight(strands, line.subtotal.country)
  }

  claim result.sum(line => line.weight.grams) == weight_of(strands)
  claim result.sum(line => line.weight.kilos) == total(weight_of(strands)).kilos

  subtotals = supply.by_country(strands)
  divided = divide(total(weight_of(strands)), subtotals.map(subtotal => subtotal.grams))
  List.filled_by(subtotals.size, at => CountryLine { subtotal: subtotals[at], weight: divided[at] })
}

pub data LotLine { lot: LotSubtotal, weight: Weight }

pub type SupplyLine {
  pub readonly supply: Supply,
  pub readonly weight: Weight,
  pub readonly lots: List<LotLine>,
}
  claim @weight.grams == @supply.grams and @lots.map(line => line.lot) == @supply.lots
  claim every line in @lots { line.weight.grams == line.lot.grams }
  claim @lots.is_empty() or @lots.sum(line => line.weight.kilos) == @weight.kilos

spec fn kilos_from(lines: [SupplyLine], country: Country) -> Int {
  lines.sum(it => if it.supply.supplier.country == country { it.weight.kilos } else { 0 })
}

// The lines are in the same order as `supply.by_supplier` gives.
pub fn by_supplier(strands: [Strand], farms: [NamedFarm]) -> List<SupplyLine> {
  claim every line in result { supply.by_supplier(strands, farms).has(line.supply) }
  claim result.all_distinct(line => line.supply.supplier)
  claim result.sum(line => line.weight.grams) == weight_of(strands)
  claim result.sum(line => line.weight.kilos) == total(weight_of(strands)).kilos
  claim every it in by_country(strands) {
    kilos_from(result, it.subtotal.country) == it.weight.kilos
  }

  supplies = supply.by_supplier(strands, farms)
  places = Map.of(List.filled_by(supplies.size, at => at), at => (supplies[at].supplier, at))
  var lines = List<SupplyLine>()
  countries = by_country(strands)
  for at, CountryLine { subtotal, weight } in countries {
    invariant every line in lines { supplies.has(line.supply) }
    invariant lines.all_distinct(line => line.supply.supplier)
    invariant every line in lines {
      every i in at..countries.size {
        line.supply.supplier.country != countries[i].subtotal.country
      }
    }

    invariant lines.sum(line => line.weight.grams) == countries[..at].sum(it => it.weight.grams)
    invariant lines.sum(line => line.weight.kilos) == countries[..at].sum(it => it.weight.kilos)
    invariant every i in 0..countries.size {
      kilos_from(lines, countries[i].subtotal.country)
        == if i < at { countries[i].weight.kilos } else { 0 }
    }

    within = lines_of(weight, supplies.filter(it => it.supplier.country == subtotal.country))
    prove every line in within { line.supply.supplier.country == subtotal.country }
    prove every country: Country {
      kilos_from(within, country) == if country == subtotal.country { weight.kilos } else { 0 }
    }

    lines.append(within)
  }

  lines.sorted_by(line => places[line.supply.supplier])
}

fn lines_of(country: Weight, supplies: [Supply]) -> List<SupplyLine> {
  proved require supplies.sum(it => it.grams) == country.grams
  proved require every it in supplies { it.has_all_its_lots() }
  claim result.size == supplies.size
  claim every i in 0..supplies.size { identical(result[i].supply, supplies[i]) }
  claim result.sum(line => line.weight.grams) == country.grams
  claim result.sum(line => line.weight.kilos) == country.kilos

  divided = divide(country, supplies.map(it => it.grams))
  List.filled_by(supplies.size, at => line_of(supplies[at], divided[at]))
}

fn line_of(given: Supply, weight: Weight) -> SupplyLine {
  proved require weight.grams == given.grams and given.has_all_its_lots()

  if given.lots.is_empty() { return SupplyLine { supply: given, weight, lots: [] } }
  divided = divide(weight, given.lots.map(lot => lot.grams))
  lots = List.filled_by(given.lots.size, at => LotLine { lot: given.lots[at], weight: divided[at] })
  SupplyLine { supply: given, weight, lots }
}
