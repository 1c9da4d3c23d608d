import ../../share/countries { Country }
import ../../share/traces { NamedLot, Origin }

fn kilos_of(parts: [Int]) -> List<Int> { divide(total(parts.sum()), parts).map(it => it.kilos) }

expect [0, 499, 500, 2_499, 2_500].map(grams => total(grams).kilos) == [0, 0, 1, 2, 3]
expect total(3_000_000_000).kilos == 3_000_000

expect total(8_766_462).shown_in(:kilograms) == "8’766 kg"
expect total(8_766_462).shown_in(:grams) == "8’766’462 g"

expect kilos_of([]) == []
expect kilos_of([10_000, 120]) == [10, 0]
expect kilos_of([1_200, 1_900, 1_300]) == [1, 2, 1]
expect kilos_of([1_400, 1_400, 1_400]) == [2, 1, 1]
expect kilos_of([1_500, 1_500]) == [2, 1]

// A part that's already whole never takes a spare kilogram, however large it is.
expect kilos_of([900_000, 300, 300]) == [900, 1, 0]

const farms: List<NamedFarm> = [
  NamedFarm { id: "luz", name: "Luz", region: "", story: "" },
  NamedFarm { id: "sol", name: "Sol", region: "", story: "" },
  NamedFarm { id: "ama", name: "Ama", region: "", story: "" },
]

fn named(country: Country, farm_id: Str, label: Str, grams: Int) -> Strand {
  Strand { origin: Origin { country, lot: NamedLot { farm_id, label } }, route: [], grams }
}

fn pooled(country: Country, grams: Int) -> Strand {
  Strand { origin: Origin { country }, route: [], grams }
}

fn describe(line: SupplyLine) -> Text {
  lots = line.lots.map(it => "{it.weight.kilos}").join(" ")
  "{line.supply.supplier.id()} {line.weight.kilos} ({lots})"
}

test "a farm's lots add up to what the farm was given, even where that isn't its nearest" {
  strands = [
    pooled(:ghana, 2_700),
    named(:peru, "luz", "LUZ-1", 1_800),
    named(:peru, "luz", "LUZ-2", 1_800),
    pooled(:peru, 1_000),
  ]

  expect by_country(strands).map(it => (it.subtotal.country, it.weight.kilos))
    == [(:peru, 4), (:ghana, 3)]
  expect by_supplier(strands, farms).map(describe) == ["luz 3 (2 1)", "ghana 3 ()", "peru 1 ()"]
}

type Source = luz | sol | ama | peru_pool | ghana_pool | ecuador_pool

// Weights in steps of 100 g often tie, and often come to a half.
type Hundreds = Int where 1 <= it <= 40

fn strand_from(source: Source, label: Str, grams: Int) -> Strand {
  match source {
    :luz | :sol => named(:peru, source.name, label, grams)
    :ama => named(:ghana, source.name, label, grams)
    :peru_pool => pooled(:peru, grams)
    :ghana_pool => pooled(:ghana, grams)
    :ecuador_pool => pooled(:ecuador, grams)
  }
}

fn expect_division(whole: Weight, parts: [Weight]) {
  expect parts.sum(it => it.grams) == whole.grams and parts.sum(it => it.kilos) == whole.kilos
  for part in parts {
    expect part.kilos >= 0 and (part.kilos * 1000 - part.grams).abs() < 1000
    expect parts.all(other => other.grams <= part.grams or other.kilos >= part.kilos)
  }
}

test "every level adds up, and the rows stay as in grams" (given: [(Source, Hundreds, Bool)]) {
  var strands = List<Strand>()
  for at, (source, hundreds, is_short) in given {
    strands.push(strand_from(source, "L-{at}", hundreds * 100 - Int(is_short)))
  }

  (countries, lines) = (by_country(strands), by_supplier(strands, farms))
  expect countries.map(it => it.subtotal) == supply.by_country(strands)
  expect lines.map(it => it.supply) == supply.by_supplier(strands, farms)

  expect_division(total(weight_of(strands)), countries.map(it => it.weight))
  for CountryLine { subtotal, weight } in countries {
    within = lines.filter(it => it.supply.supplier.country == subtotal.country)
    expect_division(weight, within.map(it => it.weight))
  }

  for line in lines {
    expect line.weight.grams == line.supply.grams
    expect line.lots.map(it => (it.lot, it.weight.grams))
      == line.supply.lots.map(lot => (lot, lot.grams))
    if not line.supply.supplier.is_pool() {
      expect_division(line.weight, line.lots.map(it => it.weight))
    }
  }
}
