// Adds up the strands of a batch or a statement in the ways that the page shows them: by country,
// by farm or pool, and as a tree. Each is proved to come to the total.
import ../../share/countries { Country }
import ../../share/names { with_place }
import ../../share/traces { BlendTag, NamedFarm, Strand, Trace, weight_of }

// A named farm, or with no `farm_id`, a country's pool.
pub data Supplier { country: Country, farm_id: Text? }

pub fn Supplier.is_pool(self) -> Bool { @farm_id is none }

pub fn Supplier.id(self) -> Text { @farm_id else @country.name }

// What one named lot gave, by all routes.
pub data LotSubtotal { key label: Text, grams: Int }

// What one supplier gave. A pool has no `region` and no `lots`.
pub data Supply {
  supplier: Supplier,
  name: Text,
  region: Text?,
  lots: List<LotSubtotal>,
  grams: Int,
}

pub fn Supply.place(self) -> Text {
  country = @supplier.country.label
  if @region is some(region) { "{region}, {country}" } else { country }
}

// As a table has it, where the country has a column of its own.
pub fn Supply.full_name(self) -> Text {
  if @region is some(region) { with_place(@name, region) } else { @name }
}

// As the diagram and the outline have it.
pub fn Supply.title(self) -> Text { "{@name}, {@place()}" }

pub spec fn Supply.has_all_its_lots(self) -> Bool {
  @lots.is_empty() or @lots.sum(lot => lot.grams) == @grams
}

// Whether each of `lots` has just the grams that one supplier's strands have under its label.
spec fn are_own_lots(lots: [LotSubtotal], strands: [Strand]) -> Bool {
  every lot in lots {
    lot.grams
      == strands.sum(it => if (it.origin.lot?.label else "") == lot.label { it.grams } else { 0 })
  }
}

// What one country gave, and how much of that is from named farms.
pub data CountrySubtotal { key country: Country, grams: Int, named_grams: Int }

pub type Node = blend(BlendTag) | supply(Supply)

// `grams` is how much reached the batch through this node.
pub type Branch {
  pub readonly node: Node,
  pub readonly grams: Int,
  pub readonly children: List<Branch>,
}
  claim if @node is :blend(_) { @children.sum(child => child.grams) == @grams }

pub fn by_country(strands: [Strand]) -> List<CountrySubtotal> {
  claim result.sum(subtotal => subtotal.grams) == strands.sum(strand => strand.grams)
  claim result.all_distinct(subtotal => subtotal.country)
  claim every subtotal in result {
    subtotal.grams == traces.country_weight(strands, subtotal.country)
  }

  group_by(strands, strand => strand.origin.country).map(group => CountrySubtotal {
    country: group[0].origin.country,
    grams: weight_of(group),
    named_grams: weight_of(group.filter(strand => strand.origin.lot is not none)),
  })
}

pub fn by_supplier(strands: [Strand], farms: [NamedFarm]) -> List<Supply> {
  claim result.sum(supply => supply.grams) == strands.sum(strand => strand.grams)
  claim result.all_distinct(supply => supply.supplier)
  claim every supply in result {
    supply.grams == strands.sum(it => {
      if it.origin.country == supply.supplier.country
          and it.origin.lot?.farm_id == supply.supplier.farm_id {
        it.grams
      } else {
        0
      }
    })
  }

  claim every country: Country {
    result.sum(it => if it.supplier.country == country { it.grams } else { 0 })
      == traces.country_weight(strands, country)
  }

  claim every supply in result { supply.has_all_its_lots() }
  claim every supply in result {
    are_own_lots(supply.lots, strands.filter(it => supplier_of(it) == supply.supplier))
  }

  groups = group_by(strands, supplier_of)
  supplies = groups.map(group => supply_of(farms, group))
  prove every i in 0..groups.size {
    identical(groups[i], strands.filter(it => supplier_of(it) == supplies[i].supplier))
  }

  prove every country: Country {
    every i in 0..groups.size {
      traces.country_weight(groups[i], country)
        == if supplies[i].supplier.country == country { supplies[i].grams } else { 0 }
    }
  }

  supplies
}

pub fn tree_of(batch: Trace) -> Branch {
  claim result.grams == batch.grams

  blend_branch(batch, batch.batch, batch.strands, 0)
}

// `strands` all went through the blend `tag`, which is `depth` steps back from the batch.
fn blend_branch(batch: Trace, tag: BlendTag, strands: [Strand], depth: Int) -> Branch {
  claim result.grams == strands.sum(strand => strand.grams)

  groups = group_by(strands, strand => step_back(strand, depth))
  var children = List<Branch>()
  for at, group in groups {
    invariant children.sum(child => child.grams)
      == groups[..at].sum(done => done.sum(it => it.grams))

    children.push(match step_back(group[0], depth) {
      :blend(number) => blend_branch(batch, tag_of(batch, number), group, depth + 1)
      :supplier(_) => leaf(supply_of(batch.farms, group))
    })
  }

  Branch { node: :blend(tag), grams: weight_of(strands), children }
}

fn leaf(supply: Supply) -> Branch {
  Branch { node: :supply(supply), grams: supply.grams, children: [] }
}

type Step = blend(Int) | supplier(Supplier)

fn step_back(strand: Strand, depth: Int) -> Step {
  if strand.route.get(depth) is some(number) {
    :blend(number)
  } else {
    :supplier(supplier_of(strand))
  }
}

fn supplier_of(strand: Strand) -> Supplier {
  Supplier { country: strand.origin.country, farm_id: strand.origin.lot?.farm_id }
}

// `strands` are all from one supplier.
fn supply_of(farms: [NamedFarm], strands: [Strand]) -> Supply {
  claim strands.size > 0 and result.supplier == supplier_of(strands[0])
  claim result.grams == strands.sum(strand => strand.grams)
  claim result.has_all_its_lots()
  claim are_own_lots(result.lots, strands)

  (supplier, grams) = (supplier_of(strands[0]), weight_of(strands))
  farm = farms.first_where(it => it.id == supplier.farm_id)
    else return Supply { supplier, name: "Unnamed farms", region: none, lots: [], grams }
  lots = group_by(strands, label_of)
    .map(group => LotSubtotal { label: label_of(group[0]), grams: weight_of(group) })
  prove every lot in lots {
    lot.grams == strands.sum(it => if label_of(it) == lot.label { it.grams } else { 0 })
  }

  Supply { supplier, name: farm.name, region: farm.region, lots, grams }
}

fn label_of(strand: Strand) -> Text { strand.origin.lot?.label else "" }

fn tag_of(batch: Trace, number: Int) -> BlendTag {
  batch.blends.first_where(it => it.number == number) else panic("a Trace has each of its blends")
}

// Puts the strands that have the same key together, with the heaviest group first.
fn group_by<K: Key + Copy + Owned>(
  strands: [Strand],
  key_of: fn(Strand) -> K,
) -> List<List<Strand>> {
  claim result.sum(group => group.sum(strand => strand.grams))
    == strands.sum(strand => strand.grams)
  claim every country: Country {
    result.sum(group => traces.country_weight(group, country))
      == traces.country_weight(strands, country)
  }

  claim every group in result {
    group.size > 0 and identical(group, strands.filter(it => key_of(it) == key_of(group[0])))
  }

  claim result.all_distinct(group => group.first().map(it => key_of(it)))

  groups = strands.group_by(key_of)
  proof sum_by_groups(strands, key_of, groups, it => it.grams)
  unsorted = groups.values()
  prove every country: Country {
    unsorted.sum(group => traces.country_weight(group, country))
      == traces.country_weight(strands, country)
  } by {
    sum_by_groups(strands, key_of, groups, it => if it.origin.country == country {
      it.grams
    } else {
      0
    })
  }

  prove every group in unsorted {
    group.size > 0 and identical(group, strands.filter(it => key_of(it) == key_of(group[0])))
  }

  prove unsorted.all_distinct(group => group.first().map(it => key_of(it)))
  unsorted.sorted_by(group => -weight_of(group))
}
