// All that's shown of a Trace. A buyer's screen and the staff's preview both draw this.
import fields
import extra/data_table
import widgets/tabs
import ../../share/countries { Country }
import ../../share/names { with_place }
import ../../share/traces { NamedFarm, Strand, Trace }
import ../../share/weights { in_grams, percent }
import ./delivery_notes { DeliveryNotes }
import ./diagram { Diagram, Outline }
import ./figures { CountryName, OriginBar, one_page }
import ./kilos { SupplyLine, Unit }
import ./supply

table Form | label: Str {
  diagram  | "Diagram"
  outline  | "Outline"
}

pub view TraceView(batch: Trace) {
  live tree = supply.tree_of(batch)
  live countries = supply.by_country(batch.strands)

  // A phone has room for more of the outline than of the diagram, unless its indents fill the line.
  live is_shallow = batch.strands.all(strand => strand.route.size <= 4)
  var shown: Form = if @is_shallow and Window.matches_media("(max-width: 640px)") {
    :outline
  } else {
    :diagram
  }

  <dl class="stats">
    <div><dt>"Cocoa in this batch"</dt><dd>{in_grams(batch.grams)}</dd></div>
    <div>
      <dt>"From named farms"</dt>
      <dd>{percent(@countries.sum(it => it.named_grams), batch.grams)}</dd>
    </div>
    <div><dt>"Named farms"</dt><dd>"{batch.farms.size}"</dd></div>
    <div><dt>"Countries"</dt><dd>"{@countries.size}"</dd></div>
  </dl>
  <OriginBar countries={@countries}/>
  <div class="card stack supply-tree">
    <tabs.Tabs
      id="tree"
      class="screen-only"
      aria-label="Supply tree"
      items={Form.all}
      selected={@shown}
      on.select={@shown = value}
    >
      view label(choice) { {choice.label} }
    </tabs.Tabs>
    <tabs.Panel id="tree">
      match @shown {
        :diagram => <Diagram tree={@tree}/>
        :outline => <Outline tree={@tree}/>
      }
    </tabs.Panel>
    <small class="muted">
      "Each weight is what reached this batch. Farms choose who sees their name, and the rest are pooled by country."
    </small>
  </div>
  <section>
    <h2>"Farms and pools"</h2>
    <SupplierTable strands={batch.strands} farms={batch.farms}/>
  </section>
  if not batch.deliveries.is_empty() { <DeliveryNotes notes={batch.deliveries}/> }
  <Stories farms={batch.farms.filter(farm => not farm.story.is_blank())}/>
}

data LotLine { key label: Text, weight: Text }

LotLine is fields.Fields

// The weights sort by `grams`, whichever unit they're shown in.
data SupplierRow {
  id: Text,
  name: Text,
  is_pool: Bool,
  country: Country,
  lots: List<LotLine>,
  grams: Int,
  weight: Text,
}

SupplierRow is fields.Fields

fn SupplierRow.new(line: SupplyLine, unit: Unit) -> SupplierRow {
  given = line.supply
  SupplierRow {
    id: given.supplier.id(),
    name: if given.region is some(region) { with_place(given.name, region) } else { given.name },
    is_pool: given.supplier.is_pool(),
    country: given.supplier.country,
    lots: List.filled_by(given.lots.size, at => LotLine {
      label: given.lots[at].label,
      weight: line.lots[at].shown_in(unit),
    }),
    grams: given.grams,
    weight: line.weight.shown_in(unit),
  }
}

pub view SupplierTable(strands: [Strand], farms: [NamedFarm], unit: Unit = :grams) {
  live rows = kilos.by_supplier(strands, farms).map(line => SupplierRow(line, unit))
  live total = @rows.sum(row => row.grams)
  live columns = [
    data_table.column("name", "Farm"),
    data_table.column("country", "Country"),
    data_table.column("lots", "Lots", has_data: false),
    data_table.column("grams", "Weight"),
    data_table.column("share", "Share", numeric: true, has_data: false),
  ]
  var query = one_page
  live table = data_table.table(@rows, row => row.id, @columns, @query, on.query: @query = value)

  <data_table.Table table={@table} label="Farms and pools">
    view cell(row, field) {
      match field {
        "name" => if row.is_pool {
          <em>{row.name}</em>
        } else {
          <strong class="typed">{row.name}</strong>
        }
        "country" => <CountryName country={row.country}/>
        "grams" => "{row.weight}"
        "share" => "{percent(row.grams, @total)}"
        else => {
          if row.is_pool { <span class="muted">"Not shared"</span> }
          for lot in row.lots {
            <div class="muted typed">
              // Without <bdi>, a label in Arabic would reverse the weight's groups of digits.
              <bdi>{lot.label}</bdi>" " <span class="lot-weight">"({lot.weight})"</span>
            </div>
          }
        }
      }
    }
  </data_table.Table>
  <div class="total">"Total" <output>{kilos.total(@total).shown_in(unit)}</output></div>
}

view Stories(farms: [NamedFarm]) {
  if not farms.is_empty() {
    <section>
      <h2>"In the farmers' words"</h2>
      <div class="stories">
        for farm in farms {
          <figure class="card">
            <p>{farm.story}</p>
            <figcaption class="muted typed">"{farm.name}, {farm.region}"</figcaption>
          </figure>
        }
      </div>
    </section>
  }
}
