// The table of farms and pools, in a batch or a statement. It's given each weight as text, so it
// needn't know the unit.
import fields
import extra/data_table
import ../../share/countries { Country }
import ../../share/weights { percent }
import ./figures { CountryName, one_page }
import ./supply { Supply }

pub data LotRow { key label: Text, weight: Text }

pub LotRow is fields.Fields

// The weights sort by `grams`, whichever unit they're shown in.
pub data SupplierRow {
  id: Text,
  name: Text,
  is_pool: Bool,
  country: Country,
  lots: List<LotRow>,
  grams: Int,
  weight: Text,
}

pub SupplierRow is fields.Fields

pub fn SupplierRow.new(given: Supply, weight: Str, lots: List<LotRow>) -> SupplierRow {
  SupplierRow {
    id: given.supplier.id(),
    name: given.full_name(),
    is_pool: given.supplier.is_pool(),
    country: given.supplier.country,
    lots,
    grams: given.grams,
    weight,
  }
}

pub view SupplierTable(rows: [SupplierRow], total: Str) {
  live grams = rows.sum(row => row.grams)
  live columns = [
    data_table.column("name", "Farm"),
    data_table.column("country", "Country"),
    data_table.column("lots", "Lots", has_data: false),
    data_table.column("grams", "Weight"),
    data_table.column("share", "Share", numeric: true, has_data: false),
  ]
  var query = one_page
  live table = data_table.table(rows, row => row.id, @columns, @query, on.query: @query = value)

  <data_table.Table table={@table} label="Farms and pools">
    view cell(row, field) {
      match field {
        "name" => if row.is_pool {
          <em>{row.name}</em>
        } else {
          <strong class="wraps-on-paper">{row.name}</strong>
        }
        "country" => <CountryName country={row.country}/>
        "grams" => "{row.weight}"
        "share" => "{percent(row.grams, @grams)}"
        else => {
          if row.is_pool { <span class="muted">"Not shared"</span> }
          for lot in row.lots {
            <div class="muted wraps-on-paper">
              // Without <bdi>, a label in Arabic would reverse the weight's groups of digits.
              <bdi>{lot.label}</bdi>" " <span class="lot-weight">"({lot.weight})"</span>
            </div>
          }
        }
      }
    }
  </data_table.Table>
  <div class="total">"Total" <output>{total}</output></div>
}
