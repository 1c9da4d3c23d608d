// Columns whose cells draw a case's label. Without `options`, a table's search would read the
// case's name in the source. They also give the table a filter.
import extra/data_table { Column, FilterOption }
import ../../share/countries { Country }
import ../../share/products { Product }

pub fn country_column(field: Str) -> Column {
  options = Country.all.map(it => FilterOption { value: it.name, label: it.label })
  data_table.column(field, "Country", options: options)
}

pub fn product_column(field: Str) -> Column {
  options = Product.all.map(it => FilterOption { value: it.name, label: it.label })
  data_table.column(field, "Product", options: options)
}
