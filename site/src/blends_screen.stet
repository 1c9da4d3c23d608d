// The staff's list of blends.
import icons { Icon }
import locale
import extra/data_table { DataTable }
import ../../share/weights { in_grams }
import ../../src/blends
import ./figures { StockLeft }
import ./labeled_columns { product_column }
import ./layout { Shell }

view BlendsScreen() at "/blends" in Shell {
  live listed = await Server.blends.list()
  live columns = [
    data_table.column("code", "Blend"),
    data_table.column("details.name", "Name"),
    product_column("details.product"),
    data_table.column("made_on", "Made"),
    data_table.column("grams", "Weight"),
    data_table.column("left", "Left"),
    data_table.column("released_to", "Released to", cell_class: "wrap recipients"),
  ]
  live table = data_table.table(@listed, blend => blend.code, @columns)

  <title>"Blends"</title>
  <header>
    <hgroup>
      <h1>"Blends"</h1>
      <p>"Open one to trace it, preview it as a buyer, or release it as a batch."</p>
    </hgroup>
    <a class="button primary" href="/blends/new"><Icon name={icons.plus}/>"Record a blend"</a>
  </header>
  if @listed.is_empty() {
    <FirstSteps/>
  } else {
    <DataTable table={@table} label="All blends">
      view cell(blend, field) {
        match field {
          "code" => <a class="row-link" href="/blends/{blend.number}">{blend.code}</a>
          "details.name" => <strong>{blend.details.name}</strong>
          "details.product" => "{blend.details.product.label}"
          "made_on" => "{locale.date(blend.made_on)}"
          "grams" => "{in_grams(blend.grams)}"
          "left" => <StockLeft left={blend.left} whole={blend.grams}/>
          else => "{@table.cell_text(blend, field)}"
        }
      }
    </DataTable>
  }
}

view FirstSteps() {
  <div class="card stack">
    <h2>"From a farm to a buyer's screen"</h2>
    <ol class="steps">
      <li><a href="/farms">"Add your farms"</a>", and invite each farmer."</li>
      <li><a href="/lots">"Record the lots"</a>" that they deliver."</li>
      <li><a href="/blends/new">"Blend them"</a>", in one stage or several."</li>
      <li><a href="/buyers">"Add your buyers"</a>", and release batches to them."</li>
    </ol>
  </div>
}
