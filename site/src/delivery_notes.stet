// A buyer's own deliveries, as their batch and their statement list them.
import fields
import locale
import time
import extra/data_table
import ../../share/products { blend_code, delivery_code }
import ../../share/traces { DeliveryNote }
import ./figures { one_page }
import ./kilos { Unit }

// The weights sort by `grams`, whichever unit they're shown in.
data NoteRow { code: Text, delivered_on: time.Date, batch: Text, grams: Int, weight: Text }

NoteRow is fields.Fields

pub view DeliveryNotes(notes: [DeliveryNote], names_batches: Bool = false, unit: Unit = :grams) {
  live weights = kilos.of_deliveries(notes)
  live rows = List.filled_by(notes.size, at => NoteRow {
    code: delivery_code(notes[at].number),
    delivered_on: notes[at].delivered_on,
    batch: blend_code(notes[at].blend),
    grams: notes[at].grams,
    weight: @weights[at].shown_in(unit),
  })

  live columns = [
    data_table.column("code", "Delivery"),
    data_table.column("delivered_on", "Date"),
    data_table.column("batch", "Batch", hidden: not names_batches),
    data_table.column("grams", "Weight"),
  ]
  var query = one_page
  live table = data_table.table(@rows, row => row.code, @columns, @query, on.query: @query = value)

  <section id="your-deliveries">
    <h2>"Your deliveries"</h2>
    <data_table.Table table={@table} label="Your deliveries">
      view cell(row, field) {
        match field {
          "code" => <strong>{row.code}</strong>
          "delivered_on" => "{locale.date(row.delivered_on)}"
          "batch" => "{row.batch}"
          else => "{row.weight}"
        }
      }
    </data_table.Table>
    <div class="total">
      "Delivered to you"
      <output>{kilos.total(notes.sum(note => note.grams)).shown_in(unit)}</output>
    </div>
  </section>
}
