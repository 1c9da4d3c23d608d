// A buyer's own deliveries, as their batch and their statement list them.
import fields
import locale
import time
import extra/data_table
import ../../share/codes { blend_code, delivery_code }
import ../../share/traces { DeliveryNote }
import ./figures { one_page }

// The weights sort by `grams`, whichever unit they're shown in.
pub data NoteRow { code: Text, delivered_on: time.Date, batch: Text, grams: Int, weight: Text }

pub NoteRow is fields.Fields

pub fn NoteRow.new(note: DeliveryNote, weight: Str) -> NoteRow {
  NoteRow {
    code: delivery_code(note.number),
    delivered_on: note.delivered_on,
    batch: blend_code(note.blend),
    grams: note.grams,
    weight,
  }
}

pub view DeliveryNotes(rows: [NoteRow], total: Str, names_batches: Bool = false) {
  live columns = [
    data_table.column("code", "Delivery"),
    data_table.column("delivered_on", "Date"),
    data_table.column("batch", "Batch", hidden: not names_batches),
    data_table.column("grams", "Weight"),
  ]
  var query = one_page
  live table = data_table.table(rows, row => row.code, @columns, @query, on.query: @query = value)

  <section id="your-deliveries">
    <h2>"Your deliveries"</h2>
    <data_table.Table table={@table} label="Your deliveries">
      view cell(row, field) {
        match field {
          "code" => <strong>{row.code}</strong>
          "delivered_on" => "{locale.date(row.delivered_on)}"
          "batch" => "{row.batch}"
          else => "{row.weight}"
        }
      }
    </data_table.Table>
    <div class="total">"Delivered to you" <output>{total}</output></div>
  </section>
}
