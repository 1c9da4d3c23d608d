// The staff's list of deliveries.
import locale
import extra/data_table { DataTable }
import widgets/dialog
import ../../share/weights { in_grams }
import ../../src/blends
import ../../src/buyers
import ../../src/deliveries { ListedDelivery }
import ./delivery_form { RecordDelivery }
import ./layout { Shell }

view DeliveriesScreen() at "/deliveries" in Shell {
  live listed = await Server.deliveries.list(none)
  live all_blends = await Server.blends.list()
  live all_buyers = await Server.buyers.list()

  <title>"Deliveries"</title>
  <header>
    <hgroup><h1>"Deliveries"</h1><p>"What has gone to each buyer, newest first."</p></hgroup>
    <RecordDelivery offered={@all_blends} all_buyers={@all_buyers}/>
  </header>
  <DeliveryTable listed={@listed}/>
}

pub view DeliveryTable(listed: List<ListedDelivery>) {
  live columns = [
    data_table.column("code", "Delivery"),
    data_table.column("delivered_on", "Date"),
    data_table.column("buyer_name", "Buyer", filter: true),
    data_table.column("blend_code", "Blend"),
    data_table.column("grams", "Weight"),
    data_table.actions_column("Actions", width: 88),
  ]
  live table = data_table.table(listed, delivery => delivery.code, @columns)

  <DataTable id="deliveries" table={@table} label="Deliveries" empty="No deliveries yet.">
    view cell(delivery, field) {
      match field {
        "code" => <strong>{delivery.code}</strong>
        "buyer_name" => <span class="wraps-on-paper">{delivery.buyer_name}</span>
        "delivered_on" => "{locale.date(delivery.delivered_on)}"
        "blend_code" => <a href="/blends/{delivery.blend}">{delivery.blend_code}</a>
        "grams" => "{in_grams(delivery.grams)}"
        "actions" => <CancelButton delivery={delivery}/>
        else => "{@table.cell_text(delivery, field)}"
      }
    }
  </DataTable>
}

view CancelButton(delivery: ListedDelivery) {
  <button
    class="ghost small"
    aria-label="Cancel {delivery.code}"
    on.click={
      question = "Cancel {delivery.code} to {delivery.buyer_name}?"
      detail = "Its {in_grams(delivery.grams)} will go back to {delivery.blend_code}, and leave their statement. They can still open the batch."
      if await dialog.confirm(
        question,
        detail,
        accept: "Cancel delivery",
        decline: "Keep it",
        is_destructive: true,
      ) {
        await Server.deliveries.cancel(delivery.number)
      }
    }
  >
    "Cancel"
  </button>
}
