// The form that records a delivery.
import editing { Draft }
import icons { Icon }
import locale
import widgets/toasts
import ../../share/codes { delivery_code }
import ../../share/weights { in_grams, grams_as_exact_kilos }
import ../../src/blends { ListedBlend }
import ../../src/buyers { ListedBuyer }
import ../../src/deliveries { NewDelivery }
import ./forms { DateField, Field, FormButtons, FormDialog }
import ./full_names { buyer_name }

// If there's just one blend to choose from, it starts out chosen.
pub view RecordDelivery(offered: [ListedBlend], all_buyers: [ListedBuyer]) {
  var is_open = false

  <button class="primary" on.click={@is_open = true}>
    <Icon name={icons.truck}/>"Record a delivery"
  </button>
  if @is_open {
    <DeliveryForm offered={offered} all_buyers={all_buyers} on.close={@is_open = false}/>
  }
}

view DeliveryForm(offered: [ListedBlend], all_buyers: [ListedBuyer], on.close) {
  var today = locale.local_date(Clock.now())
  var draft = Draft<NewDelivery>.blank().preset((edit delivery) => {
    if offered is [only] { delivery.blend.set(only.number) }
    if @today is some(date) { delivery.delivered_on.set(date) }
  })

  <FormDialog title="New delivery" on.close={on.close()}>
    <form
      edits={edit @draft}
      key={1}
      on.submit={
        number = await Server.deliveries.add(form)
        toasts.show("Recorded as {delivery_code(number)}.", kind: :success)
        on.close()
      }
    >
      <div>
        <label>
          "From blend"
          <select value={edit @draft.blend} required>
            <option value="">"Choose a blend"</option>
            // The chosen one stays, even if a colleague has just used it up.
            for blend in offered if blend.left > 0 or blend.number == @draft.blend.value() {
              <option value="{blend.number}">
                "{blend.code} · {in_grams(blend.left)} left · {blend.details.name}"
              </option>
            }
          </select>
        </label>
      </div>
      <div>
        <label>
          "To buyer"
          <select value={edit @draft.buyer_id} required>
            <option value="">"Choose a buyer"</option>
            for buyer in all_buyers {
              <option value={buyer.id}>{buyer_name(buyer.details)}</option>
            }
          </select>
        </label>
      </div>
      <div class="field-pair">
        <Field
          label="Grams of cocoa"
          hint={@draft.grams.value().map(grams_as_exact_kilos) else ""}
          inputmode="numeric"
          value={edit @draft.grams}
          required
        />
        <DateField label="Delivered on" date={edit @draft.delivered_on}/>
      </div>
      <p class="muted">"This also releases the batch to that buyer."</p>
      <FormButtons submit="Record delivery" on.cancel={on.close()}/>
    </form>
  </FormDialog>
}
