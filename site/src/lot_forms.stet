// The forms that record a lot and correct one.
import calls { Edit }
import editing { Draft }
import form_state
import locale
import time
import widgets/combobox { Option }
import widgets/dialog
import ../../share/weights { grams_as_exact_kilos }
import ../../src/farms { ListedFarm }
import ../../src/lots { ListedLot, LotDetails }
import ./forms { DateField, Field, FormButtons, FormDialog }
import ./full_names { farm_name }
import ./picking

fn option_of(farm: ListedFarm) -> Option {
  Option { value: farm.id, label: farm_name(farm.details) }
}

pub view NewLot(all_farms: [ListedFarm], on.close) {
  var today = locale.local_date(Clock.now())
  var draft = Draft<LotDetails>.blank()
    .preset((edit lot) => if @today is some(date) { lot.received_on.set(date) })

  <FormDialog title="New lot" on.close={on.close()}>
    <form
      edits={edit @draft}
      key={1}
      on.submit={
        _ = await Server.lots.add(form)
        on.close()
      }
    >
      <LotFields lot={edit @draft} all_farms={all_farms}/>
      <FormButtons submit="Record lot" on.cancel={on.close()}/>
    </form>
  </FormDialog>
}

pub view LotEditor(lot: ListedLot, all_farms: [ListedFarm], on.close) {
  var draft = Draft.of(lot.details)
  live is_blended = lot.left < lot.details.grams

  fn save(change: Edit<LotDetails>) {
    (farm_id, seems_unused) = (form_state.typed(change).farm_id, not @is_blended)
    if @is_blended and farm_id != lot.details.farm_id {
      farm = all_farms.first_where(it => it.id == farm_id) else fail calls.invalid("Choose a farm.")
      question = "Move {lot.details.label} from {lot.farm_name} to {farm_name(farm.details)}?"
      detail = "This lot is in a blend, so released batches will change too. They'll read as if it had always come from {farm_name(farm.details)}."
      if not await dialog.confirm(question, detail, accept: "Move lot") { return }
    }

    await Server.lots.update(lot.id, change, seems_unused)
    await on.close()
  }

  <FormDialog title="Edit lot" on.close={on.close()}>
    <form edits={edit @draft} key={lot.id} on.submit={await save(form)}>
      if @is_blended {
        <p class="muted">"This lot is in a blend, so its date can't change."</p>
      }
      <LotFields lot={edit @draft} all_farms={all_farms} saved_date={lot.details.received_on}/>
      <FormButtons submit="Save" on.cancel={on.close()}/>
    </form>
  </FormDialog>
}

view LotFields(
  edit lot: Draft<LotDetails>,
  all_farms: [ListedFarm],
  saved_date: time.Date? = none,
) {
  var search = ""

  <div>
    <label>
      "From farm"
      <combobox.SelectField
        value={edit @lot.farm_id}
        options={picking.farms_for(all_farms, @search).map(option_of)}
        saved={all_farms.first_where(it => it.id == @lot.farm_id.value()).map(option_of)}
        placeholder="Type a farm's name"
        mode={:auto_highlight}
        no_options="No farm matches. Add it under Farms."
        on.search={@search = value}
        required
      />
    </label>
  </div>
  <Field label="Lot label" value={edit @lot.label} required/>
  <div class="field-pair">
    <Field
      label="Weight in grams"
      hint={@lot.grams.value().map(grams_as_exact_kilos) else ""}
      inputmode="numeric"
      value={edit @lot.grams}
      required
    />
    <DateField label="Received on" date={edit @lot.received_on} saved={saved_date}/>
  </div>
}
