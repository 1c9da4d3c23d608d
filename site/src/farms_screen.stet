// The staff's list of farms.
import editing { Draft }
import icons { Icon }
import extra/data_table { DataTable }
import ../../share/countries { Country }
import ../../src/farms { FarmDetails, ListedFarm }
import ./figures { CountryName }
import ./forms { Field, FormButtons, FormDialog }
import ./full_names { farm_name }
import ./invitations { Invitee, InviteDialog, PeopleCell }
import ./labeled_columns { country_column }
import ./layout { Shell }

view FarmsScreen() at "/farms" in Shell {
  live listed = await Server.farms.list()
  live columns = [
    data_table.column("details.name", "Farm"),
    data_table.column("details.region", "Region"),
    country_column("details.country"),
    data_table.column("people", "Who signs in", cell_class: "wrap"),
    data_table.column("named_to", "Named to", cell_class: "wrap"),
    data_table.actions_column("Actions"),
  ]
  live table = data_table.table(@listed, farm => farm.id, @columns)
  var is_adding = false
  var edited_id: Text? = none
  var inviting: Invitee? = none

  <title>"Farms"</title>
  <header>
    <hgroup>
      <h1>"Farms"</h1><p>"Each stays unnamed until its own farmer approves a buyer."</p>
    </hgroup>
    <button class="primary" on.click={@is_adding = true}>
      <Icon name={icons.plus}/>"Add a farm"
    </button>
  </header>
  <DataTable table={@table} label="Farms" empty="No farms yet. Add the first one.">
    view cell(farm, field) {
      name = farm_name(farm.details)
      match field {
        "details.name" => <strong>{farm.details.name}</strong>
        "details.country" => <CountryName country={farm.details.country}/>
        "people" => <PeopleCell
          people={farm.people}
          company={name}
          on.invite={@inviting = Invitee { seat: :farm(farm.id), company: name }}
        />
        "named_to" => <span class="named-to" class.muted={farm.named_to.is_empty()}>
          if farm.named_to.is_empty() { "Nobody" } else { {farm.named_to} }
        </span>
        "actions" => {
          <button class="ghost icon small" aria-label="Edit {name}" on.click={@edited_id = farm.id}>
            <Icon name={icons.pencil}/>
          </button>
        }
        else => "{@table.cell_text(farm, field)}"
      }
    }
  </DataTable>
  if @inviting is some(invitee) {
    <InviteDialog invitee={invitee} on.close={@inviting = none}/>
  }
  if @is_adding { <NewFarm on.close={@is_adding = false}/> }
  if @listed.first_where(it => it.id == @edited_id) is some(farm) {
    <FarmEditor farm={farm} on.close={@edited_id = none}/>
  }
}

view NewFarm(on.close) {
  var draft = Draft<FarmDetails>.blank()

  <FormDialog title="New farm" on.close={on.close()}>
    <form
      edits={edit @draft}
      key={1}
      on.submit={
        _ = await Server.farms.add(form)
        on.close()
      }
    >
      <FarmFields farm={edit @draft}/>
      <FormButtons submit="Add farm" on.cancel={on.close()}/>
    </form>
  </FormDialog>
}

view FarmEditor(farm: ListedFarm, on.close) {
  var draft = Draft.of(farm.details)

  <FormDialog title="Edit farm" on.close={on.close()}>
    <form
      edits={edit @draft}
      key={farm.id}
      on.submit={
        await Server.farms.update(farm.id, form)
        on.close()
      }
    >
      <FarmFields farm={edit @draft}/>
      <FormButtons submit="Save" on.cancel={on.close()}/>
    </form>
  </FormDialog>
}

view FarmFields(edit farm: Draft<FarmDetails>) {
  <Field label="Farm's name" value={edit @farm.name} required autofocus/>
  <Field label="Region or district" value={edit @farm.region} required/>
  <div>
    <label>
      "Country of origin"
      <select value={edit @farm.country} required>
        <option value="">"Choose…"</option>
        for country in Country.all { <option value={country.name}>{country.label}</option> }
      </select>
    </label>
    <small class="muted">"Every buyer sees the country, even if the farm stays unnamed."</small>
  </div>
}
