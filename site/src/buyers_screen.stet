// The staff's list of buyers.
import editing { Draft }
import icons { Icon }
import extra/data_table { DataTable }
import ../../src/buyers { BuyerDetails, ListedBuyer }
import ./forms { Field, FormButtons, FormDialog }
import ./full_names { buyer_name }
import ./invitations { Invitee, InviteDialog, PeopleCell }
import ./layout { Shell }

view BuyersScreen() at "/buyers" in Shell {
  live listed = await Server.buyers.list()
  live columns = [
    data_table.column("details.name", "Buyer"),
    data_table.column("details.town", "Based in"),
    data_table.column("people", "Who signs in", cell_class: "wrap"),
    data_table.column("batch_count", "Batches", cell_class: "count"),
    data_table.column("approval_count", "Farms that approve", cell_class: "count"),
    data_table.column("statement", "Statement", has_data: false),
    data_table.actions_column("Actions"),
  ]
  live table = data_table.table(@listed, buyer => buyer.id, @columns)
  var is_adding = false
  var edited_id: Text? = none
  var inviting: Invitee? = none

  <title>"Buyers"</title>
  <header>
    <hgroup><h1>"Buyers"</h1><p>"The companies that you release batches to."</p></hgroup>
    <button class="primary" on.click={@is_adding = true}>
      <Icon name={icons.plus}/>"Add a buyer"
    </button>
  </header>
  <DataTable table={@table} label="Buyers" empty="No buyers yet. Add the first one.">
    view cell(buyer, field) {
      name = buyer_name(buyer.details)
      match field {
        "details.name" => <strong>{buyer.details.name}</strong>
        "people" => <PeopleCell
          people={buyer.people}
          company={name}
          on.invite={@inviting = Invitee { seat: :buyer(buyer.id), company: name }}
        />
        "statement" => {
          <a href="/buyers/{buyer.id}/statement" aria-label="Preview the statement for {name}">
            "Preview"
          </a>
        }
        "actions" => {
          <button
            class="ghost icon small"
            aria-label="Edit {name}"
            on.click={@edited_id = buyer.id}
          >
            <Icon name={icons.pencil}/>
          </button>
        }
        else => "{@table.cell_text(buyer, field)}"
      }
    }
  </DataTable>
  if @inviting is some(invitee) {
    <InviteDialog invitee={invitee} on.close={@inviting = none}/>
  }
  if @is_adding { <NewBuyer on.close={@is_adding = false}/> }
  if @listed.first_where(it => it.id == @edited_id) is some(buyer) {
    <BuyerEditor buyer={buyer} on.close={@edited_id = none}/>
  }
}

view NewBuyer(on.close) {
  var draft = Draft<BuyerDetails>.blank()

  <FormDialog title="New buyer" on.close={on.close()}>
    <form
      edits={edit @draft}
      key={1}
      on.submit={
        _ = await Server.buyers.add(form)
        on.close()
      }
    >
      <BuyerFields buyer={edit @draft}/>
      <FormButtons submit="Add buyer" on.cancel={on.close()}/>
    </form>
  </FormDialog>
}

view BuyerEditor(buyer: ListedBuyer, on.close) {
  var draft = Draft.of(buyer.details)

  <FormDialog title="Edit buyer" on.close={on.close()}>
    <form
      edits={edit @draft}
      key={buyer.id}
      on.submit={
        await Server.buyers.update(buyer.id, form)
        on.close()
      }
    >
      <BuyerFields buyer={edit @draft}/>
      <FormButtons submit="Save" on.cancel={on.close()}/>
    </form>
  </FormDialog>
}

view BuyerFields(edit buyer: Draft<BuyerDetails>) {
  <Field label="Company" value={edit @buyer.name} required autofocus/>
  <Field
    label="Town"
    hint="Farmers see both when they choose who may know their name."
    value={edit @buyer.town}
    required
  />
}
