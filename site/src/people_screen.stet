// The staff's list of accounts.
import icons { Icon }
import extra/data_table { DataTable }
import widgets/menus { Menu, MenuItem }
import ../../src/account
import ../../src/people { Person }
import ./forms { FormButtons, FormDialog }
import ./invitations { InviteeFields }
import ./layout { Shell }

view PeopleScreen() at "/people" in Shell {
  live everyone = await Server.people.list()
  live me = await Server.account.me()
  live columns = [
    data_table.column("name", "Person"),
    data_table.column("email", "Email"),
    data_table.column("kind", "Role", filter: true),
    data_table.column("company", "Signs in for"),
    data_table.actions_column("Actions"),
  ]
  live table = data_table.table(@everyone, person => person.id, @columns, default_sort: "kind")
  var is_inviting = false

  <title>"People"</title>
  <header>
    <hgroup>
      <h1>"People"</h1>
      <p>"Everyone who can sign in. Invite a farmer under Farms, and a buyer under Buyers."</p>
    </hgroup>
    if @me.kind is :admin {
      <button class="primary" on.click={@is_inviting = true}>
        <Icon name={icons.user_plus}/>"Invite a colleague"
      </button>
    }
  </header>
  <DataTable table={@table} label="Accounts">
    view cell(person, field) {
      match field {
        "name" => <PersonName person={person}/>
        "actions" => if person.may_change {
          <PersonMenu person={person} is_admin={@me.kind is :admin}/>
        }
        else => "{@table.cell_text(person, field)}"
      }
    }
  </DataTable>
  if @is_inviting { <InviteColleague on.close={@is_inviting = false}/> }
}

view PersonName(person: Person) {
  <strong>"{person.name} "</strong>
  if person.is_disabled {
    <span class="badge danger">"Disabled"</span>
  } else if person.is_invited {
    <span class="badge">"Invited"</span>
  }
}

view PersonMenu(person: Person, is_admin: Bool) {
  live id = person.id

  <Menu class="ghost icon small" aria-label="Manage {person.email}">
    view label() { <Icon name={icons.ellipsis}/> }
    if is_admin and person.kind is :admin | :staff | :unassigned {
      if person.kind != :admin {
        <MenuItem on.click={await Server.people.set_role(@id, :admin)}>"Make admin"</MenuItem>
      }
      if person.kind != :staff {
        <MenuItem on.click={await Server.people.set_role(@id, :staff)}>"Make staff"</MenuItem>
      }
      if person.kind != :unassigned {
        <MenuItem on.click={await Server.people.set_role(@id, :member)}>
          "Take away staff rights"
        </MenuItem>
      }
    }
    <MenuItem on.click={await Server.people.set_disabled(@id, not person.is_disabled)}>
      if person.is_disabled { "Enable" } else { "Disable" }
    </MenuItem>
    if person.is_invited {
      <MenuItem on.click={await Server.people.withdraw(@id)}>"Withdraw invitation"</MenuItem>
    }
  </Menu>
}

view InviteColleague(on.close) {
  <FormDialog title="New colleague" on.close={on.close()}>
    <form
      on.submit={
        await Server.people.invite(form)
        on.close()
      }
    >
      <InviteeFields/>
      <label>
        "Their role"
        <select name="role">
          <option value="staff">"Staff"</option><option value="admin">"Admin"</option>
        </select>
      </label>
      <p class="muted">
        "Staff see every farm's name. An admin can also demote or disable any other, including you."
      </p>
      <FormButtons submit="Send invitation" on.cancel={on.close()}/>
    </form>
  </FormDialog>
}
