// Inviting someone to sign in for a farm or a buyer.
import icons { Icon }
import widgets/toasts
import ../../src/people { Seat }
import ./forms { Field, FormButtons, FormDialog }

pub data Invitee { seat: Seat, company: Text }

pub view PeopleCell(people: Str, company: Str, on.invite) {
  <span class="people">
    {people}
    <button class="ghost small" aria-label="Invite someone for {company}" on.click={on.invite()}>
      <Icon name={icons.user_plus}/>
      if people.is_empty() { "Invite" }
    </button>
  </span>
}

pub view InviteDialog(invitee: Invitee, on.close) {
  <FormDialog title="Invite someone for {invitee.company}" on.close={on.close()}>
    <form
      on.submit={
        await Server.people.invite_to(invitee.seat, form)
        toasts.show("The invitation is on its way.", kind: :success)
        on.close()
      }
    >
      <p class="muted">
        match invitee.seat {
          :farm(_) => "They'll choose which buyers may see this farm's name."
          :buyer(_) => "They'll see this buyer's batches, and the farms that have approved it."
        }
      </p>
      <InviteeFields/>
      <FormButtons submit="Send invitation" on.cancel={on.close()}/>
    </form>
  </FormDialog>
}

pub view InviteeFields() {
  <Field label="Their name" name="name" required autocomplete="off" autofocus/>
  <Field label="Their email" name="email" type="email" required autocomplete="off"/>
}
