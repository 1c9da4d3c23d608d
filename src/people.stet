// What staff and admins do to other people's accounts. Each can change those of a lower rank, and
// admins can also demote or disable each other. Nobody can change their own, so an admin is always
// left.
//
// Nothing here sets a password or an address, since whoever can do that can sign in as anyone, and
// read what's private to them. People choose their own passwords, by a link that's mailed to them.
import calls
import fields
import server/backend { After, Staff, Tx }
import server/members
import server/password_reset
import ./access
import ./account { AccountKind, UserName }
import ./account_mail
import ./buyers
import ./farms
import ./roles { Role }
import ./state { database, State }

pub type Seat = state.Seat

// Everyone else is invited, so the first admin has to come from the settings. If no admin can sign
// in, a new ADMIN_EMAIL adds another, who can then disable the old ones.
pub fn add_first_admin() {
  members.add_admin_from_env_with(
    "ADMIN_EMAIL",
    "ADMIN_PASSWORD",
    database,
    Role.admin.rank(),
    (draft, admin) => { draft.state.names.insert(admin.id, "Admin") },
  )
}

// `company` is the name of a farmer's farm or a buyer's company.
pub data Person {
  key id: Text,
  name: Text,
  email: Text,
  kind: AccountKind,
  company: Text,
  is_invited: Bool,
  is_disabled: Bool,
  may_change: Bool,
}

pub Person is fields.Fields

export query list(staff: Staff) -> List<Person> {
  database.members().list().items.map(member => Person {
    id: member.id,
    name: account.name_of(database.state(), member.id),
    email: member.name,
    kind: account.kind_of(database.state(), member.id, member.role),
    company: company_of(database.state(), staff, member.id),
    is_invited: member.invited,
    is_disabled: member.disabled,
    may_change: member.role < staff.role
      or (member.role == staff.role and staff.role >= Role.admin.rank() and member.id != staff.id),
  })
}

fn company_of(db: State, staff: Staff, user_id: Str) -> Text {
  if db.seats.get(user_id) is some(seat) { name_of_seat(db, staff, seat) } else { "" }
}

fn name_of_seat(db: State, staff: Staff, seat: Seat) -> Text {
  match seat {
    :farm(id) => farms.name_of(db, staff, id)
    :buyer(id) => buyers.name_of(db, staff, id)
  }
}

// Adds a colleague, and mails them a link. Until they've used it, inviting them again sends a new
// one. Checking the mail settings needs a port, which a transaction can't use. So this returns
// `After`, and Invitation's `save` is the transaction.
export mutation invite(_: Staff, name: UserName, email: Text, role: Role) -> After<Invitation, ()> {
  account_mail.check_can_send()
  After(Invitation { name, email, role })
}

data Invitation { name: UserName, email: Text, role: Role }

Invitation is backend.Change {
  fn save(self, staff: Staff, edit db: State, edit tx: Tx) {
    roles.check_at_least(staff.role, :admin)
    member = password_reset.invite(edit tx, @email, members.as_staff(staff), database)
    check_has_no_seat(db, member.id)
    members.set_role(edit tx, member.id, @role.rank(), members.as_staff(staff), database)
    db.names.put(member.id, @name)
  }
}

// Staff see every farm's name, so a promotion would get round the farmers' choices.
fn check_has_no_seat(db: State, user_id: Str) {
  if db.seats.has(user_id) {
    fail calls.invalid("A farmer's or a buyer's account can't be made staff.")
  }
}

// Invites someone to sign in for a farm or a buyer.
export mutation invite_to(
  _: Staff,
  seat: Seat,
  name: UserName,
  email: Text,
) -> After<SeatInvitation, ()> {
  account_mail.check_can_send()
  After(SeatInvitation { seat, name, email })
}

data SeatInvitation { seat: Seat, name: UserName, email: Text }

SeatInvitation is backend.Change {
  fn save(self, staff: Staff, edit db: State, edit tx: Tx) {
    _ = name_of_seat(db, staff, @seat)  // This fails if there's no such farm or buyer.
    member = password_reset.invite(edit tx, @email, members.as_staff(staff), database)
    is_new = not db.names.has(member.id) and not db.seats.has(member.id)
    if not is_new and db.seats.get(member.id) != @seat {
      fail calls.invalid(
        "That address has another invitation. Withdraw it under People first.",
        field: "email",
      )
    }

    db.seats.put(member.id, @seat)
    db.names.put(member.id, @name)
  }
}

// Removes someone who hasn't accepted, which ends their link and frees their address.
export mutation withdraw(staff: Staff, edit db: State, edit tx: Tx, id: Text) {
  // Otherwise their farm would still be told that they can choose for it.
  claim if succeeds {
    db.seats.row(id) is none and db.names.row(id) is none and db.disabled_at.row(id) is none
  }

  members.withdraw_invitation(edit tx, id, members.as_staff(staff), database)
  db.names.remove(id)
  db.seats.remove(id)
  db.disabled_at.remove(id)
}

export mutation set_role(staff: Staff, edit db: State, edit tx: Tx, id: Text, role: Role) {
  roles.check_at_least(staff.role, :admin)
  check_has_no_seat(db, id)
  members.set_role(edit tx, id, role.rank(), members.as_staff(staff), database)
}

// For someone who has left. They're signed out and can't sign in, and their rows stay.
export mutation set_disabled(
  staff: Staff,
  edit db: State,
  edit tx: Tx,
  id: Text,
  is_disabled: Bool,
) {
  if is_disabled {
    members.disable(edit tx, id, members.as_staff(staff), database)
    db.disabled_at.put(id, tx.now)
  } else {
    members.enable(edit tx, id, members.as_staff(staff), database)
    db.disabled_at.remove(id)
  }
}
