// What the server saves, and the rules that it follows. Rows are held in memory, and each change is
// synced to a log on disk before the reply is sent.
import time
import server/members
import server/private_rows { Private }
import server/saved_state
import server/store
import ../share/countries { Country }
import ../share/weights { Grams, Part }
import ./roles { Role }

// A form shows the message that follows each `where`.
pub type UserName = Text
  where not it.is_blank() and it.char_count() <= 100, "Enter a name of up to 100 characters."

pub type Name = Text
  where not it.is_blank() and it.char_count() <= 60, "Enter a name of up to 60 characters."

pub type Place = Text
  where not it.is_blank() and it.char_count() <= 60, "Enter a place of up to 60 characters."

// A company that buys chocolate.
pub data Buyer { name: Name, town: Place }

// All that a buyer may learn about a farm that hasn't approved them.
pub data Farm { country: Country }

pub data FarmIdentity { name: Name, region: Place }

pub type LotLabel = Text
  where not it.is_blank() and it.char_count() <= 30, "Enter a label of up to 30 characters."

// One delivery from a farm. `used` is how much of it has gone into blends.
pub data Lot { farm_id: Text, received_on: time.Date, grams: Grams, used: Part = 0 }
  where used <= grams

pub fn Lot.left(self) -> Part { @grams - @used }

// The farm or the buyer that an account signs in for, by its id. Staff have no seat.
pub type Seat = farm(Text) | buyer(Text)

pub data SeatIndexes { party: store.Index<Text> }

pub SeatIndexes is store.Indexes<Text, Seat> {
  fn add_keys(edit self, _user_id: Text, seat: Seat) {
    match seat {
      :farm(id) | :buyer(id) => @party.add(id)
    }
  }
}

// Whatever could name a farm is in a `Private` row, whose owner is that farm. Only `access.unseal`
// can look inside one.
pub type State {
  // By user id. Show these to others, and not email addresses.
  pub names: store.Table<Text, UserName> = store.Table(),
  pub seats: store.Table<Text, Seat, store.InMemory, SeatIndexes> = store.Table(),  // by user id
  pub buyers: store.Table<Text, Buyer> = store.Table(),                             // by id
  pub farms: store.Table<Text, Farm> = store.Table(),                               // by id
  pub identities: store.Table<Text, Private<FarmIdentity>> = store.Table(),         // by farm id
  pub lots: store.Table<Text, Lot> = store.Table(),                                 // by id
  pub labels: store.Table<Text, Private<LotLabel>> = store.Table(),                 // by lot id
}

pub State is store.Tables

pub const database = saved_state.Database<State>.new()

// Users sign in with an email address that they've shown is theirs. Their session is in a cookie.
pub const store_options: saved_state.Options = saved_state.Options {
  members: members.Options {
    token_transport: :cookie,
    names: :confirmed_emails,
    // So that an admin who leaves can be removed by another. Any admin can then demote or disable
    // the rest, so say that in your README.
    top_role: Role.admin.rank(),
  },
}

pub State is saved_state.Stored {
  keeps_members = true
  keeps_jobs = true
  staff_role = Role.staff.rank()  // The lowest rank for an export that takes `Staff`.

  // This runs after every change, whichever mutation, job or sign-up made it. If a rule is broken,
  // nothing is saved.
  fn rules(before: State, after: State, edit tx: saved_state.Tx) {
    State { names, seats, buyers, farms, identities, lots, labels } = after
    is_staff = tx.role >= Role.staff.rank()

    only_own_name = names.all_changes(before.names, (member_id, _, _) => member_id == tx.user_id)
    tx.guard_rule("only staff can set someone else's name", only_own_name or is_staff)

    same_records = buyers.all_changes(before.buyers, (_, _, _) => false)
      and seats.all_changes(before.seats, (_, _, _) => false)
      and farms.all_changes(before.farms, (_, _, _) => false)
      and identities.all_changes(before.identities, (_, _, _) => false)
      and lots.all_changes(before.lots, (_, _, _) => false)
      and labels.all_changes(before.labels, (_, _, _) => false)
    kept_records = tx.keeps_rule("only staff keep the records", is_staff or same_records)
    proved require kept_records

    seats_stay = seats.all_changes(
      before.seats,
      (_, old_seat, new_seat) => old_seat is none or new_seat is none,
    )
    kept_seats = tx.keeps_rule("an account never moves to another farm or buyer", seats_stay)
    proved require kept_seats

    nobody_promoted =
      tx.members.new_roles().all(it => it.role < Role.staff.rank() or not seats.has(it.id))
    tx.guard_rule("a farmer or a buyer is never made staff", nobody_promoted)
  }

  // These hold of all the rows, and a release that changes them tests the rows that it starts with.
  fn invariants(before: State, after: State, edit checks: saved_state.Checks) {
    State { identities, lots, labels, .. } = after

    owns_identity =
      identities.all_changes(before.identities, (id, _, row) => row is none or row?.owner == id)
    kept_owners = checks.keeps_rule("what names a farm is private to that farm", owns_identity)
    proved require kept_owners

    owns_labels = labels.all_changes(
      before.labels,
      (id, _, row) => row?.owner == lots.get(id)?.farm_id,
    ) and lots.all_changes(before.lots, (id, _, lot) => lot?.farm_id == labels.get(id)?.owner)
    checks.guard_rule("a lot's label is private to its farm", owns_labels)
  }
}
