// What the server saves, and the rules that it follows. Rows are held in memory, and each change is
// synced to a log on disk before the reply is sent.
part records
part rules

import time
import server/members
import server/private_rows { Private }
import server/saved_state
import server/store
import ../share/countries { Country }
import ../share/products { Product }
import ../share/weights { Grams, Part }
import ./roles { Role }

// Whatever could name a farm is in a `Private` row, whose owner is that farm. Only `access.unseal`
// can look inside one.
pub type State {
  // By user id. Show these to others, and not email addresses.
  pub names: store.Table<Text, UserName> = store.Table(),
  pub seats: store.Table<Text, Seat, store.InMemory, SeatIndexes> = store.Table(),  // by user id
  pub buyers: store.Table<Text, Buyer> = store.Table(),                             // by id
  pub farms: store.Table<Text, Farm> = store.Table(),                               // by id
  pub identities: store.Table<Text, Private<FarmIdentity>> = store.Table(),         // by farm id
  pub stories: store.Table<Text, Private<Story>> = store.Table(),                   // by farm id
  // By farm id and buyer id.
  pub approvals: store.Table<(Text, Text), Approval, store.InMemory, ApprovalIndexes> =
    store.Table(),
  pub choices: store.Table<(Text, Text), Choice> = store.Table(),  // by farm id and id
  pub lots: store.Table<Text, Lot, store.InMemory, LotIndexes> = store.Table(),  // by id
  pub labels: store.Table<Text, Private<LotLabel>> = store.Table(),  // by lot id
  pub blends: store.Table<Int, Blend> = store.Table(),  // by number
  pub portions: store.Table<Text, Portion, store.InMemory, PortionIndexes> = store.Table(),
  // By blend number and buyer id.
  pub releases: store.Table<(Int, Text), Release, store.InMemory, ReleaseIndexes> = store.Table(),
  pub last_blend_number: Int = 0,
}

pub State is store.Tables

// How much of a blend hasn't gone into later ones.
pub fn State.left_of_blend(self, number: Int) -> Int { @portions.sum_by(it => it.blend, number) }

pub fn State.recipients_of(self, number: Int) -> List<Text> {
  @releases.all().under(number).keys().map(((_, buyer_id)) => buyer_id)
}

pub const database = saved_state.Database<State>.new()

// Users sign in with an email address that they've shown is theirs. Their session is in a cookie.
pub const store_options: saved_state.Options = saved_state.Options {
  members: members.Options {
    token_transport: :cookie,
    names: :confirmed_emails,
    // So that an admin who leaves can be removed by another. Any admin can then demote or disable
    // the rest, so say that in your README.
    top_role: Role.admin.rank(),
  },
}

pub State is saved_state.Stored {
  keeps_members = true
  keeps_jobs = true
  staff_role = Role.staff.rank()  // The lowest rank for an export that takes `Staff`.

  // This runs after every change, whichever mutation, job or sign-up made it. If a rule is broken,
  // nothing is saved.
  fn rules(before: State, after: State, edit tx: saved_state.Tx) {
    rules_for_people(before, after, edit tx)
    rules_for_records(before, after, edit tx)
    rules_for_consent(before, after, edit tx)
  }

  // These hold of all the rows, and a release that changes them tests the rows that it starts with.
  fn invariants(before: State, after: State, edit checks: saved_state.Checks) {
    check_weights(before, after, edit checks)
    check_owners(before, after, edit checks)
  }
}
