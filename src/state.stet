// What the server saves, and the rules that it follows. Rows are held in memory, and each change is
// synced to a log on disk before the reply is sent.
part balances
part records
part rules

import time
import server/members
import server/private_rows { Private }
import server/saved_state
import server/store
import ../share/countries { Country }
import ../share/products { Product }
import ../share/weights { Grams, Part }
import ./roles { Role }

// Whatever could name a farm is in a `Private` row, whose owner is that farm. Only `access.unseal`
// can look inside one.
pub type State {
  // By user id. The accounts know who is disabled too, but a query on the State can't ask them.
  pub names: store.Table<Text, UserName> = store.Table(),
  pub seats: store.Table<Text, Seat, store.InMemory, SeatIndexes> = store.Table(),
  pub disabled_at: store.Table<Text, Moment> = store.Table(),

  // By buyer id.
  pub buyers: store.Table<Text, Buyer> = store.Table(),

  // By farm id.
  pub farms: store.Table<Text, Farm> = store.Table(),
  pub identities: store.Table<Text, Private<FarmIdentity>> = store.Table(),
  pub stories: store.Table<Text, Private<Story>> = store.Table(),

  // By farm id, and then the buyer's id or the choice's.
  pub approvals: store.Table<(Text, Text), Approval, store.InMemory, ApprovalIndexes> =
    store.Table(),
  pub choices: store.Table<(Text, Text), Choice> = store.Table(),

  // By lot id.
  pub lots: store.Table<Text, Lot, store.InMemory, LotIndexes> = store.Table(),
  pub labels: store.Table<Text, Private<LotLabel>> = store.Table(),

  // By blend number, and for a release, the buyer's id.
  pub blends: store.Table<Int, Blend> = store.Table(),
  pub releases: store.Table<(Int, Text), Release, store.InMemory, ReleaseIndexes> = store.Table(),
  pub last_blend_number: Int = 0,

  // By portion id.
  pub portions: store.Table<Text, Portion, store.InMemory, PortionIndexes> = store.Table(),

  // By delivery number.
  pub deliveries: store.Table<Int, Delivery, store.InMemory, DeliveryIndexes> = store.Table(),
  pub last_delivery_number: Int = 0,

  // By parcel id.
  pub parcels: store.Table<Text, Parcel, store.InMemory, ParcelIndexes> = store.Table(),
}

pub State is store.Tables

// How much of a blend hasn't gone into later ones, or been delivered.
pub fn State.left_of_blend(self, number: Int) -> Int { @portions.sum_by(it => it.blend, number) }

pub fn State.recipients_of(self, number: Int) -> List<Text> {
  @releases.all().under(number).keys().map(((_, buyer_id)) => buyer_id)
}

pub fn State.has_delivered(self, number: Int, buyer_id: Str) -> Bool {
  @deliveries.count_by(it => it.release, (number, Text(buyer_id))) > 0
}

pub const database = saved_state.Database<State>.new()

// Users sign in with an email address that they've shown is theirs. Their session is in a cookie.
pub const store_options: saved_state.Options = saved_state.Options {
  members: members.Options {
    token_transport: :cookie,
    names: :confirmed_emails,
    // So that an admin who leaves can be removed by another.
    top_role: Role.admin.rank(),
  },
}

pub State is saved_state.Stored {
  keeps_members = true
  keeps_jobs = true
  staff_role = Role.staff.rank()  // The lowest rank for an export that takes `Staff`.

  // This runs after every change, whichever mutation or job made it. If a rule is broken,
  // nothing is saved. One with a `proved require` is also proved of every mutation.
  fn rules(before: State, after: State, edit tx: saved_state.Tx) {
    is_staff = tx.role >= Role.staff.rank()

    only_own_name = after.names.all_changes(before.names, (id, _, _) => id == tx.user_id)
    tx.guard_rule("only staff can set someone else's name", only_own_name or is_staff)

    promotes_seat =
      tx.members.new_roles().any(it => it.role >= Role.staff.rank() and after.seats.has(it.id))
    tx.guard_rule("a farmer or a buyer is never made staff", not promotes_seat)

    kept_seats =
      tx.keeps_rule("an account never moves to another farm or buyer", seats_stay(before, after))
    proved require kept_seats

    kept_records =
      tx.keeps_rule("only staff keep the records", is_staff or records_stay(before, after))
    proved require kept_records

    kept_companies = tx.keeps_rule("farms and buyers aren't deleted", companies_stay(before, after))
    proved require kept_companies

    kept_recipes =
      tx.keeps_rule("what went into a blend never changes", recipes_stay(before, after))
    proved require kept_recipes

    kept_portions =
      tx.keeps_rule("a blend's recorded portions never change", portions_stay(before, after))
    proved require kept_portions

    kept_numbers =
      tx.keeps_rule("a blend's number is never used again", numbers_are_new(before, after))
    proved require kept_numbers

    kept_deliveries = tx.keeps_rule("a delivery never changes", deliveries_stay(before, after))
    proved require kept_deliveries

    kept_delivery_numbers = tx.keeps_rule(
      "a delivery's number is never used again",
      delivery_numbers_are_new(before, after),
    )
    proved require kept_delivery_numbers

    kept_lots =
      tx.keeps_rule("a lot that's in a blend keeps its date", used_lots_stay(before, after))
    proved require kept_lots

    kept_dates = tx.keeps_rule("no new date is before 2000", new_dates_are_recent(before, after))
    proved require kept_dates

    kept_voice = tx.keeps_rule(
      "only a farm's own farmers speak for it",
      speaks_for_own_farm(before, after, tx.user_id),
    )
    proved require kept_voice

    kept_choices =
      tx.keeps_rule("each choice is recorded for good", choices_are_recorded(before, after))
    proved require kept_choices

    kept_truth = tx.keeps_rule(
      "a farm's record says just what happened",
      choices_are_true(before, after, tx.user_id, tx.now),
    )
    proved require kept_truth

    kept_buyers =
      tx.keeps_rule("an approved buyer stays the same company", approved_buyers_stay(before, after))
    proved require kept_buyers

    // Every mutation keeps the weights right by itself, with no help from the invariants' guards.
    if not tx.skips_proof {
      proved require if before.is_balanced() { after.is_balanced() }
    }
  }

  // These hold of all the rows, and a release that changes them tests the rows that it starts with.
  fn invariants(before: State, after: State, edit checks: saved_state.Checks) {
    kept_references = checks.keeps_rule(
      "what a release or a lot refers to is there",
      references_hold(before, after),
    )
    proved require kept_references

    kept_releases = checks.keeps_rule(
      "a buyer can open each batch that they have a delivery of",
      deliveries_are_released(before, after),
    )
    proved require kept_releases

    kept_names = checks.keeps_rule(
      "what names a farm is private to that farm",
      farms_own_their_names(before, after),
    )
    proved require kept_names

    kept_labels = checks.keeps_rule(
      "a lot's label is private to its farm",
      farms_own_their_labels(before, after),
    )
    proved require kept_labels

    kept_lots = checks.keeps_rule(
      "each gram that has left a lot is in exactly one blend or delivery",
      lots_add_up(before, after),
    )
    proved require kept_lots

    kept_draws =
      checks.keeps_rule("a blend has lost just what later blends took", draws_add_up(before, after))
    proved require kept_draws

    kept_parcels = checks.keeps_rule(
      "deliveries hold just what their blends gave them",
      parcels_add_up(before, after),
    )
    proved require kept_parcels

    // `rules` proves these two, as part of `is_balanced`, since a deletion only keeps them if they
    // were true before.
    checks.guard_rule("a blend's portions add up to its weight", blends_add_up(before, after))
    checks.guard_rule("a delivery's parcels add up to its weight", deliveries_add_up(before, after))
  }
}
