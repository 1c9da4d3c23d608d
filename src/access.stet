// Who may see what. Queries and mutations get their rows from these functions, and don't test the
// user themselves.
import calls
import server/backend { Staff, User }
import server/members { Members }
import server/private_rows { Private }
import ../share/traces { DeliveryNote }
import ./state { Blend, Buyer, Delivery, Farm, FarmIdentity, Lot, LotLabel, Seat, State, Story }

// ## Who is looking

pub type Audience = staff | farm(Text) | buyer(Text)

// Only this module can make a Viewer, so a query can't look through someone else's eyes.
pub check Viewer { pub readonly audience: Audience }

pub fn as_staff(_: Staff) -> Viewer { Viewer { audience: :staff } }

// Returns the id of the farm that the user signs in for.
pub fn own_farm_id(db: State, user: User) -> Text {
  claim if succeeds { db.seats.row(user.id) is some(:farm(id)) and id == result }

  some(:farm(farm_id)) =
    db.seats.get(user.id) else fail calls.forbidden("Only a farm's own farmers can do that.")
  farm_id
}

pub fn as_farmer(db: State, user: User) -> Viewer {
  Viewer { audience: :farm(own_farm_id(db, user)) }
}

// Returns the id of the buyer that the user signs in for.
pub fn own_buyer_id(db: State, user: User) -> Text {
  claim if succeeds { db.seats.row(user.id) is some(:buyer(id)) and id == result }

  some(:buyer(buyer_id)) =
    db.seats.get(user.id) else fail calls.forbidden("Only a buyer can open batches and statements.")
  buyer_id
}

// Whether the user signs in for a buyer that this blend is released to.
pub spec fn has_batch(db: State, user: User, number: Int) -> Bool {
  db.seats.row(user.id) is some(:buyer(id)) and db.releases.row((number, id)) is not none
}

pub fn as_buyer(db: State, user: User) -> Viewer {
  Viewer { audience: :buyer(own_buyer_id(db, user)) }
}

pub fn as_buyer_of(db: State, user: User, number: Int) -> Viewer {
  buyer_id = own_buyer_id(db, user)
  if not db.releases.has((number, buyer_id)) {
    fail calls.not_found("You have no batch with that number.")
  }

  Viewer { audience: :buyer(buyer_id) }
}

// Returns a buyer's Viewer, and the numbers of their batches with the newest first.
pub fn batches_of(db: State, user: User) -> (Viewer, List<Int>) {
  claim succeeds == (db.seats.row(user.id) is some(:buyer(_)))
  claim if succeeds {
    db.seats.row(user.id) is some(:buyer(id)) and result.0.audience == :buyer(id)
  }

  claim if succeeds {
    every number in result.1 { has_batch(db, user, number) }
  }

  claim if succeeds {
    every number: Int {
      if has_batch(db, user, number) { result.1.has(number) }
    }
  }

  buyer_id = own_buyer_id(db, user)
  released = db.releases.all_with_key(it => it.buyer, buyer_id).keys()
  (Viewer { audience: :buyer(buyer_id) }, released.reversed().map(((number, _)) => number))
}

pub fn in_place_of_buyer(db: State, staff: Staff, buyer_id: Str) -> Viewer {
  _ = buyer(db, staff, buyer_id)
  Viewer { audience: :buyer(buyer_id) }
}

// ## What's private to a farm

pub spec fn may_know(db: State, audience: Audience, farm_id: Text) -> Bool {
  match audience {
    :staff => true
    :farm(id) => id == farm_id
    :buyer(id) => db.approvals.row((farm_id, id)) is not none
  }
}

// This goes by the approvals as they are now, so one that's withdrawn covers older batches too.
pub fn unseal<T>(db: State, viewer: Viewer, stored: Private<T>) -> read T? {
  from stored

  claim (result is not none) == may_know(db, viewer.audience, stored.owner)

  is_allowed = match viewer.audience {
    :staff => true
    :farm(farm_id) => farm_id == stored.owner
    :buyer(buyer_id) => db.approvals.has((stored.owner, buyer_id))
  }

  if is_allowed { stored.read(private_rows.read_as(stored.owner)) } else { none }
}

pub fn identity(db: State, viewer: Viewer, farm_id: Str) -> FarmIdentity? {
  stored = try db.identities.get(farm_id)
  unseal(db, viewer, stored)
}

pub fn story(db: State, viewer: Viewer, farm_id: Str) -> Story? {
  stored = try db.stories.get(farm_id)
  unseal(db, viewer, stored)
}

pub fn label(db: State, viewer: Viewer, lot_id: Str) -> LotLabel? {
  stored = try db.labels.get(lot_id)
  unseal(db, viewer, stored)
}

// ## What's private to a buyer

pub fn own_company(db: State, viewer: Viewer) -> Buyer {
  :buyer(id) = viewer.audience else panic("only a buyer has one")
  db.buyers.get(id) else panic("buyers aren't deleted")
}

// Whether this is a true account of a delivery, which went to that audience.
pub spec fn is_own_note(db: State, audience: Audience, note: DeliveryNote) -> Bool {
  db.deliveries.row(note.number) is some(it)
    and audience == :buyer(it.buyer_id)
    and (note.blend, note.delivered_on, note.grams) == (it.blend, it.delivered_on, Int(it.grams))
}

// Returns a buyer's deliveries of one blend, or else all of theirs, with the newest first. Nobody
// else has any.
pub fn deliveries_to(db: State, viewer: Viewer, blend: Int?) -> List<DeliveryNote> {
  claim every note in result {
    is_own_note(db, viewer.audience, note) and (blend is none or blend == note.blend)
  }

  claim every number, it in db.deliveries.contents() {
    if viewer.audience == :buyer(it.buyer_id) and (blend is none or blend == it.blend) {
      any note in result { note.number == number }
    }
  }

  claim result.all_distinct(note => note.number)

  :buyer(id) = viewer.audience else return []
  rows = if blend is some(number) {
    db.deliveries.all_with_key(it => it.release, (number, id)).to_list()
  } else {
    db.deliveries.all_with_key(it => it.buyer, id).to_list()
  }

  sorted = state.newest_first(rows)
  prove every (number, it) in rows {
    identical(db.deliveries.row(number), some(it))
      and it.buyer_id == id
      and (blend is none or blend == it.blend)
  }

  prove every (number, it) in sorted {
    identical(db.deliveries.row(number), some(it))
      and it.buyer_id == id
      and (blend is none or blend == it.blend)
  }

  prove rows.all_distinct(row => row.0)
  prove sorted.all_distinct(row => row.0)
  prove every number, it in db.deliveries.contents() {
    if it.buyer_id == id and (blend is none or blend == it.blend) {
      any row in sorted { row.0 == number }
    }
  }

  sorted.map(((number, it)) => DeliveryNote {
    number,
    blend: it.blend,
    delivered_on: it.delivered_on,
    grams: it.grams,
  })
}

// ## Rows for staff, who may see them all

pub fn buyer(db: State, _: Staff, id: Str) -> Buyer {
  db.buyers.get(id) else fail calls.not_found("There's no such buyer.")
}

pub fn farm(db: State, staff: Staff, id: Str) -> (Farm, FarmIdentity) {
  (some(found), some(named)) = (db.farms.get(id), identity(db, as_staff(staff), id))
    else fail calls.not_found("There's no such farm.")
  (found, named)
}

pub fn lot(db: State, staff: Staff, id: Str) -> (Lot, LotLabel) {
  (some(found), some(text)) = (db.lots.get(id), label(db, as_staff(staff), id))
    else fail calls.not_found("That lot has been deleted.")
  (found, text)
}

pub fn blend(db: State, _: Staff, number: Int) -> Blend {
  db.blends.get(number)
    else fail calls.not_found("There's no such blend. It may have been deleted.")
}

pub fn delivery(db: State, _: Staff, number: Int) -> Delivery {
  db.deliveries.get(number)
    else fail calls.not_found("There's no such delivery. It may have been canceled already.")
}

// ## People

// The ids of those who sign in for a farm or a buyer. A farmer sees only their own farm's.
pub fn user_ids_of(db: State, viewer: Viewer, id: Str) -> List<Text> {
  if viewer.audience != :staff and viewer.audience != :farm(id) { return [] }
  user_ids = db.seats.all_with_key(it => it.party, id).keys()
  user_ids.filter(user_id => not db.disabled_at.has(user_id))
}

// Their names.
pub fn people_of(db: State, viewer: Viewer, id: Str) -> List<Text> {
  user_ids_of(db, viewer, id).filter_map(user_id => db.names.get(user_id))
}

// A farmer may know the email address of anyone at their own farm, even one who is disabled.
pub fn address_of(db: State, accounts: Members, user: User, farmer_id: Str) -> Text? {
  claim if succeeds and result is not none {
    db.seats.row(user.id) is some(:farm(own)) and db.seats.row(farmer_id) == Seat.farm(own)
  }

  if db.seats.get(farmer_id) != Seat.farm(own_farm_id(db, user)) { return none }
  accounts.get(farmer_id)?.name
}
