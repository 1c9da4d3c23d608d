// Who may see and do what. Queries and mutations get their rows from these functions, and don't
// test the user themselves.
import calls
import server/backend { Staff }
import server/private_rows { Private }
import ./state { Blend, Buyer, Farm, FarmIdentity, Lot, LotLabel, State }

// Opens what's private to a farm.
pub fn unseal<T>(_: Staff, stored: Private<T>) -> read T? {
  from stored

  stored.read(private_rows.read_as(stored.owner))
}

pub fn buyer(db: State, _: Staff, id: Str) -> Buyer {
  db.buyers.get(id) else fail calls.not_found("There's no such buyer.")
}

pub fn farm(db: State, staff: Staff, id: Str) -> (Farm, FarmIdentity) {
  if db.farms.get(id) is some(found)
      and db.identities.get(id) is some(stored)
      and unseal(staff, stored) is some(identity) {
    return (found, identity)
  }

  fail calls.not_found("There's no such farm.")
}

pub fn lot(db: State, staff: Staff, id: Str) -> (Lot, LotLabel) {
  if db.lots.get(id) is some(found)
      and db.labels.get(id) is some(stored)
      and unseal(staff, stored) is some(label) {
    return (found, label)
  }

  fail calls.not_found("That lot has been deleted.")
}

pub fn blend(db: State, _: Staff, number: Int) -> Blend {
  db.blends.get(number)
    else fail calls.not_found("There's no such blend. It may have been deleted.")
}

// The names of those who sign in for a farm or a buyer.
pub fn people_of(db: State, _: Staff, id: Str) -> List<Text> {
  db.seats.all_with_key(it => it.party, id).keys().filter_map(user_id => db.names.get(user_id))
}
