// The staff's list of the companies that buy chocolate.
import calls { Edit }
import fields
import server/backend { Staff, Tx }
import ../share/names { name_key, with_place }
import ./access
import ./state { Buyer, Name, Place, State }

pub data BuyerDetails { name: Name, town: Place }

pub data ListedBuyer {
  key id: Text,
  details: BuyerDetails,
  people: Text,
  batch_count: Int,
  approval_count: Int,
}

pub BuyerDetails is fields.Fields
pub ListedBuyer is fields.Fields

pub fn BuyerDetails.new(buyer: Buyer) -> BuyerDetails {
  BuyerDetails { name: buyer.name, town: buyer.town }
}

pub fn name_of(db: State, staff: Staff, id: Str) -> Text {
  buyer = access.buyer(db, staff, id)
  with_place(buyer.name, buyer.town)
}

pub fn names_of(db: State, staff: Staff, ids: [Text]) -> Text {
  ids.map(id => name_of(db, staff, id)).join(", ")
}

export query list(staff: Staff, db: State) -> List<ListedBuyer> {
  listed = db.buyers.all().keys().map(id => ListedBuyer {
    id,
    details: BuyerDetails(access.buyer(db, staff, id)),
    people: access.people_of(db, access.as_staff(staff), id).join(", "),
    batch_count: db.releases.count_by(it => it.buyer, id),
    approval_count: db.approvals.count_by(it => it.buyer, id),
  })

  listed.sorted_by(buyer => name_key(buyer.details.name))
}

export mutation add(_: Staff, edit db: State, edit tx: Tx, details: BuyerDetails) -> Text {
  id = tx.new_id()
  db.buyers.insert(id, checked_row(db, id, details))
  id
}

export mutation update(
  staff: Staff,
  edit db: State,
  id: Text,
  change: Edit<BuyerDetails>,
) -> BuyerDetails {
  saved = BuyerDetails(access.buyer(db, staff, id))
  details = change.over(saved)
  if details == saved { return saved }
  if db.approvals.count_by(it => it.buyer, id) > 0 {
    fail calls.invalid("A farm has approved this buyer as it's written, so it can't be changed.")
  }

  db.buyers.put(id, checked_row(db, id, details))
  details
}

fn checked_row(db: State, id: Str, details: BuyerDetails) -> Buyer {
  buyer = Buyer { name: details.name, town: details.town }
  for other in db.buyers.all() {
    if other.key() != id and look_alike(other.value(), buyer) {
      fail calls.invalid("That town already has a buyer with this name.", field: "name")
    }
  }

  buyer
}

// A farmer has only the name and the town to tell buyers apart by.
fn look_alike(a: Buyer, b: Buyer) -> Bool {
  name_key(a.name) == name_key(b.name) and name_key(a.town) == name_key(b.town)
}
