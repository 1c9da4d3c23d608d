// The staff's list of the farms that supply cocoa.
import calls { Edit }
import fields
import server/backend { Staff, Tx }
import server/private_rows { Private }
import ../share/countries { Country }
import ../share/names { name_key, with_place }
import ./access
import ./buyers
import ./state { Farm, FarmIdentity, Name, Place, State }

pub data FarmDetails { name: Name, region: Place, country: Country }
pub data ListedFarm { key id: Text, details: FarmDetails, people: Text, named_to: Text }

pub FarmDetails is fields.Fields
pub ListedFarm is fields.Fields

pub fn details_of(db: State, staff: Staff, id: Str) -> FarmDetails {
  (farm, identity) = access.farm(db, staff, id)
  FarmDetails { name: identity.name, region: identity.region, country: farm.country }
}

pub fn name_of(db: State, staff: Staff, id: Str) -> Text {
  (_, identity) = access.farm(db, staff, id)
  with_place(identity.name, identity.region)
}

export query list(staff: Staff, db: State) -> List<ListedFarm> {
  listed = db.farms.all().keys().map(id => ListedFarm {
    id,
    details: details_of(db, staff, id),
    people: access.people_of(db, access.as_staff(staff), id).join(", "),
    named_to: buyers.names_of(db, staff, db.approvals.all().under(id).keys().map(key => key.1)),
  })

  listed.sorted_by(farm => name_key(farm.details.name))
}

export mutation add(staff: Staff, edit db: State, edit tx: Tx, details: FarmDetails) -> Text {
  id = tx.new_id()
  save(edit db, staff, id, details)
  id
}

export mutation update(
  staff: Staff,
  edit db: State,
  id: Text,
  change: Edit<FarmDetails>,
) -> FarmDetails {
  details = change.over(details_of(db, staff, id))
  save(edit db, staff, id, details)
  details
}

fn save(edit db: State, staff: Staff, id: Str, details: FarmDetails) {
  for other_id in db.farms.all().keys() {
    if other_id != id and look_alike(details_of(db, staff, other_id), details) {
      fail calls.invalid("That region already has a farm with this name.", field: "name")
    }
  }

  db.farms.put(id, Farm { country: details.country })
  db.identities.put(id, Private(id, FarmIdentity { name: details.name, region: details.region }))
}

fn look_alike(a: FarmDetails, b: FarmDetails) -> Bool {
  name_key(a.name) == name_key(b.name) and name_key(a.region) == name_key(b.region)
}
