// The staff's record of the cocoa that has been received from farms.
import calls { Edit, Seen }
import fields
import time
import server/backend { Staff, Tx }
import server/private_rows { Private }
import ../share/countries { Country }
import ../share/names { name_key }
import ../share/weights { Grams, Part, in_grams }
import ./access
import ./dates
import ./farms
import ./state { Lot, LotLabel, State }

// So it has to be proved that no correction leaves a lot weighing less than it has supplied.
must only panic explicitly

pub data LotDetails { farm_id: Text, label: LotLabel, grams: Grams, received_on: time.Date }

pub data ListedLot {
  key id: Text,
  details: LotDetails,
  farm_name: Text,
  country: Country,
  left: Int,
}

pub LotDetails is fields.Fields
pub ListedLot is fields.Fields

pub fn details_of(db: State, staff: Staff, id: Str) -> LotDetails {
  (lot, label) = access.lot(db, staff, id)
  LotDetails { farm_id: lot.farm_id, label, grams: lot.grams, received_on: lot.received_on }
}

pub fn listed(db: State, staff: Staff, id: Str) -> ListedLot {
  (lot, _) = access.lot(db, staff, id)
  (farm, _) = access.farm(db, staff, lot.farm_id)
  ListedLot {
    id,
    details: details_of(db, staff, id),
    farm_name: farms.name_of(db, staff, lot.farm_id),
    country: farm.country,
    left: lot.left(),
  }
}

// Gives the lots that were recorded last first.
export query list(staff: Staff, db: State) -> List<ListedLot> {
  db.lots.all().reversed().keys().map(id => listed(db, staff, id))
}

export mutation add(staff: Staff, edit db: State, edit tx: Tx, details: LotDetails) -> Text {
  id = tx.new_id()
  check_details(db, staff, id, details, tx.now)
  db.lots.insert(id, row_of(details, 0))
  db.labels.insert(id, Private(details.farm_id, details.label))
  id
}

// Only these two rows say whose lot it is, so a new farm shows at once in every batch. The page
// asks before it moves a blended lot, and says `seems_unused` if it saw no need to.
export mutation update(
  staff: Staff,
  edit db: State,
  edit tx: Tx,
  id: Text,
  change: Edit<LotDetails>,
  seems_unused: Bool = false,
) -> LotDetails {
  // No blend, portion, release, approval or record changes, and no other lot.
  claim identical(db, State { ..old db, lots: db.lots, labels: db.labels })
  claim db.lots.differs_only_at((old db).lots, id)
    and db.labels.differs_only_at((old db).labels, id)
  claim if succeeds {
    change.over(details_of(old db, staff, id)) returns entered
      and db.lots.row(id) is some(lot)
      and lot.farm_id == entered.farm_id
      and lot.grams == entered.grams
      and lot.used == (old db).lots.row(id)?.used
  }

  (saved, _) = access.lot(db, staff, id)
  details = change.over(details_of(db, staff, id))
  check_details(db, staff, id, details, tx.now)
  if saved.used > 0 and details.received_on != saved.received_on {
    fail calls.invalid("This lot is in a blend, so its date can't change.")
  }

  if saved.used > 0 and seems_unused and details.farm_id != saved.farm_id {
    fail calls.invalid("This lot has just gone into a blend. Save again to confirm the move.")
  }

  if details.grams < saved.used {
    fail calls.invalid(
      "Blends have already taken {in_grams(saved.used)} of this lot.",
      field: "grams",
    )
  }

  db.lots.put(id, row_of(details, saved.used))
  db.labels.put(id, Private(details.farm_id, details.label))
  details
}

export mutation delete(staff: Staff, edit db: State, id: Text, seen: Seen<LotDetails>) {
  (saved, _) = access.lot(db, staff, id)
  seen.check_unchanged(details_of(db, staff, id))
  if saved.used > 0 {
    fail calls.invalid("This lot is in a blend, so it can't be deleted.")
  }

  db.lots.remove(id)
  db.labels.remove(id)
}

fn check_details(db: State, staff: Staff, id: Str, details: LotDetails, now: Moment) {
  if not db.farms.has(details.farm_id) { fail calls.invalid("Choose a farm.", field: "farm_id") }
  if db.lots.get(id)?.received_on != details.received_on {
    dates.check_new(details.received_on, now)
  }

  // An index would be quicker, but its keys wouldn't be private.
  wanted = name_key(details.label)
  for other_id in db.lots.all().keys() {
    if other_id != id and name_key(access.lot(db, staff, other_id).1) == wanted {
      fail calls.invalid("Another lot has that label.", field: "label")
    }
  }
}

fn row_of(details: LotDetails, used: Part) -> Lot {
  require used <= details.grams

  Lot { farm_id: details.farm_id, received_on: details.received_on, grams: details.grams, used }
}
