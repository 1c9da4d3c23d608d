// The staff's record of the cocoa that has gone to buyers.
import calls
import fields
import time
import server/backend { Staff, Tx }
import ../share/codes { blend_code, delivery_code }
import ../share/weights { Grams, in_grams }
import ./access
import ./buyers
import ./dates
import ./ledger
import ./state { Delivery, Release, State }

pub data ListedDelivery {
  key number: Int,
  code: Text,
  blend: Int,
  blend_code: Text,
  buyer_id: Text,
  buyer_name: Text,
  delivered_on: time.Date,
  grams: Int,
}

pub ListedDelivery is fields.Fields

pub fn listed(db: State, staff: Staff, number: Int) -> ListedDelivery {
  Delivery { blend, buyer_id, delivered_on, grams } = access.delivery(db, staff, number)
  ListedDelivery {
    number,
    code: delivery_code(number),
    blend,
    blend_code: blend_code(blend),
    buyer_id,
    buyer_name: buyers.name_of(db, staff, buyer_id),
    delivered_on,
    grams,
  }
}

// Gives one blend's deliveries, or else all of them, with the newest first.
export query list(staff: Staff, db: State, blend: Int?) -> List<ListedDelivery> {
  rows = if blend is some(number) {
    db.deliveries.all_with_key(it => it.blend, number).to_list()
  } else {
    db.deliveries.all().to_list()
  }

  state.newest_first(rows).map(((number, _)) => listed(db, staff, number))
}

pub data NewDelivery { blend: Int, buyer_id: Text, delivered_on: time.Date, grams: Grams }

// Returns the new delivery's number.
export mutation add(staff: Staff, edit db: State, edit tx: Tx, delivery: NewDelivery) -> Int {
  claim if succeeds {
    delivery.grams <= (old db).left_in(:blend(delivery.blend))
      and ledger.has_lost(old db, db, delivery.blend, delivery.grams)
  }

  claim if succeeds {
    db.deliveries.row(result) is some(saved)
      and (saved.blend, saved.buyer_id) == (delivery.blend, delivery.buyer_id)
      and (saved.delivered_on, saved.grams) == (delivery.delivered_on, delivery.grams)
  }

  claim if succeeds and (old db).is_balanced() { db.is_balanced() }

  check_delivery(db, staff, delivery, tx.now)
  NewDelivery { blend, buyer_id, delivered_on, grams } = delivery
  db.last_delivery_number += 1
  number = db.last_delivery_number
  db.deliveries.insert(number, Delivery { blend, buyer_id, delivered_on, grams })
  db.releases.put((blend, buyer_id), Release {})
  ledger.pack(edit db, edit tx, number, blend, grams)
  number
}

fn check_delivery(db: State, staff: Staff, delivery: NewDelivery, now: Moment) {
  made_on = access.blend(db, staff, delivery.blend).made_on
  _ = access.buyer(db, staff, delivery.buyer_id)
  dates.check_new(delivery.delivered_on, now)

  (code, left) = (blend_code(delivery.blend), db.left_of_blend(delivery.blend))
  if delivery.delivered_on < made_on {
    fail calls.invalid("This delivery can't be older than {code}, which is from {made_on}.")
  }

  if delivery.grams > left {
    fail calls.invalid("Only {in_grams(left)} of {code} is left.", field: "grams")
  }
}

// A delivery never changes and a number is never reused, so the number says just what will go.
export mutation cancel(staff: Staff, edit db: State, number: Int) {
  claim succeeds == ((old db).deliveries.row(number) is not none)
  claim db.deliveries.row(number) is none and identical(db.releases, (old db).releases)
  claim if succeeds { ledger.has_returned(old db, db, (old db).parcels_of(number)) }
  claim if (old db).is_balanced() { db.is_balanced() }

  _ = access.delivery(db, staff, number)
  ledger.unpack(edit db, number)
  db.deliveries.remove(number)
}
