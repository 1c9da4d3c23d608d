// Follows a lot forward, for staff, to the blends and deliveries that it's in now.
import server/backend { Staff }
import ./access
import ./blends { Transfer }
import ./deliveries { ListedDelivery }
import ./lots { ListedLot }
import ./state { State }

// So many grams of a lot that are in one delivery.
pub data Delivered { delivery: ListedDelivery, grams: Int }

// Where all of a lot is now. Each of the lists has the newest first.
pub data Whereabouts { lot: ListedLot, in_blends: List<Transfer>, in_deliveries: List<Delivered> }

export query find(staff: Staff, db: State, id: Text) -> Whereabouts {
  var blended = Map<Int, Int>(), delivered = Map<Int, Int>()
  for portion in db.portions.all_with_key(it => it.lot, id).values() {
    if portion.left > 0 { blended.get_or_insert(portion.blend, 0) += portion.left }
  }

  for parcel in db.parcels.all_with_key(it => it.lot, id).values() {
    delivered.get_or_insert(parcel.delivery, 0) += parcel.grams
  }

  blend_numbers = blended.keys().sorted_by(it => (access.blend(db, staff, it).made_on, it))
  rows = delivered.keys().map(number => (number, access.delivery(db, staff, number)))
  Whereabouts {
    lot: lots.listed(db, staff, id),
    in_blends: blend_numbers.reversed().map(number => Transfer {
      other: blends.stock_of(db, staff, :blend(number)),
      grams: blended.get(number) else panic("it's one of the keys"),
    }),
    in_deliveries: state.newest_first(rows).map(((number, _)) => Delivered {
      delivery: deliveries.listed(db, staff, number),
      grams: delivered.get(number) else panic("it's one of the keys"),
    }),
  }
}
