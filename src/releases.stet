// Staff preview a blend as a buyer would see it, and release it to them.
import calls
import server/backend { Staff }
import ../share/traces { Trace }
import ./access
import ./state { Release, State }
import ./tracing

// With no buyer, every farm is named. A blend needn't be released to be previewed.
export query preview(staff: Staff, db: State, number: Int, buyer_id: Text?) -> Trace {
  _ = access.blend(db, staff, number)
  viewer = if buyer_id is some(id) {
    access.in_place_of_buyer(db, staff, id)
  } else {
    access.as_staff(staff)
  }

  tracing.trace_of(db, viewer, number)
}

// Gives the ids of the buyers that can open this blend.
export query recipients(_: Staff, db: State, number: Int) -> List<Text> { db.recipients_of(number) }

export mutation release(staff: Staff, edit db: State, number: Int, buyer_id: Text) {
  _ = access.blend(db, staff, number)
  _ = access.buyer(db, staff, buyer_id)
  db.releases.put((number, buyer_id), Release {})
}

export mutation take_back(_: Staff, edit db: State, number: Int, buyer_id: Text) {
  if db.has_delivered(number, buyer_id) {
    fail calls.invalid("This buyer has a delivery of this batch, so it can't be taken back.")
  }

  db.releases.remove((number, buyer_id))
}
