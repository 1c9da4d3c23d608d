// Where the cocoa that a buyer was delivered came from. Their own statement and the staff's preview
// both come from `statement_of`.
import calls
import time
import server/backend { Now, Staff, User }
import ../share/names { with_place }
import ../share/periods { period_problem }
import ../share/traces { DeliveryNote, NamedFarm, Strand, weight_of }
import ./access { Viewer }
import ./dates
import ./state { State }
import ./tracing

// The newest deliveries come first. The strands have no routes, and the farms no stories.
pub data Statement {
  buyer_name: Text,
  first: time.Date,
  last: time.Date,
  deliveries: List<DeliveryNote>,
  grams: Int,
  strands: List<Strand>,
  farms: List<NamedFarm>,
} where deliveries.sum(note => note.grams) == grams and weight_of(strands) == grams

// A day that's left out is the first or the last of this year in Zurich.
export query open(
  user: User,
  db: State,
  now: Now,
  first: time.Date?,
  last: time.Date?,
) -> Statement {
  statement_of(db, access.as_buyer(db, user), now, first, last)
}

export query preview(
  staff: Staff,
  db: State,
  now: Now,
  buyer_id: Text,
  first: time.Date?,
  last: time.Date?,
) -> Statement {
  statement_of(db, access.in_place_of_buyer(db, staff, buyer_id), now, first, last)
}

fn statement_of(
  db: State,
  viewer: Viewer,
  now: Moment,
  chosen_first: time.Date?,
  chosen_last: time.Date?,
) -> Statement {
  (new_year, year_end) = dates.this_year(now)
  (first, last) = (chosen_first else new_year, chosen_last else year_end)
  if period_problem(first, last) is some(problem) { fail calls.invalid(problem) }

  buyer = access.own_company(db, viewer)
  deliveries =
    access.deliveries_to(db, viewer, none).filter(note => first <= note.delivered_on <= last)
  strands = tracing.strands_delivered(db, viewer, deliveries)
  Statement {
    buyer_name: with_place(buyer.name, buyer.town),
    first,
    last,
    deliveries,
    grams: deliveries.sum(note => note.grams),
    strands,
    farms: tracing.farms_in(db, viewer, strands).map(farm => NamedFarm { ..farm, story: "" }),
  }
}
