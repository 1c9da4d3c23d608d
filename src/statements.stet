// Where the cocoa that a buyer was delivered came from. Their own statement and the staff's preview
// both come from `statement_of`.
import calls
import time
import server/backend { Now, Staff, User }
import ../share/names { with_place }
import ../share/periods { period_problem }
import ../share/traces { DeliveryNote, NamedFarm, Strand, weight_of }
import ./access { Audience, Viewer }
import ./dates
import ./state { State }
import ./tracing

// The newest deliveries come first. The strands have no routes, and the farms no stories.
pub data Statement {
  buyer_name: Text,
  first: time.Date,
  last: time.Date,
  deliveries: List<DeliveryNote>,
  grams: Int,
  strands: List<Strand>,
  farms: List<NamedFarm>,
} where deliveries.sum(note => note.grams) == grams and weight_of(strands) == grams

// Whether it lists just that buyer's deliveries from its first day to its last, once each, and
// gives each country, named lot and pool just its own grams in those.
spec fn is_true_for(db: State, audience: Audience, shown: Statement) -> Bool {
  has_only_theirs = every note in shown.deliveries {
    access.is_own_note(db, audience, note) and shown.first <= note.delivered_on <= shown.last
  }

  has_all_theirs = every number, it in db.deliveries.contents() {
    if audience == :buyer(it.buyer_id) and shown.first <= it.delivered_on <= shown.last {
      any note in shown.deliveries { note.number == number }
    }
  }

  has_only_theirs
    and has_all_theirs
    and shown.deliveries.all_distinct(note => note.number)
    and tracing.shows_delivered(db, audience, shown.deliveries, shown.strands)
    and traces.are_in_order(shown.strands)
}

// A day that's left out is the first or the last of this year in Zurich.
export query open(
  user: User,
  db: State,
  now: Now,
  first: time.Date?,
  last: time.Date?,
) -> Statement {
  claim if succeeds {
    db.seats.row(user.id) is some(:buyer(id)) and is_true_for(db, :buyer(id), result)
  }

  claim if db.seats.row(user.id) is some(:buyer(_)) and first is some(from) and last is some(to) {
    succeeds == (from <= to)
  }

  claim if succeeds {
    (first is none or first == result.first) and (last is none or last == result.last)
  }

  statement_of(db, access.as_buyer(db, user), now, first, last)
}

export query preview(
  staff: Staff,
  db: State,
  now: Now,
  buyer_id: Text,
  first: time.Date?,
  last: time.Date?,
) -> Statement {
  statement_of(db, access.in_place_of_buyer(db, staff, buyer_id), now, first, last)
}

fn statement_of(
  db: State,
  viewer: Viewer,
  now: Moment,
  chosen_first: time.Date?,
  chosen_last: time.Date?,
) -> Statement {
  claim if succeeds { is_true_for(db, viewer.audience, result) }

  (new_year, year_end) = dates.this_year(now)
  (first, last) = (chosen_first else new_year, chosen_last else year_end)
  if period_problem(first, last) is some(problem) { fail calls.invalid(problem) }

  buyer = access.own_company(db, viewer)
  deliveries =
    access.deliveries_to(db, viewer, none).filter(note => first <= note.delivered_on <= last)
  strands = tracing.strands_delivered(db, viewer, deliveries)
  Statement {
    buyer_name: with_place(buyer.name, buyer.town),
    first,
    last,
    deliveries,
    grams: deliveries.sum(note => note.grams),
    strands,
    farms: tracing.farms_in(db, viewer, strands).map(farm => NamedFarm { ..farm, story: "" }),
  }
}
