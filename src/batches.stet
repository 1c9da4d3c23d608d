// What a buyer sees. A batch is a blend that staff have released to them.
import server/backend { User }
import ../share/traces { NamedFarm, Origin, Strand, Trace }
import ./access { Viewer }
import ./state { State }
import ./tracing

// Gives the newest first.
export query list(user: User, db: State) -> List<Trace> {
  claim succeeds == (db.seats.row(user.id) is some(:buyer(_)))
  claim if succeeds {
    every brief in result {
      access.has_batch(db, user, brief.batch.number) and brief.deliveries.is_empty()
    }
  }

  claim if succeeds {
    every number: Int {
      if access.has_batch(db, user, number) {
        any brief in result { brief.batch.number == number }
      }
    }
  }

  (viewer, numbers) = access.batches_of(db, user)
  briefs_of(db, viewer, numbers)
}

// This is a loop since, with `map`, the proof of secrecy can't tell that each call has returned.
fn briefs_of(db: State, viewer: Viewer, numbers: [Int]) -> List<Trace> {
  claim result.size == numbers.size
  claim every i in 0..numbers.size { result[i].batch.number == numbers[i] }
  claim every i in 0..numbers.size { is_brief_of(db, viewer, numbers[i], result[i]) }

  var briefs = List<Trace>()
  for at, number in numbers {
    invariant briefs.size == at

    briefs.push(in_brief(tracing.trace_of(db, viewer, number)))
  }

  briefs
}

spec fn is_brief_of(db: State, viewer: Viewer, number: Int, brief: Trace) -> Bool {
  tracing.trace_of(db, viewer, number) returns _
    and in_brief(tracing.trace_of(db, viewer, number)) returns _
    and identical(brief, in_brief(tracing.trace_of(db, viewer, number)))
}

// A list has no use for the routes, stories and deliveries, which are most of a Trace's size.
fn in_brief(whole: Trace) -> Trace {
  claim result.batch == whole.batch and result.grams == whole.grams
  claim traces.are_in_order(result.strands)
  claim every origin: Origin {
    traces.origin_weight(result.strands, origin) == traces.origin_weight(whole.strands, origin)
  }

  Trace {
    batch: whole.batch,
    grams: whole.grams,
    strands: traces.fold(whole.strands.map(strand => Strand { ..strand, route: [] })),
    blends: [],
    farms: whole.farms.map(farm => NamedFarm { ..farm, story: "" }),
    deliveries: [],
  }
}

export query open(user: User, db: State, number: Int) -> Trace {
  claim succeeds == access.has_batch(db, user, number)
  claim if succeeds {
    result.batch.number == number and result.grams == db.blends.row(number)?.grams
  }

  claim if succeeds { result.strands.all_distinct(it => (it.origin, it.route)) }
  claim if succeeds { traces.are_in_order(result.strands) }
  claim if succeeds {
    db.seats.row(user.id) is some(:buyer(id))
      and tracing.shows(db, :buyer(id), db.portions_of(number), result.strands)
  }

  // It lists all of this buyer's deliveries of the batch, once each, and nobody else's.
  claim if succeeds {
    db.seats.row(user.id) is some(:buyer(id))
      and result.deliveries.all(it => access.is_own_note(db, :buyer(id), it) and it.blend == number)
      and result.deliveries.all_distinct(note => note.number)
      and every delivery_number, it in db.deliveries.contents() {
        if it.buyer_id == id and it.blend == number {
          any note in result.deliveries { note.number == delivery_number }
        }
      }
  }

  tracing.trace_of(db, access.as_buyer_of(db, user, number), number)
}
