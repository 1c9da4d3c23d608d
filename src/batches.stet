// What a buyer sees. A batch is a blend that staff have released to them.
import server/backend { User }
import ../share/traces { NamedFarm, Origin, Strand, Trace }
import ./access
import ./state { State }
import ./tracing

// Gives the newest first.
export query list(user: User, db: State) -> List<Trace> {
  released = db.releases.all_with_key(it => it.buyer, access.own_buyer_id(db, user)).keys()
  released.reversed().map(
    ((number, _)) => in_brief(tracing.trace_of(db, access.as_buyer_of(db, user, number), number))
  )
}

// A list has no use for the routes and the stories, which are most of a Trace's size.
fn in_brief(whole: Trace) -> Trace {
  claim result.batch == whole.batch and result.grams == whole.grams
  claim every origin: Origin {
    traces.origin_weight(result.strands, origin) == traces.origin_weight(whole.strands, origin)
  }

  Trace {
    batch: whole.batch,
    grams: whole.grams,
    strands: traces.fold(whole.strands.map(strand => Strand { ..strand, route: [] })),
    blends: [],
    farms: whole.farms.map(farm => NamedFarm { ..farm, story: "" }),
  }
}

export query open(user: User, db: State, number: Int) -> Trace {
  tracing.trace_of(db, access.as_buyer_of(db, user, number), number)
}
