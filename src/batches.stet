// What a buyer sees. A batch is a blend that staff have released to them.
import server/backend { User }
import ../share/traces { Trace }
import ./access
import ./state { State }
import ./tracing

export query open(user: User, db: State, number: Int) -> Trace {
  tracing.trace_of(db, access.as_buyer_of(db, user, number), number)
}
