// Who may see and do what. Queries and mutations get their rows from these functions, and don't
// test the user themselves.
import calls
import server/backend { Staff }
import ./state { Buyer, State }

pub fn buyer(db: State, _: Staff, id: Str) -> Buyer {
  db.buyers.get(id) else fail calls.not_found("There's no such buyer.")
}
