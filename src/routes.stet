// The server's routes.
import server/backend
import server/http
import ./account
import ./account_mail
import ./batches
import ./blends
import ./buyers
import ./consent
import ./deliveries
import ./farms
import ./lots
import ./my_farm
import ./people
import ./releases
import ./reset
import ./statements
import ./state { database }
import ./whereabouts

// To keep one user from filling the server, add `calls_per_tenant` (`stet doc OVERLOAD`).
pub fn config() -> http.Config {
  http.Config {
    logged_params: ["id"],  // The log shows each mutation's id, so it mustn't be a secret.
  }
}

// A file's add_routes serves its queries and mutations.
pub fn add(edit router: backend.Router) {
  account.add_routes(edit router)
  batches.add_routes(edit router)
  blends.add_routes(edit router)
  buyers.add_routes(edit router)
  consent.add_routes(edit router)
  deliveries.add_routes(edit router)
  farms.add_routes(edit router)
  lots.add_routes(edit router)
  my_farm.add_routes(edit router)
  people.add_routes(edit router)
  releases.add_routes(edit router)
  reset.add_routes(edit router)
  statements.add_routes(edit router)
  whereabouts.add_routes(edit router)
  backend.add_sign_out(edit router, database)
  router.background(() => account_mail.send_links(database))
}

// Says who sent each request.
pub fn identify(request: backend.Credentials) -> backend.Identity {
  backend.identify(request, database.members())
}
