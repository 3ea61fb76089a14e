// The server's routes.
import server/backend
import server/http
import ./account
import ./account_mail
import ./cuts
import ./hold
import ./landing
import ./orders
import ./people
import ./prices
import ./reports
import ./reset
import ./state { database }
import ./trips
import ./unloading

// To keep one user from filling the server, add `calls_per_tenant` (`stet doc OVERLOAD`).
pub fn config() -> http.Config {
  http.Config {
    logged_params: ["id"],  // The log shows each mutation's id, so it mustn't be a secret.
  }
}

// A file's add_routes serves its queries and mutations.
pub fn add(edit router: backend.Router) {
  account.add_routes(edit router)
  cuts.add_routes(edit router)
  hold.add_routes(edit router)
  landing.add_routes(edit router)
  orders.add_routes(edit router)
  people.add_routes(edit router)
  prices.add_routes(edit router)
  reports.add_routes(edit router)
  reset.add_routes(edit router)
  trips.add_routes(edit router)
  unloading.add_routes(edit router)
  backend.add_sign_out(edit router, database)
  router.background(() => account_mail.send_codes(database))
  router.background(() => account_mail.send_links(database))
}

// Says who sent each request.
pub fn identify(request: backend.Credentials) -> backend.Identity {
  backend.identify(request, database.members())
}
