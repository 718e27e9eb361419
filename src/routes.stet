// The server's routes.
import server/backend
import server/http
import ./account
import ./account_mail
import ./balances
import ./corrections
import ./employers
import ./filing
import ./ledger
import ./payments
import ./people
import ./prices
import ./recording
import ./reset
import ./review
import ./state { database }
import ./statements

// To keep one user from filling the server, add `calls_per_tenant` (`stet doc OVERLOAD`).
pub fn config() -> http.Config {
  http.Config {
    logged_params: ["id"],  // The log shows each mutation's id, so it mustn't be a secret.
  }
}

// A file's add_routes serves its queries and mutations.
pub fn add(edit router: backend.Router) {
  account.add_routes(edit router)
  balances.add_routes(edit router)
  corrections.add_routes(edit router)
  employers.add_routes(edit router)
  filing.add_routes(edit router)
  ledger.add_routes(edit router)
  payments.add_routes(edit router)
  people.add_routes(edit router)
  prices.add_routes(edit router)
  recording.add_routes(edit router)
  reset.add_routes(edit router)

  // Accept all sends back up to 10,000 previews, of about 300 bytes each.
  router.with(http.Options { max_body: 4_000_000 }, group => review.add_routes(edit group))
  statements.add_routes(edit router)
  backend.add_sign_out(edit router, database)
  router.background(() => account_mail.send_links(database))
}

// Says who sent each request.
pub fn identify(request: backend.Credentials) -> backend.Identity {
  backend.identify(request, database.members())
}
