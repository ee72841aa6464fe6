// The server's routes.
import server/backend
import server/http
import ./account
import ./account_mail
import ./balances
import ./entries
import ./generator
import ./logbook
import ./machines
import ./payments
import ./people
import ./reports
import ./reset
import ./runs
import ./settling
import ./spreadsheet
import ./state { database }
import ./timers

// To keep one user from filling the server, add `calls_per_tenant` (`stet doc OVERLOAD`).
pub fn config() -> http.Config {
  http.Config {
    logged_params: ["id"],  // The log shows each mutation's id, so it mustn't be a secret.
  }
}

// A file's add_routes serves its queries and mutations.
pub fn add(edit router: backend.Router) {
  account.add_routes(edit router)
  balances.add_routes(edit router)
  entries.add_routes(edit router)
  generator.add_routes(edit router)
  logbook.add_routes(edit router)
  machines.add_routes(edit router)
  payments.add_routes(edit router)
  people.add_routes(edit router)
  reports.add_routes(edit router)
  reset.add_routes(edit router)
  runs.add_routes(edit router)
  settling.add_routes(edit router)
  timers.add_routes(edit router)
  spreadsheet.add_download(edit router)
  backend.add_sign_out(edit router, database)
  router.background(() => account_mail.send_links(database))
}

// Says who sent each request.
pub fn identify(request: backend.Credentials) -> backend.Identity {
  backend.identify(request, database.members())
}
