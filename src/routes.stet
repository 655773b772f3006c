// The server's routes.
import error
import server/backend
import server/http
import ./account
import ./account_mail
import ./clearances
import ./fixings
import ./history
import ./items
import ./people
import ./reset
import ./searches
import ./state { database }
import ./status
import ./unsaved

// To keep one user from filling the server, add `calls_per_tenant` (`stet doc OVERLOAD`).
pub fn config() -> http.Config {
  http.Config {
    logged_params: ["id"],  // The log shows each mutation's id, so it mustn't be a secret.
  }
}

// A file's add_routes serves its queries and mutations.
pub fn add(edit router: backend.Router) {
  account.add_routes(edit router)
  clearances.add_routes(edit router)
  fixings.add_routes(edit router)
  history.add_routes(edit router)
  items.add_routes(edit router)
  people.add_routes(edit router)
  reset.add_routes(edit router)
  searches.add_routes(edit router)
  status.add_routes(edit router)
  backend.add_sign_out(edit router, database)
  router.background(() => account_mail.send_links(database))
  router.background(() => unsaved.save_endings())
}

// Every mutation in these files makes an entry in the log, and no other does.
const files_of_entries = ["clearances", "fixings", "items", "searches"]

pub fn makes_an_entry(route: Str, writes: Bool) -> Bool {
  writes and files_of_entries.any(file => route.starts_with("/_calls/{file}/"))
}

pub fn error_response(request: backend.Request, failure: error.Error) -> http.Response {
  unsaved.note_failure(request, failure)
  backend.error_response(request, failure)
}

// Says who sent each request.
pub fn identify(request: backend.Credentials) -> backend.Identity {
  identity = backend.identify(request, database.members())
  unsaved.note_caller(identity)
  identity
}
