// The server's routes.
import error
import server/backend
import server/http
import ./account
import ./account_mail
import ./clearances
import ./endings
import ./entry_watch
import ./fixings
import ./history
import ./items
import ./people
import ./reset
import ./searches
import ./state { database }
import ./status

// To keep one user from filling the server, add `calls_per_tenant` (`stet doc OVERLOAD`).
pub fn config() -> http.Config {
  http.Config {
    logged_params: ["id"],  // The log shows each mutation's id, so it mustn't be a secret.
  }
}

// A file's add_routes serves its queries and mutations. If those make entries in the log, list it
// in entry_watch.stet too.
pub fn add(edit router: backend.Router) {
  account.add_routes(edit router)
  clearances.add_routes(edit router)
  fixings.add_routes(edit router)
  history.add_routes(edit router)
  items.add_routes(edit router)
  people.add_routes(edit router)
  reset.add_routes(edit router)
  searches.add_routes(edit router)
  status.add_routes(edit router)
  backend.add_sign_out(edit router, database)
  router.background(() => account_mail.send_links(database))
  router.background(() => endings.end_for_unsaved_entries())
}

pub fn error_response(request: backend.Request, failure: error.Error) -> http.Response {
  entry_watch.note_failure(request, failure)
  backend.error_response(request, failure)
}

// Says who sent each request.
pub fn identify(request: backend.Credentials) -> backend.Identity {
  identity = backend.identify(request, database.members())
  entry_watch.note_caller(identity)
  identity
}
