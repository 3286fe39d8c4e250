// What the server answers over HTTP. Stet's own names call these routes, but in ours a route is
// always a road.
import server/backend
import server/http
import ./account
import ./account_mail
import ./closures
import ./confirming
import ./crossings
import ./hours
import ./notices
import ./people
import ./request_lists
import ./requests
import ./reset
import ./route_changes
import ./site_lists
import ./sites
import ./state { database }
import ./statements

pub fn config() -> http.Config {
  http.Config {
    logged_params: ["id"],  // The log shows each mutation's id, so it mustn't be a secret.
  }
}

// Stet writes each file's add_routes, which serves its queries and mutations.
pub fn add(edit router: backend.Router) {
  account.add_routes(edit router)
  closures.add_routes(edit router)
  confirming.add_routes(edit router)
  crossings.add_routes(edit router)
  hours.add_routes(edit router)
  people.add_routes(edit router)
  request_lists.add_routes(edit router)
  requests.add_routes(edit router)
  reset.add_routes(edit router)
  route_changes.add_routes(edit router)
  site_lists.add_routes(edit router)
  sites.add_routes(edit router)
  statements.add_routes(edit router)
  backend.add_sign_out(edit router, database)
  router.background(() => account_mail.send_codes(database))
  router.background(() => account_mail.send_links(database))
  router.background(() => notices.send_all())
}

// Says who sent each request.
pub fn identify(request: backend.Credentials) -> backend.Identity {
  backend.identify(request, database.members())
}
