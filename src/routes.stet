// The server's routes.
import server/backend
import server/http
import server/verbs { Verbs }
import ./account
import ./account_mail
import ./arrivals
import ./copies
import ./duplicates
import ./errands
import ./houses
import ./people
import ./photos
import ./quarters
import ./repairs
import ./reports
import ./reset
import ./sample
import ./sheets
import ./state { database }
import ./survey
import ./visits
import ./walls

// To keep one user from filling the server, add `calls_per_tenant` (`stet doc OVERLOAD`).
pub fn config() -> http.Config {
  http.Config {
    logged_params: ["id"],  // The log shows each mutation's id, so it mustn't be a secret.
  }
}

// A file's add_routes serves its queries and mutations.
pub fn add(edit router: backend.Router) {
  account.add_routes(edit router)
  arrivals.add_routes(edit router)
  copies.add_routes(edit router)
  duplicates.add_routes(edit router)
  errands.add_routes(edit router)
  houses.add_routes(edit router)
  people.add_routes(edit router)
  photos.add_routes(edit router)
  quarters.add_routes(edit router)
  repairs.add_routes(edit router)
  reports.add_routes(edit router)
  reset.add_routes(edit router)
  sample.add_routes(edit router)
  sheets.add_routes(edit router)
  survey.add_routes(edit router)
  visits.add_routes(edit router)
  walls.add_routes(edit router)
  router.read("GET /repair-lists/:id", repairs.download)
  router.stream("GET /photos/:report_id/:id", photos.send)
  backend.add_sign_out(edit router, database)
  router.background(() => account_mail.send_links(database))
}

// Says who sent each request.
pub fn identify(request: backend.Credentials) -> backend.Identity {
  backend.identify(request, database.members())
}
