// The server's routes.
import server/backend
import server/http
import server/verbs { Verbs }
import ./account
import ./account_mail
import ./people
import ./reset
import ./state { database }
import ./suppliers
import ./contacts
import ./directory
import ./requests
import ./callbacks
import ./decisions
import ./review
import ./activity
import ./queue
import ./hold_list
import ./bank_file
import ./run_review
import ./runs

// To keep one user from filling the server, add `calls_per_tenant` (`stet doc OVERLOAD`).
pub fn config() -> http.Config {
  http.Config {
    logged_params: ["id"],  // The log shows each mutation's id, so it mustn't be a secret.
  }
}

// A file's add_routes serves its queries and mutations.
pub fn add(edit router: backend.Router) {
  account.add_routes(edit router)
  activity.add_routes(edit router)
  callbacks.add_routes(edit router)
  contacts.add_routes(edit router)
  decisions.add_routes(edit router)
  directory.add_routes(edit router)
  people.add_routes(edit router)
  queue.add_routes(edit router)
  requests.add_routes(edit router)
  reset.add_routes(edit router)
  review.add_routes(edit router)
  run_review.add_routes(edit router)
  runs.add_routes(edit router)
  suppliers.add_routes(edit router)
  router.read("GET /hold-list.csv", hold_list.download)
  router.read("GET /runs/:number/approved.csv", bank_file.download)
  backend.add_sign_out(edit router, database)
  router.background(() => account_mail.send_links(database))
}

// Says who sent each request.
pub fn identify(request: backend.Credentials) -> backend.Identity {
  backend.identify(request, database.members())
}
