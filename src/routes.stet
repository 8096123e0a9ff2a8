// The server's routes.
import server/backend
import server/http
import ./account
import ./account_mail
import ./asking
import ./fortnight
import ./notice
import ./people
import ./phones
import ./place_mail
import ./places
import ./qualifying
import ./request_mail
import ./reset
import ./roster
import ./sample
import ./staying
import ./state { database }

// To keep one user from filling the server, add `calls_per_tenant` (`stet doc OVERLOAD`).
pub fn config() -> http.Config {
  http.Config {
    logged_params: ["id"],  // The log shows each mutation's id, so it mustn't be a secret.
  }
}

// A file's add_routes serves its queries and mutations.
pub fn add(edit router: backend.Router) {
  account.add_routes(edit router)
  asking.add_routes(edit router)
  fortnight.add_routes(edit router)
  notice.add_routes(edit router)
  people.add_routes(edit router)
  phones.add_routes(edit router)
  places.add_routes(edit router)
  qualifying.add_routes(edit router)
  reset.add_routes(edit router)
  roster.add_routes(edit router)
  sample.add_routes(edit router)
  staying.add_routes(edit router)
  backend.add_sign_out(edit router, database)
  router.background(() => account_mail.send_links(database))
  router.background(() => place_mail.send_queued())
  router.background(() => request_mail.send_queued())
  router.background(() => asking.end_with_shifts())
}

// Says who sent each request.
pub fn identify(request: backend.Credentials) -> backend.Identity {
  backend.identify(request, database.members())
}
