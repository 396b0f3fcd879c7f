// The server's routes.
import server/backend
import server/http
import ./account
import ./account_mail
import ./addresses
import ./crosses
import ./mailbox
import ./non_members
import ./offers
import ./people
import ./plans
import ./pumpkins
import ./registry
import ./request_mail
import ./requests
import ./reset
import ./state { database }

// To keep one user from filling the server, add `calls_per_tenant` (`stet doc OVERLOAD`).
pub fn config() -> http.Config {
  http.Config {
    logged_params: ["id"],  // The log shows each mutation's id, so it mustn't be a secret.
  }
}

// A file's add_routes serves its queries and mutations.
pub fn add(edit router: backend.Router) {
  account.add_routes(edit router)
  addresses.add_routes(edit router)
  crosses.add_routes(edit router)
  mailbox.add_routes(edit router)
  non_members.add_routes(edit router)
  offers.add_routes(edit router)
  people.add_routes(edit router)
  plans.add_routes(edit router)
  pumpkins.add_routes(edit router)
  registry.add_routes(edit router)
  requests.add_routes(edit router)
  reset.add_routes(edit router)
  backend.add_sign_out(edit router, database)
  router.background(() => account_mail.send_codes(database))
  router.background(() => account_mail.send_links(database))
  router.background(() => request_mail.send_all())
}

// Says who sent each request.
pub fn identify(request: backend.Credentials) -> backend.Identity {
  backend.identify(request, database.members())
}
