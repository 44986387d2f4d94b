// The server's routes.
import server/backend
import server/http
import ./account
import ./account_mail
import ./allowances
import ./balances
import ./decisions
import ./outbox
import ./people
import ./requests
import ./reset
import ./state { database }
import ./team
import ./workplace

pub fn config() -> http.Config {
  http.Config {
    logged_params: ["id", "person_id"],  // The log shows these, so they mustn't be secrets.
  }
}

// A file's add_routes serves its queries and mutations.
pub fn add(edit router: backend.Router) {
  account.add_routes(edit router)
  allowances.add_routes(edit router)
  balances.add_routes(edit router)
  decisions.add_routes(edit router)
  people.add_routes(edit router)
  requests.add_routes(edit router)
  reset.add_routes(edit router)
  team.add_routes(edit router)
  workplace.add_routes(edit router)
  backend.add_sign_out(edit router, database)
  router.background(() => account_mail.send_codes(database))
  router.background(() => account_mail.send_links(database))
  router.background(() => outbox.send_all())
}

// Says who sent each request.
pub fn identify(request: backend.Credentials) -> backend.Identity {
  backend.identify(request, database.members())
}
