// The server's routes.
import server/backend
import server/http
import ./account
import ./account_mail
import ./desk
import ./journal
import ./knitting
import ./news_mail
import ./orders
import ./patterns
import ./people
import ./reset
import ./state { database }
import ./sweaters

// allowance.stet limits what one user saves. To limit their reads too, add `calls_per_tenant`.
pub fn config() -> http.Config {
  http.Config {
    logged_params: ["id"],  // The log shows each mutation's id, so it mustn't be a secret.
  }
}

// A file's add_routes serves its queries and mutations.
pub fn add(edit router: backend.Router) {
  account.add_routes(edit router)
  desk.add_routes(edit router)
  journal.add_routes(edit router)
  knitting.add_routes(edit router)
  orders.add_routes(edit router)
  patterns.add_routes(edit router)
  people.add_routes(edit router)
  reset.add_routes(edit router)
  sweaters.add_routes(edit router)
  backend.add_sign_out(edit router, database)
  router.background(() => account_mail.send_codes(database))
  router.background(() => account_mail.send_links(database))
  router.background(() => news_mail.send_all())
}

// Says who sent each request.
pub fn identify(request: backend.Credentials) -> backend.Identity {
  backend.identify(request, database.members())
}
