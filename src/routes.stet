// The server's routes.
import server/backend
import server/http
import server/verbs { Verbs }
import ./account
import ./account_mail
import ./download
import ./history
import ./invitations
import ./limits
import ./mail_delivery
import ./payments
import ./people
import ./purchases
import ./receipts
import ./requests
import ./reset
import ./review
import ./sheet
import ./state { database }
import ./stays

pub fn config() -> http.Config {
  http.Config {
    logged_params: ["id"],  // The log shows each mutation's id, so it mustn't be a secret.
  }
}

// A file's add_routes serves its queries and mutations.
pub fn add(edit router: backend.Router) {
  account.add_routes(edit router)
  history.add_routes(edit router)
  invitations.add_routes(edit router)
  limits.add_routes(edit router)
  payments.add_routes(edit router)
  people.add_routes(edit router)
  purchases.add_routes(edit router)
  receipts.add_routes(edit router)
  requests.add_routes(edit router)
  reset.add_routes(edit router)
  review.add_routes(edit router)
  sheet.add_routes(edit router)
  stays.add_routes(edit router)
  router.read("GET /downloads/:id", download.send)
  router.stream("GET /receipts/:id/:purchase", receipts.send)
  backend.add_sign_out(edit router, database)
  router.background(() => account_mail.send_codes(database))
  router.background(() => account_mail.send_links(database))
  router.background(() => mail_delivery.send_notices())
}

// Says who sent each request.
pub fn identify(request: backend.Credentials) -> backend.Identity {
  backend.identify(request, database.members())
}
