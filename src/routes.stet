// The server's routes.
import server/backend
import server/http
import server/verbs { Verbs }
import ./account
import ./account_mail
import ./addresses
import ./boxes
import ./outbox
import ./payments
import ./people
import ./photos
import ./reset
import ./sale
import ./shipping
import ./shop
import ./state { database }
import ./statements
import ./stock

pub fn config() -> http.Config {
  http.Config {
    logged_params: ["id"],  // The log shows each mutation's id, so it mustn't be a secret.
  }
}

// A file's add_routes serves its queries and mutations.
pub fn add(edit router: backend.Router) {
  account.add_routes(edit router)
  addresses.add_routes(edit router)
  boxes.add_routes(edit router)
  payments.add_routes(edit router)
  people.add_routes(edit router)
  photos.add_routes(edit router)
  reset.add_routes(edit router)
  sale.add_routes(edit router)
  shipping.add_routes(edit router)
  shop.add_routes(edit router)
  statements.add_routes(edit router)
  stock.add_routes(edit router)
  router.stream("GET /photos/:id", photos.send)
  backend.add_sign_out(edit router, database)
  router.background(() => account_mail.send_codes(database))
  router.background(() => account_mail.send_links(database))
  router.background(() => outbox.send_all())
}

// Says who sent each request.
pub fn identify(request: backend.Credentials) -> backend.Identity {
  backend.identify(request, database.members())
}
