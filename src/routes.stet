// The server's routes.
import server/backend
import server/http
import ./account
import ./account_mail
import ./card
import ./choosing
import ./collections
import ./gifts
import ./group
import ./limits
import ./news
import ./payments
import ./people
import ./reminders
import ./reset
import ./state { database }

// To keep one user from filling the server, add `calls_per_tenant` (`stet doc OVERLOAD`).
pub fn config() -> http.Config {
  http.Config {
    logged_params: ["id"],  // The log shows each mutation's id, so it mustn't be a secret.
  }
}

// A file's add_routes serves its queries and mutations.
pub fn add(edit router: backend.Router) {
  account.add_routes(edit router)
  card.add_routes(edit router)
  choosing.add_routes(edit router)
  collections.add_routes(edit router)
  gifts.add_routes(edit router)
  group.add_routes(edit router)
  limits.add_routes(edit router)
  payments.add_routes(edit router)
  people.add_routes(edit router)
  reminders.add_routes(edit router)
  reset.add_routes(edit router)
  backend.add_sign_out(edit router, database)
  router.background(() => account_mail.send_codes(database))
  router.background(() => account_mail.send_links(database))
  router.background(() => news.send_all())
  router.background(() => reminders.deliver_all())
}

// Says who sent each request.
pub fn identify(request: backend.Credentials) -> backend.Identity {
  backend.identify(request, database.members())
}
