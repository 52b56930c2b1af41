// The server's routes.
import server/backend
import server/http
import ./account
import ./account_mail
import ./books
import ./calendar
import ./capacity
import ./history
import ./moves
import ./notices
import ./offers
import ./people
import ./reset
import ./state { database }
import ./time_off

// To keep one user from filling the server, add `calls_per_tenant` (`stet doc OVERLOAD`).
pub fn config() -> http.Config {
  http.Config {
    logged_params: ["id"],  // The log shows each mutation's id, so it mustn't be a secret.
  }
}

// Accepting time off sends back its whole preview, and two years can hold some 47,000 books.
const whole_calendar = http.Options { max_body: 64 << 20, memory: 1 << 30, cpu: 30s }

// A file's add_routes serves its queries and mutations.
pub fn add(edit router: backend.Router) {
  account.add_routes(edit router)
  books.add_routes(edit router)
  calendar.add_routes(edit router)
  capacity.add_routes(edit router)
  history.add_routes(edit router)
  moves.add_routes(edit router)
  offers.add_routes(edit router)
  people.add_routes(edit router)
  reset.add_routes(edit router)
  router.with(whole_calendar, group => time_off.add_routes(edit group))
  backend.add_sign_out(edit router, database)
  router.background(() => account_mail.send_links(database))
  router.background(() => notices.send_to_authors())
  router.background(() => notices.send_to_editors())
}

// Says who sent each request.
pub fn identify(request: backend.Credentials) -> backend.Identity {
  backend.identify(request, database.members())
}
