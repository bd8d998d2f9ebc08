// The server's routes.
import server/backend
import server/http
import ./account
import ./account_mail
import ./board
import ./decisions
import ./folds
import ./history
import ./links
import ./measures
import ./mondays
import ./outbox
import ./owners
import ./people
import ./problems
import ./reset
import ./shoppers
import ./state { database }

// To keep one user from filling the server, add `calls_per_tenant` (`stet doc OVERLOAD`).
pub fn config() -> http.Config {
  http.Config {
    logged_params: ["id"],  // The log shows each mutation's id, so it mustn't be a secret.
  }
}

// A file's add_routes serves its queries and mutations.
pub fn add(edit router: backend.Router) {
  account.add_routes(edit router)
  board.add_routes(edit router)
  decisions.add_routes(edit router)
  folds.add_routes(edit router)
  history.add_routes(edit router)
  links.add_routes(edit router)
  measures.add_routes(edit router)
  owners.add_routes(edit router)
  people.add_routes(edit router)
  problems.add_routes(edit router)
  reset.add_routes(edit router)
  shoppers.add_routes(edit router)
  backend.add_sign_out(edit router, database)
  router.background(() => account_mail.send_links(database))
  router.background(() => outbox.send_all())
  router.background(() => mondays.run())
  router.background(() => mondays.follow_clock())
}

// Says who sent each request.
pub fn identify(request: backend.Credentials) -> backend.Identity {
  backend.identify(request, database.members())
}
