// The server's routes.
import server/backend
import server/http
import ./account
import ./account_mail
import ./board
import ./comments
import ./corrections
import ./passages
import ./people
import ./reset
import ./rivals
import ./state { database }
import ./verdicts

pub fn config() -> http.Config {
  http.Config {
    logged_params: ["id"],  // The log shows each mutation's id, so it mustn't be a secret.
  }
}

// A file's add_routes serves its queries and mutations.
pub fn add(edit router: backend.Router) {
  account.add_routes(edit router)
  board.add_routes(edit router)
  comments.add_routes(edit router)
  corrections.add_routes(edit router)
  passages.add_routes(edit router)
  people.add_routes(edit router)
  reset.add_routes(edit router)
  rivals.add_routes(edit router)
  verdicts.add_routes(edit router)
  backend.add_sign_out(edit router, database)
  router.background(() => account_mail.send_codes(database))
  router.background(() => account_mail.send_links(database))
}

// Says who sent each request.
pub fn identify(request: backend.Credentials) -> backend.Identity {
  backend.identify(request, database.members())
}
