// The server's routes.
import server/backend
import server/http
import ./account
import ./account_mail
import ./archive
import ./decisions
import ./ledger
import ./minutes
import ./notices
import ./people
import ./requests
import ./reset
import ./returns
import ./samples
import ./specimens
import ./state { database }
import ./votes
import ./weighings

// To keep one user from filling the server, add `calls_per_tenant` (`stet doc OVERLOAD`).
pub fn config() -> http.Config {
  http.Config {
    logged_params: ["id"],  // The log shows each mutation's id, so it mustn't be a secret.
  }
}

// A file's add_routes serves its queries and mutations.
pub fn add(edit router: backend.Router) {
  account.add_routes(edit router)
  archive.add_routes(edit router)
  archive.add_download(edit router)
  decisions.add_routes(edit router)
  ledger.add_routes(edit router)
  minutes.add_routes(edit router)
  people.add_routes(edit router)
  requests.add_routes(edit router)
  reset.add_routes(edit router)
  returns.add_routes(edit router)
  samples.add_routes(edit router)
  specimens.add_routes(edit router)
  votes.add_routes(edit router)
  weighings.add_routes(edit router)
  backend.add_sign_out(edit router, database)
  router.background(() => account_mail.send_links(database))
  notices.add_senders(edit router)
}

// Says who sent each request.
pub fn identify(request: backend.Credentials) -> backend.Identity {
  backend.identify(request, database.members())
}
