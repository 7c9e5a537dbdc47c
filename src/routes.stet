// The server's routes.
import server/backend
import server/http
import ./account
import ./account_mail
import ./applications
import ./endings
import ./inbox
import ./logbook
import ./matches
import ./news_sending
import ./people
import ./placements
import ./plans
import ./programs
import ./progress
import ./reset
import ./restoring
import ./state { database }
import ./timesheets

// To keep one user from filling the server, add `calls_per_tenant` (`stet doc OVERLOAD`).
pub fn config() -> http.Config {
  http.Config {
    logged_params: ["id"],  // The log shows each mutation's id, so it mustn't be a secret.
  }
}

// A file's add_routes serves its queries and mutations.
pub fn add(edit router: backend.Router) {
  account.add_routes(edit router)

  // 200 steps that are applied for together can come to 3 MB, since each carries its posting.
  router.with(http.Options { max_body: 4 << 20 }, group => applications.add_routes(edit group))
  endings.add_routes(edit router)
  inbox.add_routes(edit router)
  logbook.add_routes(edit router)
  matches.add_routes(edit router)
  people.add_routes(edit router)
  placements.add_routes(edit router)
  plans.add_routes(edit router)
  programs.add_routes(edit router)
  progress.add_routes(edit router)
  reset.add_routes(edit router)
  restoring.add_routes(edit router)

  // A whole school's due weeks can be ticked at once, and each takes some 120 bytes.
  router.with(http.Options { max_body: 4 << 20 }, group => timesheets.add_routes(edit group))
  backend.add_sign_out(edit router, database)
  router.background(() => account_mail.send_codes(database))
  router.background(() => account_mail.send_links(database))
  router.background(() => news_sending.send_letters())
}

// Says who sent each request.
pub fn identify(request: backend.Credentials) -> backend.Identity {
  backend.identify(request, database.members())
}
