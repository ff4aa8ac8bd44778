// The server's routes.
import server/backend
import server/http
import ./absences
import ./account
import ./account_mail
import ./handback
import ./inbox
import ./notes
import ./people
import ./pulse
import ./reset
import ./state { database }
import ./team
import ./threads

// To keep one user from filling the server, add `calls_per_tenant` (`stet doc OVERLOAD`).
pub fn config() -> http.Config {
  http.Config {
    max_body: 100_000,      // A message can take 60,000 bytes as JSON.
    logged_params: ["id"],  // The log shows each mutation's id, so it mustn't be a secret.
  }
}

// A file's add_routes serves its queries and mutations.
pub fn add(edit router: backend.Router) {
  absences.add_routes(edit router)
  account.add_routes(edit router)
  handback.add_routes(edit router)
  inbox.add_routes(edit router)
  notes.add_routes(edit router)
  people.add_routes(edit router)
  pulse.add_routes(edit router)
  reset.add_routes(edit router)
  team.add_routes(edit router)
  threads.add_routes(edit router)
  backend.add_sign_out(edit router, database)
  router.background(() => account_mail.send_codes(database))
  router.background(() => account_mail.send_links(database))
}

// Says who sent each request.
pub fn identify(request: backend.Credentials) -> backend.Identity {
  backend.identify(request, database.members())
}
