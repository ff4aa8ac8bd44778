// Starts the server, which embeds the built page. Its settings are HOST, PORT, HOSTS, DATA, TZ,
// STET_BEHIND_PROXY, ADMIN_EMAIL, ADMIN_PASSWORD and those in mail_settings.stet.

import calls
import cores
import settings
import system
import server/backend
import server/built_page
import server/compression
import server/config
import server/earlier_pages
import server/http
import server/password_reset
import server/private_rows
import server/saved_state
import ./access
import ./history
import ./people
import ./routes
import ./state { database }
import ./waits

// Only these can look inside a saved conversation, and the first three each ask who is looking.
claim never uses private_rows.read_as except [
  access.try_open,
  history.recall,
  waits.days_waiting,
  state.State.rules,
  state.State.invariants,
]

// Only a page can say what someone saw, and no change is let off the proofs of the rules.
claim never uses calls.Seen.of
claim never uses saved_state.Tx.skip_proof

// No code to join is sent to, and nobody joins or is invited with, an address that isn't all ASCII.
claim before backend.sign_up_with_code(email: address) { address.bytes.is_ascii() }
claim before password_reset.invite(name: address) { address.bytes.is_ascii() }

fn main() {
  system.private_file_modes()  // so that this machine's other users can't read what it saves
  host = settings.host("HOST") else "127.0.0.1"
  port = settings.port("PORT") else 8080
  routes.config().validate(host)  // so that a bad setting stops it before it upgrades the data
  var page = built_page.load()
  with saved_state.Store = database.open(state.store_options) {
    // After a deploy, a returning visitor then downloads only what has changed in the scripts.
    earlier_pages.remember(edit page, database.upload_folder().path)
    people.add_first_admin()

    // Up to four cores serve requests. They share what's provided above, and each has its own
    // copy of anything that's created inside this call (stet doc SERVICE.cores).
    cores.each(config.core_count(port), _ => {
      http.serve(
        host,
        port,
        routes.config(),
        routes.identify,
        backend.error_response,
        store: database.upkeep(),
        router => {
          routes.add(edit router)

          router.public_page("GET /*", page)
          router.health("/healthz", () => true)
        },
        order: compression.Gzipped(),
      )
    })
  }
}
