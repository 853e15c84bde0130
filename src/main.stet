// Publishes an invented language's grammar and manual together. NOTES.md has the rules that must
// always hold, and README.md says how each is checked.

import cores
import settings
import system
import server/auth
import server/config
import server/http
import server/members
import server/saved_state
import ./accounts
import ./draft_routes
import ./reader_routes
import ./release_routes
import ./review_routes
import ./roles { Role }
import ./route_limits { max_body }
import ./state { database }

fn add_routes(edit router: http.Router<Text>) {
  accounts.add_routes(edit router)
  draft_routes.add_routes(edit router)
  review_routes.add_routes(edit router)
  release_routes.add_routes(edit router)
  reader_routes.add_routes(edit router)
  router.health("/healthz", () => true)
}

fn sign_in(request: http.SignInRequest) -> auth.SignIn<Text> {
  members.identify_caller(request, database.members())
}

// HOSTS lists the names that the server answers to, and DATA is the folder for its data.
fn main() {
  system.private_file_modes()  // so that this machine's other users can't read what it saves
  host = settings.host("HOST") else "127.0.0.1"
  port = settings.port("PORT") else 8080

  http_config = http.Config { max_body, staff_role: Role.maintainer.rank }

  // Check the settings first, since opening the data may upgrade it, and that can't be undone.
  http_config.validate(host)

  // An edition is saved in one change, and the largest is over the usual 64 MiB.
  with saved_state.Store = database.open(saved_state.Options { max_change_bytes: 256 << 20 }) {
    members.add_admin_from_env("OWNER_NAME", "OWNER_PASSWORD", database, role: Role.owner.rank)
    cores.each(config.core_count(port), _ => {
      http.serve(
        host,
        port,
        http_config,
        sign_in,
        http.coded_errors,
        add_routes,
        store: database.upkeep(),
      )
    })
  }
}
