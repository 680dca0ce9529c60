// A traceability service for a medical device maker. README.md has the API.
//
// NOTES.md lists what must never happen, and README.md says what stops each of those things.

import cores
import settings
import system
import server/auth
import server/config
import server/http
import server/members
import server/saved_state
import server/saved_state_disk
import ./access
import ./routes/accounts
import ./routes/definitions
import ./routes/items
import ./routes/links
import ./routes/tables
import ./routes/waivers
import ./state { database }

fn add_routes(edit router: http.Router<Text>) {
  accounts.add_routes(edit router)
  definitions.add_routes(edit router)
  items.add_routes(edit router)
  links.add_routes(edit router)
  waivers.add_routes(edit router)
  tables.add_routes(edit router)
  router.health("/healthz", () => true)
}

fn sign_in(request: http.SignInRequest) -> auth.SignIn<Text> {
  members.identify_caller(request, database.members())
}

// HOSTS lists the names that the server answers to, and DATA is the folder for its data.
fn main() {
  system.private_file_modes()  // so that this machine's other users can't read what it saves
  host = settings.host("HOST") else "127.0.0.1"
  port = settings.port("PORT") else 8080

  http_config = http.Config {
    max_body: 262_144,
    staff_role: access.admin_rank,
    // The log shows these parts of a write's path.
    logged_params: ["id", "name", "link_type", "from", "to"],
  }

  // Check the settings first, since opening the data may upgrade it, and that can't be undone.
  http_config.validate(host)
  with saved_state.Store = saved_state_disk.open(database) {
    rank = access.new_admin_rank(database.members())
    members.add_admin_from_env("ADMIN_NAME", "ADMIN_PASSWORD", database, rank)
    cores.each(config.core_count(port), _ => {
      http.serve(
        host,
        port,
        http_config,
        sign_in,
        http.coded_errors,
        add_routes,
        store: database.upkeep(),
      )
    })
  }
}
