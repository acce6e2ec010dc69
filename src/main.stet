// Plans what couriers' drives carry to school libraries that have no internet connection.
// NOTES.md lists the rules that must always hold, and README.md says what checks each of them.

import cores
import settings
import system
import server/config
import server/http
import server/saved_state
import ./access
import ./access_keys
import ./check_in
import ./collections
import ./damage
import ./drives
import ./requests
import ./schools
import ./state { database }
import ./titles
import ./tracking
import ./trips

fn add_routes(edit router: http.Router<Text>) {
  titles.add_routes(edit router)
  collections.add_routes(edit router)
  schools.add_routes(edit router)
  access_keys.add_routes(edit router)
  requests.add_routes(edit router)
  damage.add_routes(edit router)
  tracking.add_routes(edit router)
  drives.add_routes(edit router)
  trips.add_routes(edit router)
  check_in.add_routes(edit router)
  router.health("/healthz", () => true)
}

pub fn main() {
  system.private_file_modes()  // so that this machine's other users can't read what it saves
  host = settings.host("HOST") else "127.0.0.1"
  port = settings.port("PORT") else 8080
  librarians = config.tokens_from_env("LIBRARIAN_TOKENS")
  http_config = http.Config {
    max_body: 65_536,
    staff_role: access.librarian_role,
    logged_params: ["id", "school", "collection", "title"],
  }

  // Check the settings first, since opening the data may upgrade it, and that can't be undone.
  http_config.validate(host)
  with saved_state.Store = database.open() {
    cores.each(config.core_count(port), _ => {
      http.serve(
        host,
        port,
        http_config,
        request => access.sign_in(librarians, request),
        http.coded_errors,
        add_routes,
        store: database.upkeep(),
      )
    })
  }
}
