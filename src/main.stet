// Collects hits and heartbeats from markers in an old codebase, and says which functions have been
// silent long enough to remove. NOTES.md lists what must never happen, and README.md says what
// checks each of those rules.

import cores
import settings
import system
import server/auth
import server/config
import server/http
import server/members
import server/private_rows
import server/saved_state
import server/saved_state_disk
import ./access
import ./accounts
import ./calls
import ./intake
import ./markers
import ./policies
import ./releases
import ./report
import ./server_keys
import ./servers
import ./state { database }

// A saved row can only be read for its owner, once they've signed in or in a change that's made for
// them. That takes this claim and the three in src/access.stet.
claim never uses private_rows.read_as except [access.viewer_for, access.writer_for]

// Only the route that checks the join code signs anyone up.
claim never uses members.sign_up_by_name except [accounts.join]

fn add_routes(edit router: http.Router<Text>) {
  accounts.add_routes(edit router)
  server_keys.add_routes(edit router)
  releases.add_routes(edit router)
  intake.add_routes(edit router)
  servers.add_routes(edit router)
  markers.add_routes(edit router)
  policies.add_routes(edit router)
  calls.add_routes(edit router)
  report.add_routes(edit router)
  router.health("/healthz", () => true)
}

fn sign_in(request: http.SignInRequest) -> auth.SignIn<Text> {
  members.identify_caller(request, database.members())
}

// HOSTS lists the names that the server answers to, DATA is the folder for its data, and JOIN_CODE
// is what signing up takes.
fn main() {
  system.private_file_modes()  // so that this machine's other users can't read what it saves
  host = settings.host("HOST") else "127.0.0.1"
  port = settings.port("PORT") else 8080
  http_config = http.Config { max_body: 65_536 }
  join_code = accounts.JoinCode.from_settings()

  // Check the settings first, since opening the data may upgrade it, and that can't be undone.
  http_config.validate(host)
  with settings.Given = settings.give(join_code),
      saved_state.Store = saved_state_disk.open(database) {
    // Up to four cores serve requests. They share what's provided above, and each has its own
    // copy of anything that's created inside this call.
    cores.each(config.core_count(port), _ => {
      http.serve(
        host,
        port,
        http_config,
        sign_in,
        http.coded_errors,
        add_routes,
        store: database.upkeep(),
      )
    })
  }
}
