// A conformance testing queue. It hands volunteers the runs that are most likely to show that each
// feature of a standard works in two unrelated browsers. README.md says how.

import cores
import settings
import system
import server/auth
import server/config
import server/http
import server/members
import server/saved_state
import ./access { Role }
import ./accounts
import ./batches
import ./browsers
import ./features
import ./offers
import ./report
import ./results
import ./sheets
import ./skips
import ./state { database }
import ./suite

fn add_routes(edit router: http.Router<Text>) {
  accounts.add_routes(edit router)
  browsers.add_routes(edit router)
  suite.add_routes(edit router)
  features.add_routes(edit router)
  offers.add_routes(edit router)
  skips.add_routes(edit router)
  batches.add_routes(edit router)
  results.add_routes(edit router)
  report.add_routes(edit router)
  router.health("/healthz", () => true)
  router.background(sheets.keep_handing_over)
}

fn sign_in(request: http.SignInRequest) -> auth.SignIn<Text> {
  members.identify_caller(request, database.members())
}

fn main() {
  system.private_file_modes()  // so that this machine's other users can't read what it saves
  host = settings.host("HOST") else "127.0.0.1"
  port = settings.port("PORT") else 8080
  http_config = http.Config {
    max_body: 65_536,
    staff_role: Role.chair.rank,
    logged_params: ["id", "name"],
  }

  // Check the settings first, since opening the data may upgrade it, and that can't be undone.
  http_config.validate(host)
  with saved_state.Store = database.open() {
    with sheets.Pending = sheets.load() {
      sheets.hand_over() catch e { Log.line("no results can be saved yet: {e}") }
      accounts.appoint_chair()
      cores.each(config.core_count(port), _ => {
        http.serve(
          host,
          port,
          http_config,
          sign_in,
          http.coded_errors,
          add_routes,
          store: database.upkeep(),
        )
      })
    }
  }
}
