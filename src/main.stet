// Passes stage lights' hour meter readings down to the parts that were fitted at the time.
// NOTES.md lists what must always hold, and README.md says what checks each of those rules.

import cores
import settings
import system
import server/auth
import server/config
import server/http
import server/members
import server/saved_state
import ./access { Role }
import ./accounts
import ./fixtures
import ./handlings
import ./readings
import ./parts
import ./swaps
import ./rentals
import ./reports
import ./state { database }
import ./tours

fn add_routes(edit router: http.Router<Text>) {
  // A stranger can only log in, or ask whether the server is up.
  claim before http.Router.adds(_, route, _) {
    route.entry is :credential | :staff
      or route.text == "POST /login"
      or route.text == "GET /healthz"
  }

  claim before http.Router.adds(_, route, _) {
    route.entry is :staff or not route.text.starts_with("GET /reports/")
  }

  accounts.add_routes(edit router)
  fixtures.add_routes(edit router)
  readings.add_routes(edit router)
  parts.add_routes(edit router)
  swaps.add_routes(edit router)
  rentals.add_routes(edit router)
  handlings.add_routes(edit router)
  reports.add_routes(edit router)
  tours.add_routes(edit router)
  router.health("/healthz", () => true)
}

fn sign_in(request: http.SignInRequest) -> auth.SignIn<Text> {
  members.identify_caller(request, database.members())
}

// HOSTS lists the names that the server answers to, and DATA is the folder for its data.
// ADMIN_NAME and ADMIN_PASSWORD make the first account.
fn main() {
  system.private_file_modes()  // so that this machine's other users can't read what it saves
  host = settings.host("HOST") else "127.0.0.1"
  port = settings.port("PORT") else 8080

  http_config = http.Config {
    max_body: 131_072,
    staff_role: Role.manager.rank,
    logged_params: ["id", "at"],  // so that the log shows which entry was withdrawn
  }

  // Check the settings first, since opening the data may upgrade it, and that can't be undone.
  http_config.validate(host)
  with saved_state.Store = database.open() {
    members.add_admin_from_env("ADMIN_NAME", "ADMIN_PASSWORD", database, role: Role.admin.rank)
    cores.each(config.core_count(port), _ => {
      http.serve(
        host,
        port,
        http_config,
        sign_in,
        http.coded_errors,
        add_routes,
        store: database.upkeep(),
      )
    })
  }
}
