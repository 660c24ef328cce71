// A service that enforces waiting limits between the steps of making display glass. factory/ has
// the decisions, state.stet the stored data and its rules, and api/ the endpoints. NOTES.md lists
// what must always hold.

import cores
import settings
import system
import server/auth
import server/config
import server/http
import server/members
import server/saved_state
import ./api/accounts
import ./api/carriers
import ./api/machines
import ./api/process_routes
import ./api/queues
import ./api/risks
import ./api/sheets
import ./roles
import ./state { database }

fn add_routes(edit router: http.Router<Text>) {
  accounts.add_routes(edit router)
  machines.add_routes(edit router)
  process_routes.add_routes(edit router)
  carriers.add_routes(edit router)
  queues.add_routes(edit router)
  risks.add_routes(edit router)
  sheets.add_routes(edit router)
  router.health("/healthz", () => true)
}

fn sign_in(request: http.SignInRequest) -> auth.SignIn<Text> {
  members.identify_caller(request, database.members())
}

pub fn main() {
  system.private_file_modes()  // so that this machine's other users can't read what it saves
  host = settings.host("HOST") else "127.0.0.1"
  port = settings.port("PORT") else 8080
  http_config = http.Config {
    max_body: 65_536,
    logged_params: ["id"],
    staff_role: roles.rank(:admin),
  }

  // Check the settings first, since opening the data may upgrade it, and that can't be undone.
  http_config.validate(host)
  with saved_state.Store = database.open() {
    members.add_admin_from_env("ADMIN_NAME", "ADMIN_PASSWORD", database, role: roles.rank(:admin))
    cores.each(config.core_count(port), _ => {
      http.serve(
        host,
        port,
        http_config,
        sign_in,
        http.coded_errors,
        add_routes,
        store: database.upkeep(),
      )
    })
  }
}
