// Turns drafted outages at a gas storage site into public capacity bulletins. NOTES.md lists what
// must always hold, and README.md says what makes sure of each rule.

import cores
import semaphore
import settings
import system
import server/auth
import server/config
import server/http
import server/members
import server/saved_state
import ./accounts
import ./bodies
import ./draft_routes
import ./plant_routes
import ./public_routes
import ./roles
import ./state { State, database }
import ./turns

// A write that waited in the store could make it throw a slow release away.
claim before saved_state.Store<State>.take_step inside turns.as_release,
    turns.between_releases,
    members.add_admin_from_env,
    saved_state.run_maintenance {
  true
}

fn add_routes(edit router: http.Router<Text>) {
  accounts.add_routes(edit router)
  draft_routes.add_routes(edit router)
  plant_routes.add_routes(edit router)
  public_routes.add_routes(edit router)
  router.health("/healthz", () => true)
}

fn sign_in(request: http.SignInRequest) -> auth.SignIn<Text> {
  members.identify_caller(request, database.members())
}

fn main() {
  system.private_file_modes()  // so that this machine's other users can't read the drafts
  host = settings.host("HOST") else "127.0.0.1"
  port = settings.port("PORT") else 8080
  http_config = http.Config {
    max_body: bodies.usual_limit,
    staff_role: roles.engineer,
    logged_params: ["id"],
  }

  // Check the settings first, since opening the data may upgrade it, and that can't be undone.
  http_config.validate(host)
  with saved_state.Store = database.open(), turns.Turn = semaphore.Semaphore.new(1) {
    members.add_admin_from_env("ADMIN_NAME", "ADMIN_PASSWORD", database, role: roles.admin)
    cores.each(config.core_count(port), _ => {
      http.serve(
        host,
        port,
        http_config,
        sign_in,
        http.coded_errors,
        add_routes,
        store: database.upkeep(),
      )
    })
  }
}
