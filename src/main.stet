// A service that guides a draft survey, and works out the weight of a ship's cargo. NOTES.md lists
// the rules that must always hold, and README.md says what checks each of them.

import cores
import settings
import system
import server/auth
import server/config
import server/http
import server/members
import server/private_rows
import server/saved_state
import ./access
import ./accounts
import ./calculation_routes
import ./job_routes
import ./old_jobs
import ./refusals
import ./ship_routes
import ./state { clerk_role, database }
import ./survey_routes

// A stored job can only be read by way of the test in access.stet, by the rules on a change, or to
// give it its figures as the server starts.
claim never uses private_rows.read_as except [
  access.admit,
  state.State.rules,
  old_jobs.keep_figures,
]

fn add_routes(edit router: http.Router<Text>) {
  accounts.add_routes(edit router)
  ship_routes.add_routes(edit router)
  job_routes.add_routes(edit router)
  survey_routes.add_routes(edit router)
  calculation_routes.add_routes(edit router)
  router.health("/healthz", () => true)
}

fn sign_in(request: http.SignInRequest) -> auth.SignIn<Text> {
  members.identify_caller(request, database.members())
}

// HOSTS lists the names that the server answers to, and DATA is the folder for its data.
fn main() {
  system.private_file_modes()  // so that this machine's other users can't read what it saves
  host = settings.host("HOST") else "127.0.0.1"
  port = settings.port("PORT") else 8080

  http_config = http.Config {
    max_body: 65_536,
    max_kept_response: 500,  // Each reply that's kept for a retry stays in memory for a day.
    staff_role: clerk_role,
    logged_params: ["id"],  // The log shows each write's :id, so it mustn't be a secret.
  }

  // Check the settings first, since opening the data may upgrade it, and that can't be undone.
  http_config.validate(host)
  with saved_state.Store = database.open() {
    old_jobs.keep_figures()
    members.add_admin_from_env("CLERK_NAME", "CLERK_PASSWORD", database, role: clerk_role)
    cores.each(config.core_count(port), _ => {
      http.serve(
        host,
        port,
        http_config,
        sign_in,
        refusals.respond,
        add_routes,
        store: database.upkeep(),
      )
    })
  }
}
