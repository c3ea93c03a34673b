// A discussion service that turns a mention of a team into a request to one of its members.
// NOTES.md has the rules that must always hold, and README.md says what checks each of them.

import cores
import settings
import system
import server/auth
import server/config
import server/http
import server/members
import server/private_rows
import server/saved_state
import ./access
import ./privacy
import ./routes/accounts
import ./routes/inbox
import ./routes/profiles
import ./routes/reports
import ./routes/teams
import ./routes/threads
import ./state { database, Person }

// Only a team's leads and the admin can look inside its history.
claim never uses private_rows.read_as except [access.lead_of]

fn add_routes(edit router: http.Router<Text>) {
  accounts.add_routes(edit router)
  profiles.add_routes(edit router)
  teams.add_routes(edit router)
  threads.add_routes(edit router)
  inbox.add_routes(edit router)
  reports.add_routes(edit router)
  router.health("/healthz", () => true)
}

fn sign_in(call: http.SignInRequest) -> auth.SignIn<Text> {
  members.identify_caller(call, database.members())
}

fn add_admin() {
  members.add_admin_from_env_with(
    "ADMIN_NAME",
    "ADMIN_PASSWORD",
    database,
    access.admin_role,
    (draft, admin) => draft.state.people.insert(admin.id, Person(admin.name)),
  )
}

fn main() {
  system.private_file_modes()  // so that this machine's other users can't read what it saves
  host = settings.host("HOST") else "127.0.0.1"
  port = settings.port("PORT") else 8080
  http_config = http.Config {
    max_body: 262_144,
    logged_params: ["id", "team"],
    staff_role: access.admin_role,
  }

  // Check the settings first, since opening the data may upgrade it, and that can't be undone.
  http_config.validate(host)
  with saved_state.Store = database.open() {
    add_admin()
    cores.each(config.core_count(port), _ => {
      http.serve(
        host,
        port,
        http_config,
        sign_in,
        http.coded_errors,
        add_routes,
        store: database.upkeep(),
      )
    })
  }
}
