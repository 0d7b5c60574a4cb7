// Household and travel passes: decides which devices may watch on a streaming subscription.
// NOTES.md lists the rules that must always hold, and README.md says what checks each one.

import codec
import cores
import settings
import system
import server/auth
import server/config
import server/http
import server/members
import server/private_rows
import server/saved_state
import ./access
import ./accounts
import ./event_routes
import ./player_routes
import ./privacy
import ./refused_starts
import ./roles
import ./second_homes
import ./state { database }
import ./subscriber_routes
import ./support_routes
import ./wrong_moves

// These are the only ways to look inside a stored household.
claim never uses private_rows.read_as except [
  access.for_owner,
  access.for_owners_change,
  access.for_device,
  access.for_devices_change,
  access.for_support,
  access.for_supports_change,
  state.State.rules,
]

fn add_routes(edit router: http.Router<Text>) {
  accounts.add_routes(edit router)
  subscriber_routes.add_routes(edit router)
  player_routes.add_routes(edit router)
  support_routes.add_routes(edit router)
  event_routes.add_routes(edit router)
  router.health("/healthz", () => true)
}

// This is small, because an account can have 20 sessions and 20 devices, and together they mustn't
// fill the server.
const open_calls_per_token = 8

// Each session and each device is a tenant of its own. The library would count an account's
// together, and one could then lock the others out. A tenant's name may be logged, so it has only
// part of the token's hash.
fn sign_in(request: http.SignInRequest) -> auth.SignIn<Text> {
  members.identify_caller(request, database.members()).limit_by_tenant(id => {
    token = request.bearer() else panic("only a bearer token signs a caller in")
    "{id}/{codec.hex(token.hash()[..8])}"
  })
}

// HOSTS lists the names that the server answers to, and DATA is the folder for its data.
fn main() {
  system.private_file_modes()  // so that this machine's other users can't read what it saves
  host = settings.host("HOST") else "127.0.0.1"
  port = settings.port("PORT") else 8080

  http_config = http.Config {
    max_body: 65_536,
    staff_role: roles.support,
    calls_per_tenant: open_calls_per_token,
    logged_params: ["id", "subscriber", "name"],  // The log says what each write was about.
  }

  // Check the settings first, since opening the data may upgrade it, and that can't be undone.
  http_config.validate(host)
  with saved_state.Store = database.open() {
    members.add_admin_from_env("ADMIN_NAME", "ADMIN_PASSWORD", database, role: roles.admin)

    // Up to four cores serve requests. They share what's provided above, and each has its own
    // copy of anything that's created inside this call.
    cores.each(config.core_count(port), _ => {
      http.serve(
        host,
        port,
        http_config,
        sign_in,
        http.coded_errors,
        add_routes,
        store: database.upkeep(),
      )
    })
  }
}
