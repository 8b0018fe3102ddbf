// Reading in the Shade books a beach library's mats and tables by where the shade will fall.
// NOTES.md lists the rules that must always hold, and README.md says what checks each of them.

import cores
import settings
import system
import server/auth
import server/config
import server/http
import server/members
import server/saved_state
import server/slots
import ./access
import ./accounts
import ./beach_routes
import ./booking_routes
import ./closure_routes
import ./planner
import ./privacy
import ./refusals
import ./state { database }
import ./sun_routes

// A search can take seconds, and every write waits for a change. So a search is only made in a
// read.
claim before planner.find_plan inside saved_state.Database.read { true }

fn add_routes(edit router: http.Router<Text>) {
  accounts.add_routes(edit router)
  beach_routes.add_routes(edit router)
  booking_routes.add_routes(edit router)
  closure_routes.add_routes(edit router)
  sun_routes.add_routes(edit router)
  router.health("/healthz", () => true)
}

fn sign_in(request: http.SignInRequest) -> auth.SignIn<Text> {
  members.identify_caller(request, database.members())
}

fn main() {
  system.private_file_modes()  // so that this machine's other users can't read what it saves
  host = settings.host("HOST") else "127.0.0.1"
  port = settings.port("PORT") else 8080
  http_config = http.Config { max_body: 65_536, staff_role: access.librarian_role }

  // This is twice the default, since a closure saves a booking in its report as well as on its
  // date.
  store_options = saved_state.Options { max_change_bytes: 128 << 20 }

  // Check the settings first, since opening the data may upgrade it, and that can't be undone.
  http_config.validate(host)
  with saved_state.Store = database.open(store_options), slots.Slots = slots.SlotTable.new() {
    members.add_admin_from_env(
      "LIBRARIAN_NAME",
      "LIBRARIAN_PASSWORD",
      database,
      role: access.librarian_role,
    )

    cores.each(config.core_count(port), _ => {
      http.serve(
        host,
        port,
        http_config,
        sign_in,
        refusals.respond,
        add_routes,
        store: database.upkeep(),
      )
    })
  }
}
