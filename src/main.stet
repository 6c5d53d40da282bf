// A service that rebuilds a home's lighting network from its hub's events, and finds the lamps
// whose loss cuts others off. NOTES.md lists the rules, and README.md says what's proved.

import cores
import settings
import system
import server/api_keys
import server/auth
import server/config
import server/http
import server/members
import server/private_rows
import server/saved_state
import server/saved_state_disk
import server/store { InMemory }
import ./access
import ./accounts
import ./homes
import ./hubs
import ./outages
import ./reports
import ./snapshots
import ./staff
import ./state { database, Home, HomeIndexes, Invitation, StaffIndexes }

// A home's rows can only be read for its owner, its invited staff or its hub.
claim never uses private_rows.read_as except [access.viewer_for, access.hub_for]

// A session alone isn't enough to remove a home, invite someone, make a hub key or delete an
// account. The clean-up after a deleted account removes its homes, and only it acts for a member.
claim before store.Table<Text, Home, InMemory, HomeIndexes>.remove(_, _) inside http.run_route,
    members.clean_up_removed {
  is_confirmed() or saved_state.Tx.act_for returned _
}

claim before store.Table<(Text, Text), Invitation, InMemory, StaffIndexes>.put(
  _, _, _,
) inside http.run_route {
  is_confirmed()
}

claim before api_keys.create(password_grace: grace) inside http.run_route { grace <= 10m }
claim before members.delete_account(password_grace: grace) inside http.run_route { grace <= 10m }

// Whether the caller gave their password, or logged in during the last ten minutes.
spec fn is_confirmed() -> Bool {
  any members.confirm_caller(grace: grace) returned _ { grace <= 10m }
}

fn add_routes(edit router: http.Router<Text>) {
  accounts.add_routes(edit router)
  homes.add_routes(edit router)
  staff.add_routes(edit router)
  hubs.add_routes(edit router)
  snapshots.add_routes(edit router)
  reports.add_routes(edit router)
  outages.add_routes(edit router)
  router.health("/healthz", () => true)
}

fn sign_in(request: http.SignInRequest) -> auth.SignIn<Text> {
  members.identify_caller(request, database.members())
}

// HOSTS lists the names that the server answers to, and DATA is the folder for its data.
fn main() {
  system.private_file_modes()  // so that this machine's other users can't read what it saves
  host = settings.host("HOST") else "127.0.0.1"
  port = settings.port("PORT") else 8080

  http_config = http.Config { max_body: 65_536, logged_params: ["home"] }

  // Check the settings first, since opening the data may upgrade it, and that can't be undone.
  http_config.validate(host)
  with saved_state.Store = saved_state_disk.open(database) {
    // Up to four cores serve requests. They share what's provided above, and each has its own
    // copy of anything that's created inside this call.
    cores.each(config.core_count(port), _ => {
      http.serve(
        host,
        port,
        http_config,
        sign_in,
        http.coded_errors,
        add_routes,
        store: database.upkeep(),
      )
    })
  }
}
