// Who may do what. Handlers look inside a home's rows only through this module.
import error
import server/account
import server/api_keys
import server/http
import server/members
import server/private_rows { Private, Reader }
import server/saved_state { Tx }
import ./state { database, State }

// Someone's right to read one home.
pub check Viewer { pub readonly reader: Reader }

fn is_owner(state: State, member_id: Str, home: Str) -> Bool {
  state.homes.get(home) is some(row) and row.owner_id == member_id
}

// Anyone but its owner and their invited staff gets 404, as if the home didn't exist.
pub fn viewer_for(state: State, caller: http.SignedIn<Text>, home: Str) -> Viewer {
  claim succeeds
    == ((state.homes.row(home) is some(row) and row.owner_id == caller.id)
      or state.staff.row((home, caller.id)) is not none)
  claim if succeeds { result.reader.owner == home }
  claim if fails refusal { identical(refusal, error.not_found()) }

  if not (is_owner(state, caller.id, home) or state.staff.has((home, caller.id))) {
    fail error.not_found()
  }

  Viewer { reader: private_rows.read_as(home) }
}

pub fn Viewer.home(self) -> Str { @reader.owner }

pub fn Viewer.open<T>(self, stored: Private<T>) -> read T {
  stored.read(@reader) else panic("a row is only looked up under its own home")
}

pub fn check_owner(state: State, member_id: Str, home: Str) {
  claim succeeds == (state.homes.row(home) is some(row) and row.owner_id == member_id)
  claim if fails refusal and state.staff.row((home, member_id)) is none {
    identical(refusal, error.not_found())
  }

  if not is_owner(state, member_id, home) { fail refusal_for(state, member_id, home) }
}

// For a member who isn't the home's owner.
fn refusal_for(state: State, member_id: Str, home: Str) -> error.Error {
  if state.staff.has((home, member_id)) {
    error.forbidden("Only the home's owner can do this.", code: "owner_only")
  } else {
    error.not_found()
  }
}

// A session that's this old may have been stolen, so it needs the password to do lasting harm.
pub const password_grace = 10m

// For a route that calls `write_confirmed`. It isn't `members.slow`, under which a request with no
// password would no longer get its first response when it's repeated.
pub const password_time_limit = http.Options { time_limit: 60s }

// Makes a change that the home's owner may make, but not whoever has their old session. `change`
// still has to call `check_owner`, since the home may be deleted while the password is checked.
pub fn write_confirmed(
  request: http.Request,
  caller: http.SignedIn<Text>,
  home: Str,
  change: saved_state.Edit<State, http.Response>,
) -> http.Response {
  // Nobody else's password is looked at. It's a write that refuses them, so that a former owner who
  // repeats the deletion's idempotency key gets its response.
  if not is_owner(database.state(), caller.id, home) {
    return database.write(request, caller, (state, tx) => fail refusal_for(state, tx.user_id, home))
  }

  password = account.password_if_sent(request)
  members.confirm_caller(request, caller, password, database, grace: password_grace)
  database.write(request, caller, change)
}

// A hub's right to add to its own home's history.
pub check Hub { pub readonly viewer: Viewer }

// The home comes from the key, and never from the request.
pub fn hub_for(tx: Tx, caller: http.SignedIn<Text>) -> Hub {
  home = api_keys.team_of(tx.members, caller) else fail error.new(401, code: "key_revoked")
  Hub { viewer: Viewer { reader: private_rows.read_as(home) } }
}
