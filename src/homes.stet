// The routes that add, list and delete homes.
import json { Json }
import server/http { Created, Reply, Request, Response, SignedIn }
import server/jobs
import server/private_rows { Private }
import server/verbs { Verbs }
import ./access
import ./state { database, Details, Home, HomeName, State }

pub fn add_routes(edit router: http.Router<Text>) {
  router.write("POST /homes", create)
  router.read("GET /homes", list)
  router.with(access.password_time_limit, group => group.write("DELETE /homes/:home", delete))
  router.background(
    () => jobs.when_due(database, state => state.leftovers.times(it => it.sweep), State.sweep)
  )
}

data NewHome is Json { name: HomeName }
data HomeReply is Json { id: Text, name: Text }

fn create(caller: SignedIn<Text>, request: Request, new: NewHome) -> Response {
  database.write(request, caller, (state, tx) => {
    id = tx.new_id()
    details = Private(id, Details { name: new.name })
    state.homes.insert(id, Home { owner_id: tx.user_id, details })
    Created(HomeReply { id, name: new.name }).respond()
  })
}

data HomesReply is Json { homes: List<HomeReply> }

fn list(caller: SignedIn<Text>, request: Request) -> HomesReply {
  database.read(request, state => {
    var homes = List<HomeReply>()
    for (id, home) in state.homes.all_with_key(it => it.owner, caller.id).to_list() {
      viewer = access.viewer_for(state, caller, id)
      homes.push(HomeReply { id, name: viewer.open(home.details).name })
    }

    HomesReply { homes }
  })
}

fn delete(caller: SignedIn<Text>, request: Request, home: Str) -> Response {
  access.write_confirmed(request, caller, home, (state, tx) => {
    access.check_owner(state, tx.user_id, home)
    state.remove_home(edit tx, home)
    http.empty(204)
  })
}
