// What the scripts in this folder share: the built server, and a home on it.
import exec
import json { Json }
import settings
import web

data Joined is Json { token: Text }
data Home is Json { id: Text }
data HubKey is Json { key: Text }
data Receipt is Json { added: Int }

// Starts the server, and waits until it says that it's ready.
pub fn start() -> exec.Child {
  program = settings.program("PROGRAM") else panic("PROGRAM isn't set")
  options = exec.Start { output: :pipe, error: :inherit, overrides: exec.any_environment() }
  :started(server) = exec.start(program, options) else panic("the server didn't start")
  if Exec.stream(server, :output)?.next() is none { panic("the server didn't start") }
  server
}

pub data Household { owner: web.Client, hub: web.Client, home: Text }

const ann = `{"name":"ann","password":"a long password"}`

pub fn move_in() -> Household {
  add_home(client(client(none).post_json<Joined>("/join", ann).token))
}

pub fn add_home(take owner: web.Client) -> Household {
  with_hub(owner, owner.post_json<Home>("/homes", `{"name":"Villa"}`).id)
}

// Logs in to a home that Ann already has.
pub fn come_back(home: Str) -> Household {
  with_hub(client(client(none).post_json<Joined>("/login", ann).token), home)
}

fn with_hub(take owner: web.Client, home: Str) -> Household {
  hub = client(owner.post_json<HubKey>("/homes/{home}/hub-key", `{}`).key)
  Household { owner, hub, home }
}

fn client(token: Text?) -> web.Client {
  url = settings.url("URL") else panic("URL isn't set")
  secret = token else return web.Client { site: web.site(url) }
  web.Client { site: web.site(url), auth: web.bearer_from_secret(copy secret, url) }
}

// Sends `events` in full batches. Each is the JSON of an event that's new.
pub fn Household.post(self, events: [Text]) {
  for batch in events.chunks(1000) {
    trees = batch.map(event => json.parse(event).root().tree())
    receipt = @hub.post_json<Receipt>("/hub/events", json.object().put("events", trees).finish())
    if receipt.added != batch.size { panic("some events weren't added") }
  }
}
