// The people and hubs that call the server in this folder's scenes, and what they send.
import json
import time
import server/scenarios { anonymous, as_user, Reply, TestClient }
import ../model
import ../replies as expected

pub fn sign_up(name: Str) -> TestClient { authenticate("/join", name) }

pub fn log_in(name: Str) -> TestClient { authenticate("/login", name) }

fn authenticate(path: Str, name: Str) -> TestClient {
  as_user(name).with_login(anonymous().post(path, "name={name}&password={name}+password", :form))
}

data Credentials is json.Json { name: Str?, password: Str?, new_password: Str? }

// A body with the `name`, the `password` and the `new_password` that aren't none.
pub fn body_with(name: Str? = none, password: Str? = none, new_password: Str? = none) -> Text {
  json.encode(Credentials { name, password, new_password })
}

pub const next_password = "a new password"

pub fn change_password(member: TestClient, password: Str?, to: Str? = next_password) -> Reply {
  member.post("/password", body_with(password: password, new_password: to))
}

// A home at `path`, with its owner and its hub.
pub data Household { owner: TestClient, hub: TestClient, path: Text }

pub fn move_in(owner: TestClient) -> Household {
  home = owner.post("/homes", json.object().put("name", "{owner.name}'s home").finish())
  path = "/homes/{home.text_at("id")}"
  Household { owner, hub: new_hub(owner, path), path }
}

pub fn new_hub(owner: TestClient, path: Str) -> TestClient {
  key = owner.post("{path}/hub-key", `{}`).text_at("key")
  as_user("{owner.name}_hub").with_header("authorization", "Bearer {key}")
}

// Returns the invited member's id.
pub fn Household.invite(self, name: Str) -> Text {
  @owner.post("{@path}/staff", json.object().put("name", name).finish()).text_at("id")
}

// The simulated clock starts on 2027-03-01 just after 09:00 UTC. Times in scenes are seconds since
// the midnight before that, so each multiple of 86,400 starts a day.
const scene_midnight = 1_803_859_200

pub fn present() -> Int { Clock.now().seconds() - scene_midnight }

pub fn stamp(second: Int) -> Text { "{Moment.from_seconds(scene_midnight + second)}" }

pub fn second_of(text: Str) -> Int {
  (time.parse(text) else panic("it's no time")).seconds() - scene_midnight
}

// `words` are an event's type and then its names, as in "link_up hub hall".
pub fn event(second: Int, seq: Int, words: Str) -> Text {
  parts = words.words().list()
  common = json.object().put("at", stamp(second)).put("seq", seq).put("type", parts[0])
  match parts[1..] {
    [lamp] => common.put("lamp", lamp).finish()
    [a, b] => common.put("a", a).put("b", b).finish()
    else => common.finish()
  }
}

pub fn to_words(it: model.Event) -> Text {
  match it.kind {
    :heartbeat | :restart => it.kind.name
    :link_up | :link_down => "{it.kind.name} {it.a} {expected.name(it.b)}"
    else => "{it.kind.name} {it.a}"
  }
}

pub fn batch(events: [Text]) -> Text { "\{\"events\":[{events.join(",")}]}" }

pub fn Household.post(self, events: [Text]) -> Reply { @hub.post("/hub/events", batch(events)) }

// Posts these changes in one second, in order, and expects them to be accepted.
pub fn post_second(home: Household, second: Int, changes: [Text]) {
  expect home.post(List.filled_by(changes.size, i => event(second, i, changes[i]))).status() == 200
}

pub fn Household.network(self, second: Int) -> Reply {
  @owner.get("{@path}/network?at={stamp(second)}")
}

pub fn Household.report(self, from: Int, to: Int) -> Reply {
  @owner.get("{@path}/report?from={stamp(from)}&to={stamp(to)}")
}

// `more` is the rest of the query, as in "&lamp=attic".
pub fn Household.outages(self, from: Int, to: Int, more: Str = "") -> Reply {
  @owner.get("{@path}/outages?from={stamp(from)}&to={stamp(to)}{more}")
}

data ErrorBody is json.Json { error: Text, field: Text? }

// A refusal's status, its code and any `field`, as in "400 too_old events[1]".
pub fn refusal(reply: Reply) -> Text {
  body = json.decode<ErrorBody>(reply.body)
  field = body.field else return "{reply.status()} {body.error}"
  "{reply.status()} {body.error} {field}"
}

// The position of the event that a refusal names, in a batch of `size`.
pub fn named_event(reply: Reply, size: Int) -> Int {
  fields = List.filled_by(size, at => "events[{at}]")
  fields.find(reply.text_at("field")) else panic("it's no event")
}
