// Runs the built server with the most lamps, the longest names and three full days, and checks
// its report after a kill.
import exec
import json { Json }
import settings
import unix
import web

data Joined is Json { token: Text }
data Home is Json { id: Text }
data HubKey is Json { key: Text }
data Receipt is Json { added: Int }
data Seconds is Json { reachable: Int, stranded: Int, off: Int, unknown: Int }
data Lamp is Json { seconds: Seconds }
data Culprit is Json { name: Text, lamp_seconds: Int }
data Report is Json { culprits: List<Culprit>, lamps: List<Lamp> }

const lamp_count = 255
const days = 3
const events_per_day = 10_000
const batch_size = 1000

// Starts the server, and waits until it says that it's ready.
fn start() -> exec.Child {
  program = settings.program("PROGRAM") else panic("PROGRAM isn't set")
  options = exec.Start { output: :pipe, error: :inherit, overrides: exec.any_environment() }
  :started(server) = exec.start(program, options) else panic("the server didn't start")
  if Exec.stream(server, :output)?.next() is none { panic("the server didn't start") }
  server
}

fn name(node: Int) -> Text {
  if node == 0 { "hub" } else { "💡".repeat(61) + node.zero_pad(3) }
}

// The first second links every other lamp to the hub through lamp 1. From then on, each event
// switches lamp 1 off or back on, eight seconds after the one before.
fn event(first_day: Moment, seq: Int) -> Text {
  if seq < lamp_count {
    common = json.object().put("at", "{first_day}").put("seq", seq).put("type", "link_up")
    return common.put("a", name(min(seq, 1))).put("b", name(seq + 1)).finish()
  }

  at = first_day + 24h * (seq / events_per_day) + 8s * (seq % events_per_day)
  kind = if seq % 2 == 0 { "lamp_off" } else { "lamp_on" }
  json.object().put("at", "{at}").put("seq", seq).put("type", kind).put("lamp", name(1)).finish()
}

fn main() {
  url = settings.url("URL") else panic("URL isn't set")
  var owner = web.Client { site: web.site(url) }, server = start()
  token = owner.post_json<Joined>("/join", `{"name":"ann","password":"a long password"}`).token
  owner.auth = web.bearer_from_secret(copy token, url)
  home = owner.post_json<Home>("/homes", `{"name":"Villa"}`).id
  key = owner.post_json<HubKey>("/homes/{home}/hub-key", `{}`).key
  hub = web.Client { site: web.site(url), auth: web.bearer_from_secret(copy key, url) }

  to = Clock.now().round_down(24h)
  from = to - 24h * days
  for first in 0..days * events_per_day by batch_size {
    events = List.filled_by(batch_size, i => json.parse(event(from, first + i)).root().tree())
    receipt = hub.post_json<Receipt>("/hub/events", json.object().put("events", events).finish())
    if receipt.added != batch_size { panic("some events weren't added") }
  }

  _ = exec.stop(server, :kill, 0s)
  server = start()
  report = owner.get_json<Report>("/homes/{home}/report?from={from}&to={to}")

  // The first 128 even numbers went on links.
  stranded = 8 * (days * events_per_day / 2 - 128)

  // The hub falls silent after the links, and after each day's last event.
  unknown = (8 * lamp_count - 300) + days * (86_400 - 8 * (events_per_day - 1) - 300)
  expected = Seconds { reachable: days * 86_400 - stranded - unknown, stranded, off: 0, unknown }
  if report.lamps.count(lamp => lamp.seconds == expected) != lamp_count - 1 {
    panic("the totals are wrong")
  }

  if report.culprits != [Culprit { name: name(1), lamp_seconds: stranded * (lamp_count - 1) }] {
    panic("the blame is wrong")
  }

  // On Windows, :term is a kill.
  stopped = exec.stop(server, :term, 10s)
  if stopped is not :exited(0) and Process.system() is not :windows {
    panic("the server didn't stop cleanly")
  }
}
