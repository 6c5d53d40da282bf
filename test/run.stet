// Runs the built server with the most lamps, the longest names and three full days, and checks
// its report and its outages after a kill.
import exec
import json { Json }
import time
import unix
import web
import ./harness { Household, move_in, start }

data Seconds is Json { reachable: Int, stranded: Int, off: Int, unknown: Int }
data Lamp is Json { seconds: Seconds }
data Culprit is Json { name: Text, lamp_seconds: Int }
data Report is Json { culprits: List<Culprit>, lamps: List<Lamp> }
data Cause is Json { switch_on: List<Text>, seconds: Int }
data Outage is Json { lamps: List<Text>, from: time.Timestamp, causes: List<Cause>, culprit: Text }
data Page is Json { outages: List<Outage>, next: Text? }

const lamp_count = 255
const days = 3
const events_per_day = 10_000

fn name(node: Int) -> Text {
  if node == 0 { "hub" } else { "💡".repeat(61) + node.zero_pad(3) }
}

// The first second links every other lamp to the hub through lamp 1. From then on, each event
// switches lamp 1 off or back on, eight seconds after the one before.
fn event(first_day: Moment, seq: Int) -> Text {
  if seq < lamp_count {
    common = json.object().put("at", "{first_day}").put("seq", seq).put("type", "link_up")
    return common.put("a", name(min(seq, 1))).put("b", name(seq + 1)).finish()
  }

  at = first_day + 24h * (seq / events_per_day) + 8s * (seq % events_per_day)
  kind = if seq % 2 == 0 { "lamp_off" } else { "lamp_on" }
  json.object().put("at", "{at}").put("seq", seq).put("type", kind).put("lamp", name(1)).finish()
}

// Each outage has every lamp but the first. Returns where the next page starts.
fn check_outages(ann: Household, path: Url, latest: Moment, count: Int) -> Text? {
  request = web.Request { max_body: 40_000_000 }
  reply = ann.owner.request(path, request)
  page = json.decode<Page>(reply.body)
  expected = List.filled_by(count, i => Outage {
    lamps: List.filled_by(lamp_count - 1, lamp => name(lamp + 2)),
    from: time.Timestamp.of(latest - 16s * i),
    causes: [Cause { switch_on: [name(1)], seconds: 8 }],
    culprit: name(1),
  })

  if page.outages != expected { panic("the outages are wrong") }
  page.next
}

fn main() {
  var server = start()
  ann = move_in()
  to = Clock.now().round_down(24h)
  from = to - 24h * days
  ann.post(List.filled_by(days * events_per_day, seq => event(from, seq)))

  _ = exec.stop(server, :kill, 0s)
  server = start()
  report = ann.owner.get_json<Report>("/homes/{ann.home}/report?from={from}&to={to}")

  // The first 128 even numbers went on links.
  stranded = 8 * (days * events_per_day / 2 - 128)

  // The hub falls silent after the links, and after each day's last event.
  unknown = (8 * lamp_count - 300) + days * (86_400 - 8 * (events_per_day - 1) - 300)
  expected = Seconds { reachable: days * 86_400 - stranded - unknown, stranded, off: 0, unknown }
  if report.lamps.count(lamp => lamp.seconds == expected) != lamp_count - 1 {
    panic("the totals are wrong")
  }

  if report.culprits != [Culprit { name: name(1), lamp_seconds: stranded * (lamp_count - 1) }] {
    panic("the blame is wrong")
  }

  latest = to - 24h + 8s * (events_per_day - 2)
  first: Url = "/homes/{ann.home}/outages?from={from}&to={to}&limit=500"
  cursor = check_outages(ann, first, latest, 500) else panic("there's no second page")
  second: Url = "/homes/{ann.home}/outages?from={from}&to={to}&cursor={cursor}"
  _ = check_outages(ann, second, latest - 16s * 500, 100)
  for (lamp, count) in [(1, 500), (2, 0)] {
    path: Url = "/homes/{ann.home}/outages?from={from}&to={to}&limit=500&culprit={name(lamp)}"
    _ = check_outages(ann, path, latest, count)
  }

  // On Windows, :term is a kill.
  stopped = exec.stop(server, :term, 10s)
  if stopped is not :exited(0) and Process.system() is not :windows {
    panic("the server didn't stop cleanly")
  }
}
