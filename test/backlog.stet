// Runs the built server, and checks that the largest home's hub can fill in its past, with each
// type of event and each shape of batch. A batch gets about a second of CPU time, and is refused if
// it needs more, however often the hub tries again.
import exec
import json
import ./harness { add_home, Household, move_in, start }

const node_count = 256
const days = 28

// A restart comes last, since it takes the links down.
const kinds: List<Text> = [
  "heartbeat",
  "command_failed",
  "lamp_off",
  "lamp_on",
  "link_down",
  "link_up",
  "lamp_removed",
  "restart",
]

fn event(at: Moment, seq: Int, kind: Str) -> json.Writer {
  json.object().put("at", "{at}").put("seq", seq).put("type", kind)
}

fn name(node: Int) -> Text {
  if node == 0 { "hub" } else { "{node}" }
}

// Links every node to every other, which takes four days' events, and makes each later day's
// checkpoint as large as it can be.
fn full_mesh(first_day: Moment) -> List<Text> {
  var events = List<Text>()
  for a in 0..node_count {
    for b in 0..a {
      link = event(first_day + 24h * (events.size / 10_000), events.size, "link_up")
      events.push(link.put("a", name(a)).put("b", name(b)).finish())
    }
  }

  events
}

// `count` events of one type, about each lamp in turn.
fn series(kind: Str, first: Moment, gap: Duration, count: Int, first_seq: Int) -> List<Text> {
  List.filled_by(count, i => {
    common = event(first + gap * i, first_seq + i, kind)
    lamp = name(2 + i % (node_count - 2))
    match kind {
      "heartbeat" | "restart" => common.finish()
      "link_up" | "link_down" => common.put("a", name(1)).put("b", lamp).finish()
      "lamp_removed" => common.put("lamp", name(1)).finish()
      else => common.put("lamp", lamp).finish()
    }
  })
}

// Each day is nearly full of both kinds, in just a few seconds. The last batch then has an event in
// each of those seconds, so it rewrites the whole month.
fn post_into_full_days(ann: Household, first_day: Moment) {
  seconds = 10
  var last = List<Text>()
  for day in 0..days {
    midnight = first_day + 24h * day
    for second in 0..seconds {
      ann.post(series("command_failed", midnight + 1s * second, 0s, 1000, 1))
      ann.post(series("lamp_on", midnight + 1s * second, 0s, 999, 2000))
    }

    last += series("heartbeat", midnight, 1s, seconds, 3000)
  }

  ann.post(last)
}

fn main() {
  server = start()
  ann = move_in()
  first_day = Clock.now().round_down(24h) - 24h * days
  ann.post(full_mesh(first_day))
  for round, kind in kinds {
    (day, seq) = (first_day + 24h * (4 + 2 * round), 100_000 * round)

    // The hub is up to date, so each day has a checkpoint.
    for later in 0..days - 4 - 2 * round {
      ann.post(series("heartbeat", day + 24h * later, 0s, 1, seq))
    }

    // Then come late events: a nearly full day, and batches that are spread over hours, packed into
    // one second, and spread over a week with the newest first.
    ann.post(series(kind, day, 8s, 9990, seq + 10_000))
    ann.post(series(kind, day + 24h, 8s, 1000, seq + 20_000))
    ann.post(series(kind, day + 24h, 0s, 1000, seq + 30_000))
    ann.post(series(kind, first_day + 24h * (days - 7), 10m, 1000, seq + 40_000).reversed())
  }

  post_into_full_days(add_home(ann.owner), first_day)
  _ = exec.stop(server, :kill, 0s)
}
