// Runs the built server, and has a hub fill in the past of the largest home. A batch gets about a
// second of CPU time, and is refused if it needs more, however often the hub tries again.
import exec
import json
import ./harness { move_in, start }

const node_count = 256
const days = 28

fn event(at: Moment, seq: Int, kind: Str) -> json.Writer {
  json.object().put("at", "{at}").put("seq", seq).put("type", kind)
}

fn name(node: Int) -> Text {
  if node == 0 { "hub" } else { "{node}" }
}

// Links every node to every other, which takes four days' events, and makes each later day's
// checkpoint as large as it can be.
fn full_mesh(first_day: Moment) -> List<Text> {
  var events = List<Text>()
  for a in 0..node_count {
    for b in 0..a {
      link = event(first_day + 24h * (events.size / 10_000), events.size, "link_up")
      events.push(link.put("a", name(a)).put("b", name(b)).finish())
    }
  }

  events
}

fn heartbeats(first: Moment, gap: Duration, count: Int) -> List<Text> {
  List.filled_by(count, i => event(first + gap * i, 0, "heartbeat").finish())
}

fn main() {
  server = start()
  ann = move_in()
  first_day = Clock.now().round_down(24h) - 24h * days
  ann.post(full_mesh(first_day))
  ann.post(heartbeats(first_day + 24h * 4, 24h, days - 4))

  // After a full day, a batch leaves the later checkpoints for the next one to rebuild.
  ann.post(heartbeats(first_day + 24h * 4 + 1s, 8s, 9999))
  ann.post(heartbeats(first_day + 24h * 5 + 1s, 8s, 1000))
  _ = exec.stop(server, :kill, 0s)
}
