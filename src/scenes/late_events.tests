// Events that come late, and the checkpoints that carry a network from one day to the next.
import json
import random
import server/scenarios { kill, start }
import ../main { with_server }
import ../model
import ../replies as expected { Report, Snapshot }
import ./clients { event, move_in, post_second, sign_up, to_words }

with scenarios

test "a relay that stays off for days keeps its last known links, and its blame" {
  with_server(() => {
    home = move_in(sign_up("ann"))
    evening = -86_400 - 100
    post_second(home, evening, ["link_up hub hall", "link_up hall attic"])
    post_second(home, evening + 1, ["link_down hub hall", "link_down hall attic", "lamp_off hall"])
    post_second(home, -86_400, ["heartbeat"])
    post_second(home, 0, ["command_failed attic"])
    kill()
    start([])

    for midnight in [-86_400, 0] {
      network = home.network(midnight + 10)
      expect network.json_at("lamps.0.stranded_by") == `["hall"]`
      expect network.json_at("links")
        == `[{"a":"hub","b":"hall","is_working":false},{"a":"attic","b":"hall","is_working":false}]`
    }

    expect home.report(0, 60).json_at("culprits")
      == `[{"name":"hall","lamp_seconds":60,"failed_commands":1,"stranded":[{"name":"attic","seconds":60}]}]`

    // Once it's back on, the links that were reported down are forgotten.
    post_second(home, 60, ["lamp_on hall"])
    expect home.network(60).int_at("links.size") == 0
  })
}

test "a late event changes every later day, even before their checkpoints are rebuilt" {
  set_time_limit(120s)
  with_server(() => {
    home = move_in(sign_up("ann"))
    _ = home.post([event(-3 * 86_400, 0, "link_up hub hall")])
    for second in 0..10 {
      _ = home.post(List.filled_by(1000, i => event(-2 * 86_400 + second, i, "heartbeat")))
    }

    _ = home.post([event(-86_400, 0, "heartbeat"), event(0, 0, "heartbeat")])
    expect home.network(0).text_at("lamps.0.status") == "reachable"

    // The full day uses up this batch's share of the rebuilding.
    _ = home.post([event(-3 * 86_400 + 1, 0, "lamp_off hall")])
    expect home.network(0).text_at("lamps.0.status") == "off"
    _ = home.post([event(1, 0, "heartbeat")])
    expect home.network(0).text_at("lamps.0.status") == "off"
  })
}

// The model's time is cut into parts of this length, each of which ends in silence. The server gets
// each part at a different midnight, so that a short history passes through several checkpoints.
const part_length = 700
const part_count = 4

fn server_time(model_time: Int) -> Int {
  (model_time / part_length - part_count) * 86_400 + model_time % part_length - 50
}

fn history_in_parts(seed: u64) -> List<model.Event> {
  var events = List<model.Event>()
  for part in 0..part_count {
    for it in model.random_events(seed +% u64(part), 25) {
      if it.at < part_length - 300 {
        events.push(model.Event { ..it, at: part * part_length + it.at })
      }
    }
  }

  events
}

test "events that come late, twice and out of order give the model's answers" (seed: u64) {
  set_time_limit(120s)
  events = history_in_parts(seed)
  worlds = model.worlds(events, part_count * part_length)
  var rng = random.new(seed)
  var posted =
    List.filled_by(events.size, i => event(server_time(events[i].at), i, to_words(events[i])))
  posted += posted.first_items(10).map(it => it)
  rng.shuffle(edit posted)
  with_server(() => {
    home = move_in(sign_up("ann"))
    expect posted.chunks(7).list().sum(chunk => home.post(chunk).int_at("added")) == events.size
    kill()
    start([])

    for part in 0..part_count {
      (from, to) = (part * part_length + rng.below(100), (part + 1) * part_length - 1)
      report = home.report(server_time(from), server_time(to))
      expect json.decode<Report>(report.body) == expected.report(events, worlds, from, to)
      expect report.int_at("lamps.size") == 4

      // These are the period's ends, both sides of midnight, and each second that has an event.
      midnight = part * part_length + 50
      var moments = Set.of([from, to, midnight - 1, midnight])
      moments.extend(events.map(it => it.at).filter(at => at / part_length == part))
      for at in moments {
        network = json.decode<Snapshot>(home.network(server_time(at)).body)
        expect network == expected.snapshot(events, worlds, at)
      }
    }
  })
}
