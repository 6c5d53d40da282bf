import ./mesh { Link }
import ./network { Change }

const days = 30

fn timed(day: Day, seq: Int, change: Change) -> TimedEvent {
  TimedEvent { second: start_of(day), event: Event { seq, change } }
}

// A home whose nodes all hear each other from day 0, and whose hub has been heard on every day.
fn month_of(hub: Hub, nodes: Int) -> State {
  var state = State {}, links = List<TimedEvent>()
  for a in 0..nodes {
    for b in 0..a {
      links.push(timed(0, links.size, :link_up(Link.between(Node(a), Node(b)))))
    }
  }

  _ = add(edit state, hub, links)
  for day in 1..days { _ = add(edit state, hub, [timed(day, 0, :heartbeat)]) }
  state
}

test "a late heartbeat doesn't rebuild a month of large checkpoints at once" {
  hub = access.hub_of("villa")
  var state = month_of(hub, nodes: 140)
  expect state.checkpoints.size() == days - 1
  _ = add(edit state, hub, [timed(1, 1, :heartbeat)])
  expect state.checkpoints.size() <= 3
}
