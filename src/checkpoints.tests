import ./access { Hub }
import ./events { Event }
import ./history { add, TimedEvent }
import ./mesh { Link, Node }
import ./network { Change }
import ./state { Day }

const day_count = 30

fn timed(day: Day, seq: Int, change: Change) -> TimedEvent {
  TimedEvent { second: start_of(day), event: Event { seq, change } }
}

// A home whose nodes all hear each other from day 0, and whose hub has been heard on every day.
fn month_of(hub: Hub, nodes: Int, events_per_day: Int = 1) -> State {
  var state = State {}, links = List<TimedEvent>()
  for a in 0..nodes {
    for b in 0..a {
      links.push(timed(0, links.size, :link_up(Link.between(Node(a), Node(b)))))
    }
  }

  _ = add(edit state, hub, links)
  for day in 1..day_count {
    _ = add(edit state, hub, List.filled_by(events_per_day, seq => timed(day, seq, :heartbeat)))
  }

  state
}

test "a late heartbeat doesn't rebuild a month of large checkpoints at once" {
  hub = access.hub_of("villa")
  var state = month_of(hub, nodes: 140)
  expect state.checkpoints.size() == day_count - 1
  _ = add(edit state, hub, [timed(1, 1, :heartbeat)])
  expect state.checkpoints.size() <= 3
}

// Other writers wait for this work. It's the events that are replayed and the links that are saved.
test "each batch rebuilds a checkpoint, and starts no more after 10,000 events' work" {
  set_time_limit(120s)
  hub = access.hub_of("villa")
  (nodes, events_per_day) = (each(2, 50, 140), each(1, 400, 4000))
  var state = month_of(hub, nodes, events_per_day)
  work_per_checkpoint = events_per_day + nodes * (nodes - 1) / 2

  // The first of these spoils every checkpoint but day 1's, and the others spoil none.
  var rebuilt = 1, day = 1
  while rebuilt < day_count - 1 {
    _ = add(edit state, hub, [timed(day, events_per_day + rebuilt, :heartbeat)])
    count = state.checkpoints.size() - rebuilt
    expect count >= 1 and (count - 1) * work_per_checkpoint <= 10_000
    rebuilt += count
    day = day_count - 1
  }
}
