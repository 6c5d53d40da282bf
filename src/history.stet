// Adds to a home's history, and replays it.
//
// A checkpoint is the network after every event from before its day. A replay starts from the
// latest one that it can use, and gives the same answer whichever of them are missing.
import error
import server/private_rows { Private }
import ./access { Hub, Viewer }
import ./events { Event, Events, Roster }
import ./mesh { Node }
import ./network { Network, Second }
import ./state { Day, State }
import ./tally { Tally }
import ./timeline { Period, Timeline }

const seconds_per_day = 86_400
const max_events_per_day = 10_000

fn day_of(second: Second) -> Day { second.floor_div(seconds_per_day) }

fn start_of(day: Day) -> Second { day * seconds_per_day }

pub data TimedEvent { second: Second, event: Event }

// Returns how many of the events are new. They may come in any order.
pub fn add(edit state: State, hub: Hub, posted: [TimedEvent]) -> Int {
  home = hub.viewer.home()
  var total = 0
  for second, group in posted.group_by(it => it.second) {
    var row = if state.events.get((home, second)) is some(stored) {
      copy hub.viewer.open(stored)
    } else {
      Events()
    }

    var added = 0
    for timed in group {
      if row.add(timed.event) { added += 1 }
    }

    if added == 0 { continue }

    state.events.put((home, second), Private(home, row))
    charge_quota(edit state, home, day_of(second), added)
    _ = state.checkpoints.remove_range(
      :between((home, day_of(second) + 1), (home, Int.max_value()))
    )
    total += added
  }

  add_checkpoints(edit state, hub.viewer)
  total
}

fn charge_quota(edit state: State, home: Str, day: Day, added: Int) {
  count = (state.event_counts.get((home, day)) else 0) + added
  if count > max_events_per_day {
    fail error.conflict("A day can have at most {max_events_per_day} events.", code: "day_full")
  }

  state.event_counts.put((home, day), count)
}

// Gives a checkpoint to each day that has events, after the first. Other writers are waiting, so
// this stops after about a full day's events, and the hub's next batch carries on.
fn add_checkpoints(edit state: State, viewer: Viewer) {
  home = viewer.home()
  latest = state.checkpoints.all().under(home).reversed().limit(1).keys()
  days = state.event_counts.all()
    .under(home)
    .from((home, latest.first()?.1 else Int.min_value()))
    .to_list()
  var replayed = 0
  for i in 1..days.size {
    if replayed >= max_events_per_day { return }
    day = days[i].0.1
    state.checkpoints.put((home, day), Private(home, network_before(state, viewer, start_of(day))))
    replayed += days[i - 1].1
  }
}

pub fn roster(state: State, viewer: Viewer) -> Roster {
  stored = state.rosters.get(viewer.home()) else return Roster()
  viewer.open(stored)
}

// The network after every event from before `end`.
pub fn network_before(state: State, viewer: Viewer, end: Second) -> Network {
  home = viewer.home()
  var network = Network(), start = Int.min_value()
  for row in state.checkpoints.all().under(home).through((home, day_of(end))).reversed().limit(1) {
    network = viewer.open(row.value())
    start = start_of(row.key().1)
  }

  for row in state.events.all().from((home, start)).before((home, end)) {
    network.apply(row.key().1, viewer.open(row.value()).changes())
  }

  network
}

pub fn tally(state: State, viewer: Viewer, period: Period, now: Second) -> Tally {
  claim if succeeds {
    every lamp: Node { result.seconds[lamp].total() == period.to - period.from }
  }

  home = viewer.home()
  var timeline = Timeline(network_before(state, viewer, period.from), period, now)

  // A hub's clock may be a little ahead, and its events don't count until their time has come.
  for row in state.events.all().from((home, period.from)).before((home, min(period.to, now + 1))) {
    timeline.record(row.key().1, viewer.open(row.value()).changes())
  }

  timeline.finish()
}
