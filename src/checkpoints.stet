// A checkpoint is the network after every event from before its day. A replay starts from the
// latest one that it can use, and gives the same answer whichever of them are missing.
import server/private_rows { Private }
import ./access { Viewer }
import ./days { day_of, start_of }
import ./history_rules { changes_only_home, has_true_checkpoints, is_replayed }
import ./network { Network, Second }
import ./replay { network_before }
import ./state { State }

// In events replayed and links saved.
const work_per_batch = 10_000

// The last second up to `end` that a replay can start from, and the network before it.
pub fn latest(state: State, viewer: Viewer, end: Second) -> (Second, Network) {
  claim if succeeds { result.0 <= end }
  claim if succeeds and has_true_checkpoints(state.past(), viewer) {
    is_replayed(result.1, state.events.contents(), viewer, result.0)
  }

  home = viewer.home()
  for row in state.checkpoints.all().under(home).through((home, day_of(end))).reversed().limit(1) {
    return (start_of(row.key().1), viewer.open(row.value()))
  }

  (Int.min_value(), Network())
}

// Removes the checkpoints that a new event in `second` makes stale.
pub fn remove_after(edit state: State, home: Str, second: Second) {
  first_stale = day_of(second) + 1
  _ = state.checkpoints.remove_range(:between((home, first_stale), (home, Int.max_value())))
}

// Gives a checkpoint to each day that has events, after the first. Other writers are waiting, so
// this stops once it has done a batch's share of the work. The hub's next batch carries on.
pub fn add_missing(edit state: State, viewer: Viewer) {
  claim identical(state.events, (old state).events)
  claim if succeeds {
    changes_only_home((old state).past(), state.past(), viewer.home())
  }

  claim if succeeds and has_true_checkpoints((old state).past(), viewer) {
    has_true_checkpoints(state.past(), viewer)
  }

  home = viewer.home()
  newest = state.checkpoints.all().under(home).reversed().limit(1).keys()
  first_day = if newest is [(_, day)] { day } else { Int.min_value() }
  counted = days.with_events(state, home, first_day)
  var work = 0
  for i in 1..counted.size {
    invariant identical(state.events, (old state).events)
      and changes_only_home((old state).past(), state.past(), home)
    invariant if has_true_checkpoints((old state).past(), viewer) {
      has_true_checkpoints(state.past(), viewer)
    }

    if work >= work_per_batch { return }
    (previous, day) = (counted[i - 1], counted[i].day)
    network = network_before(state, viewer, start_of(day))
    work += previous.event_count + network.link_count()
    state.checkpoints.put((home, day), Private(home, network))
  }
}
