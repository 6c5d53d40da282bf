// Stores a hub's batches in its home's history.
import server/private_rows { Private }
import server/store
import ./access { Hub, Viewer }
import ./checkpoints
import ./days
import ./events { Event, Events, Roster }
import ./history_rules {
  changes_only_home, has_true_checkpoints, is_kept, is_roster, is_stored,
  later_seconds_change_nothing, other_homes_are_kept,
}
import ./network { Second }
import ./state { Day, State }

pub data TimedEvent { second: Second, event: Event }

// A different event, stored or earlier in the batch, has this one's second and seq.
pub data Conflict { refused: TimedEvent }

// Returns how many of the events are new. They may come in any order.
pub fn add(edit state: State, hub: Hub, posted: [TimedEvent]) -> Int {
  claim if succeeds {
    every second: Second, event: Event {
      is_stored(state.events.contents(), hub.viewer, second, event)
        == (is_stored((old state).events.contents(), hub.viewer, second, event)
          or posted.has(TimedEvent { second, event }))
    }
  }

  claim if succeeds {
    changes_only_home((old state).past(), state.past(), hub.viewer.home())
  }

  claim if succeeds and has_true_checkpoints((old state).past(), hub.viewer) {
    has_true_checkpoints(state.past(), hub.viewer)
  }

  claim if succeeds {
    every viewer: Viewer { is_kept((old state).past(), state.past(), viewer) }
  }

  // Passing over a home's checkpoints can mean reading them all, and other writers are waiting.
  claim store.Table.remove_range.calls.size <= 1

  home = hub.viewer.home()
  var total = 0, first_changed: Second = Int.max_value()
  groups = posted.group_by(it => it.second)
  for second, group in groups {
    invariant every at: Second, event: Event {
      is_stored(state.events.contents(), hub.viewer, at, event)
        == (is_stored((old state).events.contents(), hub.viewer, at, event)
          or (posted.has(TimedEvent { second: at, event }) and not _rest.has(at)))
    }

    invariant identical(state.checkpoints, (old state).checkpoints)
    invariant every at in Int.min_value()..first_changed {
      identical(state.events.row((home, at)), (old state).events.row((home, at)))
    }

    prove every timed in group { timed.second == second }
    added = add_to_second(edit state, hub.viewer, second, group)
    if added != 0 { first_changed = min(first_changed, second) }
    total += added
  }

  checkpoints.remove_after(edit state, home, first_changed)
  proof later_seconds_change_nothing(
    (old state).events.contents(),
    state.events.contents(),
    hub.viewer,
    first_changed,
  )

  // The checkpoints that are left are from before the new events, which make no difference to them.
  prove every day: Day {
    if state.checkpoints.row((home, day)) is some(stored) {
      identical((old state).checkpoints.row((home, day)), some(stored))
        and (day * 86_400 <= first_changed or day == Int.max_value())
    }
  }

  checkpoints.add_missing(edit state, hub.viewer)
  proof other_homes_are_kept((old state).past(), state.past(), home)
  total
}

// Returns how many of the events are new. The caller has to remove the checkpoints that they spoil.
fn add_to_second(edit state: State, viewer: Viewer, second: Second, group: [TimedEvent]) -> Int {
  claim if succeeds {
    every at: Second, event: Event {
      is_stored(state.events.contents(), viewer, at, event)
        == (is_stored((old state).events.contents(), viewer, at, event)
          or (at == second and group.any(it => it.event == event)))
    }
  }

  claim identical(state.checkpoints, (old state).checkpoints)
  claim if succeeds {
    every key: (Text, Second) {
      (result != 0 and key.0 == viewer.home() and key.1 == second)
        or identical(state.events.row(key), (old state).events.row(key))
    }
  }

  home = viewer.home()
  var row = if state.events.get((home, second)) is some(stored) {
    copy viewer.open(stored)
  } else {
    Events()
  }

  var added = List<TimedEvent>()
  for done, timed in group {
    invariant every event: Event {
      row.list.has(event)
        == (is_stored(state.events.contents(), viewer, second, event)
          or group[..done].any(it => it.event == event))
    }

    invariant if added.is_empty() {
      every event: Event {
        row.list.has(event) == is_stored(state.events.contents(), viewer, second, event)
      }
    }

    is_new = row.add(timed.event) catch _ { fail Conflict { refused: timed } }
    if is_new { added.push(timed) }
  }

  if added.is_empty() { return 0 }

  state.events.put((home, second), Private(home, row))
  days.take_room(edit state, home, days.day_of(second), added)
  added.size
}

pub fn roster(state: State, viewer: Viewer) -> Roster {
  claim if succeeds { is_roster(result, state, viewer) }

  stored = state.rosters.get(viewer.home()) else return Roster()
  viewer.open(stored)
}
