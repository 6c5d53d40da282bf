// What a home's stored events mean, whatever its checkpoints hold. Only claims use this.
import server/private_rows { Private }
import ./access { Viewer }
import ./events { Event, Events, Roster }
import ./mesh { Mesh, Node }
import ./network { Network, Second }
import ./state { Day, State }
import ./traces { Trace }

pub type EventRows = SpecMap<(Text, Second), Private<Events>>

// The rows that a replay reads.
pub spec data Past { events: EventRows, checkpoints: SpecMap<(Text, Day), Private<Network>> }

pub spec fn events_at(rows: EventRows, viewer: Viewer, second: Second) -> Events? {
  require Int.min_value() <= second <= Int.max_value()

  (try rows.get((viewer.home(), second))).read(viewer.reader)
}

pub spec fn is_stored(rows: EventRows, viewer: Viewer, second: Second, event: Event) -> Bool {
  require Int.min_value() <= second <= Int.max_value()

  events_at(rows, viewer, second) is some(events) and events.list.has(event)
}

// Whether these are the home's stored names, if it has any.
pub spec fn is_roster(roster: Roster, state: State, viewer: Viewer) -> Bool {
  stored = state.rosters.row(viewer.home())
    else return every node: Node { not roster.is_lamp(node) }
  identical(stored.read(viewer.reader), some(roster))
}

// Whether every other home has the same events and checkpoints as before.
pub spec fn changes_only_home(before: Past, after: Past, home: Str) -> Bool {
  every key: (Text, Int) {
    key.0 == home
      or (identical(after.events.get(key), before.events.get(key))
        and identical(after.checkpoints.get(key), before.checkpoints.get(key)))
  }
}

// Whether `network` is the result of every event from before `end`, starting from the very first.
pub spec fn is_replayed(network: Network, rows: EventRows, viewer: Viewer, end: Int) -> Bool {
  decreases end - Int.min_value()
  claim if result { network.is_tidy(end) }

  if not Int.min_value() < end <= Int.max_value() { return network.is_new() }
  events = events_at(rows, viewer, end - 1) else return is_replayed(network, rows, viewer, end - 1)
  any earlier: Network {
    is_replayed(earlier, rows, viewer, end - 1)
      and network.follows(earlier, end - 1, events.list.map(it => it.change))
  }
}

// Whether each of the home's checkpoints is the network after every event from before its day.
pub spec fn has_true_checkpoints(past: Past, viewer: Viewer) -> Bool {
  every day: Day {
    if past.checkpoints.get((viewer.home(), day)) is some(stored) {
      stored.read(viewer.reader) is some(network)
        and is_replayed(network, past.events, viewer, day * 86_400)
    }
  }
}

// Whether a change to the store keeps all of a home's events, and keeps its checkpoints true.
pub spec fn is_kept(before: Past, after: Past, viewer: Viewer) -> Bool {
  (has_true_checkpoints(after, viewer) or not has_true_checkpoints(before, viewer))
    and every second: Second, event: Event {
      if is_stored(before.events, viewer, second, event) {
        is_stored(after.events, viewer, second, event)
      }
    }
}

// Whether `mesh` is what the stored events say of `second`.
pub spec fn is_mesh_at(mesh: Mesh, rows: EventRows, viewer: Viewer, second: Int, now: Int) -> Bool {
  if second > now { return mesh.is_blank() }
  any network: Network {
    is_replayed(network, rows, viewer, second + 1) and network.shows(mesh, second, now)
  }
}

// Whether each second of `trace` has the right mesh.
pub spec fn follows_history(trace: Trace, rows: EventRows, viewer: Viewer, now: Int) -> Bool {
  every i, mesh in trace.meshes { is_mesh_at(mesh, rows, viewer, trace.from + i, now) }
}

// Nothing else that a hub sends, before a restart or after it, can cut its minute short.
pub proof fn a_restart_hides_a_minute(rows: EventRows, viewer: Viewer, at: Second, event: Event) {
  require Int.min_value() <= at <= Int.max_value() - 60
  require is_stored(rows, viewer, at, event), event.change is :restart
  claim every second in at..at + 60 {
    every mesh: Mesh, now: Int {
      if is_mesh_at(mesh, rows, viewer, second, now) { mesh.is_blank() }
    }
  }

  prove every end in at + 1..=at + 60 {
    every network: Network {
      if is_replayed(network, rows, viewer, end) {
        network.last_restart is some(last) and last >= at
      }
    }
  }
}

pub proof fn quiet_seconds_change_nothing(
  rows: EventRows,
  viewer: Viewer,
  from: Second,
  to: Second,
) {
  require Int.min_value() <= from <= to <= Int.max_value()
  require every second in from..to { rows.get((viewer.home(), second)) is none }
  claim every end in from..=to {
    every network: Network {
      is_replayed(network, rows, viewer, end) == is_replayed(network, rows, viewer, from)
    }
  }
}

pub proof fn later_seconds_change_nothing(
  a: EventRows,
  b: EventRows,
  viewer: Viewer,
  first: Second,
) {
  require Int.min_value() <= first <= Int.max_value()
  require every second in Int.min_value()..first {
    identical(a.get((viewer.home(), second)), b.get((viewer.home(), second)))
  }

  claim every end in Int.min_value()..=first {
    every network: Network {
      is_replayed(network, a, viewer, end) == is_replayed(network, b, viewer, end)
    }
  }
}

pub proof fn other_homes_are_kept(before: Past, after: Past, home: Str) {
  require changes_only_home(before, after, home)
  claim every viewer: Viewer { viewer.home() == home or is_kept(before, after, viewer) }

  prove every viewer: Viewer {
    if viewer.home() != home { is_kept(before, after, viewer) }
  } by {
    later_seconds_change_nothing(before.events, after.events, viewer, Int.max_value())
  }
}

pub proof fn a_new_store_has_true_checkpoints(viewer: Viewer) {
  claim has_true_checkpoints(State {}.past(), viewer)
}
