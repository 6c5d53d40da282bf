// What a home's stored events mean, whatever its checkpoints hold. Only claims use this.
part of history

pub type EventTable = store.Table<(Text, Second), Private<Events>, store.OnDisk>

spec fn events_at(table: EventTable, viewer: Viewer, second: Second) -> Events? {
  require Int.min_value() <= second <= Int.max_value()

  (try table.row((viewer.home(), second))).read(viewer.reader)
}

pub spec fn is_stored(table: EventTable, viewer: Viewer, second: Second, event: Event) -> Bool {
  require Int.min_value() <= second <= Int.max_value()

  events_at(table, viewer, second) is some(events) and events.list.has(event)
}

// Whether every other home has the same events and checkpoints as before.
pub spec fn changes_only_home(before: State, after: State, home: Str) -> Bool {
  every key: (Text, Int) {
    key.0 == home
      or (identical(after.events.row(key), before.events.row(key))
        and identical(after.checkpoints.row(key), before.checkpoints.row(key)))
  }
}

// To a proof, this is none if `apply` doesn't return.
fn applied(network: Network, second: Second, events: Events) -> Network? {
  network.applied(second, events.changes())
}

// The network after every event from before `end`, worked out from the very start.
spec fn replayed(table: EventTable, viewer: Viewer, end: Second) -> Network? {
  decreases end - Int.min_value()
  claim if result is some(network) { network.is_tidy() }

  if not Int.min_value() < end <= Int.max_value() { return Network() }
  earlier = try replayed(table, viewer, end - 1)
  events = events_at(table, viewer, end - 1) else return earlier
  applied(earlier, end - 1, events)
}

// Whether each of the home's checkpoints is the network after every event from before its day.
pub spec fn has_true_checkpoints(state: State, viewer: Viewer) -> Bool {
  every day: Day {
    if state.checkpoints.row((viewer.home(), day)) is some(stored) {
      identical(stored.read(viewer.reader), replayed(state.events, viewer, day * 86_400))
    }
  }
}

// Whether `mesh` is what the stored events say of `second`.
pub spec fn is_mesh_at(
  mesh: Mesh,
  table: EventTable,
  viewer: Viewer,
  second: Int,
  now: Int,
) -> Bool {
  if second > now { return mesh.is_blank() }
  replayed(table, viewer, second + 1) is some(network) and network.shows(mesh, second, now)
}

// Whether each second that `tally` has counted, starting at `from`, had the right mesh.
pub spec fn follows_history(
  tally: Tally,
  table: EventTable,
  viewer: Viewer,
  from: Int,
  now: Int,
) -> Bool {
  every i, mesh in tally.meshes { is_mesh_at(mesh, table, viewer, from + i, now) }
}

proof fn quiet_seconds_change_nothing(table: EventTable, viewer: Viewer, from: Second, to: Second) {
  require Int.min_value() <= from <= to <= Int.max_value()
  require every second in from..to { table.row((viewer.home(), second)) is none }
  claim every end in from..=to {
    identical(replayed(table, viewer, end), replayed(table, viewer, from))
  }
}

proof fn later_seconds_change_nothing(a: EventTable, b: EventTable, viewer: Viewer, first: Second) {
  require Int.min_value() <= first <= Int.max_value()
  require every second in Int.min_value()..first {
    identical(a.row((viewer.home(), second)), b.row((viewer.home(), second)))
  }

  claim every end in Int.min_value()..=first {
    identical(replayed(a, viewer, end), replayed(b, viewer, end))
  }
}
