// Rebuilds a home's network from its stored events.
import server/private_rows { Private }
import server/store
import ./access { Viewer }
import ./checkpoints
import ./events { Events }
import ./history_rules {
  events_at, follows_history, has_true_checkpoints, is_replayed, quiet_seconds_change_nothing,
}
import ./network { Network, Second }
import ./state { State }
import ./timeline { Observer, Timeline }
import ./times { Period }

type EventTable = store.Table<(Text, Second), Private<Events>, store.OnDisk>

// The network after every event from before `end`.
pub fn network_before(state: State, viewer: Viewer, end: Second) -> Network {
  claim if succeeds and has_true_checkpoints(state.past(), viewer) {
    is_replayed(result, state.events.contents(), viewer, end)
  }

  (start, checkpoint) = checkpoints.latest(state, viewer, end)
  apply_events(state.events, viewer, checkpoint, start, end)
}

// Applies the events from `from` up to `to`.
pub fn apply_events(
  table: EventTable,
  viewer: Viewer,
  take network: Network,
  from: Second,
  to: Second,
) -> Network {
  proved require from <= to
  claim if succeeds and is_replayed(old network, table.contents(), viewer, from) {
    is_replayed(result, table.contents(), viewer, to)
  }

  home = viewer.home()
  spec var next = from
  for row in table.all().from((home, from)).before((home, to)) {
    invariant from <= next <= to
    invariant every key: (Text, Second) {
      _rest.rows_left().has(key)
        == (key.0 == home and next <= key.1 < to and table.row(key) is not none)
    }

    invariant if is_replayed(old network, table.contents(), viewer, from) {
      is_replayed(network, table.contents(), viewer, next)
    }

    second = row.key().1
    prove row.key().0 == home and next <= second < to
    proof quiet_seconds_change_nothing(table.contents(), viewer, next, second)
    events = viewer.open(row.value())
    prove identical(events_at(table.contents(), viewer, second), some(events))
    spec earlier = network
    network.apply(second, events.changes())
    prove if earlier.is_tidy(second) {
      network.follows(earlier, second, events.list.map(it => it.change))
    }

    spec next = second + 1
  }

  proof quiet_seconds_change_nothing(table.contents(), viewer, next, to)
  network
}

// Gives `observer` each second of a period, starting from the network before it. Returns the
// observer, and the network after those of the period's events whose time has come.
pub fn walk_period<O: Observer + Owned>(
  table: EventTable,
  viewer: Viewer,
  take start: Network,
  period: Period,
  now: Second,
  take observer: O,
) -> (O, Network) {
  proved require observer.seen().end() == period.from
  claim if succeeds {
    result.0.seen().from == (old observer).seen().from
      and result.0.seen().end() == period.to
      and result.0.has_settings_of(old observer)
  }

  claim if succeeds
      and is_replayed(old start, table.contents(), viewer, period.from)
      and follows_history((old observer).seen(), table.contents(), viewer, now) {
    follows_history(result.0.seen(), table.contents(), viewer, now)
      and (period.to > now or is_replayed(result.1, table.contents(), viewer, period.to))
  }

  spec starts_right = is_replayed(start, table.contents(), viewer, period.from)
    and follows_history(observer.seen(), table.contents(), viewer, now)
  home = viewer.home()
  var timeline = Timeline(start, period, now, observer)

  // A hub's clock may be a little ahead, and its events don't count until their time has come.
  end = min(period.to, now + 1)
  spec var next = period.from
  for row in table.all().from((home, period.from)).before((home, end)) {
    invariant timeline.period == period and timeline.now == now
    invariant timeline.observer.seen().from == (old observer).seen().from
      and timeline.observer.has_settings_of(old observer)
    invariant timeline.position <= next <= timeline.position + 1 and next <= max(end, period.from)
    invariant every key: (Text, Second) {
      _rest.rows_left().has(key)
        == (key.0 == home and next <= key.1 < end and table.row(key) is not none)
    }

    invariant if starts_right {
      is_replayed(timeline.network, table.contents(), viewer, next)
        and follows_history(timeline.observer.seen(), table.contents(), viewer, now)
    }

    second = row.key().1
    prove row.key().0 == home and next <= second < end
    proof quiet_seconds_change_nothing(table.contents(), viewer, next, second)
    events = viewer.open(row.value())
    prove identical(events_at(table.contents(), viewer, second), some(events))
    spec earlier = timeline
    timeline.record(second, events.changes())
    prove if starts_right {
      timeline.network.follows(earlier.network, second, events.list.map(it => it.change))
    }

    spec next = second + 1
  }

  proof quiet_seconds_change_nothing(table.contents(), viewer, next, max(end, next))
  timeline.finish()
}
