// Counts a home's events in each UTC day. The counts keep a day's two limits, and say which days
// have events.
import ./history { TimedEvent }
import ./network { Second }
import ./state { Day, State }

const seconds_per_day = 86_400

// A day has room for this many failed commands and, apart from those, this many other events.
const room_per_kind = 10_000

pub fn day_of(second: Second) -> Day { second.floor_div(seconds_per_day) }

pub fn start_of(day: Day) -> Second { day * seconds_per_day }

// This event is new, and its day has no more room for its kind.
pub data DayFull { refused: TimedEvent }

// Counts a day's new events, and fails if they don't all fit.
pub fn take_room(edit state: State, home: Str, day: Day, added: [TimedEvent]) {
  var failures = state.failure_counts.get((home, day)) else 0
  var others = (state.event_counts.get((home, day)) else 0) - failures
  for timed in added {
    edit count = if timed.event.change is :command_failed(_) { failures } else { others }
    if count >= room_per_kind { fail DayFull { refused: timed } }
    count += 1
  }

  state.event_counts.put((home, day), failures + others)
  if failures > 0 { state.failure_counts.put((home, day), failures) }
}

pub data CountedDay { day: Day, event_count: Int }

// The days from `first` on which the home has events, in order.
pub fn with_events(state: State, home: Str, first: Day) -> List<CountedDay> {
  rows = state.event_counts.all().under(home).from((home, first)).to_list()
  rows.map((((_, day), event_count)) => CountedDay { day, event_count })
}
