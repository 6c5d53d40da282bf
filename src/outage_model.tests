// A slow, plain version of a home's outages, which looks at each lamp in each second.
import random
import ./model { Event, Kind, World }

pub data Cause { stranded_by: List<Int>, switch_on: List<Int>, seconds: Int }

pub data Outage {
  lamps: List<Int>,
  from: Int,
  to: Int,
  before: Text,
  after: Text,
  causes: List<Cause>,
  culprit: Int?,
  failed_commands: Int,
}

// `by_name` has the home's lamps in the order of their names. `worlds` has to include second `to`.
pub fn outages(
  events: [Event],
  worlds: [World],
  by_name: [Int],
  from: Int,
  to: Int,
) -> List<Outage> {
  var all = List<Outage>()
  for lamp in by_name {
    for own in outages_of(lamp, events, worlds, by_name, from, to) {
      if all.find_where(it => it.shared_part() == own.shared_part()) is some(at) {
        all[at].lamps.push(lamp)
        all[at].failed_commands += own.failed_commands
      } else {
        all.push(own)
      }
    }
  }

  all.sorted_by(it => -it.from)
}

fn Outage.shared_part(self) -> Outage { Outage { ..self, lamps: [], failed_commands: 0 } }

pub fn outages_of(
  lamp: Int,
  events: [Event],
  worlds: [World],
  by_name: [Int],
  from: Int,
  to: Int,
) -> List<Outage> {
  var all = List<Outage>()
  for seconds in List.filled_by(to - from, i => from + i).chunks_by(it => worlds[it].status(lamp)) {
    (first, end) = (seconds[0], seconds[0] + seconds.size)
    if worlds[first].status(lamp) != "stranded" { continue }
    all.push(Outage {
      lamps: [lamp],
      from: first,
      to: end,
      before: if first == 0 { "unknown" } else { worlds[first - 1].status(lamp) },
      after: worlds[end].status(lamp),
      causes: causes(lamp, worlds[first..end], by_name),
      culprit: culprit(lamp, worlds[first..end], by_name),
      failed_commands: events.count(it => {
        it.kind is :command_failed and it.a == lamp and first <= it.at < end
      }),
    })
  }

  all.reversed()
}

fn causes(lamp: Int, worlds: [World], by_name: [Int]) -> List<Cause> {
  pairs = worlds.map(world => {
    (by_name.filter(relay => world.blames(relay, lamp)), world.switch_on(lamp, by_name))
  })

  Set.of(pairs)
    .map(pair => Cause {
      stranded_by: pair.0,
      switch_on: pair.1,
      seconds: pairs.count(it => it == pair),
    })
    .sorted_by(it => -it.seconds)
}

// The lamp that it's told to switch on in the most seconds, of those that rule 1 lets it blame.
fn culprit(lamp: Int, worlds: [World], by_name: [Int]) -> Int? {
  advised = worlds.flat_map(world => world.switch_on(lamp, by_name))
  by_name
    .filter(relay => advised.has(relay))
    .sorted_by(relay => -advised.count(it => it == relay))
    .first_where(relay => worlds.any(world => world.blames(relay, lamp)))
}

// A history of seven lamps that are mostly being switched, and whose links only join nodes with
// close numbers. So lamps often drop out together, and for causes that change and tie.
pub fn random_switching(seed: u64, count: Int) -> List<Event> {
  kinds: List<Kind> = Kind.all.map(it => it)
    + List.filled(8, [Kind.lamp_off, :lamp_on, :command_failed]).flat_map(it => it)
  var rng = random.new(seed), events = List<Event>(), at = 0
  for a in 1..=7 {
    for _ in 0..2 {
      events.push(Event { at, kind: :link_up, a, b: max(a - 1 - rng.below(3), 0) })
    }
  }

  for _ in 0..count {
    at += rng.below(4)
    (kind, a) = (kinds[rng.below(kinds.size)], 1 + rng.below(7))
    events.push(Event { at, kind, a, b: max(a - 1 - rng.below(3), 0) })
  }

  events
}
