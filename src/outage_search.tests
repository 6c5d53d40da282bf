import random
import ./access
import ./causes { find_culprit }
import ./events { Event }
import ./history { TimedEvent }
import ./mesh { node_count }
import ./model
import ./node_sets { NodeSet }
import ./outage_model { random_switching }
import ./pages { Cursor, PageSize }
import ./runs { Outage }
import ./tally { tally_period }
import ./timeline { to_change }

// A drawn history, the order of its lamps' names, and a period that may cut it at either end.
data Case {
  events: List<model.Event>,
  state: State,
  by_name: List<Int>,
  period: Period,
  now: Second,
}

fn draw(seed: u64) -> Case {
  events =
    each(model.random_events(seed, 60), model.random_outages(seed, 40), random_switching(seed, 100))

  var rng = random.new(seed), by_name = List.filled_by(7, i => i + 1)
  rng.shuffle(edit by_name)
  from = events[rng.below(events.size / 2)].at + rng.below(2)
  to = max(from + 1, events[events.size - 1 - rng.below(10)].at + rng.below(2))
  now = to + [-20, -1, 0, 1][rng.below(4)]
  happened = events.filter(it => it.at <= now)
  Case { events: happened, state: stored(happened), by_name, period: Period { from, to }, now }
}

fn stored(events: [model.Event]) -> State {
  var state = State {}
  timed = List.filled_by(events.size, seq => TimedEvent {
    second: events[seq].at,
    event: Event { seq, change: to_change(events[seq]) },
  })

  _ = history.add(edit state, access.hub_of("villa"), timed)
  state
}

fn Case.ranks(self) -> Ranks {
  var ranks: Ranks = [0; node_count]
  for rank, lamp in @by_name { ranks[lamp] = Node(rank) }
  ranks
}

fn Case.page(self, selection: Selection) -> Page {
  find_outages(@state, access.hub_of("villa").viewer, @period, @now, @ranks(), selection)
}

// Joins all of the pages, which take their limits from `limits` in turn.
fn Case.search(
  self,
  lamps: NodeSet = NodeSet.full(),
  min_seconds: Int = 1,
  limits: [PageSize] = [2, 1, 5],
  culprit: Node? = none,
) -> List<Outage> {
  var outages = List<Outage>(), cursor: Cursor? = none, count = 0
  loop {
    limit = limits[count % limits.size]
    page = @page(Selection { lamps, culprit, min_seconds, cursor, limit })
    expect page.outages.size == limit or (page.outages.size < limit and page.next is none)
    expect cursor is none or not page.outages.is_empty()
    outages += page.outages
    cursor = page.next else return outages
    count += 1
  }
}

fn Case.sorted(self, lamps: NodeSet) -> List<Int> { @by_name.filter(it => lamps.has(Node(it))) }

fn Case.culprit(self, outage: Outage) -> Int? {
  find_culprit(outage.course.causes, @ranks()).map(it => Int(it))
}

fn Case.as_model(self, outage: Outage) -> outage_model.Outage {
  outage_model.Outage {
    lamps: @sorted(outage.lamps),
    from: outage.course.from,
    to: outage.course.to,
    before: outage.course.before.name,
    after: outage.course.after.name,
    causes: outage.course.causes.map(((cause, seconds)) => outage_model.Cause {
      stranded_by: @sorted(cause.stranded_by),
      switch_on: @sorted(cause.switch_on),
      seconds,
    }),
    culprit: @culprit(outage),
    failed_commands: outage.failed_commands,
  }
}

fn Case.worlds(self) -> List<model.World> {
  all = model.worlds(@events, @period.to + 1)
  List.filled_by(all.size, second => if second <= @now { all[second] } else { model.World {} })
}

test "the outages are those of a model that looks at every second" (seed: u64) {
  set_time_limit(120s)
  case = draw(seed)
  Period { from, to } = case.period
  all = outage_model.outages(case.events, case.worlds(), case.by_name, from, to)
  for limit in [1, 2, 500] {
    for min_seconds in [1, 4] {
      expect case.search(min_seconds: min_seconds, limits: [limit]).map(it => case.as_model(it))
        == all.filter(it => it.to - it.from >= min_seconds)
    }
  }
}

test "a filter leaves just one lamp's outages that are long enough" (seed: u64) {
  set_time_limit(120s)
  case = draw(seed)
  Period { from, to } = case.period
  worlds = case.worlds()
  for lamp in 1..=7 {
    all = outage_model.outages_of(lamp, case.events, worlds, case.by_name, from, to)
    for min_seconds in [1, 2, 10] {
      found = case.search(NodeSet.empty().including(Node(lamp)), min_seconds)
      expect found.map(it => case.as_model(it)) == all.filter(it => it.to - it.from >= min_seconds)
    }
  }
}

test "a culprit's pages have just its outages, with or without the other filters" (seed: u64) {
  set_time_limit(120s)
  case = draw(seed)
  Period { from, to } = case.period
  (worlds, lamp) = (case.worlds(), case.by_name[0])
  all = outage_model.outages(case.events, worlds, case.by_name, from, to)
  own = outage_model.outages_of(lamp, case.events, worlds, case.by_name, from, to)
  for (lamps, unfiltered) in [(NodeSet.full(), all), (NodeSet.empty().including(Node(lamp)), own)] {
    for culprit in 1..=7 {
      for min_seconds in [1, 4] {
        expect case.search(lamps, min_seconds, culprit: Node(culprit)).map(it => case.as_model(it))
          == unfiltered.filter(it => it.culprit == culprit and it.to - it.from >= min_seconds)
      }
    }
  }
}

test "each stranded second is in just one outage, so they add up to the report's" (seed: u64) {
  set_time_limit(120s)
  case = draw(seed)
  Period { from, to } = case.period
  tally = tally_period(case.state, access.hub_of("villa").viewer, case.period, case.now)
  (outages, worlds) = (case.search(), case.worlds())
  for lamp in 1..=7 {
    own = outages.filter(it => it.lamps.has(Node(lamp))).map(it => it.course)
    expect own.sum(it => it.to - it.from) == tally.seconds[lamp].stranded
    for second in from..to {
      expect own.count(it => it.from <= second < it.to)
        == Int(worlds[second].status(lamp) == "stranded")
    }
  }

  expect outages.sum(it => it.failed_commands) == tally.failed_commands.sum(it => it.stranded)
}

test "switching a culprit on would have helped each lamp, and with no culprit no one lamp would" (
  seed: u64,
) {
  set_time_limit(120s)
  case = draw(seed)
  worlds = case.worlds()
  for outage in case.search(limits: [500]) {
    during = worlds[outage.course.from..outage.course.to]
    for lamp in case.sorted(outage.lamps) {
      helpful = case.by_name.filter(relay => during.any(world => world.blames(relay, lamp)))
      expect if case.culprit(outage) is some(relay) {
        helpful.has(relay)
      } else {
        helpful.is_empty()
      }
    }
  }
}
