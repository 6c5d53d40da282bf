import ./mesh { hub, Link }
import ./model
import ./tally { ByStatus, Tally }

pub fn to_change(event: model.Event) -> Change {
  (lamp, link) = (Node(event.a), Link.between(Node(event.a), Node(event.b)))
  match event.kind {
    :heartbeat => :heartbeat
    :restart => :restart
    :link_up => :link_up(link)
    :link_down => :link_down(link)
    :lamp_on => :lamp_on(lamp)
    :lamp_off => :lamp_off(lamp)
    :lamp_removed => :lamp_removed(lamp)
    :command_failed => :command_failed(lamp)
  }
}

// Lamp 2 is behind lamp 1 from second 0.
fn start(to: Second, now: Second) -> Timeline<Tally> {
  var timeline = Timeline(Network(), Period { from: -10, to }, now, Tally(-10))
  timeline.record(0, [:link_up(Link.between(hub, 1)), :link_up(Link.between(1, 2))])
  timeline
}

test "time is unknown before the first event, and from five minutes after the last" {
  var timeline = start(to: 1000, now: 5000)
  timeline.record(100, [:lamp_off(1)])
  (tally, _) = timeline.finish()
  expect tally.seconds[1] == ByStatus { reachable: 100, off: 300, unknown: 610 }
  expect tally.seconds[2] == ByStatus { reachable: 100, stranded: 300, unknown: 610 }
  expect tally.blame_seconds[1][2] == 300 and tally.single_relay_seconds[2] == 100
}

test "the future is unknown" {
  expect start(to: 1000, now: 49).finish().0.seconds[1] == ByStatus { reachable: 50, unknown: 960 }
}

test "the totals are those of a model that looks at every second" (
  seed: u64,
  skipped: u8,
  length: u8,
) {
  set_time_limit(120s)
  events = each(model.random_events(seed, 60), model.random_outages(seed, 60))
  period = Period { from: skipped, to: Int(skipped) + 1 + 5 * Int(length) }
  var network = Network()
  for group in events.filter(it => it.at < period.from).chunks_by(it => it.at) {
    network.apply(group[0].at, group.map(to_change))
  }

  var timeline = Timeline(network, period, period.to, Tally(period.from))
  inside = events.filter(it => period.from <= it.at < period.to)
  for group in inside.chunks_by(it => it.at) { timeline.record(group[0].at, group.map(to_change)) }
  (tally, _) = timeline.finish()

  all = model.worlds(events, period.to)
  worlds = all[period.from..]
  failures = inside.filter(it => it.kind is :command_failed)
  for lamp in 1..=4 {
    expect tally.seconds[lamp] == count_each(worlds.map(world => world.status(lamp)))
    expect tally.failed_commands[lamp]
      == count_each(failures.filter(it => it.a == lamp).map(it => all[it.at].status(lamp)))
    expect tally.blame_commands[lamp] == failures.count(it => all[it.at].blames(lamp, it.a))
    expect tally.single_relay_seconds[lamp]
      == worlds.count(world => [1, 2, 3, 4].any(relay => world.depends(relay, lamp)))
    for relay in 1..=4 {
      expect tally.blame_seconds[relay][lamp] == worlds.count(world => world.blames(relay, lamp))
      expect tally.dependence_seconds[relay][lamp]
        == worlds.count(world => world.depends(relay, lamp))
    }
  }
}

// The last known links in each of the first `count` seconds, whether or not a reply would show
// them.
fn links_by_second(events: [model.Event], count: Int) -> List<List<Link>> {
  var network = Network(), links = List<List<Link>>()
  for second in 0..count {
    changes = events.filter(it => it.at == second).map(to_change)
    if not changes.is_empty() { network.apply(second, changes) }
    links.push(network.mesh().links)
  }

  links
}

test "each second has the model's last known links" (seed: u64) {
  set_time_limit(120s)
  events = model.random_outages(seed, 100)
  worlds = model.worlds(events, events[events.size - 1].at + 1)
  for second, links in links_by_second(events, worlds.size) {
    if worlds[second] != model.World {} {
      expect links.map(it => (Int(it.low), Int(it.high))).sorted() == worlds[second].links.sorted()
    }
  }
}

// Blame only runs through last known links.
test "a link that's gone for over 60 seconds only comes back by being reported up" (seed: u64) {
  set_time_limit(120s)
  events = model.random_outages(seed, 100)
  links = links_by_second(events, events[events.size - 1].at + 1)
  for second in 61..links.size {
    for link in links[second] {
      expect links[second - 61..second].any(earlier => earlier.has(link))
        or events.any(it => second - 60 <= it.at <= second and to_change(it) == :link_up(link))
    }
  }
}

fn count_each(statuses: [Text]) -> ByStatus {
  ByStatus {
    reachable: statuses.count(it => it == "reachable"),
    stranded: statuses.count(it => it == "stranded"),
    off: statuses.count(it => it == "off"),
    unknown: statuses.count(it => it == "unknown"),
  }
}
