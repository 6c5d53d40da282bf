// What the model expects the two reading routes to say. Its lamps have their numbers for names.
import json { Json }
import ./model { Event, World }

const lamps = [1, 2, 3, 4]

pub fn name(node: Int) -> Text {
  if node == 0 { "hub" } else { "{node}" }
}

// The lamps that a history mentions, which are those in each list of lamps.
fn mentioned(events: [Event]) -> List<Int> {
  lamps.filter(lamp => events.any(it => match it.kind {
    :heartbeat | :restart => false
    :link_up | :link_down => it.a == lamp or it.b == lamp
    else => it.a == lamp
  }))
}

data LampNow {
  name: Text,
  status: Text,
  stranded_by: List<Text>,
  switch_on: List<Text>,
  depends_on: List<Text>,
}

pub data Link { a: Text, b: Text, is_working: Bool }
pub data Snapshot { is_hub_silent: Bool, lamps: List<LampNow>, links: List<Link> }
pub Snapshot is Json

pub fn snapshot(events: [Event], worlds: [World], second: Int) -> Snapshot {
  world = worlds[second]
  Snapshot {
    is_hub_silent: not events.any(it => it.at <= second < it.at + 300),
    lamps: mentioned(events).map(lamp => LampNow {
      name: name(lamp),
      status: world.status(lamp),
      stranded_by: lamps.filter(relay => world.blames(relay, lamp)).map(name),
      switch_on: world.switch_on(lamp, lamps).map(name),
      depends_on: lamps.filter(relay => world.depends(relay, lamp)).map(name),
    }),

    // The hub is node 0, the lamps' numbers are in order of name, and a link has the lower first.
    links: world.links.sorted().map(((a, b)) => Link {
      a: name(a),
      b: name(b),
      is_working: (a == 0 or world.on.has(a)) and world.on.has(b),
    }),
  }
}

data ByStatus { reachable: Int, stranded: Int, off: Int, unknown: Int }
data Totals { name: Text, seconds: ByStatus, single_relay_seconds: Int, failed_commands: ByStatus }
data Share { name: Text, seconds: Int }
data Culprit { name: Text, lamp_seconds: Int, failed_commands: Int, stranded: List<Share> }

data Exposed {
  name: Text,
  stranded_seconds: Int,
  single_relay_seconds: Int,
  depended_on: List<Share>,
}

pub data Report {
  period_seconds: Int,
  culprits: List<Culprit>,
  needs_neighbor: List<Exposed>,
  lamps: List<Totals>,
}

pub Report is Json

pub fn report(events: [Event], worlds: [World], from: Int, to: Int) -> Report {
  period = worlds[from..to]
  failures = events.filter(it => it.kind is :command_failed and from <= it.at < to)
  var culprits = List<Culprit>(), exposed = List<Exposed>(), totals = List<Totals>()
  for lamp in mentioned(events) {
    seconds = by_status(period.map(world => world.status(lamp)))
    single_relay_seconds = period.count(world => lamps.any(relay => world.depends(relay, lamp)))
    own_failures = failures.filter(it => it.a == lamp)
    totals.push(Totals {
      name: name(lamp),
      seconds,
      single_relay_seconds,
      failed_commands: by_status(own_failures.map(it => worlds[it.at].status(lamp))),
    })

    culprits.push(Culprit {
      name: name(lamp),
      lamp_seconds: period.sum(world => lamps.count(other => world.blames(lamp, other))),
      failed_commands: failures.count(it => worlds[it.at].blames(lamp, it.a)),
      stranded: shares(other => period.count(world => world.blames(lamp, other))),
    })

    exposed.push(Exposed {
      name: name(lamp),
      stranded_seconds: seconds.stranded,
      single_relay_seconds,
      depended_on: shares(relay => period.count(world => world.depends(relay, lamp))),
    })
  }

  Report {
    period_seconds: to - from,
    culprits: culprits
      .filter(it => it.lamp_seconds > 0)
      .sorted_by(it => (-it.lamp_seconds, it.name[..])),
    needs_neighbor: exposed
      .filter(it => it.stranded_seconds > 0 or it.single_relay_seconds > 0)
      .sorted_by(it => (-it.stranded_seconds - it.single_relay_seconds, it.name[..])),
    lamps: totals,
  }
}

fn shares(seconds_of: fn(Int) -> Int) -> List<Share> {
  all = lamps.map(lamp => Share { name: name(lamp), seconds: seconds_of(lamp) })
  all.filter(it => it.seconds > 0).sorted_by(it => (-it.seconds, it.name[..]))
}

fn by_status(statuses: [Text]) -> ByStatus {
  ByStatus {
    reachable: statuses.count(it => it == "reachable"),
    stranded: statuses.count(it => it == "stranded"),
    off: statuses.count(it => it == "off"),
    unknown: statuses.count(it => it == "unknown"),
  }
}
