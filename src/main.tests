// The tests in scenes/ run the real server on a simulated network, disk and clock.
import json
import random
import server/scenarios { kill, Reply, start }
import ./replies { Snapshot }
import ./scenes/clients { event, Household, move_in, post_second, present, refusal, sign_up, stamp }
import ./scenes/evenings {
  behind_hall, both_down, both_up, culprits, dark_hall, dusk, evening_outages, home_with, lines,
  post_evening, since_dusk, two_dark_in_a_row,
}

pub fn with_server(scenario: fn()) { scenarios.run(main, scenario) }

test "the network is shown as it was at any moment" with scenarios {
  with_server(() => {
    home = move_in(sign_up("ann"))
    post_evening(home)
    expect home.network(99).json_at("lamps.0")
      == `{"name":"attic","status":"reachable","stranded_by":[],"switch_on":[],"depends_on":["hall"]}`

    dark = home.network(100)
    expect dark.json_at("lamps.0")
      == `{"name":"attic","status":"stranded","stranded_by":["hall"],"switch_on":["hall"],"depends_on":[]}`
    expect dark.text_at("lamps.1.status") == "off" and dark.text_at("lamps.2.status") == "reachable"
    expect dark.json_at("links.0") == `{"a":"hub","b":"hall","is_working":false}`
    expect dark.json_at("links.1") == `{"a":"hub","b":"porch","is_working":true}`

    expect home.network(469).json_at("is_hub_silent") == "false"
    for silent in [home.network(-1), home.network(470), home.owner.get("{home.path}/network")] {
      expect silent.json_at("is_hub_silent") == "true" and silent.int_at("links.size") == 0
      for lamp in 0..3 { expect silent.text_at("lamps.{lamp}.status") == "unknown" }
    }
  })
}

test "a report totals each lamp's seconds, and names the weak links" with scenarios {
  with_server(() => {
    home = move_in(sign_up("ann"))
    post_evening(home)
    report = home.report(0, 1000)
    expect report.int_at("period_seconds") == 1000
    expect report.json_at("lamps.0.seconds")
      == `{"reachable":400,"stranded":70,"off":0,"unknown":530}`
    expect report.json_at("lamps.1.seconds")
      == `{"reachable":410,"stranded":0,"off":60,"unknown":530}`
    expect report.int_at("lamps.0.failed_commands.stranded") == 1
    expect report.json_at("culprits")
      == `[{"name":"hall","lamp_seconds":60,"failed_commands":1,"stranded":[{"name":"attic","seconds":60}]}]`

    expect report.int_at("needs_neighbor.size") == 1
    expect report.text_at("needs_neighbor.0.name") == "attic"
    expect report.int_at("needs_neighbor.0.stranded_seconds") == 70
    expect report.int_at("needs_neighbor.0.single_relay_seconds") == 400
    expect report.json_at("needs_neighbor.0.depended_on") == `[{"name":"hall","seconds":400}]`

    expect home.report(110, 120).int_at("culprits.0.lamp_seconds") == 10

    // The hall goes off for good, but is only blamed until the hub falls silent.
    _ = home.post([event(1000, 0, "lamp_off hall")])
    expect home.report(470, 5000).int_at("culprits.0.lamp_seconds") == 300
    expect home.report(470, 1000).int_at("culprits.size") == 0
  })
}

test "the worst lamps come first, and ties go by name" with scenarios {
  with_server(() => {
    home = move_in(sign_up("ann"))
    links: List<Text> = ["hub z", "z z1", "z z2", "hub b", "b b1", "hub a", "a a1"]
    _ = home.post(List.filled_by(links.size, i => event(0, i, "link_up {links[i]}")))
    _ = home.post([
      event(10, 0, "lamp_off z"),
      event(10, 1, "lamp_off b"),
      event(10, 2, "lamp_off a"),
    ])
    _ = home.post([event(20, 0, "link_up hub a1"), event(20, 1, "lamp_off b1")])
    report = home.report(0, 30)
    expect List.filled_by(3, i => report.text_at("culprits.{i}.name")) == ["z", "a", "b"]
    expect report.int_at("culprits.0.lamp_seconds") == 40
    expect List.filled_by(4, i => report.text_at("needs_neighbor.{i}.name"))
      == ["z1", "z2", "a1", "b1"]
  })
}

test "the network names every relay that a lamp needs, and every lamp to blame" with scenarios {
  with_server(() => {
    home = move_in(sign_up("ann"))
    post_second(home, 0, ["link_up hub z", "link_up z b", "link_up b m", "link_up m attic"])
    expect home.network(0).json_at("lamps.0.depends_on") == `["b","m","z"]`

    post_second(home, 1, ["link_up z attic", "link_up hub b", "link_up hub m", "link_up b attic"])
    post_second(home, 2, ["lamp_off z", "lamp_off b", "lamp_off m"])
    expect home.network(2).json_at("lamps.0.stranded_by") == `["b","m","z"]`
    expect home.network(2).json_at("lamps.0.switch_on") == `["b"]`
  })
}

test "the network says what to switch on when no one lamp is to blame" with scenarios {
  with_server(() => {
    home = move_in(sign_up("ann"))
    post_second(home, 0, ["link_up hub stairs", "link_up stairs hall", "link_up hall attic"])
    post_second(home, 100, ["lamp_off hall", "lamp_off stairs"])
    network = home.network(100)
    expect network.json_at("lamps.0.stranded_by") == "[]"
    expect List.filled_by(3, i => network.json_at("lamps.{i}.switch_on"))
      == [`["hall","stairs"]`, "[]", "[]"]
  })
}

test "each lamp's own list has the largest share first, and ties go by name" with scenarios {
  with_server(() => {
    home = move_in(sign_up("ann"))
    post_second(home, 0, ["link_up hub z", "link_up z m", "link_up m b", "link_up b a"])
    post_second(home, 10, ["link_up z a"])
    post_second(home, 30, ["lamp_off z"])
    post_second(home, 35, ["lamp_off a"])
    report = home.report(0, 50)
    expect report.json_at("culprits.0.stranded")
      == `[{"name":"b","seconds":20},{"name":"m","seconds":20},{"name":"a","seconds":5}]`
    expect report.text_at("needs_neighbor.2.name") == "a"
    expect report.json_at("needs_neighbor.2.depended_on")
      == `[{"name":"z","seconds":30},{"name":"b","seconds":10},{"name":"m","seconds":10}]`
  })
}

test "a period may reach far into the past and the future, but can't be empty" with scenarios {
  with_server(() => {
    home = move_in(sign_up("ann"))
    expect home.report(0, 10).int_at("lamps.size") == 0
    post_evening(home)
    widest = home.owner.get("{home.path}/report?from=1970-01-01T00:00:00Z&to=9999-12-31T23:59:59Z")
    expect widest.int_at("lamps.0.seconds.unknown") == 253_402_300_799 - 470
    expect home.owner.get("{home.path}/report").int_at("period_seconds") == 7 * 86_400

    // This event is dated a little ahead of the server's clock.
    soon = present() + 30
    expect home.post([event(soon, 0, "command_failed hall")]).status() == 200
    for (from, to) in [(soon - 20, soon + 20), (soon + 10, soon + 20)] {
      expect home.report(from, to).int_at("lamps.1.seconds.unknown") == to - from
    }

    expect refusal(home.report(5, 5)) == "400 bad_period"
    expect refusal(home.report(6, 5)) == "400 bad_period"
  })
}

// The links went down at 100, and the hall went off at 102.
fn expect_late_blame(home: Household) {
  expect culprits(home) == [("hall", 198)]
  report = home.report(dusk, dusk + 300)
  expect report.json_at("lamps.0.seconds") == `{"reachable":100,"stranded":200,"off":0,"unknown":0}`
  expect report.json_at("lamps.1.seconds") == `{"reachable":100,"stranded":2,"off":198,"unknown":0}`

  before = home.network(dusk + 101)
  expect before.int_at("links.size") == 0
  for lamp in 0..2 {
    expect before.text_at("lamps.{lamp}.status") == "stranded"
    expect before.json_at("lamps.{lamp}.stranded_by") == "[]"
  }

  after = home.network(dusk + 102)
  expect after.json_at("lamps.0.stranded_by") == `["hall"]`
  links = json.decode<Snapshot>(after.body).links
  expect links.map(it => (it.a, it.b, it.is_working))
    == [("hub", "hall", false), ("attic", "hall", false)]
}

test "a lamp is blamed though its hub noticed the lost links first" with scenarios {
  with_server(() => {
    expect_late_blame(home_with(behind_hall, [(100, both_down), (102, ["lamp_off hall"])]))
  })
}

test "a lost link counts for 60 seconds" with scenarios {
  with_server(() => {
    expect culprits(home_with(behind_hall, [(100, both_down), (160, ["lamp_off hall"])]))
      == [("hall", 140)]
  })
}

test "a link that was lost for longer gets nobody blamed, even if it's reported down again"
    with scenarios {
  with_server(() => {
    home = home_with(behind_hall, [(100, both_down), (161, ["lamp_off hall"])])
    expect culprits(home).is_empty()
    post_second(home, dusk + 130, both_down)
    expect culprits(home).is_empty()
  })
}

test "a lamp that's flicked on and off keeps its blame" with scenarios {
  with_server(() => {
    home = home_with(behind_hall, [
      (50, ["lamp_off hall", "link_down hub hall", "link_down hall attic"]),
      (150, ["lamp_on hall"]),
      (155, ["lamp_off hall"]),
    ])

    expect culprits(home) == [("hall", 245)]
  })
}

test "a removed lamp's lost links are gone for good" with scenarios {
  with_server(() => {
    home = home_with(behind_hall, [
      (100, both_down),
      (101, ["lamp_removed hall"]),
      (102, ["lamp_off hall"]),
    ])
    expect culprits(home).is_empty()
  })
}

test "a lost link counts across midnight, with the newest event first" with scenarios {
  with_server(() => {
    home = move_in(sign_up("ann"))
    events = [
      event(dusk, 0, both_up[0]),
      event(dusk, 1, both_up[1]),
      event(dusk + 100, 0, both_down[0]),
      event(dusk + 100, 1, both_down[1]),
      event(dusk + 102, 0, "lamp_off hall"),
    ]

    for posted in events.reversed() { expect home.post([posted]).int_at("added") == 1 }
    expect_late_blame(home)
    kill()
    start([])
    expect_late_blame(home)
  })
}

test "a restart doesn't make a healthy home look broken" with scenarios {
  with_server(() => {
    home = move_in(sign_up("ann"))
    all_up = both_up + ["link_up hub attic"]
    post_second(home, dusk, all_up)
    post_second(home, dusk + 100, ["restart"])
    post_second(home, dusk + 120, all_up)
    report = home.report(dusk, dusk + 300)
    expect report.int_at("needs_neighbor.size") == 0

    (waiting, ready) = (home.network(dusk + 159), home.network(dusk + 160))
    expect waiting.int_at("links.size") == 0 and waiting.json_at("is_hub_silent") == "false"
    for lamp in 0..2 {
      expect report.json_at("lamps.{lamp}.seconds")
        == `{"reachable":240,"stranded":0,"off":0,"unknown":60}`
      expect waiting.text_at("lamps.{lamp}.status") == "unknown"
      expect ready.text_at("lamps.{lamp}.status") == "reachable"
    }
  })
}

test "in the minute of a restart, nobody is blamed for time or for failed commands" with scenarios {
  with_server(() => {
    home = home_with(behind_hall, [
      (50, ["lamp_off hall"]),
      (100, ["restart"]),
      (110, ["command_failed attic"]),
      (200, ["command_failed attic"]),
    ])

    report = home.report(dusk, dusk + 300)
    expect culprits(home) == [("hall", 190)] and report.int_at("culprits.0.failed_commands") == 1
    expect report.json_at("lamps.0.seconds")
      == `{"reachable":50,"stranded":190,"off":0,"unknown":60}`
    expect report.json_at("lamps.0.failed_commands")
      == `{"reachable":0,"stranded":1,"off":0,"unknown":1}`
  })
}

test "another restart starts the minute again, from the start of its second" with scenarios {
  with_server(() => {
    home = home_with(behind_hall, [
      (90, ["command_failed attic", "restart"]),
      (130, ["restart"]),
      (131, both_up),
    ])

    report = home.report(dusk, dusk + 300)
    expect report.json_at("lamps.0.seconds")
      == `{"reachable":200,"stranded":0,"off":0,"unknown":100}`
    expect report.int_at("lamps.0.failed_commands.unknown") == 1
    expect report.int_at("lamps.0.single_relay_seconds") == 200
  })
}

test "a room that drops out together is one outage, across midnight" with scenarios {
  with_server(() => {
    home = dark_hall()
    reply = evening_outages(home)
    expect since_dusk(reply.text_at("from")) == 0 and since_dusk(reply.text_at("to")) == 300
    expect lines(reply) == ["[attic,bed] reachable 100..200 reachable, 2 failed: [hall] [hall] 100"]
    expect reply.json_at("next") == "null"
    expect lines(evening_outages(home, "&lamp=bed"))
      == ["[bed] reachable 100..200 reachable, 1 failed: [hall] [hall] 100"]
    expect lines(home.outages(dusk + 125, dusk + 150))
      == ["[attic,bed] stranded 125..150 stranded, 1 failed: [hall] [hall] 25"]

    // This period ends at midnight.
    expect lines(home.outages(dusk + 50, dusk + 101))
      == ["[attic,bed] reachable 100..101 stranded, 0 failed: [hall] [hall] 1"]

    // A period that just fits the outage doesn't cut it short, and nor does the default one.
    expect lines(home.outages(dusk + 100, dusk + 200)) == lines(reply)
    expect lines(home.owner.get("{home.path}/outages")) == lines(reply)
  })
}

test "a lamp that goes off has an outage of its own" with scenarios {
  with_server(() => {
    home = dark_hall()
    post_second(home, dusk + 180, ["lamp_off bed"])
    expect lines(evening_outages(home)) == [
      "[attic] reachable 100..200 reachable, 1 failed: [hall] [hall] 100",
      "[bed] reachable 100..180 off, 1 failed: [hall] [hall] 80",
    ]

    both = lines(evening_outages(home))
    first = evening_outages(home, "&limit=1")
    second = evening_outages(home, "&limit=1&cursor={first.text_at("next")}")
    expect lines(first) == both[..1] and lines(second) == both[1..]
    expect second.json_at("next") == "null"
  })
}

test "outages that start together go by their first names" with scenarios {
  with_server(() => {
    links: List<Text> = ["hub left", "left m", "hub right", "right z", "right a"]
    home = home_with(links, [(100, ["lamp_off left", "lamp_off right"])])
    expect lines(evening_outages(home)) == [
      "[a,z] reachable 100..300 stranded, 0 failed: [right] [right] 200",
      "[m] reachable 100..300 stranded, 0 failed: [left] [left] 200",
    ]
  })
}

test "an outage says what to switch on while nobody is blamed" with scenarios {
  with_server(() => {
    home = two_dark_in_a_row()
    expect lines(evening_outages(home)) == [
      "[attic] reachable 100..250 reachable, 0 failed: [] [hall,stairs] 120; [stairs] [stairs] 30",
    ]
    expect home.report(dusk, dusk + 300).json_at("culprits")
      == `[{"name":"stairs","lamp_seconds":30,"failed_commands":0,"stranded":[{"name":"attic","seconds":30}]}]`
  })
}

test "an outage's causes have the most seconds first" with scenarios {
  with_server(() => {
    home = home_with(
      ["hub b", "b c", "c attic", "hub a", "a z", "z attic"],
      [
        (100, ["lamp_off a", "lamp_off b", "lamp_off c", "lamp_off z"]),
        (200, ["lamp_on b"]),
        (260, ["lamp_on a"]),
      ],
    )

    expect lines(evening_outages(home))
      == ["[attic] reachable 100..300 stranded, 0 failed: [] [a,z] 100; [c] [c] 60; [c,z] [c] 40"]
  })
}

test "an outage with nothing to switch on has that for a cause" with scenarios {
  with_server(() => {
    home = home_with(behind_hall, [(100, both_down), (102, ["lamp_off hall"])])
    expect lines(evening_outages(home)) == [
      "[attic] reachable 100..300 stranded, 0 failed: [hall] [hall] 198; [] [] 2",
      "[hall] reachable 100..102 off, 0 failed: [] [] 2",
    ]

    both = lines(evening_outages(home))
    expect lines(evening_outages(home, "&min_seconds=2")) == both
    expect lines(evening_outages(home, "&min_seconds=3")) == both[..1]
  })
}

test "a restart and a silence each end an outage" with scenarios {
  with_server(() => {
    home = home_with(behind_hall, [
      (50, ["lamp_off hall"]),
      (100, ["restart"]),
      (500, ["heartbeat"]),
      (520, ["lamp_off attic"]),
    ])

    expect lines(home.outages(dusk, dusk + 600)) == [
      "[attic] unknown 500..520 off, 0 failed: [hall] [hall] 20",
      "[attic] unknown 160..400 unknown, 0 failed: [hall] [hall] 240",
      "[attic] reachable 50..100 unknown, 0 failed: [hall] [hall] 50",
    ]

    expect home.report(dusk, dusk + 600).int_at("lamps.0.seconds.stranded") == 310
  })
}

test "an outage that's still going on ends with the present" with scenarios {
  with_server(() => {
    home = move_in(sign_up("ann"))
    expect lines(home.owner.get("{home.path}/outages")).is_empty()
    now = present()
    post_second(home, now - 10, ["lamp_on attic"])
    post_second(home, now + 30, ["link_up hub attic"])
    expect home.owner.get("{home.path}/outages").text_at("outages.0.after") == "stranded"

    widest = home.owner.get("{home.path}/outages?from=1970-01-01T00:00:00Z&to=9999-12-31T23:59:59Z")
    expect widest.int_at("outages.0.seconds") == 11
      and widest.text_at("outages.0.after") == "unknown"
    expect lines(home.outages(now + 20, now + 40)).is_empty()
  })
}

test "outages are for those who may see a report, and for the same periods" with scenarios {
  with_server(() => {
    home = dark_hall()
    as_sam = Household { ..home, owner: sign_up("sam") }
    expect evening_outages(as_sam).status() == 404
    _ = home.invite("sam")
    expect evening_outages(as_sam).body == evening_outages(home).body
    expect refusal(home.outages(dusk, dusk)) == "400 bad_period"
  })
}

test "a filter or a page has to make sense, and tells an outsider nothing" with scenarios {
  with_server(() => {
    home = dark_hall()
    for name in ["cellar", "hub", "Attic", ""] {
      reply = evening_outages(home, "&lamp={name}")
      expect refusal(reply) == "400 unknown_lamp lamp"
    }

    expect lines(evening_outages(home, "&lamp=hall")).is_empty()
    for value in ["0", "-1", "1.5", "", "9".repeat(30)] {
      for field in ["min_seconds", "limit", "cursor"] {
        expect refusal(evening_outages(home, "&{field}={value}")) == "400 bad_request {field}"
      }
    }

    expect refusal(evening_outages(home, "&limit=501")) == "400 bad_request limit"
    for value in ["nonsense", "5-", "5-0", "5-4", "5-256", "-5-1", "%2B5-1", "5-1-1"] {
      expect refusal(evening_outages(home, "&cursor={value}")) == "400 bad_request cursor"
    }

    as_bo = Household { ..home, owner: sign_up("bo") }
    nowhere = Household { ..as_bo, path: "/homes/{"0".repeat(32)}" }
    for more in [
      "lamp=attic", "lamp=cellar", "culprit=hall", "culprit=x", "cursor=5-1", "cursor=5-4",
    ] {
      reply = evening_outages(as_bo, "&{more}")
      expect reply.status() == 404 and reply.body == evening_outages(nowhere, "&{more}").body
    }
  })
}

test "a page has 100 outages unless it's asked for up to 500, and a new lamp doesn't shift it"
    with scenarios {
  set_time_limit(120s)
  with_server(() => {
    home = home_with(["hub z", "z b", "hub y", "y a"], [])
    for relay in ["y", "z"] {
      _ = home.post(List.filled_by(602, i => {
        event(
          dusk + 1 + i,
          relay[0],
          if i % 2 == 0 { "lamp_off {relay}" } else { "lamp_on {relay}" },
        )
      }))
    }

    first = home.outages(dusk, dusk + 700)
    post_second(home, dusk + 800, ["lamp_on A"])
    second = home.outages(dusk, dusk + 700, "&limit=1&cursor={first.text_at("next")}")
    third = home.outages(dusk, dusk + 700, "&limit=500&cursor={second.text_at("next")}")
    last = home.outages(dusk, dusk + 700, "&cursor={third.text_at("next")}")
    pages = [first, second, third, last].map(page => json.decode<Starts>(page.body).outages)
    expect pages.map(it => it.size) == [100, 1, 500, 1] and last.json_at("next") == "null"
    for i, outage in pages.flat_map(it => it) {
      expect since_dusk(outage.from) == 601 - i / 2 * 2 and outage.lamps == [["a", "b"][i % 2]]
    }
  })
}

data Start { lamps: List<Text>, from: Text }

data Starts is json.Json { outages: List<Start> }

// Writes each outage's lamps, its first second since `dusk` and its culprit on a line.
fn blame(reply: Reply) -> List<Text> {
  List.filled_by(reply.int_at("outages.size"), i => {
    at = "outages.{i}"
    from = since_dusk(reply.text_at("{at}.from"))
    "{reply.json_at("{at}.lamps")} {from}: {reply.json_at("{at}.culprit")}".replace(`"`, "")
  })
}

test "an outage names its culprit, whichever of its lamps is asked for" with scenarios {
  with_server(() => {
    home = dark_hall()
    expect blame(evening_outages(home)) == ["[attic,bed] 100: hall"]
    expect blame(evening_outages(home, "&lamp=bed")) == ["[bed] 100: hall"]
  })
}

fn two_dark_ways() -> Household {
  home_with(
    ["hub porch", "porch attic", "hub hall", "hall attic"],
    [(100, ["lamp_off hall", "lamp_off porch"]), (200, ["lamp_on porch"])],
  )
}

test "of two lamps that would each do, the culprit is the one to switch on" with scenarios {
  with_server(() => {
    home = two_dark_ways()
    expect blame(evening_outages(home)) == ["[attic] 100: hall"]
    expect blame(evening_outages(home, "&culprit=porch")).is_empty()
    expect culprits(home) == [("hall", 100), ("porch", 100)]
  })
}

// The stairs have the lower number, so that a tie can't go by that.
fn dark_stairs_then_hall() -> Household {
  home_with(
    ["stairs attic", "hall stairs", "hub hall"],
    [
      (100, ["lamp_off stairs"]),
      (140, ["lamp_on stairs", "lamp_off hall"]),
      (200, ["lamp_on hall"]),
    ],
  )
}

test "the culprit has the most seconds within the period, and a tie goes by name" with scenarios {
  with_server(() => {
    home = dark_stairs_then_hall()
    expect blame(evening_outages(home)) == ["[stairs] 140: hall", "[attic] 100: hall"]
    expect blame(home.outages(dusk, dusk + 160)) == ["[stairs] 140: hall", "[attic] 100: stairs"]
    expect blame(home.outages(dusk, dusk + 180)) == ["[stairs] 140: hall", "[attic] 100: hall"]
    expect blame(home.outages(dusk + 121, dusk + 160))
      == ["[stairs] 140: hall", "[attic] 121: hall"]
  })
}

test "a culprit's seconds are added up over the outage's causes" with scenarios {
  with_server(() => {
    home = home_with(
      ["hub hall", "hall desk", "desk attic"],
      [
        (100, ["lamp_off desk"]),
        (130, ["link_up hall porch", "link_up porch attic", "lamp_off porch"]),
        (160, ["lamp_on desk", "lamp_off hall"]),
        (200, ["lamp_on hall"]),
      ],
    )

    reply = evening_outages(home)
    expect lines(reply)[1].ends_with("[hall] [hall] 40; [desk] [desk] 30; [desk,porch] [desk] 30")
    expect blame(reply) == ["[desk] 160: hall", "[attic] 100: desk"]
  })
}

test "seconds with nothing to switch on count for nobody" with scenarios {
  with_server(() => {
    home = home_with(behind_hall, [(100, both_down), (150, ["lamp_off hall"])])
    reply = home.outages(dusk, dusk + 170)
    expect lines(reply) == [
      "[attic] reachable 100..170 stranded, 0 failed: [] [] 50; [hall] [hall] 20",
      "[hall] reachable 100..150 off, 0 failed: [] [] 50",
    ]

    expect blame(reply) == ["[attic] 100: hall", "[hall] 100: null"]
  })
}

test "there's no culprit while it would take two lamps together" with scenarios {
  with_server(() => {
    home = two_dark_in_a_row()
    expect blame(home.outages(dusk, dusk + 220)) == ["[attic] 100: null"]
    expect blame(home.outages(dusk, dusk + 220, "&culprit=hall")).is_empty()
    expect blame(home.outages(dusk, dusk + 221)) == ["[attic] 100: stairs"]
  })
}

test "a lamp that would never do alone is passed over, but shared seconds count for one that would"
    with scenarios {
  with_server(() => {
    home = home_with(
      ["hub a", "a b", "b c", "c attic"],
      [
        (100, ["lamp_off a", "lamp_off b"]),
        (200, ["lamp_on a", "lamp_on b", "lamp_off c"]),
        (250, ["lamp_on c", "lamp_off b"]),
      ],
    )

    // The lamps a and b have 100 seconds each, but only c has been to blame.
    expect blame(home.outages(dusk, dusk + 250, "&lamp=attic")) == ["[attic] 100: c"]

    // Now b has been too, and has 101 seconds to c's 50.
    expect blame(home.outages(dusk, dusk + 251, "&lamp=attic")) == ["[attic] 100: b"]
  })
}

test "a page counts only the outages that have its culprit and pass the other filters"
    with scenarios {
  with_server(() => {
    home = dark_stairs_then_hall()
    for (name, line) in [("stairs", "[attic] 100: stairs"), ("hall", "[stairs] 140: hall")] {
      reply = home.outages(dusk, dusk + 160, "&culprit={name}&limit=1")
      expect blame(reply) == [line] and reply.json_at("next") == "null"
    }

    first = evening_outages(home, "&culprit=hall&limit=1")
    second = evening_outages(home, "&culprit=hall&limit=1&cursor={first.text_at("next")}")
    expect blame(first) == ["[stairs] 140: hall"] and blame(second) == ["[attic] 100: hall"]
    expect second.json_at("next") == "null"
    for more in ["lamp=attic", "min_seconds=61"] {
      expect blame(evening_outages(home, "&culprit=hall&{more}")) == ["[attic] 100: hall"]
    }
  })
}

test "a culprit has to be one of the home's lamps, for the owner and staff alike" with scenarios {
  with_server(() => {
    home = dark_hall()
    as_sam = Household { ..home, owner: sign_up("sam") }
    _ = home.invite("sam")
    for viewer in [home, as_sam] {
      expect evening_outages(viewer, "&culprit=hall").body == evening_outages(home).body
      for name in ["cellar", "hub", "Hall", ""] {
        reply = evening_outages(viewer, "&culprit={name}")
        expect refusal(reply) == "400 unknown_lamp culprit"
      }

      blameless = evening_outages(viewer, "&culprit=bed")
      expect blameless.json_at("outages") == "[]" and blameless.json_at("next") == "null"
    }

    expect evening_outages(home, "&cursor=&culprit=&lamp=").text_at("field") == "lamp"
    expect evening_outages(home, "&cursor=&culprit=").text_at("field") == "culprit"
  })
}

test "a misspelled or empty question doesn't get another question's answer" with scenarios {
  with_server(() => {
    home = dark_hall()
    for (target, code, field) in [
      ("{home.path}/outages?culprits=attic", "unknown_name", "culprits"),
      ("{home.path}/report?lamp=hall", "unknown_name", "lamp"),
      ("{home.path}/network?time=2027-01-01T00:00:00Z", "unknown_name", "time"),
      ("/invitations?limt=1", "unknown_name", "limt"),
      ("{home.path}/network?at=", "bad_request", "at"),
      ("{home.path}/report?from=", "bad_request", "from"),
      ("{home.path}/outages?to=", "bad_request", "to"),
    ] {
      expect refusal(home.owner.get(target)) == "400 {code} {field}"
    }

    for route in ["network", "report", "outages"] {
      expect home.owner.get("{home.path}/{route}").status() == 200
    }

    _ = move_in(sign_up("bo")).invite("ann")
    for target in ["/invitations", "/invitations?from="] {
      expect home.owner.get(target).int_at("homes.size") == 1
    }
  })
}

// Each route that takes a query, and the parameters that README.md lists for it.
table Question | path: Str      | takes: Str {
  network      | "HOME/network" | "at"
  report       | "HOME/report"  | "from to"
  outages      | "HOME/outages" | "from to lamp culprit min_seconds limit cursor"
  invitations  | "/invitations" | "from limit"
}

fn good_value(name: Str) -> Text {
  match name {
    "at" | "from" => stamp(dusk)
    "to" => stamp(dusk + 300)
    "lamp" | "culprit" => "hall"
    "cursor" => "5-1"
    else => "1"
  }
}

// Each route is asked with every route's parameters, and with slips of them. The others that are
// sent with it are drawn, and are all good.
test "no query parameter is ever ignored" (seed: u64) with scenarios {
  set_time_limit(120s)
  var rng = random.new(seed)
  spellings = Question.all.flat_map(it => it.takes.words().list()).flat_map(name => {
    [Text(name), "{name}s", name.upper_ascii(), Text(name[..name.size - 1]), "{name}.x"]
  })

  with_server(() => {
    home = dark_hall()
    for question in Question.all {
      takes = question.takes.words().list()
      for name in Set.of(spellings) {
        ending = ["={good_value(name)}", "=", ""][rng.below(3)]
        others = takes.filter(it => it != name).filter(_ => rng.below(2) == 0)
        var pairs = others.map(it => "{it}={good_value(it)}") + ["{name}{ending}"]
        rng.shuffle(edit pairs)
        reply = home.owner.get("{question.path.replace("HOME", home.path)}?{pairs.join("&")}")
        if not takes.has(name) {
          expect refusal(reply) == "400 unknown_name {name}"
        } else if ending.size > 1 or (question is :invitations and name == "from") {
          expect reply.status() == 200
        } else {
          code = if name is "lamp" | "culprit" { "unknown_lamp" } else { "bad_request" }
          expect refusal(reply) == "400 {code} {name}"
        }
      }
    }
  })
}

fn link_ends(network: Reply) -> List<Text> {
  json.decode<Snapshot>(network.body).links.map(it => "{it.a} {it.b}")
}

test "links come in the order of the lamps, after the hub, in whatever order they were posted"
    with scenarios {
  set_time_limit(120s)
  with_server(() => {
    ann = sign_up("ann")
    links: List<Text> = ["stairs attic", "hall stairs", "porch hub", "hub hall"]
    for order in 0..24 {
      home = move_in(ann)
      var left = [0, 1, 2, 3].map(it => it), choices = order
      for size in reverse 1..=4 {
        seq = left.remove(choices % size)
        choices /= size
        expect home.post([event(dusk, seq, "link_up {links[seq]}")]).status() == 200
      }

      expect link_ends(home.network(dusk + 5))
        == ["hub hall", "hub porch", "attic stairs", "hall stairs"]
    }
  })
}

test "links follow the order of `lamps`, whatever the lamps are called" (seed: u64) with scenarios {
  var rng = random.new(seed), links = List<Text>()
  names: List<Text> = ["hub", "Hub", "hu", "hubs", "10", "9", "Z", "a", "å", "ä", "💡"]
  for i, a in names {
    for b in names[..i] {
      links.push(if rng.below(2) == 0 { "{a} {b}" } else { "{b} {a}" })
    }
  }

  rng.shuffle(edit links)
  with_server(() => {
    home = move_in(sign_up("ann"))
    post_second(home, 0, links.map(ends => "link_up {ends}"))
    network = home.network(0)
    order = [Text("hub")] + List.filled_by(names.size - 1, i => network.text_at("lamps.{i}.name"))
    var in_order = List<Text>()
    for i, a in order { in_order += order[i + 1..].map(b => "{a} {b}") }
    expect link_ends(network) == in_order
  })
}
