// The tests in scenes/ run the real server on a simulated network, disk and clock.
import json
import random
import server/scenarios { Reply }
import ./scenes/clients { event, Household, move_in, post_second, present, refusal, sign_up, stamp }
import ./scenes/evenings {
  behind_hall, both_down, culprits, dark_hall, dusk, evening_outages, home_with, lines, since_dusk,
  two_dark_in_a_row,
}

pub fn with_server(scenario: fn()) { scenarios.run(main, scenario) }

test "a room that drops out together is one outage, across midnight" with scenarios {
  with_server(() => {
    home = dark_hall()
    reply = evening_outages(home)
    expect since_dusk(reply.text_at("from")) == 0 and since_dusk(reply.text_at("to")) == 300
    expect lines(reply) == ["[attic,bed] reachable 100..200 reachable, 2 failed: [hall] [hall] 100"]
    expect reply.json_at("next") == "null"
    expect lines(evening_outages(home, "&lamp=bed"))
      == ["[bed] reachable 100..200 reachable, 1 failed: [hall] [hall] 100"]
    expect lines(home.outages(dusk + 125, dusk + 150))
      == ["[attic,bed] stranded 125..150 stranded, 1 failed: [hall] [hall] 25"]

    // This period ends at midnight.
    expect lines(home.outages(dusk + 50, dusk + 101))
      == ["[attic,bed] reachable 100..101 stranded, 0 failed: [hall] [hall] 1"]

    // A period that just fits the outage doesn't cut it short, and nor does the default one.
    expect lines(home.outages(dusk + 100, dusk + 200)) == lines(reply)
    expect lines(home.owner.get("{home.path}/outages")) == lines(reply)
  })
}

test "a lamp that goes off has an outage of its own" with scenarios {
  with_server(() => {
    home = dark_hall()
    post_second(home, dusk + 180, ["lamp_off bed"])
    expect lines(evening_outages(home)) == [
      "[attic] reachable 100..200 reachable, 1 failed: [hall] [hall] 100",
      "[bed] reachable 100..180 off, 1 failed: [hall] [hall] 80",
    ]

    both = lines(evening_outages(home))
    first = evening_outages(home, "&limit=1")
    second = evening_outages(home, "&limit=1&cursor={first.text_at("next")}")
    expect lines(first) == both[..1] and lines(second) == both[1..]
    expect second.json_at("next") == "null"
  })
}

test "outages that start together go by their first names" with scenarios {
  with_server(() => {
    links: List<Text> = ["hub left", "left m", "hub right", "right z", "right a"]
    home = home_with(links, [(100, ["lamp_off left", "lamp_off right"])])
    expect lines(evening_outages(home)) == [
      "[a,z] reachable 100..300 stranded, 0 failed: [right] [right] 200",
      "[m] reachable 100..300 stranded, 0 failed: [left] [left] 200",
    ]
  })
}

test "an outage says what to switch on while nobody is blamed" with scenarios {
  with_server(() => {
    home = two_dark_in_a_row()
    expect lines(evening_outages(home)) == [
      "[attic] reachable 100..250 reachable, 0 failed: [] [hall,stairs] 120; [stairs] [stairs] 30",
    ]
    expect home.report(dusk, dusk + 300).json_at("culprits")
      == `[{"name":"stairs","lamp_seconds":30,"failed_commands":0,"stranded":[{"name":"attic","seconds":30}]}]`
  })
}

test "an outage's causes have the most seconds first" with scenarios {
  with_server(() => {
    home = home_with(
      ["hub b", "b c", "c attic", "hub a", "a z", "z attic"],
      [
        (100, ["lamp_off a", "lamp_off b", "lamp_off c", "lamp_off z"]),
        (200, ["lamp_on b"]),
        (260, ["lamp_on a"]),
      ],
    )

    expect lines(evening_outages(home))
      == ["[attic] reachable 100..300 stranded, 0 failed: [] [a,z] 100; [c] [c] 60; [c,z] [c] 40"]
  })
}

test "an outage with nothing to switch on has that for a cause" with scenarios {
  with_server(() => {
    home = home_with(behind_hall, [(100, both_down), (102, ["lamp_off hall"])])
    expect lines(evening_outages(home)) == [
      "[attic] reachable 100..300 stranded, 0 failed: [hall] [hall] 198; [] [] 2",
      "[hall] reachable 100..102 off, 0 failed: [] [] 2",
    ]

    both = lines(evening_outages(home))
    expect lines(evening_outages(home, "&min_seconds=2")) == both
    expect lines(evening_outages(home, "&min_seconds=3")) == both[..1]
  })
}

test "a restart and a silence each end an outage" with scenarios {
  with_server(() => {
    home = home_with(behind_hall, [
      (50, ["lamp_off hall"]),
      (100, ["restart"]),
      (500, ["heartbeat"]),
      (520, ["lamp_off attic"]),
    ])

    expect lines(home.outages(dusk, dusk + 600)) == [
      "[attic] unknown 500..520 off, 0 failed: [hall] [hall] 20",
      "[attic] unknown 160..400 unknown, 0 failed: [hall] [hall] 240",
      "[attic] reachable 50..100 unknown, 0 failed: [hall] [hall] 50",
    ]

    expect home.report(dusk, dusk + 600).int_at("lamps.0.seconds.stranded") == 310
  })
}

test "an outage that's still going on ends with the present" with scenarios {
  with_server(() => {
    home = move_in(sign_up("ann"))
    expect lines(home.owner.get("{home.path}/outages")).is_empty()
    now = present()
    post_second(home, now - 10, ["lamp_on attic"])
    post_second(home, now + 30, ["link_up hub attic"])
    expect home.owner.get("{home.path}/outages").text_at("outages.0.after") == "stranded"

    widest = home.owner.get("{home.path}/outages?from=1970-01-01T00:00:00Z&to=9999-12-31T23:59:59Z")
    expect widest.int_at("outages.0.seconds") == 11
      and widest.text_at("outages.0.after") == "unknown"
    expect lines(home.outages(now + 20, now + 40)).is_empty()
  })
}

test "outages are for those who may see a report, and for the same periods" with scenarios {
  with_server(() => {
    home = dark_hall()
    as_sam = Household { ..home, owner: sign_up("sam") }
    expect evening_outages(as_sam).status() == 404
    _ = home.invite("sam")
    expect evening_outages(as_sam).body == evening_outages(home).body
    expect refusal(home.outages(dusk, dusk)) == "400 bad_period"
  })
}

test "a filter or a page has to make sense, and tells an outsider nothing" with scenarios {
  with_server(() => {
    home = dark_hall()
    for name in ["cellar", "hub", "Attic", ""] {
      reply = evening_outages(home, "&lamp={name}")
      expect refusal(reply) == "400 unknown_lamp lamp"
    }

    expect lines(evening_outages(home, "&lamp=hall")).is_empty()
    for value in ["0", "-1", "1.5", "", "9".repeat(30)] {
      for field in ["min_seconds", "limit", "cursor"] {
        expect refusal(evening_outages(home, "&{field}={value}")) == "400 bad_request {field}"
      }
    }

    expect refusal(evening_outages(home, "&limit=501")) == "400 bad_request limit"
    for value in ["nonsense", "5-", "5-0", "5-4", "5-256", "-5-1", "%2B5-1", "5-1-1"] {
      expect refusal(evening_outages(home, "&cursor={value}")) == "400 bad_request cursor"
    }

    as_bo = Household { ..home, owner: sign_up("bo") }
    nowhere = Household { ..as_bo, path: "/homes/{"0".repeat(32)}" }
    for more in [
      "lamp=attic", "lamp=cellar", "culprit=hall", "culprit=x", "cursor=5-1", "cursor=5-4",
    ] {
      reply = evening_outages(as_bo, "&{more}")
      expect reply.status() == 404 and reply.body == evening_outages(nowhere, "&{more}").body
    }
  })
}

test "a page has 100 outages unless it's asked for up to 500, and a new lamp doesn't shift it"
    with scenarios {
  set_time_limit(120s)
  with_server(() => {
    home = home_with(["hub z", "z b", "hub y", "y a"], [])
    for relay in ["y", "z"] {
      _ = home.post(List.filled_by(602, i => {
        event(
          dusk + 1 + i,
          relay[0],
          if i % 2 == 0 { "lamp_off {relay}" } else { "lamp_on {relay}" },
        )
      }))
    }

    first = home.outages(dusk, dusk + 700)
    post_second(home, dusk + 800, ["lamp_on A"])
    second = home.outages(dusk, dusk + 700, "&limit=1&cursor={first.text_at("next")}")
    third = home.outages(dusk, dusk + 700, "&limit=500&cursor={second.text_at("next")}")
    last = home.outages(dusk, dusk + 700, "&cursor={third.text_at("next")}")
    pages = [first, second, third, last].map(page => json.decode<Starts>(page.body).outages)
    expect pages.map(it => it.size) == [100, 1, 500, 1] and last.json_at("next") == "null"
    for i, outage in pages.flat_map(it => it) {
      expect since_dusk(outage.from) == 601 - i / 2 * 2 and outage.lamps == [["a", "b"][i % 2]]
    }
  })
}

data Start { lamps: List<Text>, from: Text }

data Starts is json.Json { outages: List<Start> }

// Writes each outage's lamps, its first second since `dusk` and its culprit on a line.
fn blame(reply: Reply) -> List<Text> {
  List.filled_by(reply.int_at("outages.size"), i => {
    at = "outages.{i}"
    from = since_dusk(reply.text_at("{at}.from"))
    "{reply.json_at("{at}.lamps")} {from}: {reply.json_at("{at}.culprit")}".replace(`"`, "")
  })
}

test "an outage names its culprit, whichever of its lamps is asked for" with scenarios {
  with_server(() => {
    home = dark_hall()
    expect blame(evening_outages(home)) == ["[attic,bed] 100: hall"]
    expect blame(evening_outages(home, "&lamp=bed")) == ["[bed] 100: hall"]
  })
}

fn two_dark_ways() -> Household {
  home_with(
    ["hub porch", "porch attic", "hub hall", "hall attic"],
    [(100, ["lamp_off hall", "lamp_off porch"]), (200, ["lamp_on porch"])],
  )
}

test "of two lamps that would each do, the culprit is the one to switch on" with scenarios {
  with_server(() => {
    home = two_dark_ways()
    expect blame(evening_outages(home)) == ["[attic] 100: hall"]
    expect blame(evening_outages(home, "&culprit=porch")).is_empty()
    expect culprits(home) == [("hall", 100), ("porch", 100)]
  })
}

// The stairs have the lower number, so that a tie can't go by that.
fn dark_stairs_then_hall() -> Household {
  home_with(
    ["stairs attic", "hall stairs", "hub hall"],
    [
      (100, ["lamp_off stairs"]),
      (140, ["lamp_on stairs", "lamp_off hall"]),
      (200, ["lamp_on hall"]),
    ],
  )
}

test "the culprit has the most seconds within the period, and a tie goes by name" with scenarios {
  with_server(() => {
    home = dark_stairs_then_hall()
    expect blame(evening_outages(home)) == ["[stairs] 140: hall", "[attic] 100: hall"]
    expect blame(home.outages(dusk, dusk + 160)) == ["[stairs] 140: hall", "[attic] 100: stairs"]
    expect blame(home.outages(dusk, dusk + 180)) == ["[stairs] 140: hall", "[attic] 100: hall"]
    expect blame(home.outages(dusk + 121, dusk + 160))
      == ["[stairs] 140: hall", "[attic] 121: hall"]
  })
}

test "a culprit's seconds are added up over the outage's causes" with scenarios {
  with_server(() => {
    home = home_with(
      ["hub hall", "hall desk", "desk attic"],
      [
        (100, ["lamp_off desk"]),
        (130, ["link_up hall porch", "link_up porch attic", "lamp_off porch"]),
        (160, ["lamp_on desk", "lamp_off hall"]),
        (200, ["lamp_on hall"]),
      ],
    )

    reply = evening_outages(home)
    expect lines(reply)[1].ends_with("[hall] [hall] 40; [desk] [desk] 30; [desk,porch] [desk] 30")
    expect blame(reply) == ["[desk] 160: hall", "[attic] 100: desk"]
  })
}

test "seconds with nothing to switch on count for nobody" with scenarios {
  with_server(() => {
    home = home_with(behind_hall, [(100, both_down), (150, ["lamp_off hall"])])
    reply = home.outages(dusk, dusk + 170)
    expect lines(reply) == [
      "[attic] reachable 100..170 stranded, 0 failed: [] [] 50; [hall] [hall] 20",
      "[hall] reachable 100..150 off, 0 failed: [] [] 50",
    ]

    expect blame(reply) == ["[attic] 100: hall", "[hall] 100: null"]
  })
}

test "there's no culprit while it would take two lamps together" with scenarios {
  with_server(() => {
    home = two_dark_in_a_row()
    expect blame(home.outages(dusk, dusk + 220)) == ["[attic] 100: null"]
    expect blame(home.outages(dusk, dusk + 220, "&culprit=hall")).is_empty()
    expect blame(home.outages(dusk, dusk + 221)) == ["[attic] 100: stairs"]
  })
}

test "a lamp that would never do alone is passed over, but shared seconds count for one that would"
    with scenarios {
  with_server(() => {
    home = home_with(
      ["hub a", "a b", "b c", "c attic"],
      [
        (100, ["lamp_off a", "lamp_off b"]),
        (200, ["lamp_on a", "lamp_on b", "lamp_off c"]),
        (250, ["lamp_on c", "lamp_off b"]),
      ],
    )

    // The lamps a and b have 100 seconds each, but only c has been to blame.
    expect blame(home.outages(dusk, dusk + 250, "&lamp=attic")) == ["[attic] 100: c"]

    // Now b has been too, and has 101 seconds to c's 50.
    expect blame(home.outages(dusk, dusk + 251, "&lamp=attic")) == ["[attic] 100: b"]
  })
}

test "a page counts only the outages that have its culprit and pass the other filters"
    with scenarios {
  with_server(() => {
    home = dark_stairs_then_hall()
    for (name, line) in [("stairs", "[attic] 100: stairs"), ("hall", "[stairs] 140: hall")] {
      reply = home.outages(dusk, dusk + 160, "&culprit={name}&limit=1")
      expect blame(reply) == [line] and reply.json_at("next") == "null"
    }

    first = evening_outages(home, "&culprit=hall&limit=1")
    second = evening_outages(home, "&culprit=hall&limit=1&cursor={first.text_at("next")}")
    expect blame(first) == ["[stairs] 140: hall"] and blame(second) == ["[attic] 100: hall"]
    expect second.json_at("next") == "null"
    for more in ["lamp=attic", "min_seconds=61"] {
      expect blame(evening_outages(home, "&culprit=hall&{more}")) == ["[attic] 100: hall"]
    }
  })
}

test "a culprit has to be one of the home's lamps, for the owner and staff alike" with scenarios {
  with_server(() => {
    home = dark_hall()
    as_sam = Household { ..home, owner: sign_up("sam") }
    _ = home.invite("sam")
    for viewer in [home, as_sam] {
      expect evening_outages(viewer, "&culprit=hall").body == evening_outages(home).body
      for name in ["cellar", "hub", "Hall", ""] {
        reply = evening_outages(viewer, "&culprit={name}")
        expect refusal(reply) == "400 unknown_lamp culprit"
      }

      blameless = evening_outages(viewer, "&culprit=bed")
      expect blameless.json_at("outages") == "[]" and blameless.json_at("next") == "null"
    }

    expect evening_outages(home, "&cursor=&culprit=&lamp=").text_at("field") == "lamp"
    expect evening_outages(home, "&cursor=&culprit=").text_at("field") == "culprit"
  })
}

test "a misspelled or empty question doesn't get another question's answer" with scenarios {
  with_server(() => {
    home = dark_hall()
    for (target, code, field) in [
      ("{home.path}/outages?culprits=attic", "unknown_name", "culprits"),
      ("{home.path}/report?lamp=hall", "unknown_name", "lamp"),
      ("{home.path}/network?time=2027-01-01T00:00:00Z", "unknown_name", "time"),
      ("/invitations?limt=1", "unknown_name", "limt"),
      ("{home.path}/network?at=", "bad_request", "at"),
      ("{home.path}/report?from=", "bad_request", "from"),
      ("{home.path}/outages?to=", "bad_request", "to"),
    ] {
      expect refusal(home.owner.get(target)) == "400 {code} {field}"
    }

    for route in ["network", "report", "outages"] {
      expect home.owner.get("{home.path}/{route}").status() == 200
    }

    _ = move_in(sign_up("bo")).invite("ann")
    for target in ["/invitations", "/invitations?from="] {
      expect home.owner.get(target).int_at("homes.size") == 1
    }
  })
}

// Each route that takes a query, and the parameters that README.md lists for it.
table Question | path: Str      | takes: Str {
  network      | "HOME/network" | "at"
  report       | "HOME/report"  | "from to"
  outages      | "HOME/outages" | "from to lamp culprit min_seconds limit cursor"
  invitations  | "/invitations" | "from limit"
}

fn good_value(name: Str) -> Text {
  match name {
    "at" | "from" => stamp(dusk)
    "to" => stamp(dusk + 300)
    "lamp" | "culprit" => "hall"
    "cursor" => "5-1"
    else => "1"
  }
}

// Each route is asked with every route's parameters, and with slips of them. The others that are
// sent with it are drawn, and are all good.
test "no query parameter is ever ignored" (seed: u64) with scenarios {
  set_time_limit(120s)
  var rng = random.new(seed)
  spellings = Question.all.flat_map(it => it.takes.words().list()).flat_map(name => {
    [Text(name), "{name}s", name.upper_ascii(), Text(name[..name.size - 1]), "{name}.x"]
  })

  with_server(() => {
    home = dark_hall()
    for question in Question.all {
      takes = question.takes.words().list()
      for name in Set.of(spellings) {
        ending = ["={good_value(name)}", "=", ""][rng.below(3)]
        others = takes.filter(it => it != name).filter(_ => rng.below(2) == 0)
        var pairs = others.map(it => "{it}={good_value(it)}") + ["{name}{ending}"]
        rng.shuffle(edit pairs)
        reply = home.owner.get("{question.path.replace("HOME", home.path)}?{pairs.join("&")}")
        if not takes.has(name) {
          expect refusal(reply) == "400 unknown_name {name}"
        } else if ending.size > 1 or (question is :invitations and name == "from") {
          expect reply.status() == 200
        } else {
          code = if name is "lamp" | "culprit" { "unknown_lamp" } else { "bad_request" }
          expect refusal(reply) == "400 {code} {name}"
        }
      }
    }
  })
}
