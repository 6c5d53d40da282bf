// A period's outages, their causes and their pages.
import json
import server/scenarios
import ../main { with_server }
import ./clients { event, Household, move_in, post_second, present, refusal, sign_up }
import ./evenings {
  behind_hall, both_down, dark_hall, dusk, evening_outages, home_with, lines, since_dusk,
  two_dark_in_a_row,
}

with scenarios

test "a room that drops out together is one outage, across midnight" {
  with_server(() => {
    home = dark_hall()
    reply = evening_outages(home)
    expect since_dusk(reply.text_at("from")) == 0 and since_dusk(reply.text_at("to")) == 300
    expect lines(reply) == ["[attic,bed] reachable 100..200 reachable, 2 failed: [hall] [hall] 100"]
    expect reply.json_at("next") == "null"
    expect lines(evening_outages(home, "&lamp=bed"))
      == ["[bed] reachable 100..200 reachable, 1 failed: [hall] [hall] 100"]
    expect lines(home.outages(dusk + 125, dusk + 150))
      == ["[attic,bed] stranded 125..150 stranded, 1 failed: [hall] [hall] 25"]

    // This period ends at midnight.
    expect lines(home.outages(dusk + 50, dusk + 101))
      == ["[attic,bed] reachable 100..101 stranded, 0 failed: [hall] [hall] 1"]

    // A period that just fits the outage doesn't cut it short, and nor does the default one.
    expect lines(home.outages(dusk + 100, dusk + 200)) == lines(reply)
    expect lines(home.owner.get("{home.path}/outages")) == lines(reply)
  })
}

test "a lamp that goes off has an outage of its own" {
  with_server(() => {
    home = dark_hall()
    post_second(home, dusk + 180, ["lamp_off bed"])
    expect lines(evening_outages(home)) == [
      "[attic] reachable 100..200 reachable, 1 failed: [hall] [hall] 100",
      "[bed] reachable 100..180 off, 1 failed: [hall] [hall] 80",
    ]

    both = lines(evening_outages(home))
    first = evening_outages(home, "&limit=1")
    second = evening_outages(home, "&limit=1&cursor={first.text_at("next")}")
    expect lines(first) == both[..1] and lines(second) == both[1..]
    expect second.json_at("next") == "null"
  })
}

test "outages that start together go by their first names" {
  with_server(() => {
    links: List<Text> = ["hub left", "left m", "hub right", "right z", "right a"]
    home = home_with(links, [(100, ["lamp_off left", "lamp_off right"])])
    expect lines(evening_outages(home)) == [
      "[a,z] reachable 100..300 stranded, 0 failed: [right] [right] 200",
      "[m] reachable 100..300 stranded, 0 failed: [left] [left] 200",
    ]
  })
}

test "an outage says what to switch on while nobody is blamed" {
  with_server(() => {
    home = two_dark_in_a_row()
    expect lines(evening_outages(home)) == [
      "[attic] reachable 100..250 reachable, 0 failed: [] [hall,stairs] 120; [stairs] [stairs] 30",
    ]
    expect home.report(dusk, dusk + 300).json_at("culprits")
      == `[{"name":"stairs","lamp_seconds":30,"failed_commands":0,"stranded":[{"name":"attic","seconds":30}]}]`
  })
}

test "an outage's causes have the most seconds first" {
  with_server(() => {
    home = home_with(
      ["hub b", "b c", "c attic", "hub a", "a z", "z attic"],
      [
        (100, ["lamp_off a", "lamp_off b", "lamp_off c", "lamp_off z"]),
        (200, ["lamp_on b"]),
        (260, ["lamp_on a"]),
      ],
    )

    expect lines(evening_outages(home))
      == ["[attic] reachable 100..300 stranded, 0 failed: [] [a,z] 100; [c] [c] 60; [c,z] [c] 40"]
  })
}

test "an outage with nothing to switch on has that for a cause" {
  with_server(() => {
    home = home_with(behind_hall, [(100, both_down), (102, ["lamp_off hall"])])
    expect lines(evening_outages(home)) == [
      "[attic] reachable 100..300 stranded, 0 failed: [hall] [hall] 198; [] [] 2",
      "[hall] reachable 100..102 off, 0 failed: [] [] 2",
    ]

    both = lines(evening_outages(home))
    expect lines(evening_outages(home, "&min_seconds=2")) == both
    expect lines(evening_outages(home, "&min_seconds=3")) == both[..1]
  })
}

test "a restart and a silence each end an outage" {
  with_server(() => {
    home = home_with(behind_hall, [
      (50, ["lamp_off hall"]),
      (100, ["restart"]),
      (500, ["heartbeat"]),
      (520, ["lamp_off attic"]),
    ])

    expect lines(home.outages(dusk, dusk + 600)) == [
      "[attic] unknown 500..520 off, 0 failed: [hall] [hall] 20",
      "[attic] unknown 160..400 unknown, 0 failed: [hall] [hall] 240",
      "[attic] reachable 50..100 unknown, 0 failed: [hall] [hall] 50",
    ]

    expect home.report(dusk, dusk + 600).int_at("lamps.0.seconds.stranded") == 310
  })
}

test "an outage that's still going on ends with the present" {
  with_server(() => {
    home = move_in(sign_up("ann"))
    expect lines(home.owner.get("{home.path}/outages")).is_empty()
    now = present()
    post_second(home, now - 10, ["lamp_on attic"])
    post_second(home, now + 30, ["link_up hub attic"])
    expect home.owner.get("{home.path}/outages").text_at("outages.0.after") == "stranded"

    widest = home.owner.get("{home.path}/outages?from=1970-01-01T00:00:00Z&to=9999-12-31T23:59:59Z")
    expect widest.int_at("outages.0.seconds") == 11
      and widest.text_at("outages.0.after") == "unknown"
    expect lines(home.outages(now + 20, now + 40)).is_empty()
  })
}

test "outages are for those who may see a report, and for the same periods" {
  with_server(() => {
    home = dark_hall()
    as_sam = Household { ..home, owner: sign_up("sam") }
    expect evening_outages(as_sam).status() == 404
    _ = home.invite("sam")
    expect evening_outages(as_sam).body == evening_outages(home).body
    expect refusal(home.outages(dusk, dusk)) == "400 bad_period"
  })
}

data Start { lamps: List<Text>, from: Text }

data Starts is json.Json { outages: List<Start> }

test "a page has 100 outages unless it's asked for up to 500, and a new lamp doesn't shift it" {
  set_time_limit(120s)
  with_server(() => {
    home = home_with(["hub z", "z b", "hub y", "y a"], [])
    for relay in ["y", "z"] {
      _ = home.post(List.filled_by(602, i => {
        event(
          dusk + 1 + i,
          relay[0],
          if i % 2 == 0 { "lamp_off {relay}" } else { "lamp_on {relay}" },
        )
      }))
    }

    first = home.outages(dusk, dusk + 700)
    post_second(home, dusk + 800, ["lamp_on A"])
    second = home.outages(dusk, dusk + 700, "&limit=1&cursor={first.text_at("next")}")
    third = home.outages(dusk, dusk + 700, "&limit=500&cursor={second.text_at("next")}")
    last = home.outages(dusk, dusk + 700, "&cursor={third.text_at("next")}")
    pages = [first, second, third, last].map(page => json.decode<Starts>(page.body).outages)
    expect pages.map(it => it.size) == [100, 1, 500, 1] and last.json_at("next") == "null"
    for i, outage in pages.flat_map(it => it) {
      expect since_dusk(outage.from) == 601 - i / 2 * 2 and outage.lamps == [["a", "b"][i % 2]]
    }
  })
}
