// Links that go down shortly before a lamp is known to be off.
import json
import server/scenarios { kill, start }
import ../main { with_server }
import ../replies { Snapshot }
import ./clients { event, Household, move_in, post_second, sign_up }
import ./evenings { behind_hall, both_down, both_up, culprits, dusk, home_with }

with scenarios

// The links went down at 100, and the hall went off at 102.
fn expect_late_blame(home: Household) {
  expect culprits(home) == [("hall", 198)]
  report = home.report(dusk, dusk + 300)
  expect report.json_at("lamps.0.seconds") == `{"reachable":100,"stranded":200,"off":0,"unknown":0}`
  expect report.json_at("lamps.1.seconds") == `{"reachable":100,"stranded":2,"off":198,"unknown":0}`

  before = home.network(dusk + 101)
  expect before.int_at("links.size") == 0
  for lamp in 0..2 {
    expect before.text_at("lamps.{lamp}.status") == "stranded"
    expect before.json_at("lamps.{lamp}.stranded_by") == "[]"
  }

  after = home.network(dusk + 102)
  expect after.json_at("lamps.0.stranded_by") == `["hall"]`
  links = json.decode<Snapshot>(after.body).links
  expect links.map(it => (it.a, it.b, it.is_working))
    == [("hub", "hall", false), ("attic", "hall", false)]
}

test "a lamp is blamed though its hub noticed the lost links first" {
  with_server(() => {
    expect_late_blame(home_with(behind_hall, [(100, both_down), (102, ["lamp_off hall"])]))
  })
}

test "a lost link counts across midnight, with the newest event first" {
  with_server(() => {
    home = move_in(sign_up("ann"))
    events = [
      event(dusk, 0, both_up[0]),
      event(dusk, 1, both_up[1]),
      event(dusk + 100, 0, both_down[0]),
      event(dusk + 100, 1, both_down[1]),
      event(dusk + 102, 0, "lamp_off hall"),
    ]

    for posted in events.reversed() { expect home.post([posted]).int_at("added") == 1 }
    expect_late_blame(home)
    kill()
    start([])
    expect_late_blame(home)
  })
}

test "a lost link counts for 60 seconds" {
  with_server(() => {
    expect culprits(home_with(behind_hall, [(100, both_down), (160, ["lamp_off hall"])]))
      == [("hall", 140)]
  })
}

test "a link that was lost for longer gets nobody blamed, even if it's reported down again" {
  with_server(() => {
    home = home_with(behind_hall, [(100, both_down), (161, ["lamp_off hall"])])
    expect culprits(home).is_empty()
    post_second(home, dusk + 130, both_down)
    expect culprits(home).is_empty()
  })
}

test "a lamp that's flicked on and off keeps its blame" {
  with_server(() => {
    home = home_with(behind_hall, [
      (50, ["lamp_off hall", "link_down hub hall", "link_down hall attic"]),
      (150, ["lamp_on hall"]),
      (155, ["lamp_off hall"]),
    ])

    expect culprits(home) == [("hall", 245)]
  })
}

test "a removed lamp's lost links are gone for good" {
  with_server(() => {
    home = home_with(behind_hall, [
      (100, both_down),
      (101, ["lamp_removed hall"]),
      (102, ["lamp_off hall"]),
    ])
    expect culprits(home).is_empty()
  })
}
