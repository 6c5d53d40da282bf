// A period's totals, and the order of a report's lists.
import server/scenarios
import ../main { with_server }
import ./clients { event, move_in, post_second, present, refusal, sign_up }
import ./evenings { post_evening }

with scenarios

test "a report totals each lamp's seconds, and names the weak links" {
  with_server(() => {
    home = move_in(sign_up("ann"))
    post_evening(home)
    report = home.report(0, 1000)
    expect report.int_at("period_seconds") == 1000
    expect report.json_at("lamps.0.seconds")
      == `{"reachable":400,"stranded":70,"off":0,"unknown":530}`
    expect report.json_at("lamps.1.seconds")
      == `{"reachable":410,"stranded":0,"off":60,"unknown":530}`
    expect report.int_at("lamps.0.failed_commands.stranded") == 1
    expect report.json_at("culprits")
      == `[{"name":"hall","lamp_seconds":60,"failed_commands":1,"stranded":[{"name":"attic","seconds":60}]}]`

    expect report.int_at("needs_neighbor.size") == 1
    expect report.text_at("needs_neighbor.0.name") == "attic"
    expect report.int_at("needs_neighbor.0.stranded_seconds") == 70
    expect report.int_at("needs_neighbor.0.single_relay_seconds") == 400
    expect report.json_at("needs_neighbor.0.depended_on") == `[{"name":"hall","seconds":400}]`

    expect home.report(110, 120).int_at("culprits.0.lamp_seconds") == 10

    // The hall goes off for good, but is only blamed until the hub falls silent.
    _ = home.post([event(1000, 0, "lamp_off hall")])
    expect home.report(470, 5000).int_at("culprits.0.lamp_seconds") == 300
    expect home.report(470, 1000).int_at("culprits.size") == 0
  })
}

test "the worst lamps come first, and ties go by name" {
  with_server(() => {
    home = move_in(sign_up("ann"))
    links: List<Text> = ["hub z", "z z1", "z z2", "hub b", "b b1", "hub a", "a a1"]
    _ = home.post(List.filled_by(links.size, i => event(0, i, "link_up {links[i]}")))
    _ = home.post([
      event(10, 0, "lamp_off z"),
      event(10, 1, "lamp_off b"),
      event(10, 2, "lamp_off a"),
    ])
    _ = home.post([event(20, 0, "link_up hub a1"), event(20, 1, "lamp_off b1")])
    report = home.report(0, 30)
    expect List.filled_by(3, i => report.text_at("culprits.{i}.name")) == ["z", "a", "b"]
    expect report.int_at("culprits.0.lamp_seconds") == 40
    expect List.filled_by(4, i => report.text_at("needs_neighbor.{i}.name"))
      == ["z1", "z2", "a1", "b1"]
  })
}

test "each lamp's own list has the largest share first, and ties go by name" {
  with_server(() => {
    home = move_in(sign_up("ann"))
    post_second(home, 0, ["link_up hub z", "link_up z m", "link_up m b", "link_up b a"])
    post_second(home, 10, ["link_up z a"])
    post_second(home, 30, ["lamp_off z"])
    post_second(home, 35, ["lamp_off a"])
    report = home.report(0, 50)
    expect report.json_at("culprits.0.stranded")
      == `[{"name":"b","seconds":20},{"name":"m","seconds":20},{"name":"a","seconds":5}]`
    expect report.text_at("needs_neighbor.2.name") == "a"
    expect report.json_at("needs_neighbor.2.depended_on")
      == `[{"name":"z","seconds":30},{"name":"b","seconds":10},{"name":"m","seconds":10}]`
  })
}

test "a period may reach far into the past and the future, but can't be empty" {
  with_server(() => {
    home = move_in(sign_up("ann"))
    expect home.report(0, 10).int_at("lamps.size") == 0
    post_evening(home)
    widest = home.owner.get("{home.path}/report?from=1970-01-01T00:00:00Z&to=9999-12-31T23:59:59Z")
    expect widest.int_at("lamps.0.seconds.unknown") == 253_402_300_799 - 470
    expect home.owner.get("{home.path}/report").int_at("period_seconds") == 7 * 86_400

    // This event is dated a little ahead of the server's clock.
    soon = present() + 30
    expect home.post([event(soon, 0, "command_failed hall")]).status() == 200
    for (from, to) in [(soon - 20, soon + 20), (soon + 10, soon + 20)] {
      expect home.report(from, to).int_at("lamps.1.seconds.unknown") == to - from
    }

    expect refusal(home.report(5, 5)) == "400 bad_period"
    expect refusal(home.report(6, 5)) == "400 bad_period"
  })
}
