// The minute after a hub restarts.
import server/scenarios
import ../main { with_server }
import ./clients { move_in, post_second, sign_up }
import ./evenings { behind_hall, both_up, culprits, dusk, home_with }

with scenarios

test "a restart doesn't make a healthy home look broken" {
  with_server(() => {
    home = move_in(sign_up("ann"))
    all_up = both_up + ["link_up hub attic"]
    post_second(home, dusk, all_up)
    post_second(home, dusk + 100, ["restart"])
    post_second(home, dusk + 120, all_up)
    report = home.report(dusk, dusk + 300)
    expect report.int_at("needs_neighbor.size") == 0

    (waiting, ready) = (home.network(dusk + 159), home.network(dusk + 160))
    expect waiting.int_at("links.size") == 0 and waiting.json_at("is_hub_silent") == "false"
    for lamp in 0..2 {
      expect report.json_at("lamps.{lamp}.seconds")
        == `{"reachable":240,"stranded":0,"off":0,"unknown":60}`
      expect waiting.text_at("lamps.{lamp}.status") == "unknown"
      expect ready.text_at("lamps.{lamp}.status") == "reachable"
    }
  })
}

test "in the minute of a restart, nobody is blamed for time or for failed commands" {
  with_server(() => {
    home = home_with(behind_hall, [
      (50, ["lamp_off hall"]),
      (100, ["restart"]),
      (110, ["command_failed attic"]),
      (200, ["command_failed attic"]),
    ])

    report = home.report(dusk, dusk + 300)
    expect culprits(home) == [("hall", 190)] and report.int_at("culprits.0.failed_commands") == 1
    expect report.json_at("lamps.0.seconds")
      == `{"reachable":50,"stranded":190,"off":0,"unknown":60}`
    expect report.json_at("lamps.0.failed_commands")
      == `{"reachable":0,"stranded":1,"off":0,"unknown":1}`
  })
}

test "another restart starts the minute again, from the start of its second" {
  with_server(() => {
    home = home_with(behind_hall, [
      (90, ["command_failed attic", "restart"]),
      (130, ["restart"]),
      (131, both_up),
    ])

    report = home.report(dusk, dusk + 300)
    expect report.json_at("lamps.0.seconds")
      == `{"reachable":200,"stranded":0,"off":0,"unknown":100}`
    expect report.int_at("lamps.0.failed_commands.unknown") == 1
    expect report.int_at("lamps.0.single_relay_seconds") == 200
  })
}
