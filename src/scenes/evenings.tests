// The sample homes that several subjects share, and short ways to read what happened in them.
import server/scenarios { Reply }
import ./clients { event, Household, move_in, post_second, second_of, sign_up }

// The attic is behind the hall, which is off from second 100 to 160. The porch has two routes.
pub fn post_evening(home: Household) {
  reply = home.post([
    event(0, 1, "link_up hub hall"),
    event(0, 2, "link_up hall attic"),
    event(0, 3, "link_up hub porch"),
    event(0, 4, "link_up hall porch"),
    event(100, 5, "link_down hall attic"),
    event(100, 6, "lamp_off hall"),
    event(130, 7, "command_failed attic"),
    event(160, 8, "lamp_on hall"),
    event(170, 9, "link_up hall attic"),
  ])

  expect reply.status() == 200
}

// Most scenes start at this time. `dusk + 101` is a midnight, so they pass through a checkpoint.
pub const dusk = -2 * 86_400 - 101

// The links of an attic that's behind a hall, and the events that bring them up and take them down.
pub const behind_hall: List<Text> = ["hub hall", "hall attic"]
pub const both_up: List<Text> = ["link_up hub hall", "link_up hall attic"]
pub const both_down: List<Text> = ["link_down hub hall", "link_down hall attic"]

// A home whose links come up at `dusk`. Each step has its seconds since then.
pub fn home_with(links: [Text], steps: [(Int, List<Text>)]) -> Household {
  home = move_in(sign_up("ann"))
  post_second(home, dusk, links.map(ends => "link_up {ends}"))
  for (second, changes) in steps { post_second(home, dusk + second, changes) }
  home
}

// The hall is off from 100 to 200, with the attic and the bed behind it.
pub fn dark_hall() -> Household {
  home_with(
    ["hub hall", "hall attic", "attic bed"],
    [
      (100, ["lamp_off hall"]),
      (120, ["command_failed attic"]),
      (130, ["command_failed bed"]),
      (140, ["command_failed hall"]),
      (200, ["lamp_on hall"]),
    ],
  )
}

// The attic needs both the hall and the stairs, and from 220 just the stairs.
pub fn two_dark_in_a_row() -> Household {
  home_with(
    ["hub hall", "hall stairs", "stairs attic"],
    [
      (100, ["lamp_off hall", "lamp_off stairs"]),
      (220, ["lamp_on hall"]),
      (250, ["lamp_on stairs"]),
    ],
  )
}

pub fn since_dusk(text: Str) -> Int { second_of(text) - dusk }

// Each culprit in a report on the five minutes from `from`, with its `lamp_seconds`.
pub fn culprits(home: Household, from: Int = dusk) -> List<(Text, Int)> {
  report = home.report(from, from + 300)
  List.filled_by(
    report.int_at("culprits.size"),
    i => (report.text_at("culprits.{i}.name"), report.int_at("culprits.{i}.lamp_seconds")),
  )
}

// The outages in the five minutes from `dusk`.
pub fn evening_outages(home: Household, more: Str = "") -> Reply {
  home.outages(dusk, dusk + 300, more)
}

// Writes each outage on a line, with its times as seconds since `dusk`.
pub fn lines(reply: Reply) -> List<Text> {
  List.filled_by(reply.int_at("outages.size"), i => {
    at = "outages.{i}"
    (from, to) = (since_dusk(reply.text_at("{at}.from")), since_dusk(reply.text_at("{at}.to")))
    expect reply.int_at("{at}.seconds") == to - from
    causes = List.filled_by(reply.int_at("{at}.causes.size"), j => {
      ["stranded_by", "switch_on", "seconds"]
        .map(it => reply.json_at("{at}.causes.{j}.{it}"))
        .join(" ")
    })

    ends = "{reply.text_at("{at}.before")} {from}..{to} {reply.text_at("{at}.after")}"
    failed = reply.int_at("{at}.failed_commands")
    "{reply.json_at("{at}.lamps")} {ends}, {failed} failed: {causes.join("; ")}".replace(`"`, "")
  })
}
