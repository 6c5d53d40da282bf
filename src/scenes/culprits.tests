// Each outage's culprit, and the filter on it.
import server/scenarios { Reply }
import ../main { with_server }
import ./clients { Household }
import ./evenings {
  behind_hall, both_down, culprits, dark_hall, dusk, evening_outages, home_with, lines, since_dusk,
  two_dark_in_a_row,
}

with scenarios

// Writes each outage's lamps, its first second since `dusk` and its culprit on a line.
fn blame(reply: Reply) -> List<Text> {
  List.filled_by(reply.int_at("outages.size"), i => {
    at = "outages.{i}"
    from = since_dusk(reply.text_at("{at}.from"))
    "{reply.json_at("{at}.lamps")} {from}: {reply.json_at("{at}.culprit")}".replace(`"`, "")
  })
}

test "an outage names its culprit, whichever of its lamps is asked for" {
  with_server(() => {
    home = dark_hall()
    expect blame(evening_outages(home)) == ["[attic,bed] 100: hall"]
    expect blame(evening_outages(home, "&lamp=bed")) == ["[bed] 100: hall"]
  })
}

fn two_dark_ways() -> Household {
  home_with(
    ["hub porch", "porch attic", "hub hall", "hall attic"],
    [(100, ["lamp_off hall", "lamp_off porch"]), (200, ["lamp_on porch"])],
  )
}

test "of two lamps that would each do, the culprit is the one to switch on" {
  with_server(() => {
    home = two_dark_ways()
    expect blame(evening_outages(home)) == ["[attic] 100: hall"]
    expect blame(evening_outages(home, "&culprit=porch")).is_empty()
    expect culprits(home) == [("hall", 100), ("porch", 100)]
  })
}

// The stairs have the lower number, so that a tie can't go by that.
fn dark_stairs_then_hall() -> Household {
  home_with(
    ["stairs attic", "hall stairs", "hub hall"],
    [
      (100, ["lamp_off stairs"]),
      (140, ["lamp_on stairs", "lamp_off hall"]),
      (200, ["lamp_on hall"]),
    ],
  )
}

test "the culprit has the most seconds within the period, and a tie goes by name" {
  with_server(() => {
    home = dark_stairs_then_hall()
    expect blame(evening_outages(home)) == ["[stairs] 140: hall", "[attic] 100: hall"]
    expect blame(home.outages(dusk, dusk + 160)) == ["[stairs] 140: hall", "[attic] 100: stairs"]
    expect blame(home.outages(dusk, dusk + 180)) == ["[stairs] 140: hall", "[attic] 100: hall"]
    expect blame(home.outages(dusk + 121, dusk + 160))
      == ["[stairs] 140: hall", "[attic] 121: hall"]
  })
}

test "a culprit's seconds are added up over the outage's causes" {
  with_server(() => {
    home = home_with(
      ["hub hall", "hall desk", "desk attic"],
      [
        (100, ["lamp_off desk"]),
        (130, ["link_up hall porch", "link_up porch attic", "lamp_off porch"]),
        (160, ["lamp_on desk", "lamp_off hall"]),
        (200, ["lamp_on hall"]),
      ],
    )

    reply = evening_outages(home)
    expect lines(reply)[1].ends_with("[hall] [hall] 40; [desk] [desk] 30; [desk,porch] [desk] 30")
    expect blame(reply) == ["[desk] 160: hall", "[attic] 100: desk"]
  })
}

test "seconds with nothing to switch on count for nobody" {
  with_server(() => {
    home = home_with(behind_hall, [(100, both_down), (150, ["lamp_off hall"])])
    reply = home.outages(dusk, dusk + 170)
    expect lines(reply) == [
      "[attic] reachable 100..170 stranded, 0 failed: [] [] 50; [hall] [hall] 20",
      "[hall] reachable 100..150 off, 0 failed: [] [] 50",
    ]

    expect blame(reply) == ["[attic] 100: hall", "[hall] 100: null"]
  })
}

test "there's no culprit while it would take two lamps together" {
  with_server(() => {
    home = two_dark_in_a_row()
    expect blame(home.outages(dusk, dusk + 220)) == ["[attic] 100: null"]
    expect blame(home.outages(dusk, dusk + 220, "&culprit=hall")).is_empty()
    expect blame(home.outages(dusk, dusk + 221)) == ["[attic] 100: stairs"]
  })
}

test "a lamp that would never do alone is passed over, but shared seconds count for one that would" {
  with_server(() => {
    home = home_with(
      ["hub a", "a b", "b c", "c attic"],
      [
        (100, ["lamp_off a", "lamp_off b"]),
        (200, ["lamp_on a", "lamp_on b", "lamp_off c"]),
        (250, ["lamp_on c", "lamp_off b"]),
      ],
    )

    // The lamps a and b have 100 seconds each, but only c has been to blame.
    expect blame(home.outages(dusk, dusk + 250, "&lamp=attic")) == ["[attic] 100: c"]

    // Now b has been too, and has 101 seconds to c's 50.
    expect blame(home.outages(dusk, dusk + 251, "&lamp=attic")) == ["[attic] 100: b"]
  })
}

test "a page counts only the outages that have its culprit and pass the other filters" {
  with_server(() => {
    home = dark_stairs_then_hall()
    for (name, line) in [("stairs", "[attic] 100: stairs"), ("hall", "[stairs] 140: hall")] {
      reply = home.outages(dusk, dusk + 160, "&culprit={name}&limit=1")
      expect blame(reply) == [line] and reply.json_at("next") == "null"
    }

    first = evening_outages(home, "&culprit=hall&limit=1")
    second = evening_outages(home, "&culprit=hall&limit=1&cursor={first.text_at("next")}")
    expect blame(first) == ["[stairs] 140: hall"] and blame(second) == ["[attic] 100: hall"]
    expect second.json_at("next") == "null"
    for more in ["lamp=attic", "min_seconds=61"] {
      expect blame(evening_outages(home, "&culprit=hall&{more}")) == ["[attic] 100: hall"]
    }
  })
}
