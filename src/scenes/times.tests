// Fractions of a second, offsets from UTC, and the periods that may be asked for.
import server/scenarios
import ../main { with_server }
import ./clients { event, refusal, stamp }
import ./evenings { behind_hall, dusk, home_with }

with scenarios

// A whole second in UTC, as a reply writes it.
fn in_utc(second: Int) -> Text { stamp(second).replace(".000Z", "Z") }

fn with_tenths(second: Int, tenths: Int) -> Text { in_utc(second).replace("Z", ".{tenths}Z") }

fn with_offset(second: Int) -> Text { in_utc(second + 3600).replace("Z", "+01:00") }

test "a time loses its fraction, and may have any offset" {
  with_server(() => {
    home = home_with(behind_hall, [])
    (second, off) = (dusk + 100, event(dusk + 100, 7, "lamp_off hall"))
    expect home.post([off.replace(stamp(second), with_tenths(second, 9))]).int_at("added") == 1
    again = home.post([off.replace(stamp(second), with_offset(second))])
    expect again.int_at("added") == 0 and again.int_at("repeated") == 1

    before = home.owner.get("{home.path}/network?at={with_tenths(second - 1, 9)}")
    expect before.text_at("at") == in_utc(second - 1)
    expect before.text_at("lamps.0.status") == "reachable"

    after = home.owner.get("{home.path}/network?at={with_offset(second).percent_encode()}")
    expect after.text_at("at") == in_utc(second)
    expect after.text_at("lamps.0.status") == "stranded"
    expect after.json_at("lamps.0.stranded_by") == `["hall"]`
  })
}

test "a period has a whole second, starts in 1970 or later, and by default lasts seven days" {
  with_server(() => {
    home = home_with(behind_hall, [])
    for route in ["report", "outages"] {
      for query in [
        "from={with_tenths(dusk + 100, 1)}&to={with_tenths(dusk + 100, 9)}",
        "from=1969-12-31T23:59:59Z",
        "to=1970-01-07T23:59:59Z",
      ] {
        expect refusal(home.owner.get("{home.path}/{route}?{query}")) == "400 bad_period"
      }

      reply = home.owner.get("{home.path}/{route}?to={stamp(dusk + 200)}")
      expect reply.text_at("from") == in_utc(dusk + 200 - 7 * 86_400)
    }
  })
}
