// Reading a query, and refusing one that makes no sense.
import random
import server/scenarios
import ../main { with_server }
import ./clients { Household, move_in, refusal, sign_up, stamp }
import ./evenings { dark_hall, dusk, evening_outages, lines }

with scenarios

test "a filter or a page has to make sense, and tells an outsider nothing" {
  with_server(() => {
    home = dark_hall()
    for name in ["cellar", "hub", "Attic", ""] {
      reply = evening_outages(home, "&lamp={name}")
      expect refusal(reply) == "400 unknown_lamp lamp"
    }

    expect lines(evening_outages(home, "&lamp=hall")).is_empty()
    for value in ["0", "-1", "1.5", "", "9".repeat(30)] {
      for field in ["min_seconds", "limit", "cursor"] {
        expect refusal(evening_outages(home, "&{field}={value}")) == "400 bad_request {field}"
      }
    }

    expect refusal(evening_outages(home, "&limit=501")) == "400 bad_request limit"
    for value in ["nonsense", "5-", "5-0", "5-4", "5-256", "-5-1", "%2B5-1", "5-1-1"] {
      expect refusal(evening_outages(home, "&cursor={value}")) == "400 bad_request cursor"
    }

    as_bo = Household { ..home, owner: sign_up("bo") }
    nowhere = Household { ..as_bo, path: "/homes/{"0".repeat(32)}" }
    for more in [
      "lamp=attic", "lamp=cellar", "culprit=hall", "culprit=x", "cursor=5-1", "cursor=5-4",
    ] {
      reply = evening_outages(as_bo, "&{more}")
      expect reply.status() == 404 and reply.body == evening_outages(nowhere, "&{more}").body
    }
  })
}

test "a culprit has to be one of the home's lamps, for the owner and staff alike" {
  with_server(() => {
    home = dark_hall()
    as_sam = Household { ..home, owner: sign_up("sam") }
    _ = home.invite("sam")
    for viewer in [home, as_sam] {
      expect evening_outages(viewer, "&culprit=hall").body == evening_outages(home).body
      for name in ["cellar", "hub", "Hall", ""] {
        reply = evening_outages(viewer, "&culprit={name}")
        expect refusal(reply) == "400 unknown_lamp culprit"
      }

      blameless = evening_outages(viewer, "&culprit=bed")
      expect blameless.json_at("outages") == "[]" and blameless.json_at("next") == "null"
    }

    expect evening_outages(home, "&cursor=&culprit=&lamp=").text_at("field") == "lamp"
    expect evening_outages(home, "&cursor=&culprit=").text_at("field") == "culprit"
  })
}

test "a misspelled or empty question doesn't get another question's answer" {
  with_server(() => {
    home = dark_hall()
    for (target, code, field) in [
      ("{home.path}/outages?culprits=attic", "unknown_name", "culprits"),
      ("{home.path}/report?lamp=hall", "unknown_name", "lamp"),
      ("{home.path}/network?time=2027-01-01T00:00:00Z", "unknown_name", "time"),
      ("/invitations?limt=1", "unknown_name", "limt"),
      ("{home.path}/network?at=", "bad_request", "at"),
      ("{home.path}/report?from=", "bad_request", "from"),
      ("{home.path}/outages?to=", "bad_request", "to"),
    ] {
      expect refusal(home.owner.get(target)) == "400 {code} {field}"
    }

    for route in ["network", "report", "outages"] {
      expect home.owner.get("{home.path}/{route}").status() == 200
    }

    _ = move_in(sign_up("bo")).invite("ann")
    for target in ["/invitations", "/invitations?from="] {
      expect home.owner.get(target).int_at("homes.size") == 1
    }
  })
}

// Each route that takes a query, and the parameters that README.md lists for it.
table Question | path: Str      | takes: Str {
  network      | "HOME/network" | "at"
  report       | "HOME/report"  | "from to"
  outages      | "HOME/outages" | "from to lamp culprit min_seconds limit cursor"
  invitations  | "/invitations" | "from limit"
}

fn good_value(name: Str) -> Text {
  match name {
    "at" | "from" => stamp(dusk)
    "to" => stamp(dusk + 300)
    "lamp" | "culprit" => "hall"
    "cursor" => "5-1"
    else => "1"
  }
}

// Each route is asked with every route's parameters, and with slips of them. The others that are
// sent with it are drawn, and are all good.
test "no query parameter is ever ignored" (seed: u64) {
  set_time_limit(120s)
  var rng = random.new(seed)
  spellings = Question.all.flat_map(it => it.takes.words().list()).flat_map(name => {
    [Text(name), "{name}s", name.upper_ascii(), Text(name[..name.size - 1]), "{name}.x"]
  })

  with_server(() => {
    home = dark_hall()
    for question in Question.all {
      takes = question.takes.words().list()
      for name in Set.of(spellings) {
        ending = ["={good_value(name)}", "=", ""][rng.below(3)]
        others = takes.filter(it => it != name).filter(_ => rng.below(2) == 0)
        var pairs = others.map(it => "{it}={good_value(it)}") + ["{name}{ending}"]
        rng.shuffle(edit pairs)
        reply = home.owner.get("{question.path.replace("HOME", home.path)}?{pairs.join("&")}")
        if not takes.has(name) {
          expect refusal(reply) == "400 unknown_name {name}"
        } else if ending.size > 1 or (question is :invitations and name == "from") {
          expect reply.status() == 200
        } else {
          code = if name is "lamp" | "culprit" { "unknown_lamp" } else { "bad_request" }
          expect refusal(reply) == "400 {code} {name}"
        }
      }
    }
  })
}
