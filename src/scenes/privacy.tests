// Nobody sees or changes another customer's home.
import server/access_test { Customer }
import server/request_search
import server/scenarios { anonymous, wait }
import server/two_worlds
import ../main { with_server }
import ../model
import ./clients { batch, change_password, event, log_in, move_in, new_hub, sign_up }
import ./evenings { post_evening }

with scenarios

test "only a home's newest hub key posts events, and it can do nothing else" {
  with_server(() => {
    home = move_in(sign_up("ann"))
    body = batch([event(0, 1, "heartbeat")])
    hub = new_hub(home.owner, home.path)
    for other in [home.hub, home.owner, anonymous()] {
      expect other.post("/hub/events", body).status() == 401
    }

    expect hub.post("/hub/events", body).status() == 200
    expect hub.get("/homes").status() == 401
    expect sign_up("bo").post("{home.path}/hub-key", `{}`).status() == 404

    wait(1h)
    expect home.owner.post("{home.path}/hub-key", `{}`).status() == 403
    expect home.owner.post("{home.path}/hub-key", `{"password":"ann password"}`).status() == 201
  })
}

// The next three tests find each route by themselves, starting from this customer.
fn set_up_customer(name: Str) -> Customer {
  // This keeps the password as it was, and comes first since it ends the member's sessions.
  expect change_password(sign_up(name), "{name} password", to: "{name} password").status() == 200
  (owner, spare) = (log_in(name), log_in(name))
  home = move_in(owner)
  (hall, attic) = ("{name}-hall", "{name}-attic")
  every_kind: List<Text> = [
    "restart",
    "heartbeat",
    "lamp_on {name}-porch",
    "lamp_removed {name}-porch",
    "link_up hub {hall}",
    "link_up {hall} {attic}",
    "lamp_off {hall}",
    "link_down hub {hall}",
    "command_failed {attic}",
  ]

  // As the scene starts, the restart's minute is over and the hub isn't silent yet.
  for i, words in every_kind { _ = home.post([event(9 * 3600 - 82 + 10 * i, i, words)]) }

  // The access test can't make up a cursor. This one is from before every outage in the list.
  expect owner.get("{home.path}/outages?cursor=2000000000-1").int_at("outages.size") == 1
  (helper, former) = (sign_up("{name}_helper"), sign_up("{name}_former"))
  _ = home.invite(helper.name)
  _ = move_in(sign_up("{name}_friend")).invite(name)
  dismissal = owner.new_request("DELETE", "{home.path}/staff/{home.invite(former.name)}", "")
  Customer {
    people: [owner, helper, home.hub],
    refused: [(helper, "POST /homes/:home/*"), (helper, "GET /homes/:home/staff")],
    leavers: [(spare, spare.new_request("POST", "/logout", "")), (former, dismissal)],
  }
}

// This notes that one of the cases of `events` isn't tested, and no set-up can prevent that. It
// tries each type of event by editing a request that worked. But it can't make up a
// `time.Timestamp`, and if it could, the new type would reuse a second and seq, which gets 409
// `conflicting_event`. So "each type of event changes only its own hub's home" tries them all by
// hand.
test "each route keeps customers apart" {
  set_time_limit(5m)

  // Support staff belong to no one customer, so an owner may invite any member.
  access_test.run(with_server, set_up_customer, [:shared_input("POST /homes/:home/staff", "name")])
}

test "no sequence of requests breaks a rule" (seed: request_search.Seed) {
  set_time_limit(5m)
  request_search.run(with_server, seed, set_up_customer)
}

test "nobody else can tell that Ann has a home" {
  set_time_limit(5m)
  two_worlds.run(with_server, worlds => {
    (ann, bo) = (set_up_customer("ann").people[0], set_up_customer("bo").people[0])
    _ = worlds.secretly(
      owner: ann,
      outsiders: [bo, anonymous()],
      () => ann.post("/homes", `{"name":"Villa"}`),
    )
  })
}

test "each type of event changes only its own hub's home" {
  with_server(() => {
    (ann, bo, sam) = (move_in(sign_up("ann")), move_in(sign_up("bo")), sign_up("sam"))
    post_evening(ann)
    _ = ann.invite("sam")
    _ = ann.invite("bo")
    before = (ann.network(130).body, ann.report(0, 1000).body)

    // It has the second and seq of one of Ann's events, and her lamps' names.
    kind = each(model.Kind.all)
    names = match kind {
      :heartbeat | :restart => ""
      :link_up | :link_down => "hub attic"
      :lamp_on | :lamp_off | :lamp_removed | :command_failed => "attic"
    }

    posted = event(100, 6, "{kind.name} {names}")
    for other in [ann.owner, sam, bo.owner, anonymous()] {
      expect other.post("/hub/events", batch([posted])).status() == 401
    }

    expect bo.network(130).json_at("is_hub_silent") == "true"
    expect bo.post([posted]).int_at("added") == 1
    expect bo.network(130).json_at("is_hub_silent") == "false"
    expect (ann.network(130).body, ann.report(0, 1000).body) == before
  })
}

test "nobody else can tell what Ann's hub has sent" {
  set_time_limit(5m)
  two_worlds.run(with_server, worlds => {
    (ann, bo) = (move_in(sign_up("ann")), move_in(sign_up("bo")))
    (former, now) = (sign_up("former"), 9 * 3600)
    _ = ann.owner.delete("{ann.path}/staff/{ann.invite("former")}")
    _ = worlds.secretly(
      owner: ann.owner,
      outsiders: [bo.owner, bo.hub, former, anonymous()],
      () => ann.post([event(now - 86_400, 0, "link_up hub hall"), event(now, 0, "lamp_off hall")]),
    )

    // In Ann's home, the first would be a repeat and the second a conflict.
    _ = bo.post([event(now - 86_400, 0, "link_up hub hall"), event(now, 0, "lamp_on attic")])
    worlds.also_get(["{ann.path}/network", "{ann.path}/report", "{ann.path}/outages"])
  })
}
