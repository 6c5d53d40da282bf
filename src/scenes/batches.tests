// Storing a hub's batches, and refusing the bad ones.
import tasks
import server/scenarios { Reply }
import ../main { with_server }
import ./clients { event, Household, move_in, named_event, post_second, refusal, sign_up }
import ./evenings { dusk }

with scenarios

test "a repeated event counts once, and a conflicting one spoils its whole batch" {
  with_server(() => {
    home = move_in(sign_up("ann"))
    (first, second) = (event(0, 1, "link_up hub hall"), event(0, 2, "lamp_off hall"))
    receipt = home.post([first, first])
    expect receipt.int_at("added") == 1 and receipt.int_at("repeated") == 1
    expect home.post([event(0, 1, "link_up hall hub")]).int_at("added") == 0

    expect refusal(home.post([second, event(0, 1, "heartbeat")]))
      == "409 conflicting_event events[1]"
    expect home.post([second, first]).int_at("added") == 1
  })
}

// Each of these batches shares an event with the others, and they're all in one second.
fn post_overlapping(home: Household, i: Int) -> Reply {
  home.post([event(0, 0, "link_up hub hall"), event(0, i + 1, "link_up hall lamp{i}")])
}

test "batches that arrive together are merged" {
  with_server(() => {
    home = move_in(sign_up("ann"))
    replies = simulate(only: [], () => tasks.map_index(3, i => post_overlapping(home, i)))
    expect replies.sum(reply => reply.int_at("added")) == 4
  })
}

test "whatever fails, an acknowledged event is kept" {
  with_server(() => {
    home = move_in(sign_up("ann"))
    replies = simulate(() => tasks.map_index(3, i => post_overlapping(home, i)))
    for i, reply in replies {
      added = post_overlapping(home, i).int_at("added")
      if reply.end is :status(200) { expect added == 0 }
    }
  })
}

test "an event that makes no sense is refused" {
  with_server(() => {
    home = move_in(sign_up("ann"))
    expect refusal(home.post([event(0, 1, "link_up hall hall")])) == "400 self_link events[0]"
    expect refusal(home.post([event(0, 1, "lamp_off hub")])) == "400 not_a_lamp events[0]"
    expect refusal(home.post([event(10 * 3600, 1, "heartbeat")])) == "400 too_new events[0]"
    expect refusal(home.post([event(-30 * 86_400, 1, "heartbeat")])) == "400 too_old events[0]"
    for words in ["lamp_off", "heartbeat hall", "explode hall", "lamp_on {"x".repeat(65)}"] {
      expect home.post([event(0, 1, words)]).status() == 400
    }

    expect home.post([event(0, -1, "heartbeat")]).status() == 400
    expect home.post([]).status() == 400
    expect home.post(List.filled_by(1001, i => event(0, i, "heartbeat"))).status() == 400
  })
}

test "a refused batch names its bad event, so that the hub can send the rest" {
  with_server(() => {
    home = move_in(sign_up("ann"))
    (first, last) = (event(dusk, 0, "heartbeat"), event(dusk + 2, 0, "heartbeat"))
    old = home.post([first, event(-40 * 86_400, 0, "heartbeat"), last])
    expect refusal(old) == "400 too_old events[1]"

    post_second(home, dusk + 1, ["lamp_on hall"])
    clash = home.post([first, event(dusk + 1, 0, "heartbeat"), last])
    expect refusal(clash) == "409 conflicting_event events[1]"
    expect home.post([first, last]).int_at("added") == 2
  })
}

test "of two new events that conflict, the later is named" {
  with_server(() => {
    home = move_in(sign_up("ann"))
    (on, off) = (event(dusk, 0, "lamp_on hall"), event(dusk, 0, "lamp_off hall"))
    expect home.post([event(dusk + 1, 0, "heartbeat"), on, on, off]).text_at("field") == "events[3]"
  })
}

// What an event in a batch may be, and the status of a batch that's refused for it.
table Verdict       | status: Int {
  new               | 200
  repeat            | 200
  too_old           | 400
  too_new           | 400
  self_link         | 400
  not_a_lamp        | 400
  conflicting_event | 409
  too_many_lamps    | 409
}

type Verdicts = List<Verdict> where it.size <= 12

// The home has 255 lamps, and "lamp_on 0" is stored with seq 0 at both `dusk` and `dusk + 1`.
fn event_for(verdict: Verdict, i: Int) -> Text {
  (second, seq) = (dusk + i % 2, 1000 - i)
  match verdict {
    :new => event(second, seq, "lamp_off {i}")
    :repeat => event(second, 0, "lamp_on 0")
    :too_old => event(-40 * 86_400, seq, "heartbeat")
    :too_new => event(86_400, seq, "heartbeat")
    :self_link => event(second, seq, "link_down 1 1")
    :not_a_lamp => event(second, seq, "command_failed hub")
    :conflicting_event => event(second, 0, "lamp_off 0")
    :too_many_lamps => event(second, seq, "link_up hub another")
  }
}

test "a hub that drops each event that's named loses no good one" (verdicts: Verdicts) {
  set_time_limit(120s)
  with_server(() => {
    home = move_in(sign_up("ann"))
    post_second(home, dusk, List.filled_by(255, i => "lamp_on {i}"))
    post_second(home, dusk + 1, ["lamp_on 0"])
    all = verdicts + [:new]
    var left = List.filled_by(all.size, i => i)
    while left.any(i => all[i].status != 200) {
      reply = home.post(left.map(i => event_for(all[i], i)))
      named = named_event(reply, left.size)
      verdict = all[left.remove(named)]
      expect refusal(reply) == "{verdict.status} {verdict.name} events[{named}]"
    }

    expect home.post(left.map(i => event_for(all[i], i))).int_at("added")
      == all.count(it => it is :new)
  })
}
