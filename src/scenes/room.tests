// A home's room for lamps, and a day's room for events.
import server/scenarios { kill, start }
import ../main { with_server }
import ../model
import ./clients { event, Household, move_in, named_event, post_second, refusal, sign_up, to_words }
import ./evenings { both_up, culprits }

with scenarios

test "a home has at most 255 lamps, and 10,000 events in a day besides failed commands" {
  with_server(() => {
    home = move_in(sign_up("ann"))
    expect home.post(List.filled_by(1000, i => event(0, i, "lamp_on lamp{i % 255}"))).status()
      == 200
    expect refusal(home.post([event(1, 0, "lamp_on another")])) == "409 too_many_lamps events[0]"

    for second in 1..10 {
      expect home.post(List.filled_by(1000, i => event(second, i, "heartbeat"))).status() == 200
    }

    expect refusal(home.post([event(10, 0, "heartbeat")])) == "409 day_full events[0]"
    expect home.post([event(9, 0, "heartbeat"), event(-1, 0, "heartbeat")]).int_at("added") == 1
  })
}

test "a failed command uses up a lamp's name" {
  with_server(() => {
    home = move_in(sign_up("ann"))
    post_second(home, 0, ["command_failed ghost"])
    report = home.report(0, 100)
    expect report.text_at("lamps.0.name") == "ghost"
    expect report.int_at("lamps.0.seconds.unknown") == 100
    expect report.int_at("lamps.0.failed_commands.unknown") == 1

    post_second(home, 1, List.filled_by(254, i => "command_failed {i}"))
    expect refusal(home.post([event(2, 0, "lamp_on hall")])) == "409 too_many_lamps events[0]"
    expect home.post([event(2, 0, "lamp_on ghost")]).int_at("added") == 1
  })
}

// The scenes below fill the day that starts at this midnight.
const day_start = -3 * 86_400

// Posts one event in each of `count` seconds from `first`.
fn post_series(home: Household, first: Int, count: Int, words: Str, seq: Int = 10) {
  for part in List.filled_by(count, i => event(first + i, seq, words)).chunks(1000) {
    expect home.post(part).int_at("added") == part.size
  }
}

test "failed commands don't crowd out the event that ends an outage" {
  set_time_limit(120s)
  with_server(() => {
    home = move_in(sign_up("ann"))
    post_second(home, day_start, both_up)
    post_second(home, day_start + 100, ["lamp_off hall"])
    post_series(home, day_start + 100, 10_000, "command_failed attic")
    post_second(home, day_start + 10_100, ["lamp_on hall"])
    report = home.report(day_start, day_start + 10_200)
    expect report.json_at("lamps.0.seconds")
      == `{"reachable":200,"stranded":10000,"off":0,"unknown":0}`
    expect culprits(home, day_start + 10_100).is_empty()
    expect report.int_at("culprits.0.lamp_seconds") == 10_000
    expect report.int_at("culprits.0.failed_commands") == 10_000

    kill()
    start([])
    heartbeat = event(day_start + 10_150, 0, "heartbeat")
    one_more = event(day_start + 10_150, 1, "command_failed attic")
    expect refusal(home.post([heartbeat, one_more])) == "409 day_full events[1]"
    expect home.post([heartbeat]).int_at("added") == 1
    expect home.post([event(day_start + 100, 10, "command_failed attic")]).int_at("repeated") == 1
    expect home.post([event(day_start + 86_400, 0, "command_failed attic")]).int_at("added") == 1
  })
}

test "a day that's full of other events still has room for failed commands" {
  set_time_limit(120s)
  with_server(() => {
    home = move_in(sign_up("ann"))
    post_series(home, day_start, 10_000, "heartbeat")
    failed = event(day_start, 0, "command_failed hall")
    expect refusal(home.post([failed, event(day_start, 1, "lamp_on hall")]))
      == "409 day_full events[1]"
    expect home.post([failed]).int_at("added") == 1
  })
}

type Few = Int where 0 <= it <= 3

// Two of these are the same event just when they're equal, so repeats are common.
data Drawn { kind: model.Kind, is_next_day: Bool, number: Few }

type DrawnBatches = List<List<Drawn>> where it.size <= 8

// It's in one of the first day's last two seconds, or the next day's first two.
fn Drawn.text(self) -> Text {
  second = day_start + 86_400 + @number % 2 - if @is_next_day { 0 } else { 2 }
  words = to_words(model.Event { at: 0, kind: @kind, a: 1, b: 0 })
  event(second, 4 * Int(@kind) + @number, words)
}

fn Drawn.shares_room_with(self, other: Drawn) -> Bool {
  @is_next_day == other.is_next_day
    and (@kind is :command_failed) == (other.kind is :command_failed)
}

test "a batch is refused just when its own day and kind have no room, and names such an event" (
  failures_left: Few,
  others_left: Few,
  batches: DrawnBatches,
) {
  set_time_limit(120s)
  with_server(() => {
    home = move_in(sign_up("ann"))
    post_series(home, day_start, 10_000 - failures_left, "command_failed 1")
    post_series(home, day_start, 10_000 - others_left, "heartbeat", seq: 11)

    // The last batch has more of each kind than there's room for.
    last = model.Kind.all.flat_map(kind => {
      List.filled_by(4, i => Drawn { kind, is_next_day: false, number: Few(i) })
    })

    var stored = Set<Drawn>()
    for drawn in batches + [last] {
      var left = copy drawn
      while not left.is_empty() {
        together = stored.union(Set.of(left))
        over = left.filter(it => {
          room = if it.kind is :command_failed { failures_left } else { others_left }
          not (stored.has(it) or it.is_next_day)
            and together.count(other => it.shares_room_with(other)) > room
        })

        reply = home.post(left.map(it => it.text()))
        if over.is_empty() {
          expect reply.int_at("added") == together.size - stored.size
          stored = together
          break
        }

        named = named_event(reply, left.size)
        expect refusal(reply) == "409 day_full events[{named}]" and over.has(left.remove(named))
      }
    }
  })
}
