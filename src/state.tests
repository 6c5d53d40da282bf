// These tests break each rule in `State.rules` on purpose. The routes never do, so nothing else
// would notice if a rule were weakened or removed.

// Returns whether the rules let `user_id` make this edit to a State in which Ann owns "villa",
// and has invited Sam to it.
fn is_allowed(user_id: Str, make_edit: fn(edit State)) -> Bool {
  var before = State {}
  put_home(edit before, "villa", "ann")
  invite(edit before, "sam")
  before.events.put(("villa", 0), Private("villa", Events()))
  before.event_counts.put(("villa", 0), 1)
  before.failure_counts.put(("villa", 0), 1)
  before.checkpoints.put(("villa", 1), Private("villa", Network()))
  var after = copy before, tx = saved_state.fake_tx(user_id, Moment.epoch())
  make_edit(edit after)
  saved_state.run_rules(before, after, edit tx)
  tx.broken_rule is none
}

fn put_home(edit state: State, id: Str, owner_id: Str) {
  state.homes.put(id, Home { owner_id, details: Private(id, Details { name: "Home" }) })
}

fn remove_villa(edit state: State) {
  state.homes.remove("villa")
  state.staff.remove(("villa", "sam"))
}

test "only its owner can add, change or remove a home" {
  expect is_allowed("ann", remove_villa)
  expect not is_allowed("sam", remove_villa)
  expect not is_allowed("bo", state => put_home(edit state, "villa", "bo"))
  expect not is_allowed("bo", state => put_home(edit state, "cabin", "ann"))
}

test "a member owns at most 100 homes" {
  expect is_allowed("ann", state => for i in 1..100 { put_home(edit state, "{i}", "ann") })
  expect not is_allowed("ann", state => for i in 1..101 { put_home(edit state, "{i}", "ann") })
}

fn invite(edit state: State, member_id: Str) {
  state.staff.put(("villa", member_id), Invitation { invited_at: Moment.epoch() })
}

test "only a home's owner invites staff, who may only leave" {
  expect is_allowed("ann", state => invite(edit state, "bo"))
  for user_id in ["bo", "sam"] {
    expect not is_allowed(user_id, state => invite(edit state, "bo"))
  }

  for user_id in ["ann", "sam", "bo"] {
    expect is_allowed(user_id, state => state.staff.remove(("villa", "sam"))) == (user_id != "bo")
  }
}

test "invitations end with their home" {
  expect not is_allowed("ann", state => state.homes.remove("villa"))
}

test "a home has at most 100 staff" {
  expect is_allowed("ann", state => for i in 1..100 { invite(edit state, "{i}") })
  expect not is_allowed("ann", state => for i in 1..101 { invite(edit state, "{i}") })
}

test "only its hub adds to a home's history, which lasts as long as the home" {
  expect not is_allowed("ann", state => state.events.put(("villa", 1), Private("villa", Events())))
  expect not is_allowed("key:1", state => state.rosters.put("villa", Private("villa", Roster())))
  expect not is_allowed("ann", state => state.events.remove(("villa", 0)))
  expect is_allowed("ann", state => {
    remove_villa(edit state)
    state.events.remove(("villa", 0))
  })
}

test "only its hub changes a home's checkpoints and counts" {
  checkpoint = Private("villa", Network())
  for user_id in ["ann", "key:1"] {
    expect not is_allowed(user_id, state => state.checkpoints.put(("villa", 2), checkpoint))
    expect not is_allowed(user_id, state => state.checkpoints.remove(("villa", 1)))
    expect not is_allowed(user_id, state => state.event_counts.put(("villa", 0), 0))
    expect not is_allowed(user_id, state => state.event_counts.remove(("villa", 0)))
    expect not is_allowed(user_id, state => state.failure_counts.put(("villa", 0), 0))
    expect not is_allowed(user_id, state => state.failure_counts.remove(("villa", 0)))
  }

  expect is_allowed("ann", state => {
    remove_villa(edit state)
    state.checkpoints.remove(("villa", 1))
    state.event_counts.remove(("villa", 0))
    state.failure_counts.remove(("villa", 0))
  })
}

test "only a deleted home is swept" {
  leftovers = Leftovers { next_sweep: Moment.epoch() }
  expect not is_allowed("ann", state => state.leftovers.put("villa", leftovers))
  expect is_allowed("ann", state => {
    remove_villa(edit state)
    state.leftovers.put("villa", leftovers)
  })
}

test "a removed member's homes and invitations are deleted, and nobody else's are" {
  var state = State {}, tx = saved_state.fake_tx("ann", Moment.epoch())
  put_home(edit state, "villa", "ann")
  put_home(edit state, "cabin", "bo")
  for key in [("villa", "bo"), ("cabin", "ann"), ("cabin", "sam")] {
    state.staff.put(key, Invitation { invited_at: Moment.epoch() })
  }

  expect not state.remove_member(edit tx)
  expect state.staff.all().keys() == [("cabin", "sam")]
  expect state.homes.all().keys() == ["cabin"]
}

test "sweeps remove all of a deleted home's history, and no other home's" {
  var state = State {}, tx = saved_state.fake_tx("ann", Moment.epoch())
  for id in ["villa", "villa2"] {
    put_home(edit state, id, "ann")
    state.rosters.put(id, Private(id, Roster()))
    state.event_counts.put((id, 0), 4500)
    state.failure_counts.put((id, 0), 1)
    state.checkpoints.put((id, 1), Private(id, Network()))
    for second in 0..4500 { state.events.put((id, second), Private(id, Events())) }
  }

  state.remove_home(edit tx, "villa")
  for _ in 0..4 {
    expect state.leftovers.has("villa")
    state.sweep(edit tx, "villa")
  }

  expect state.leftovers.size() == 0 and state.rosters.all().keys() == ["villa2"]
  expect state.events.size() == 4500 and state.events.count_under("villa2") == 4500
  expect state.event_counts.size() == 1 and state.checkpoints.size() == 1
  expect state.failure_counts.all().keys() == [("villa2", 0)]
}

// Gives a home the rows that `history.add` would, for `seconds` seconds of `size` events each.
fn put_day(edit state: State, id: Str, day: Day, seconds: Int, size: Int) {
  var row = Events()
  for seq in 0..size { _ = row.add(events.Event { seq, change: :heartbeat }) }
  for second in 0..seconds {
    state.events.put((id, 86_400 * (day + 1) - 1 - second), Private(id, row))
  }

  state.event_counts.put((id, day), seconds * size)
  state.failure_counts.put((id, day), 1)
  state.checkpoints.put((id, day), Private(id, Network()))
}

test "a sweep doesn't load a year of checkpoints" {
  var state = State {}, tx = saved_state.fake_tx("ann", Moment.epoch())
  put_home(edit state, "villa", "ann")
  for day in 0..365 { put_day(edit state, "villa", day, seconds: 1, size: 1) }
  state.remove_home(edit tx, "villa")
  state.sweep(edit tx, "villa")
  expect state.checkpoints.size() == 364
}

// The days since the one before, and an index into `day_shapes`.
data StoredDay { gap: u8, shape: u8 }
type StoredDays = List<StoredDay> where it.size <= 6

// How many seconds have events, and how many each has.
const day_shapes: List<(Int, Int)> = [(1, 1), (288, 1), (2500, 1), (10, 1000), (1, 20_000)]

fn event_total(state: State) -> Int {
  viewer = access.hub_of("villa").viewer
  state.events.all().under("villa").values().sum(row => viewer.open(row).list.size)
}

// A change holds each row that it removes in memory, and other writers wait for it.
test "no sweep removes more than a day can hold, and together they remove it all" (
  days: StoredDays,
) {
  set_time_limit(120s)
  var state = State {}, tx = saved_state.fake_tx("ann", Moment.epoch()), day = 0
  put_home(edit state, "villa", "ann")
  var fullest_day = 0
  for stored in days {
    day += 1 + stored.gap % 3
    (seconds, size) = day_shapes[stored.shape % day_shapes.size]
    put_day(edit state, "villa", day, seconds, size)
    put_day(edit state, "villa2", day, seconds: 1, size: 1)
    fullest_day = max(fullest_day, seconds * size)
  }

  state.remove_home(edit tx, "villa")
  for _ in 0..=2 * days.size {
    before = copy state
    state.sweep(edit tx, "villa")
    expect before.checkpoints.size() - state.checkpoints.size() <= 1
    expect before.failure_counts.size() - state.failure_counts.size() <= 1
    expect before.events.size() - state.events.size() <= 2000
    expect event_total(before) - event_total(state) <= fullest_day
  }

  expect state.leftovers.size() == 0
  sizes = [
    state.events.size(),
    state.event_counts.size(),
    state.failure_counts.size(),
    state.checkpoints.size(),
  ]
  expect sizes.all(size => size == days.size) and state.events.count_under("villa") == 0
}

test "removing a maker's support account doesn't end all of its invitations in one change" {
  var state = State {}, tx = saved_state.fake_tx("sam", Moment.epoch())
  for i in 0..20_000 {
    state.staff.put(("{i}", "sam"), Invitation { invited_at: Moment.epoch() })
  }

  _ = state.remove_member(edit tx)
  expect state.staff.size() == 18_000
}

test "a removed member's homes go first, and then all of their invitations, 2,000 at a time" {
  var state = State {}, tx = saved_state.fake_tx("sam", Moment.epoch())
  put_home(edit state, "villa", "sam")
  count = each(0, 1, 1999, 2000, 2001, 4000, 4500)
  for i in 0..count {
    for member_id in ["sam", "bo"] {
      state.staff.put(("{i}", member_id), Invitation { invited_at: Moment.epoch() })
    }
  }

  var has_more = true
  while has_more {
    before = state.staff.size()
    has_more = state.remove_member(edit tx)
    expect state.homes.size() == 0 and before - state.staff.size() <= 2000
    expect not has_more or state.staff.size() < before
  }

  expect state.staff.size() == count and state.staff.count_by(it => it.member, "bo") == count
}
