// The routes that give a hub its key, and take its events.
import error
import format
import json { Json }
import time
import server/account
import server/api_keys
import server/http { Request, Response, SignedIn }
import server/members
import server/private_rows { Private }
import server/verbs { Verbs }
import ./access
import ./days { DayFull }
import ./events { Event, NodeName, Roster, Sequence, TooManyLamps }
import ./history { Conflict, TimedEvent }
import ./mesh { Link }
import ./network { Change, Lamp, Second }
import ./state { database }

const max_batch_size = 1000
const max_lateness = 720h
const max_clock_lead = 1m

pub fn add_routes(edit router: http.Router<Text>) {
  router.with(members.slow, group => group.write("POST /homes/:home/hub-key", replace_key))

  // That's room for a full batch with the longest names, however they're escaped.
  options = http.Options { caller_kinds: ["team_key"], max_body: 2_000_000 }
  router.with(options, group => group.write("POST /hub/events", post_events))
}

// A key outlasts the session that made it, so an older session has to send the password.
fn replace_key(caller: SignedIn<Text>, request: Request, home: Str) -> Response {
  access.check_owner(database.state(), caller.id, home)
  password = account.password_if_sent(request)
  api_keys.create(
    request,
    caller,
    password,
    "hub",
    database,
    password_grace: access.password_grace,
    rights: :team(home),
    prefix: "hub_",
    respond: (state, tx, key) => {
      access.check_owner(state, tx.user_id, home)
      for earlier in api_keys.list(tx.members, :team(home)) {
        if earlier.id != key.id { api_keys.revoke(edit tx, :team(home), earlier.id) }
      }

      http.json(201, json.object().put("home", home).finish())
    },
  )
}

data TwoNodes { a: NodeName, b: NodeName }
data OneLamp { lamp: NodeName }

type PostedChange =
  | heartbeat
  | restart
  | link_up(TwoNodes)
  | link_down(TwoNodes)
  | lamp_on(OneLamp)
  | lamp_off(OneLamp)
  | lamp_removed(OneLamp)
  | command_failed(OneLamp)

PostedChange is Json { tag = :member("type") }

data PostedEvent is Json { at: time.Timestamp, seq: Sequence, change: format.Flat<PostedChange> }
type PostedEvents = List<PostedEvent> where 1 <= it.size <= max_batch_size
data Batch is Json { events: PostedEvents }
data Receipt is Json { added: Int, repeated: Int }

// A batch is saved whole or not at all.
fn post_events(caller: SignedIn<Text>, request: Request, batch: Batch) -> Response {
  database.write(request, caller, (state, tx) => {
    hub = access.hub_for(tx, caller)
    home = hub.viewer.home()
    known = history.roster(state, hub.viewer)
    var roster = copy known
    var timed = List<TimedEvent>()
    for index, posted in batch.events {
      timed.push(posted.to_timed(tx.now, edit roster) catch e { fail about_event(index, e) })
    }

    added = history.add(edit state, hub, timed) catch e {
      fail match e {
        Conflict(conflict) => about_event(
          position(timed, conflict.refused),
          error.conflict("Another event has the same second and seq.", code: "conflicting_event"),
        )
        DayFull(full) => about_event(
          position(timed, full.refused),
          error.conflict(
            "A day can have at most 10,000 failed commands and 10,000 other events.",
            code: "day_full",
          ),
        )
      }
    }

    if roster != known { state.rosters.put(home, Private(home, roster)) }
    http.json_of(200, Receipt { added, repeated: batch.events.size - added })
  })
}

fn position(batch: [TimedEvent], refused: TimedEvent) -> Int {
  batch.find(refused) else panic("only the batch's own events are refused")
}

// Names the event that got its batch refused, so that the hub can send the others without it.
fn about_event(index: Int, take refusal: error.Error) -> error.Error {
  error.with_logged_field(refusal, "events[{index}]")
}

fn PostedEvent.to_timed(self, now: Moment, edit roster: Roster) -> TimedEvent {
  second = checked_second(@at.moment(), now)
  change = to_change(@change.value, edit roster) catch TooManyLamps {} {
    fail error.conflict("A home can have at most 255 lamps.", code: "too_many_lamps")
  }

  TimedEvent { second, event: Event { seq: @seq, change } }
}

// A time that's far off comes from a clock that's wrong, and would spoil the history.
fn checked_second(at: Moment, now: Moment) -> Second {
  if at > now + max_clock_lead {
    fail error.bad_request("An event is over a minute in the future.", code: "too_new")
  }

  if at < now - max_lateness {
    fail error.bad_request("An event is over 30 days old.", code: "too_old")
  }

  at.seconds()
}

fn to_change(posted: PostedChange, edit roster: Roster) -> Change {
  match posted {
    :heartbeat => :heartbeat
    :restart => :restart
    :link_up(ends) => :link_up(ends.to_link(edit roster))
    :link_down(ends) => :link_down(ends.to_link(edit roster))
    :lamp_on(named) => :lamp_on(named.to_lamp(edit roster))
    :lamp_off(named) => :lamp_off(named.to_lamp(edit roster))
    :lamp_removed(named) => :lamp_removed(named.to_lamp(edit roster))
    :command_failed(named) => :command_failed(named.to_lamp(edit roster))
  }
}

fn TwoNodes.to_link(self, edit roster: Roster) -> Link {
  (a, b) = (roster.find_or_add(@a), roster.find_or_add(@b))
  if a == b {
    fail error.bad_request("A link needs two different ends.", code: "self_link")
  }

  Link.between(a, b)
}

fn OneLamp.to_lamp(self, edit roster: Roster) -> Lamp {
  Lamp.of(roster.find_or_add(@lamp))
    else fail error.bad_request("The hub isn't a lamp.", code: "not_a_lamp")
}
