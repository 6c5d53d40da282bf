// The route that totals a period, and ranks the home's weak links.
part report_rules

import json { Json }
import time { Timestamp }
import server/http { Request, SignedIn }
import server/verbs { Verbs }
import ./access
import ./events { Roster }
import ./history
import ./history_rules { follows_history, has_true_checkpoints, is_roster }
import ./mesh { Node }
import ./queries
import ./state { database, State }
import ./tally { ByStatus, Tally, tally_period }
import ./times { Period, timestamp }

pub fn add_routes(edit router: http.Router<Text>) { router.read("GET /homes/:home/report", show) }

data Wanted { from: Timestamp?, to: Timestamp? }
Wanted is http.Query { null_is_none = false }

data LampTotals {
  name: Text,
  seconds: ByStatus,
  single_relay_seconds: Int,
  failed_commands: ByStatus,
}

// How much of a total is due to one other lamp.
data Share { name: Text, seconds: Int }

// `lamp_seconds` adds up the time of each lamp that this one stranded.
data Culprit { name: Text, lamp_seconds: Int, failed_commands: Int, stranded: List<Share> }

data ExposedLamp {
  name: Text,
  stranded_seconds: Int,
  single_relay_seconds: Int,
  depended_on: List<Share>,
}

data Report is Json {
  from: Timestamp,
  to: Timestamp,
  period_seconds: Int,
  culprits: List<Culprit>,
  needs_neighbor: List<ExposedLamp>,
  lamps: List<LampTotals>,
}

fn show(caller: SignedIn<Text>, request: Request, home: Str, wanted: Wanted) -> Report {
  queries.refuse_unknown<Wanted>(request)
  now = Clock.now()
  period = queries.requested_period(wanted.from, wanted.to, now)
  database.read(
    request,
    state => report(state, access.viewer_for(state, caller, home), period, now.seconds()),
  )
}

fn report(state: State, viewer: access.Viewer, period: Period, now: Int) -> Report {
  claim if succeeds {
    result.period_seconds == period.to - period.from
      and every lamp in result.lamps { lamp.seconds.total() == result.period_seconds }
  }

  // It lists the totals of the networks that the home's stored events give for each second.
  claim if succeeds and has_true_checkpoints(state.past(), viewer) {
    any roster: Roster, tally: Tally {
      is_roster(roster, state, viewer)
        and tally.trace.from == period.from
        and tally.trace.end() == period.to
        and follows_history(tally.trace, state.past().events, viewer, now)
        and result.lists(roster, tally)
    }
  }

  roster = history.roster(state, viewer)
  tally = tally_period(state, viewer, period, now)
  Report {
    from: timestamp(period.from),
    to: timestamp(period.to),
    period_seconds: period.to - period.from,
    culprits: culprits(roster, tally),
    needs_neighbor: exposed_lamps(roster, tally),
    lamps: lamp_totals(roster, tally),
  }
}

fn lamp_totals(roster: Roster, tally: Tally) -> List<LampTotals> {
  claim lists_totals(result, roster, tally)

  roster.lamps().map(lamp => LampTotals {
    name: roster.name(lamp),
    seconds: tally.seconds[lamp],
    single_relay_seconds: tally.single_relay_seconds[lamp],
    failed_commands: tally.failed_commands[lamp],
  })
}

// Each of these lists has the worst first. Sorts are stable, so ties stay in order of name.
fn culprits(roster: Roster, tally: Tally) -> List<Culprit> {
  claim lists_culprits(result, roster, tally)

  all = roster.lamps().map(relay => culprit(roster, tally, relay))
  all.filter(it => it.lamp_seconds > 0).sorted_by(it => -it.lamp_seconds)
}

fn culprit(roster: Roster, tally: Tally, relay: Node) -> Culprit {
  claim if roster.is_lamp(relay) { is_culprit(result, roster, tally, relay) }
  claim every lamp: Node {
    if roster.is_lamp(lamp) { result.lamp_seconds >= tally.blame_seconds[relay][lamp] }
  }

  stranded = shares(roster, lamp => tally.blame_seconds[relay][lamp])
  Culprit {
    name: roster.name(relay),
    lamp_seconds: stranded.sum(share => share.seconds),
    failed_commands: tally.blame_commands[relay],
    stranded,
  }
}

fn exposed_lamps(roster: Roster, tally: Tally) -> List<ExposedLamp> {
  claim lists_exposed(result, roster, tally)

  all = roster.lamps().map(lamp => exposed_lamp(roster, tally, lamp))
  all.filter(it => it.exposure() > 0).sorted_by(it => -it.exposure())
}

fn exposed_lamp(roster: Roster, tally: Tally, lamp: Node) -> ExposedLamp {
  claim if roster.is_lamp(lamp) { is_exposed(result, roster, tally, lamp) }

  ExposedLamp {
    name: roster.name(lamp),
    stranded_seconds: tally.seconds[lamp].stranded,
    single_relay_seconds: tally.single_relay_seconds[lamp],
    depended_on: shares(roster, relay => tally.dependence_seconds[relay][lamp]),
  }
}

fn ExposedLamp.exposure(self) -> Int { @stranded_seconds + @single_relay_seconds }

fn shares(roster: Roster, seconds_of: fn(Node) -> Int) -> List<Share> {
  claim lists_shares(result, roster, seconds_of)

  all = roster.lamps().map(lamp => Share { name: roster.name(lamp), seconds: seconds_of(lamp) })
  all.filter(it => it.seconds > 0).sorted_by(it => -it.seconds)
}
