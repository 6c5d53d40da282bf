// The route that lists a period's outages.
import error
import json { Json }
import time { Timestamp }
import server/http { Request, SignedIn }
import server/verbs { Verbs }
import ./access
import ./causes { find_culprit }
import ./diagnosis { Status }
import ./events { Roster }
import ./history
import ./mesh { Node, Ranks }
import ./network { Second }
import ./node_sets { NodeSet }
import ./outage_search { find_outages }
import ./pages { Cursor, PageSize, Selection }
import ./queries
import ./runs { Outage }
import ./state { database, State }
import ./times { Period, timestamp }

pub fn add_routes(edit router: http.Router<Text>) { router.read("GET /homes/:home/outages", show) }

type MinSeconds = Int where it >= 1

data Wanted {
  from: Timestamp?,
  to: Timestamp?,
  lamp: Text?,
  culprit: Text?,
  min_seconds: MinSeconds = 1,
  limit: PageSize = 100,
  cursor: Text?,
}

// An empty value is refused, and not taken as left out.
Wanted is http.Query { null_is_none = false }

data CauseReply { stranded_by: List<Text>, switch_on: List<Text>, seconds: Int }

data OutageReply {
  lamps: List<Text>,
  from: Timestamp,
  to: Timestamp,
  seconds: Int,
  before: Status,
  after: Status,
  causes: List<CauseReply>,
  culprit: Text?,
  failed_commands: Int,
}

OutageReply is Json { writes_null = true }

data OutageList { from: Timestamp, to: Timestamp, outages: List<OutageReply>, next: Text? }
OutageList is Json { writes_null = true }

fn show(caller: SignedIn<Text>, request: Request, home: Str, wanted: Wanted) -> OutageList {
  queries.refuse_unknown<Wanted>(request)
  now = Clock.now()
  period = queries.requested_period(wanted.from, wanted.to, now)
  database.read(
    request,
    state => list(state, access.viewer_for(state, caller, home), wanted, period, now.seconds()),
  )
}

fn list(
  state: State,
  viewer: access.Viewer,
  wanted: Wanted,
  period: Period,
  now: Second,
) -> OutageList {
  roster = history.roster(state, viewer)
  selection = Selection {
    lamps: wanted.lamps(roster),
    culprit: wanted.checked_culprit(roster),
    min_seconds: wanted.min_seconds,
    cursor: wanted.checked_cursor(roster),
    limit: wanted.limit,
  }

  (by_name, ranks) = (roster.lamps(), roster.ranks())
  page = find_outages(state, viewer, period, now, ranks, selection)
  OutageList {
    from: timestamp(period.from),
    to: timestamp(period.to),
    outages: page.outages.map(outage => outage_reply(roster, by_name, ranks, outage)),
    next: page.next.map(cursor_text),
  }
}

fn Wanted.lamps(self, roster: Roster) -> NodeSet {
  name = @lamp else return NodeSet.full()
  NodeSet.empty().including(known_lamp(roster, name, "lamp"))
}

fn Wanted.checked_culprit(self, roster: Roster) -> Node? {
  name = try @culprit
  known_lamp(roster, name, "culprit")
}

fn known_lamp(roster: Roster, name: Str, field: LogLine) -> Node {
  roster.lamps().first_where(lamp => name == roster.name(lamp)) else {
    refusal = error.bad_request("This home has no such lamp.", code: "unknown_lamp")
    fail error.with_logged_field(refusal, field)
  }
}

fn Wanted.checked_cursor(self, roster: Roster) -> Cursor? {
  text = try @cursor
  error.check_field("cursor", parse_cursor(text, roster), "must be a reply's `next`")
}

// It has the lamp's number, which never changes and needs no escaping.
fn cursor_text(cursor: Cursor) -> Text { "{cursor.from}-{cursor.lamp}" }

fn parse_cursor(text: Str, roster: Roster) -> Cursor? {
  (from, lamp) = text.cut('-')
  cursor = Cursor { from: try from.to_int(), lamp: try Node.of(try (try lamp).to_int()) }
  if roster.lamps().has(cursor.lamp) and cursor_text(cursor) == text { cursor } else { none }
}

fn outage_reply(roster: Roster, by_name: [Node], ranks: Ranks, outage: Outage) -> OutageReply {
  proved require every node: Node { by_name.has(node) == roster.is_lamp(node) }

  course = outage.course
  OutageReply {
    lamps: roster.sorted_names(outage.lamps, by_name),
    from: timestamp(course.from),
    to: timestamp(course.to),
    seconds: course.to - course.from,
    before: course.before,
    after: course.after,
    causes: course.causes.map(((cause, seconds)) => CauseReply {
      stranded_by: roster.sorted_names(cause.stranded_by, by_name),
      switch_on: roster.sorted_names(cause.switch_on, by_name),
      seconds,
    }),
    culprit: find_culprit(course.causes, ranks).map(lamp => Text(roster.name(lamp))),
    failed_commands: outage.failed_commands,
  }
}
