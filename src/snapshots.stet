// The route that shows a home's network at one moment.
import json { Json }
import time { Timestamp }
import server/http { Request, SignedIn }
import server/verbs { Verbs }
import ./access
import ./advice { find_switch_on, is_best_advice }
import ./diagnosis { depends_on, deserves_blame, diagnose, Diagnosis, Status, status_in }
import ./events { names_just, Roster }
import ./history
import ./history_rules { has_true_checkpoints, is_mesh_at, is_roster }
import ./mesh { Link, Mesh, Node }
import ./network { Second }
import ./node_sets { NodeSet }
import ./queries
import ./replay
import ./state { database, State }
import ./times { timestamp }

pub fn add_routes(edit router: http.Router<Text>) { router.read("GET /homes/:home/network", show) }

data Wanted { at: Timestamp? }
Wanted is http.Query { null_is_none = false }

data LampReply {
  name: Text,
  status: Status,
  stranded_by: List<Text>,
  switch_on: List<Text>,
  depends_on: List<Text>,
}

// A link that isn't working is one of the last known links of a lamp that's off.
data LinkReply { a: Text, b: Text, is_working: Bool }

data Snapshot is Json {
  at: Timestamp,
  is_hub_silent: Bool,
  lamps: List<LampReply>,
  links: List<LinkReply>,
}

fn show(caller: SignedIn<Text>, request: Request, home: Str, wanted: Wanted) -> Snapshot {
  queries.refuse_unknown<Wanted>(request)
  now = Clock.now().seconds()
  second: Second = wanted.at.map(at => at.moment().seconds()) else now
  database.read(
    request,
    state => snapshot(state, access.viewer_for(state, caller, home), second, now),
  )
}

fn snapshot(state: State, viewer: access.Viewer, second: Second, now: Second) -> Snapshot {
  // It describes the network that the home's stored events give for that second.
  claim if succeeds and has_true_checkpoints(state.past(), viewer) {
    any roster: Roster, mesh: Mesh {
      is_roster(roster, state, viewer)
        and is_mesh_at(mesh, state.past().events, viewer, second, now)
        and lists_lamps(result.lamps, roster, mesh)
    }
  }

  roster = history.roster(state, viewer)
  network = replay.network_before(state, viewer, second + 1)
  mesh = network.mesh_at(second, now)
  Snapshot {
    at: timestamp(second),
    is_hub_silent: network.is_silent(second, now),
    lamps: lamp_replies(roster, mesh),
    links: link_replies(roster, mesh),
  }
}

// The hub comes first, and then the lamps by name. Their numbers won't do, since those depend on
// which events came first.
fn link_replies(roster: Roster, mesh: Mesh) -> List<LinkReply> {
  ranks = roster.ranks()
  ordered = mesh.links.map(link => {
    (low, high) = (link.low, link.high)
    if ranks[low] < ranks[high] { (low, high) } else { (high, low) }
  })

  ordered.sorted_by(((a, b)) => (ranks[a], ranks[b])).map(((a, b)) => LinkReply {
    a: roster.name(a),
    b: roster.name(b),
    is_working: mesh.carries(Link.between(a, b)),
  })
}

fn lamp_replies(roster: Roster, mesh: Mesh) -> List<LampReply> {
  claim lists_lamps(result, roster, mesh)

  (found, switch_on) = (diagnose(mesh), find_switch_on(mesh, roster.ranks()))
  by_name = roster.lamps()
  by_name.map(lamp => lamp_reply(roster, by_name, found, switch_on[lamp], lamp))
}

fn lamp_reply(
  roster: Roster,
  by_name: [Node],
  found: Diagnosis,
  switch_on: NodeSet,
  lamp: Node,
) -> LampReply {
  proved require every node: Node { by_name.has(node) == roster.is_lamp(node) }
  proved require is_best_advice(switch_on, found.mesh, lamp)
  claim if roster.is_lamp(lamp) { describes(result, roster, found.mesh, lamp) }

  LampReply {
    name: roster.name(lamp),
    status: found.status[lamp],
    stranded_by: roster.sorted_names(found.blame[lamp], by_name),
    switch_on: roster.sorted_names(switch_on, by_name),
    depends_on: roster.sorted_names(found.dependence[lamp], by_name),
  }
}

spec fn lists_lamps(list: [LampReply], roster: Roster, mesh: Mesh) -> Bool {
  (every entry in list {
    any lamp: Node { describes(entry, roster, mesh, lamp) }
  })
    and every lamp: Node {
      if roster.is_lamp(lamp) {
        any entry in list { describes(entry, roster, mesh, lamp) }
      }
    }
}

spec fn describes(entry: LampReply, roster: Roster, mesh: Mesh, lamp: Node) -> Bool {
  roster.has_lamp(lamp, entry.name)
    and entry.status == status_in(mesh, lamp)
    and names_just(entry.stranded_by, roster, relay => deserves_blame(mesh, relay, lamp))
    and names_just(entry.depends_on, roster, relay => depends_on(mesh, relay, lamp))
    and is_advice(entry.switch_on, roster, mesh, lamp)
}

spec fn is_advice(names: [Text], roster: Roster, mesh: Mesh, lamp: Node) -> Bool {
  any lamps: NodeSet {
    is_best_advice(lamps, mesh, lamp) and names_just(names, roster, relay => lamps.has(relay))
  }
}
