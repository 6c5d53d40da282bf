// The route that shows a home's network at one moment.
import json { Json }
import time { Timestamp }
import server/http { Request, SignedIn }
import server/verbs { Verbs }
import ./access
import ./diagnosis { diagnose, Reliance, Status }
import ./events { Roster }
import ./history
import ./mesh { Node }
import ./network { Second }
import ./state { database }

pub fn add_routes(edit router: http.Router<Text>) { router.read("GET /homes/:home/network", show) }

data Wanted is http.Query { at: Timestamp? }

data LampReply { name: Text, status: Status, stranded_by: List<Text>, depends_on: List<Text> }

// A link that isn't working is one of the last known links of a lamp that's off.
data LinkReply { a: Text, b: Text, is_working: Bool }

data Snapshot is Json {
  at: Timestamp,
  is_hub_silent: Bool,
  lamps: List<LampReply>,
  links: List<LinkReply>,
}

fn show(caller: SignedIn<Text>, request: Request, home: Str, wanted: Wanted) -> Snapshot {
  now = Clock.now().seconds()
  second: Second = wanted.at.map(at => at.moment().seconds()) else now
  database.read(request, state => {
    viewer = access.viewer_for(state, caller, home)
    roster = history.roster(state, viewer)
    network = history.network_before(state, viewer, second + 1)
    mesh = network.mesh_at(second, now)
    found = diagnose(mesh)
    all_lamps = roster.lamps()
    lamps = all_lamps.map(lamp => LampReply {
      name: roster.name(lamp),
      status: found.status[lamp],
      stranded_by: names_where(roster, all_lamps, relay => found.blame.has(Reliance {
        lamp,
        relay,
      })),
      depends_on: names_where(roster, all_lamps, relay => found.dependence[lamp].has(relay)),
    })

    links = mesh.links.sorted_by(link => (link.low, link.high)).map(link => LinkReply {
      a: roster.name(link.low),
      b: roster.name(link.high),
      is_working: mesh.carries(link),
    })

    at = Timestamp.of(Moment.from_seconds(second))
    Snapshot { at, is_hub_silent: network.is_silent(second, now), lamps, links }
  })
}

fn names_where(roster: Roster, lamps: [Node], is_wanted: fn(Node) -> Bool) -> List<Text> {
  lamps.filter(is_wanted).map(lamp => Text(roster.name(lamp)))
}
