// Each lamp's status at one moment, who is to blame for the stranded ones, and which relays the
// reachable ones can't do without.
import ./mesh { hub, Link, Mesh, Node, node_count, per_node }
import ./node_sets { NodeSet }
import ./relays

pub type Status = reachable | stranded | off | unknown

// A set of relays for each lamp.
pub type RelaysByLamp = [NodeSet; node_count]

pub type Diagnosis {
  pub readonly mesh: ProofOnly<Mesh>,
  pub readonly status: [Status; node_count],

  // For each stranded lamp, the relays that would each reconnect it if they were switched on.
  pub readonly blame: RelaysByLamp,

  // For each reachable lamp, the relays whose loss would strand it.
  pub readonly dependence: RelaysByLamp,
}
  claim every lamp: Node { @status[lamp] == status_in(@mesh, lamp) }
  claim every relay: Node, lamp: Node {
    @blame[lamp].has(relay) == deserves_blame(@mesh, relay, lamp)
  }

  claim every relay: Node, lamp: Node {
    @dependence[lamp].has(relay) == depends_on(@mesh, relay, lamp)
  }

  claim every relay: Node, lamp: Node {
    if @blame[lamp].has(relay) { @status[relay] is :off and @status[lamp] is :stranded }
  }

spec fn is_stranded(mesh: Mesh, lamp: Node) -> Bool {
  mesh.power[lamp] is :on and not mesh.connects(hub, lamp)
}

pub spec fn status_in(mesh: Mesh, lamp: Node) -> Status {
  match mesh.power[lamp] {
    :on => if mesh.connects(hub, lamp) { :reachable } else { :stranded }
    :off => :off
    :absent => :unknown
  }
}

pub spec fn deserves_blame(mesh: Mesh, relay: Node, lamp: Node) -> Bool {
  relay != hub
    and mesh.power[relay] is :off
    and is_stranded(mesh, lamp)
    and mesh.switched(relay, :on).connects(hub, lamp)
}

pub spec fn depends_on(mesh: Mesh, relay: Node, lamp: Node) -> Bool {
  relay != hub
    and relay != lamp
    and status_in(mesh, lamp) is :reachable
    and is_stranded(mesh.switched(relay, :off), lamp)
}

pub spec fn has_single_relay(mesh: Mesh, lamp: Node) -> Bool {
  any relay: Node { depends_on(mesh, relay, lamp) }
}

// A silent hub's mesh is blank, so its silence is never held against a lamp.
pub proof fn silence_blames_nobody(mesh: Mesh, relay: Node, lamp: Node) {
  require mesh.is_blank()
  claim status_in(mesh, lamp) is :unknown
  claim not deserves_blame(mesh, relay, lamp) and not depends_on(mesh, relay, lamp)
}

pub fn diagnose(mesh: Mesh) -> Diagnosis {
  claim result.mesh == mesh

  (status, blame) = find_status_and_blame(mesh)
  Diagnosis { mesh: proof_only(mesh), status, blame, dependence: find_dependence(mesh, status) }
}

pub fn find_status_and_blame(mesh: Mesh) -> ([Status; node_count], RelaysByLamp) {
  claim every lamp: Node { result.0[lamp] == status_in(mesh, lamp) }
  claim every relay: Node, lamp: Node {
    result.1[lamp].has(relay) == deserves_blame(mesh, relay, lamp)
  }

  island = mesh.islands()
  status: [Status; node_count] = per_node(node => match mesh.power[node] {
    :absent => :unknown
    :off => :off
    :on => if island[node] == island[hub] { :reachable } else { :stranded }
  })

  blame = find_blame(mesh, island, status)
  prove every relay: Node, lamp: Node {
    blame[lamp].has(relay) == deserves_blame(mesh, relay, lamp)
  } by {
    if relay != hub and mesh.power[relay] is :off and is_stranded(mesh, lamp) {
      restoring_joins_islands(mesh, island, relay, lamp)
    }
  }

  (status, blame)
}

fn find_dependence(mesh: Mesh, status: [Status; node_count]) -> RelaysByLamp {
  proved require every lamp: Node { status[lamp] == status_in(mesh, lamp) }
  claim every relay: Node, lamp: Node { result[lamp].has(relay) == depends_on(mesh, relay, lamp) }

  prove every side: [Bool; node_count] {
    if mesh.switched(hub, :off).is_split(side) { mesh.is_split(side) }
  }

  needs = relays.find_needs(mesh)
  per_node(lamp => if status[lamp] is :reachable {
    needs[lamp].without(lamp)
  } else {
    NodeSet.empty()
  })
}

// Switching a lamp on joins all of the islands that it has a link to. So it's to blame for a
// stranded lamp if it has a link to that lamp's island, and one to the hub's.
fn find_blame(
  mesh: Mesh,
  island: [Node; node_count],
  status: [Status; node_count],
) -> RelaysByLamp {
  claim every relay: Node, lamp: Node {
    result[lamp].has(relay)
      == (relay != hub
        and status[relay] is :off
        and status[lamp] is :stranded
        and has_link_to(mesh, mesh.links, island, relay, island[hub])
        and has_link_to(mesh, mesh.links, island, relay, island[lamp]))
  }

  var blame = [NodeSet.empty(); node_count]
  if not status.has(:stranded) { return blame }

  touches = touched_islands(mesh, island)
  for relay in 1..node_count {
    invariant every r: Node, l: Node {
      blame[l].has(r)
        == (0 < r < relay
          and status[r] is :off
          and status[l] is :stranded
          and touches[r][island[hub]]
          and touches[r][island[l]])
    }

    if status[relay] is not :off or not touches[relay][island[hub]] { continue }
    spec earlier = blame
    for lamp in 0..node_count {
      invariant every r: Node, l: Node {
        blame[l].has(r)
          == (earlier[l].has(r)
            or (r == relay and l < lamp and status[l] is :stranded and touches[r][island[l]]))
      }

      if status[lamp] is :stranded and touches[relay][island[lamp]] { blame[lamp].add(Node(relay)) }
    }
  }

  blame
}

// Whether one of `links` joins `node` to a node that's on and is in the island `number`.
spec fn has_link_to(
  mesh: Mesh,
  links: [Link],
  island: [Node; node_count],
  node: Node,
  number: Node,
) -> Bool {
  any link in links {
    (link.low == node and mesh.is_on(link.high) and island[link.high] == number)
      or (link.high == node and mesh.is_on(link.low) and island[link.low] == number)
  }
}

// Says, for each node and then each island, whether the node has a link to that island.
fn touched_islands(mesh: Mesh, island: [Node; node_count]) -> [[Bool; node_count]; node_count] {
  claim every node: Node, number: Node {
    result[node][number] == has_link_to(mesh, mesh.links, island, node, number)
  }

  var touches = [[false; node_count]; node_count]
  for link in mesh.links {
    if mesh.is_on(link.high) { touches[link.low][island[link.high]] = true }
    if mesh.is_on(link.low) { touches[link.high][island[link.low]] = true }
  }

  touches
}

proof fn restoring_joins_islands(mesh: Mesh, island: [Node; node_count], relay: Node, lamp: Node) {
  require every a: Node, b: Node { (island[a] == island[b]) == mesh.connects(a, b) }
  require relay != hub, mesh.power[relay] is :off, is_stranded(mesh, lamp)
  claim mesh.switched(relay, :on).connects(hub, lamp)
    == (has_link_to(mesh, mesh.links, island, relay, island[hub])
      and has_link_to(mesh, mesh.links, island, relay, island[lamp]))

  spec after = mesh.switched(relay, :on)
  prove every side: [Bool; node_count] {
    if after.is_split(side) { mesh.is_split(side) }
  }

  // Nothing joins a lamp that's off to any other node.
  spec alone: [Bool; node_count] = per_node(node => node == relay)
  prove mesh.is_split(alone)

  // An island that the relay has no link to is still cut off from all the rest.
  prove every end: Node {
    if end != relay and not has_link_to(mesh, mesh.links, island, relay, island[end]) {
      after.is_split(per_node(node => island[node] == island[end]))
    }
  }
}
