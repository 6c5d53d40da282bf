// Finds the relays that each lamp can't reach the hub without.
import ./mesh { hub, Mesh, Node, node_count, per_node }
import ./node_sets { NodeSet }

// Gives each node the nodes that all of its routes from the hub pass through, which include itself
// but not the hub. A node with no route has them all.
pub fn find_needs(mesh: Mesh) -> [NodeSet; node_count] {
  claim every node: Node, relay: Node {
    result[node].has(relay) == not mesh.switched(relay, :off).connects(hub, node)
  }

  neighbors = find_neighbors(mesh)
  var needs = [NodeSet.full(); node_count], changed = NodeSet.empty()
  needs[hub] = NodeSet.empty()
  changed.add(hub)

  // Routes spread out from the hub in waves, so that few nodes change more than once or twice.
  var wave = NodeSet.empty()
  loop {
    invariant has_routes(mesh, needs)
    invariant every a: Node, b: Node {
      if neighbors[a].has(b) and not changed.has(a) and not wave.has(a) { is_settled(needs, a, b) }
    }

    if wave.pop() is some(from) {
      spread(mesh, from, neighbors[from], edit needs, edit changed)
    } else if changed.is_empty() {
      break
    } else {
      swap(edit wave, edit changed)
    }
  }

  prove every link in mesh.links {
    if mesh.carries(link) {
      is_settled(needs, link.low, link.high) and is_settled(needs, link.high, link.low)
    }
  }

  prove every node: Node, relay: Node {
    if needs[node].has(relay) { not mesh.switched(relay, :off).connects(hub, node) }
  } by {
    // The nodes that need a relay are one side of a split, once it's off.
    prove mesh.switched(relay, :off).is_split(per_node(other => needs[other].has(relay)))
  }

  needs
}

// Whether each node really has a route around each relay that it's said not to need.
spec fn has_routes(mesh: Mesh, needs: [NodeSet; node_count]) -> Bool {
  every node: Node, relay: Node {
    if needs[node].has(relay) {
      node != hub
    } else {
      (node == hub or node != relay) and mesh.switched(relay, :off).connects(hub, node)
    }
  }
}

// Whether `to` has gained all that it can from the routes through its neighbor `from`.
spec fn is_settled(needs: [NodeSet; node_count], from: Node, to: Node) -> Bool {
  every relay: Node {
    if needs[to].has(relay) { relay == to or needs[from].has(relay) }
  }
}

// Extends the routes to `from` on to each of its neighbors.
fn spread(
  mesh: Mesh,
  from: Node,
  neighbors: NodeSet,
  edit needs: [NodeSet; node_count],
  edit changed: NodeSet,
) {
  proved require has_routes(mesh, needs)
  proved require every to: Node {
    if neighbors.has(to) { mesh.joins(from, to) }
  }

  claim has_routes(mesh, needs)
  claim every to: Node {
    if neighbors.has(to) { is_settled(needs, from, to) }
  }

  claim every node: Node, relay: Node {
    if needs[node].has(relay) { (old needs)[node].has(relay) }
  }

  claim every node: Node {
    changed.has(node) or (needs[node] == (old needs)[node] and not (old changed).has(node))
  }

  var left = copy neighbors
  while left.pop() is some(to) {
    invariant has_routes(mesh, needs) and needs[from] == (old needs)[from]
    invariant every node: Node {
      if left.has(node) {
        neighbors.has(node)
      } else if neighbors.has(node) {
        is_settled(needs, from, node)
      }
    }

    fewer = needs[to].intersection(needs[from].including(to))
    if fewer != needs[to] {
      needs[to] = fewer
      changed.add(to)
    }
  }
}

pub fn find_neighbors(mesh: Mesh) -> [NodeSet; node_count] {
  claim every a: Node, b: Node { result[a].has(b) == mesh.joins(a, b) }

  var neighbors = [NodeSet.empty(); node_count]
  for done, link in mesh.links {
    invariant every a: Node, b: Node {
      if neighbors[a].has(b) { mesh.joins(a, b) }
    }

    invariant every seen in mesh.links[..done] {
      if mesh.carries(seen) {
        neighbors[seen.low].has(seen.high) and neighbors[seen.high].has(seen.low)
      }
    }

    if mesh.carries(link) {
      neighbors[link.low].add(link.high)
      neighbors[link.high].add(link.low)
    }
  }

  neighbors
}
