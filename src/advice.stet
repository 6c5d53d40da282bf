// Finds the fewest lamps to switch on to reconnect each stranded one.
part advice_rules

import ./diagnosis { status_in }
import ./mesh { hub, Mesh, Node, node_count, per_node, Ranks }
import ./node_sets { NodeSet }
import ./relays

// The lamps that are off along a chain of last known links from the hub, and their ranks.
data Route { count: Int, lamps: NodeSet = NodeSet.empty(), ranks: NodeSet = NodeSet.empty() }

fn Route.through(self, lamp: Node, rank: Node) -> Route {
  claim result.lamps.count() <= @lamps.count() + 1

  proof node_sets.including_adds_at_most_one(@lamps, lamp)
  Route { count: @count + 1, lamps: @lamps.including(lamp), ranks: @ranks.including(rank) }
}

// Two routes keep their order when both go on through the same lamp, so the best route to a node
// always extends the best route to one of its neighbors.
fn Route.is_better(self, other: Route) -> Bool {
  if @count != other.count { @count < other.count } else { @ranks.sorts_before(other.ranks) }
}

// Of equally few lamps, this gives those whose names sort first. It gives none for a lamp that
// isn't stranded, or that no lamps would reconnect.
pub fn find_switch_on(mesh: Mesh, ranks: Ranks) -> [NodeSet; node_count] {
  claim every lamp: Node { is_best_advice(result[lamp], mesh, lamp) }

  routes = find_routes(mesh, ranks)
  prove every lamp: Node, others: NodeSet {
    if would_reconnect(others, mesh, lamp) {
      routes[lamp] is some(route) and route.count <= others.count()
    }
  } by {
    if would_reconnect(others, mesh, lamp) { no_fewer_would_do(mesh, routes, lamp, others) }
  }

  prove every lamp: Node {
    if mesh.connects(hub, lamp) { would_reconnect(NodeSet.empty(), mesh, lamp) }
  }

  prove NodeSet.empty().count() == 0
  per_node(node => if mesh.is_on(node) and routes[node] is some(route) {
    route.lamps
  } else {
    NodeSet.empty()
  })
}

// This is Dijkstra's search. Nodes are visited with the best routes first, so of the shortest
// routes to a node, the first to be found is the best.
fn find_routes(mesh: Mesh, ranks: Ranks) -> [Route?; node_count] {
  claim are_sound(result, mesh)
  claim every a: Node, b: Node {
    if mesh.all_on().joins(a, b) { is_settled(result, mesh, a, b) }
  }

  neighbors = relays.find_neighbors(mesh.all_on())
  var routes: [Route?; node_count] = [none; node_count]
  routes[hub] = Route { count: 0 }

  // A lamp that's on adds nothing to a route, so it needn't wait with those that are off.
  var lit = NodeSet.empty().including(hub), dark = Heap<(Node, Route)>()
  while (lit.pop() else dark.pop(is_sooner).map(it => it.0)) is some(from) {
    invariant are_sound(routes, mesh)
    invariant every a: Node, b: Node {
      if neighbors[a].has(b) and not is_waiting(a, lit, dark) { is_settled(routes, mesh, a, b) }
    }

    route = routes[from] else panic("a node is only visited once it has a route")
    var left = copy neighbors[from]
    while left.pop() is some(to) {
      invariant are_sound(routes, mesh) and routes[from] == route
      invariant every b: Node {
        if left.has(b) { neighbors[from].has(b) }
      }

      invariant every a: Node, b: Node {
        if neighbors[a].has(b)
            and not is_waiting(a, lit, dark)
            and not (a == from and left.has(b)) {
          is_settled(routes, mesh, a, b)
        }
      }

      count = route.count + if mesh.is_on(to) { 0 } else { 1 }
      if routes[to] is some(known) and known.count <= count { continue }
      if mesh.is_on(to) {
        proof routes_extend(mesh, from, route, to, route)
        routes[to] = route
        lit.add(to)
      } else {
        longer = route.through(to, ranks[to])
        proof routes_extend(mesh, from, route, to, longer)
        routes[to] = longer
        dark.push((to, longer), is_sooner)
      }
    }
  }

  routes
}

fn is_sooner(a: (Node, Route), b: (Node, Route)) -> Bool { a.1.is_better(b.1) }
