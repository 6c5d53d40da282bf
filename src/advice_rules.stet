// What makes advice right, and why the search gives it. Only claims use this.
part of advice

pub spec fn would_reconnect(lamps: NodeSet, mesh: Mesh, lamp: Node) -> Bool {
  mesh.switched_on(lamps).connects(hub, lamp)
}

// Whether `lamps` are off, and are as few as would reconnect `lamp`. There are none only if no
// lamps would, or if it isn't stranded.
pub spec fn is_best_advice(lamps: NodeSet, mesh: Mesh, lamp: Node) -> Bool {
  is_none = every node: Node { not lamps.has(node) }
  if status_in(mesh, lamp) is not :stranded { return is_none }
  are_off(lamps, mesh)
    and (is_none or would_reconnect(lamps, mesh, lamp))
    and every others: NodeSet {
      if would_reconnect(others, mesh, lamp) {
        would_reconnect(lamps, mesh, lamp) and lamps.count() <= others.count()
      }
    }
}

spec fn are_off(lamps: NodeSet, mesh: Mesh) -> Bool {
  every node: Node {
    if lamps.has(node) { node != hub and mesh.power[node] is :off }
  }
}

spec fn Route.reaches(self, mesh: Mesh, node: Node) -> Bool {
  are_off(@lamps, mesh)
    and @lamps.count() <= @count
    and (mesh.is_on(node) or @lamps.has(node))
    and would_reconnect(@lamps, mesh, node)
}

spec fn are_sound(routes: [Route?; node_count], mesh: Mesh) -> Bool {
  routes[hub] is some(start) and start.count == 0 and every node: Node {
    if routes[node] is some(route) { route.reaches(mesh, node) }
  }
}

// Whether `to` has gained all that it can from the route to its neighbor `from`.
spec fn is_settled(routes: [Route?; node_count], mesh: Mesh, from: Node, to: Node) -> Bool {
  near = routes[from] else return true
  routes[to] is some(far) and far.count <= near.count + if mesh.is_on(to) { 0 } else { 1 }
}

spec fn is_waiting(node: Node, lit: NodeSet, dark: Heap<(Node, Route)>) -> Bool {
  lit.has(node) or any entry in dark.items() { entry.0 == node }
}

proof fn routes_extend(mesh: Mesh, from: Node, near: Route, to: Node, far: Route) {
  require near.reaches(mesh, from), mesh.all_on().joins(from, to)
  require every node: Node {
    far.lamps.has(node) == (near.lamps.has(node) or (node == to and not mesh.is_on(to)))
  }

  claim are_off(far.lamps, mesh) and would_reconnect(far.lamps, mesh, to)

  prove every side: [Bool; node_count] {
    if mesh.switched_on(far.lamps).is_split(side) { mesh.switched_on(near.lamps).is_split(side) }
  }
}

// The count only grows at a lamp that's off, and by one. So to reach a node whose count is 3, it
// takes a lamp whose count is 1, one whose count is 2 and one whose count is 3.
proof fn no_fewer_would_do(mesh: Mesh, routes: [Route?; node_count], lamp: Node, others: NodeSet) {
  require are_sound(routes, mesh), would_reconnect(others, mesh, lamp)
  require every a: Node, b: Node {
    if mesh.all_on().joins(a, b) { is_settled(routes, mesh, a, b) }
  }

  claim routes[lamp] is some(route) and route.count <= others.count()

  spec after = mesh.switched_on(others)
  prove after.is_split(per_node(node => routes[node] is none))
  route = routes[lamp] else return
  spec counts = others.members().map(it => count_at(routes, it))
  prove every count in 1..=route.count { counts.has(count) } by {
    prove if every node: Node { not (others.has(node) and count_at(routes, node) == count) } {
      after.is_split(per_node(node => routes[node] is some(it) and it.count < count))
    }
  }

  pigeonhole(range_list(1, route.count + 1), it => it, counts)
}

spec fn count_at(routes: [Route?; node_count], node: Int) -> Int {
  if 0 <= node < node_count and routes[node] is some(route) { route.count } else { 0 }
}
