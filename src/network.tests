import ./diagnosis { diagnose, pairs }

fn up(a: Node, b: Node) -> Change { :link_up(Link.between(a, b)) }

fn down(a: Node, b: Node) -> Change { :link_down(Link.between(a, b)) }

// Starts with lamp 2 behind lamp 1, and applies each list of changes in a second of its own.
fn after(seconds: [List<Change>]) -> Mesh {
  var network = Network()
  network.apply(0, [up(hub, 1), up(1, 2)])
  for i, changes in seconds { network.apply(i + 1, changes) }
  network.mesh()
}

fn blames_relay(mesh: Mesh) -> Bool { pairs(diagnose(mesh).blame) == [(1, 2)] }

test "links that go down as a lamp goes off, or later, are its last known links" {
  expect blames_relay(after([[:lamp_off(1)]]))
  expect blames_relay(after([[down(hub, 1), down(1, 2), :lamp_off(1)]]))
  expect blames_relay(after([[:lamp_off(1)], [down(hub, 1), down(1, 2)]]))
}

test "a lamp isn't blamed for a link that it had lost over 60 seconds before it went off" {
  delay = each(1, 60, 61, 200)
  var seconds = List.filled(delay + 1, List<Change>())
  seconds[0] = [down(1, 2)]
  seconds[delay] = [:lamp_off(1)]
  expect blames_relay(after(seconds)) == (delay <= 60)
}

test "links that were lost long ago take no room in a checkpoint" {
  var network = Network()
  network.apply(0, [up(hub, 1), up(1, 2), :restart])
  expect network.link_count() == 2
  network.apply(3600, [:heartbeat])
  expect network.link_count() == 0
}

test "a lamp that comes back has just the links that weren't reported down" {
  expect after([[:lamp_off(1), down(1, 2)], [:lamp_on(1)]]).links == [Link.between(hub, 1)]
}

test "a link that went down with one lamp is remembered while the other is off" {
  expect blames_relay(after([[:lamp_off(2), down(1, 2)], [:lamp_off(1)], [:lamp_on(2)]]))
}

test "a lamp that's heard is on" { expect after([[:lamp_off(1)], [up(1, 2)]]).power[1] is :on }

test "a removed lamp loses its links, and isn't blamed" {
  mesh = after([[:lamp_off(1), down(1, 2)], [:lamp_removed(1)]])
  expect mesh.power[1] is :absent and mesh.links.is_empty()
}

test "a restart takes down each link that isn't reported again" {
  expect after([[:restart, up(hub, 1)]]).links == [Link.between(hub, 1)]
  expect blames_relay(after([[:lamp_off(1)], [:restart]]))
}
