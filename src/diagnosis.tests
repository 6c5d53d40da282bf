import ./model { World }

// Lamps 1 to `count` are on, apart from those in `off`.
fn mesh_of(count: Node, links: [(Node, Node)], off: [Node] = []) -> Mesh {
  var mesh = Mesh { power: [:absent; node_count], links: links.map(((a, b)) => Link.between(a, b)) }
  for lamp in 1..=count {
    mesh.power[lamp] = if off.has(lamp) { :off } else { :on }
  }

  mesh
}

// Each pair is a relay and a lamp.
pub fn pairs(relays: RelaysByLamp) -> List<(Node, Node)> {
  lamps = List.filled_by(node_count, i => Node(i))
  lamps.flat_map(lamp => relays[lamp].list().map(relay => (relay, lamp))).sorted()
}

const chain: List<(Node, Node)> = [(0, 1), (1, 2), (2, 3)]
const diamond: List<(Node, Node)> = [(0, 1), (0, 2), (1, 3), (2, 3)]

test "switching off a relay strands the lamps behind it" {
  found = diagnose(mesh_of(3, chain, off: [1]))
  expect found.status[1..5] == [:off, :stranded, :stranded, :unknown]
  expect pairs(found.blame) == [(1, 2), (1, 3)]
}

test "nobody is blamed if it would take two lamps to reconnect one" {
  found = diagnose(mesh_of(3, chain, off: [1, 2]))
  expect found.status[3] is :stranded and pairs(found.blame).is_empty()
}

test "both lamps are blamed if either would reconnect one" {
  expect diagnose(mesh_of(3, diamond, off: [1])).status[3] is :reachable
  expect pairs(diagnose(mesh_of(3, diamond, off: [1, 2])).blame) == [(1, 3), (2, 3)]
}

test "a lamp depends on each relay that all of its routes pass through" {
  expect pairs(diagnose(mesh_of(3, chain)).dependence) == [(1, 2), (1, 3), (2, 3)]
  expect pairs(diagnose(mesh_of(3, diamond)).dependence).is_empty()
  expect pairs(diagnose(mesh_of(3, diamond, off: [1])).dependence) == [(2, 3)]

  // Lamp 4 has two neighbors, but both are behind lamp 1.
  behind_one = diagnose(mesh_of(4, [(0, 1), (1, 2), (1, 3), (2, 4), (3, 4)]))
  expect pairs(behind_one.dependence) == [(1, 2), (1, 3), (1, 4)]
}

test "the last lamp of the longest chain depends on all the others" {
  links = List.filled_by(255, i => (Node(i), Node(i + 1)))
  expect diagnose(mesh_of(255, links)).dependence[255].list().size == 254
  expect pairs(diagnose(mesh_of(255, links, off: [1])).blame).size == 254
}

test "no lamp in the longest ring depends on another, until one goes off" {
  links = List.filled_by(256, i => (Node(i), Node((i + 1) % 256)))
  expect pairs(diagnose(mesh_of(255, links)).dependence).is_empty()

  broken = diagnose(mesh_of(255, links, off: [100])).dependence
  expect broken[99].list().size == 98 and broken[101].list().size == 154
}

test "every network of four lamps is diagnosed as the model does it" {
  set_time_limit(120s)
  var possible = List<(Node, Node)>()
  for high in 1..=4 {
    for low in 0..high { possible.push((Node(low), Node(high))) }
  }

  for chosen_links in 0..1 << possible.size {
    var links = List<(Node, Node)>()
    for i, link in possible {
      if ((chosen_links >> i) & 1) == 1 { links.push(link) }
    }

    for chosen_off in 0..16 {
      lamps: List<Node> = [1, 2, 3, 4]
      expect_as_model(4, links, lamps.filter(lamp => ((chosen_off >> (lamp - 1)) & 1) == 1))
    }
  }
}

type SmallNode = Node where it <= 10

test "a larger network is diagnosed as the model does it" (
  links: List<(SmallNode, SmallNode)>,
  off: List<SmallNode>,
) {
  expect_as_model(
    9,
    links.filter(((a, b)) => a != b).map(((a, b)) => (Node(a), Node(b))),
    off.map(it => Node(it)),
  )
}

fn expect_as_model(count: Node, links: [(Node, Node)], off: [Node]) {
  var world = World { links: links.map(((a, b)) => (Int(a), Int(b))) }
  for lamp in 1..=count {
    if off.has(lamp) { world.off.add(lamp) } else { world.on.add(lamp) }
  }

  found = diagnose(mesh_of(count, links, off))
  var blame = List<(Node, Node)>(), dependence = List<(Node, Node)>()
  for relay in 1..=count {
    expect found.status[relay].name == world.status(relay)
    for lamp in 1..=count {
      if world.blames(relay, lamp) { blame.push((relay, lamp)) }
      if world.depends(relay, lamp) { dependence.push((relay, lamp)) }
    }
  }

  expect pairs(found.blame) == blame
  expect pairs(found.dependence) == dependence
}
