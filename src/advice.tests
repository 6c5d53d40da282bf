import random
import ./mesh { Link }
import ./model { World }

// What to switch on for each of the lamps in `by_name`, in that order.
fn advise(by_name: [Node], links: [(Node, Node)], off: [Node]) -> List<List<Node>> {
  var mesh = Mesh { power: [:absent; node_count], links: links.map(((a, b)) => Link.between(a, b)) }
  var ranks: Ranks = [0; node_count]
  for rank, lamp in by_name {
    mesh.power[lamp] = if off.has(lamp) { :off } else { :on }
    ranks[lamp] = Node(rank)
  }

  found = find_switch_on(mesh, ranks)
  by_name.map(lamp => by_name.filter(relay => found[lamp].has(relay)))
}

test "only a stranded lamp that some lamps would reconnect gets advice" {
  links: List<(Node, Node)> = [(0, 1), (1, 2), (2, 3), (3, 4), (5, 6)]
  expect advise([1, 2, 3, 4, 5, 6], links, off: [2, 3, 5]) == [[], [], [], [2, 3], [], []]
}

test "fewer lamps come before earlier names, however long their route is" {
  links: List<(Node, Node)> = [(0, 1), (1, 2), (2, 3), (0, 4), (4, 5), (5, 6), (6, 3)]
  expect advise([1, 2, 3, 4, 5, 6], links, off: [1, 2, 6])[2] == [6]
}

test "a tie goes to the first name, wherever on its route that lamp is" {
  links: List<(Node, Node)> = [(0, 1), (1, 2), (2, 5), (0, 3), (3, 4), (4, 5)]
  expect advise([4, 1, 2, 3, 5], links, off: [1, 2, 3, 4])[4] == [4, 3]
}

test "in the longest ring, a tie goes to the half that has the first name" {
  links = List.filled_by(256, i => (Node(i), Node((i + 1) % 256)))
  lamps = List.filled_by(255, i => Node(i + 1))
  off = lamps.filter(lamp => lamp != 128)
  expect advise(lamps, links, off)[127] == lamps[..127]
  expect advise(lamps.reversed(), links, off)[127] == lamps[128..].reversed()
}

// Links only join nodes whose numbers are close, so routes are long and often tie. The names are
// in another order, among those of lamps that have no links.
test "the advice is that of a model that tries every set of lamps" (seed: u64) {
  set_time_limit(120s)
  var rng = random.new(seed), by_name = List.filled_by(255, i => Node(i + 1))
  rng.shuffle(edit by_name)
  var links = List<(Node, Node)>(), off = List<Node>(), world = World {}
  for lamp in 1..=11 {
    if rng.below(3) == 0 { world.on.add(lamp) } else { off.push(Node(lamp)) }
    for other in max(lamp - 3, 0)..lamp {
      if rng.below(3) != 0 { links.push((Node(other), Node(lamp))) }
    }
  }

  world.off.extend(off.map(it => Int(it)))
  world.links = links.map(((a, b)) => (Int(a), Int(b)))
  names = by_name.map(it => Int(it))
  for i, advised in advise(by_name, links, off) {
    expect advised.map(it => Int(it)) == world.switch_on(names[i], names)
  }
}
