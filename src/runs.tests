import ./causes { explain }
import ./mesh { Link, Mesh, per_node }

fn start(from: Second, before: Explanation) -> Runs {
  selection = Selection {
    lamps: NodeSet.full(),
    culprit: none,
    min_seconds: 1,
    cursor: none,
    limit: 100,
  }

  Runs(from, before, selection, per_node(node => node))
}

// Lamps 1 and 2 are on. Each pair links one of them to the hub through a lamp that's off.
fn stranded_behind(pairs: [(Node, Node)]) -> Explanation {
  mesh = Mesh {
    power: per_node(node => if node == 0 { :absent } else if node <= 2 { :on } else { :off }),
    links: pairs.flat_map(((lamp, relay)) => [Link.between(0, relay), Link.between(relay, lamp)]),
  }

  explain(mesh, per_node(node => node))
}

// Each span has its seconds, and the lamps that strand lamp 1 and lamp 2.
fn outages_of(spans: [(Size, Node, Node)]) -> List<Outage> {
  var runs = start(0, Explanation.unknown())
  for (seconds, first, second) in spans {
    runs.add(stranded_behind([(1, first), (2, second)]), seconds)
  }

  runs.finish(Explanation.unknown()).outages
}

fn Outage.summary(self) -> (List<Node>, List<(List<Node>, Size)>) {
  (@lamps.list(), @course.causes.map(((cause, seconds)) => (cause.switch_on.list(), seconds)))
}

test "lamps share an outage if their totals are the same, even if no second's causes are" {
  outages = outages_of([(10, 3, 4), (10, 4, 3), (5, 3, 4), (5, 4, 3), (1, 4, 4)])
  expect outages.map(it => it.summary()) == [([1, 2], [([4], 16), ([3], 15)])]
}

test "causes that tie stay in the order that they occurred, which can keep lamps apart" {
  expect outages_of([(10, 3, 4), (10, 4, 3)]).map(it => it.summary())
    == [([1], [([3], 10), ([4], 10)]), ([2], [([4], 10), ([3], 10)])]
}

test "any other status ends an outage, and each has its own failed commands" {
  dark = stranded_behind([(1, 3), (2, 3)])
  var runs = start(100, dark)
  for lamp in [1, 1, 2, 3] { runs.add_failed_command(dark, Node(lamp)) }
  runs.add(dark, 10)
  runs.add_failed_command(Explanation.unknown(), 1)
  runs.add(Explanation.unknown(), 1)
  runs.add_failed_command(dark, 2)
  runs.add(dark, 20)

  outages = runs.finish(dark).outages
  expect outages.map(it => (it.course.from, it.course.to, it.course.before, it.course.after))
    == [(111, 131, :unknown, :stranded), (100, 110, :stranded, :unknown)]
  expect outages.map(it => it.failed_commands) == [1, 3]
}
