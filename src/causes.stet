// Which lamps are stranded at one moment and why, and which lamp to blame for a whole outage.
import ./advice { find_switch_on }
import ./diagnosis { find_status_and_blame, Status, status_in }
import ./mesh { Mesh, Node, node_count, Ranks }
import ./node_sets { NodeSet }

pub data Cause { stranded_by: NodeSet = NodeSet.empty(), switch_on: NodeSet = NodeSet.empty() }

pub type Explanation {
  pub readonly mesh: ProofOnly<Mesh>,
  pub readonly status: [Status; node_count],
  pub readonly causes: [Cause; node_count] = [Cause {}; node_count],
}
  claim every lamp: Node { @status[lamp] == status_in(@mesh, lamp) }

pub fn Explanation.unknown() -> Explanation {
  claim result.mesh == Mesh.blank()

  Explanation { mesh: proof_only(Mesh.blank()), status: [:unknown; node_count] }
}

pub fn explain(mesh: Mesh, ranks: Ranks) -> Explanation {
  claim result.mesh == mesh

  (status, blame) = find_status_and_blame(mesh)
  var explanation = Explanation { mesh: proof_only(mesh), status }
  if status.has(:stranded) and status.has(:off) {
    for lamp, switch_on in find_switch_on(mesh, ranks) {
      explanation.causes[lamp] = Cause { stranded_by: blame[lamp], switch_on }
    }
  }

  explanation
}

// The lamp that an outage's causes say to switch on for the longest, with ties going by name. One
// that's never in `stranded_by` is passed over, since switching it on alone wouldn't have helped.
pub fn find_culprit(causes: [(Cause, Size)], ranks: Ranks) -> Node? {
  // It's a lamp that was to blame, and there is one if any was.
  claim if result is some(culprit) {
    is_blamed(causes, culprit)
  } else {
    every lamp: Node { not is_blamed(causes, lamp) }
  }

  claim every lamp: Node {
    if result is some(culprit) and is_blamed(causes, lamp) {
      lead = time_in_switch_on(causes, culprit) - time_in_switch_on(causes, lamp)
      lead > 0 or (lead == 0 and ranks[culprit] <= ranks[lamp])
    }
  }

  var blamed = NodeSet.empty()
  for done, (cause, _) in causes {
    invariant every lamp: Node { blamed.has(lamp) == is_blamed(causes[..done], lamp) }

    blamed = blamed.union(cause.stranded_by)
  }

  blamed.list().min_by(lamp => (-seconds_advised(causes, lamp), ranks[lamp]))
}

fn seconds_advised(causes: [(Cause, Size)], lamp: Node) -> Int {
  claim result == time_in_switch_on(causes, lamp)

  causes.sum(((cause, seconds)) => if cause.switch_on.has(lamp) { seconds } else { 0 })
}

spec fn is_blamed(causes: [(Cause, Size)], lamp: Node) -> Bool {
  any it in causes { it.0.stranded_by.has(lamp) }
}

spec fn time_in_switch_on(causes: [(Cause, Size)], lamp: Node) -> Int {
  causes.filter(it => it.0.switch_on.has(lamp)).sum(it => it.1)
}
