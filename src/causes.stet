// Which lamps are stranded at one moment, and why.
import ./advice { find_switch_on }
import ./diagnosis { find_status_and_blame, Status }
import ./mesh { Mesh, node_count, Ranks }
import ./node_sets { NodeSet }

pub data Cause { stranded_by: NodeSet = NodeSet.empty(), switch_on: NodeSet = NodeSet.empty() }

pub type Explanation {
  pub readonly status: [Status; node_count],
  pub readonly causes: [Cause; node_count] = [Cause {}; node_count],
}

pub fn Explanation.unknown() -> Explanation { Explanation { status: [:unknown; node_count] } }

pub fn explain(mesh: Mesh, ranks: Ranks) -> Explanation {
  (status, blame) = find_status_and_blame(mesh)
  var explanation = Explanation { status }
  if status.has(:stranded) and status.has(:off) {
    for lamp, switch_on in find_switch_on(mesh, ranks) {
      explanation.causes[lamp].switch_on = switch_on
    }

    for blamed in blame {
      explanation.causes[blamed.lamp].stranded_by.add(blamed.relay)
    }
  }

  explanation
}
