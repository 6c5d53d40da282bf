// The mesh in each second of some time. Only claims use this.
part stretches

import ./diagnosis { Status, status_in }
import ./mesh { Mesh, Node }
import ./network { Network }

// The first mesh is that of the second `from`.
pub spec data Trace { from: Int, meshes: List<Mesh> }

// The first second that it doesn't have.
pub spec fn Trace.end(self) -> Int { @from + @meshes.size }

pub spec fn Trace.status(self, lamp: Node, second: Int) -> Status {
  if @from <= second < @end() { status_in(@meshes[second - @from], lamp) } else { :unknown }
}

pub spec fn Trace.plus(self, mesh: Mesh, span: Int) -> Trace {
  require span > 0
  claim result.extends(self, mesh, span)

  Trace { from: @from, meshes: @meshes + range_list(0, span).map(_ => mesh) }
}

// Whether this is `earlier` with `span` more seconds, which all have `mesh`.
pub spec fn Trace.extends(self, earlier: Trace, mesh: Mesh, span: Int) -> Bool {
  @from == earlier.from and @meshes.size == earlier.meshes.size + span and every i, it in @meshes {
    it == if i < earlier.meshes.size { earlier.meshes[i] } else { mesh }
  }
}

// Whether this is `earlier` with each further second up to `end`, and those have the mesh that
// `network` shows in that second.
pub spec fn Trace.adds_network(self, earlier: Trace, network: Network, end: Int, now: Int) -> Bool {
  @from == earlier.from and @end() == end and every i, mesh in @meshes {
    if i < earlier.meshes.size {
      mesh == earlier.meshes[i]
    } else {
      network.shows(mesh, @from + i, now)
    }
  }
}
