// Finds the outages in a period.
import ./causes { explain, Explanation }
import ./mesh { Mesh, Node, Ranks }
import ./network { Second }
import ./pages { Page, Selection }
import ./runs { lists_outages, Runs }
import ./timeline { Observer }
import ./traces { Trace }

pub type Search { ranks: Ranks, runs: Runs }
  claim @runs.is_faithful()

// `before` is the mesh of the second before `from`, which says how the first outages begin.
pub fn Search.new(from: Second, before: Mesh, ranks: Ranks, selection: Selection) -> Search {
  claim result.question() == selection
  claim result.seen().period_start() == from and result.seen().meshes == [before]

  Search { ranks, runs: Runs(from, explain(before, ranks), selection, ranks) }
}

pub Search is Observer {
  Finding = Explanation
  Question = Selection

  spec fn question(self) -> Selection { @runs.picker.selection }
  spec fn seen(self) -> Trace { @runs.trace }
  spec fn mesh_of(found: Explanation) -> Mesh { found.mesh }

  fn examine(self, mesh: Mesh) -> Explanation { explain(mesh, @ranks) }
  fn add_known(edit self, found: Explanation, span: Size) { @runs.add(found, span) }
  fn add_unknown(edit self, span: Size) { @runs.add(Explanation.unknown(), span) }

  fn add_failed_command(edit self, found: Explanation, lamp: Node) {
    @runs.add_failed_command(found, lamp)
  }

  // A lamp that's unknown has no outage.
  fn add_unknown_failed_command(edit self, _lamp: Node) {}
}

// `after` is the mesh of the second after the period, which says how the last outages end.
pub fn Search.finish(take self, after: Mesh) -> Page {
  claim lists_outages(
    result,
    (old self).question(),
    (old self).seen().plus(after, 1),
    (old self).seen().end(),
  )

  (take @runs).finish(explain(after, @ranks))
}
