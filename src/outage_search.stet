// Finds the outages in a period.
import ./access { Viewer }
import ./causes { explain, Explanation }
import ./history_rules { follows_history, has_true_checkpoints }
import ./mesh { Mesh, Node, Ranks }
import ./network { Second }
import ./pages { Page, Selection }
import ./replay
import ./runs { lists_outages, Runs }
import ./state { State }
import ./timeline { Observer }
import ./times { Period }
import ./traces { Trace }

pub fn find_outages(
  state: State,
  viewer: Viewer,
  period: Period,
  now: Second,
  ranks: Ranks,
  selection: Selection,
) -> Page {
  // Its outages are those of the networks that the home's stored events give for each second.
  claim if succeeds and has_true_checkpoints(state.past(), viewer) {
    any trace: Trace {
      trace.period_start() == period.from
        and trace.end() == period.to + 1
        and follows_history(trace, state.events.contents(), viewer, now)
        and lists_outages(result, selection, trace, period.to)
    }
  }

  start = replay.network_before(state, viewer, period.from)
  search = Search(period.from, start.mesh_at(period.from - 1, now), ranks, selection)
  (searched, at_end) = replay.walk_period(state.events, viewer, start, period, now, search)
  after = replay.apply_events(state.events, viewer, at_end, period.to, period.to + 1)
  searched.finish(after.mesh_at(period.to, now))
}

type Search { ranks: Ranks, runs: Runs }
  claim @runs.is_faithful()

// `before` is the mesh of the second before `from`, which says how the first outages begin.
fn Search.new(from: Second, before: Mesh, ranks: Ranks, selection: Selection) -> Search {
  claim result.runs.picker.selection == selection
  claim result.seen().period_start() == from and result.seen().meshes == [before]

  Search { ranks, runs: Runs(from, explain(before, ranks), selection, ranks) }
}

Search is Observer {
  Finding = Explanation

  spec fn seen(self) -> Trace { @runs.trace }
  spec fn mesh_of(found: Explanation) -> Mesh { found.mesh }

  spec fn has_settings_of(self, earlier: Search) -> Bool {
    @runs.picker.selection == earlier.runs.picker.selection
  }

  fn examine(self, mesh: Mesh) -> Explanation { explain(mesh, @ranks) }
  fn add_known(edit self, found: Explanation, span: Size) { @runs.add(found, span) }
  fn add_unknown(edit self, span: Size) { @runs.add(Explanation.unknown(), span) }

  fn add_failed_command(edit self, found: Explanation, lamp: Node) {
    @runs.add_failed_command(found, lamp)
  }

  // A lamp that's unknown has no outage.
  fn add_unknown_failed_command(edit self, _lamp: Node) {}
}

// `after` is the mesh of the second after the period, which says how the last outages end.
fn Search.finish(take self, after: Mesh) -> Page {
  claim lists_outages(
    result,
    old @runs.picker.selection,
    (old self).seen().plus(after, 1),
    (old self).seen().end(),
  )

  (take @runs).finish(explain(after, @ranks))
}
