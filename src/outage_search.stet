// Follows a network through a period, and finds its outages.
import ./causes { explain, Explanation }
import ./mesh { Ranks }
import ./network { Change, Network, Second }
import ./pages { Page, Selection }
import ./runs { lists_outages, Runs }
import ./traces { Trace }
import ./times { Period }

pub type Search {
  pub readonly period: Period,
  pub readonly now: Second,
  ranks: Ranks,
  pub readonly network: Network,
  found: Explanation,
  pub readonly runs: Runs,
}
  claim @runs.is_faithful()
    and @runs.trace.period_start() == @period.from
    and @runs.position <= @period.to

  // The explanation is never stale.
  claim @network.has_mesh(@found.mesh)

// `network` has had every event from before the period.
pub fn Search.new(
  take network: Network,
  period: Period,
  now: Second,
  ranks: Ranks,
  selection: Selection,
) -> Search {
  claim result.period == period and result.now == now and result.runs.picker.selection == selection
  claim identical(result.network, old network) and result.runs.position == period.from
  claim every mesh in result.runs.trace.meshes { result.network.shows(mesh, period.from - 1, now) }

  runs = Runs(period.from, explain(network.mesh_at(period.from - 1, now), ranks), selection, ranks)
  found = explain(network.mesh(), ranks)
  Search { period, now, ranks, network, found, runs }
}

// Takes the changes of one second. The seconds have to come in order, and include the one after the
// period, which says how the last outages end.
pub fn Search.record(edit self, second: Second, changes: [Change]) {
  require @runs.position <= second <= @period.to
  claim @period == old @period
    and @now == old @now
    and @runs.picker.selection == old @runs.picker.selection
  claim if (old @network).is_tidy(second) { @network.follows(old @network, second, changes) }
  claim @runs.position == second
    and @runs.trace.adds_network(old @runs.trace, old @network, second, old @now)

  @advance(second)
  @network.apply(second, changes)
  if changes.any(change => change.may_alter_mesh()) { @found = explain(@network.mesh(), @ranks) }

  if second == @period.to or not @network.is_known(second, @now) { return }
  for change in changes {
    if change is :command_failed(lamp) { @runs.add_failed_command(@found, lamp) }
  }
}

pub fn Search.finish(take self) -> Page {
  claim any trace: Trace {
    trace.adds_network(old @runs.trace, old @network, (old @period).to + 1, old @now)
      and lists_outages(result, old @runs.picker.selection, trace, (old @period).to)
  }

  @advance(@period.to)
  after = explain(@network.mesh_at(@period.to, @now), @ranks)
  (take @runs).finish(after)
}

// Adds the seconds up to `end`, in which the hub sent nothing new.
fn Search.advance(edit self, end: Second) {
  require @runs.position <= end <= @period.to
  claim @runs.position == end and @runs.picker.selection == old @runs.picker.selection
  claim @runs.trace.adds_network(old @runs.trace, old @network, end, old @now)

  (known_from, known_to) = @network.known_part(@runs.position, end, @now)
  if @runs.position < known_from {
    @runs.add(Explanation.unknown(), known_from - @runs.position)
  }

  if known_from < known_to { @runs.add(@found, known_to - known_from) }
  if known_to < end { @runs.add(Explanation.unknown(), end - known_to) }
}
