// Follows a network through a period, and finds its outages.
import ./causes { explain, Explanation }
import ./mesh { Ranks }
import ./network { Change, Network, Second }
import ./pages { Page, Query }
import ./runs { Runs }
import ./timeline { Period }

pub type Search {
  period: Period,
  now: Second,
  ranks: Ranks,
  network: Network,
  found: Explanation,
  runs: Runs,
}

// `network` has had every event from before the period.
pub fn Search.new(
  take network: Network,
  period: Period,
  now: Second,
  ranks: Ranks,
  query: Query,
) -> Search {
  runs = Runs(period.from, explain(network.mesh_at(period.from - 1, now), ranks), query, ranks)
  found = explain(network.mesh(), ranks)
  Search { period, now, ranks, network, found, runs }
}

// Takes the changes of one second. The seconds have to come in order, and include the one after the
// period, which says how the last outages end.
pub fn Search.record(edit self, second: Second, changes: [Change]) {
  require @runs.position <= second <= @period.to

  @advance(second)
  @network.apply(second, changes)
  if changes.any(change => change.may_alter_mesh()) { @found = explain(@network.mesh(), @ranks) }

  if second == @period.to or @network.is_restarting(second) { return }
  for change in changes {
    if change is :command_failed(lamp) { @runs.add_failed_command(@found, lamp) }
  }
}

pub fn Search.finish(take self) -> Page {
  @advance(@period.to)
  after = explain(@network.mesh_at(@period.to, @now), @ranks)
  (take @runs).finish(after)
}

// Adds the seconds up to `end`, in which the hub sent nothing new.
fn Search.advance(edit self, end: Second) {
  restarting = @network.restarting_seconds(@runs.position, end)
  known = @network.known_seconds(@runs.position + restarting, end, @now)
  if restarting > 0 { @runs.add(Explanation.unknown(), restarting) }
  if known > 0 { @runs.add(@found, known) }
  if @runs.position < end { @runs.add(Explanation.unknown(), end - @runs.position) }
}
