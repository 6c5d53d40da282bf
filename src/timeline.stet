// Follows a network through a period, and counts each of the period's seconds once.
import ./diagnosis { diagnose, Diagnosis }
import ./mesh { Node }
import ./network { Change, Network, Second }
import ./tally { Tally }
import ./times { Period }

// The seconds from the period's start up to `position` have been counted.
pub type Timeline {
  pub readonly period: Period,
  pub readonly position: Second,
  pub readonly now: Second,
  pub readonly network: Network,
  found: Diagnosis,
  pub readonly tally: Tally,
}
  claim @period.from <= @position <= @period.to
  claim @tally.elapsed == @position - @period.from

  // The diagnosis is never stale.
  claim @network.has_mesh(@found.mesh)

// `network` has had every event from before the period.
pub fn Timeline.new(take network: Network, period: Period, now: Second) -> Timeline {
  claim result.period == period and result.position == period.from and result.now == now
  claim identical(result.network, old network)

  found = diagnose(network.mesh())
  Timeline { period, position: period.from, now, network, found, tally: Tally() }
}

// Takes the changes of one second. The seconds have to come in order.
pub fn Timeline.record(edit self, second: Second, changes: [Change]) {
  require @position <= second < @period.to
  claim @period == old @period and @position == second and @network.last_event == second
  claim @now == old @now
  claim if (old @network).is_tidy(second) { @network.follows(old @network, second, changes) }
  claim counts_network(old self, @tally, second)

  @advance(second)
  @network.apply(second, changes)
  if changes.any(change => change.may_alter_mesh()) { @found = diagnose(@network.mesh()) }

  for change in changes {
    :command_failed(lamp) = change else continue
    if @network.is_known(second, @now) {
      @tally.add_failed_command(@found, lamp)
    } else {
      @tally.add_unknown_failed_command(lamp)
    }
  }
}

pub fn Timeline.finish(take self) -> Tally {
  claim every lamp: Node {
    result.seconds[lamp].total() == (old @period).to - (old @period).from
  }

  claim counts_network(old self, result, (old @period).to)

  @advance(@period.to)
  take @tally
}

// Counts the seconds up to `end`, in which the hub sent nothing new.
fn Timeline.advance(edit self, end: Second) {
  require @position <= end <= @period.to
  claim @position == end and @period == old @period
  claim counts_network(old self, @tally, end)

  (known_from, known_to) = @network.known_part(@position, end, @now)
  if @position < known_from { @tally.add_unknown(known_from - @position) }
  if known_from < known_to { @tally.add_known(@found, known_to - known_from) }
  if known_to < end { @tally.add_unknown(end - known_to) }
  @position = end
}

// Whether `after` adds each second up to `end`, with the mesh that the network shows in that
// second.
pub spec fn counts_network(before: Timeline, after: Tally, end: Int) -> Bool {
  from = before.period.from
  after.meshes.size == end - from and every i, mesh in after.meshes {
    if i < before.tally.meshes.size {
      mesh == before.tally.meshes[i]
    } else {
      before.network.shows(mesh, from + i, before.now)
    }
  }
}
