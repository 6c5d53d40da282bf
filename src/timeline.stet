// Follows a network through a period, and counts each of the period's seconds once.
import ./diagnosis { diagnose, Diagnosis }
import ./mesh { Node }
import ./network { Change, Network, Second }
import ./tally { Tally }
import ./times { Period }

// The seconds from the period's start up to `position` have been counted.
pub type Timeline {
  pub readonly period: Period,
  pub readonly position: Second,
  pub readonly now: Second,
  pub readonly network: Network,
  found: Diagnosis,
  pub readonly tally: Tally,
}
  claim @period.from <= @position <= @period.to
  claim @tally.trace.from == @period.from and @tally.trace.end() == @position

  // The diagnosis is never stale.
  claim @network.has_mesh(@found.mesh)

// `network` has had every event from before the period.
pub fn Timeline.new(take network: Network, period: Period, now: Second) -> Timeline {
  claim result.period == period and result.position == period.from and result.now == now
  claim identical(result.network, old network)

  found = diagnose(network.mesh())
  Timeline { period, position: period.from, now, network, found, tally: Tally(period.from) }
}

// Takes the changes of one second. The seconds have to come in order.
pub fn Timeline.record(edit self, second: Second, changes: [Change]) {
  require @position <= second < @period.to
  claim @period == old @period and @position == second and @network.last_event == second
  claim @now == old @now
  claim if (old @network).is_tidy(second) { @network.follows(old @network, second, changes) }
  claim @tally.trace.adds_network(old @tally.trace, old @network, second, old @now)

  @advance(second)
  @network.apply(second, changes)
  if changes.any(change => change.may_alter_mesh()) { @found = diagnose(@network.mesh()) }

  for change in changes {
    :command_failed(lamp) = change else continue
    if @network.is_known(second, @now) {
      @tally.add_failed_command(@found, lamp)
    } else {
      @tally.add_unknown_failed_command(lamp)
    }
  }
}

pub fn Timeline.finish(take self) -> Tally {
  claim every lamp: Node {
    result.seconds[lamp].total() == (old @period).to - (old @period).from
  }

  claim result.trace.adds_network(old @tally.trace, old @network, (old @period).to, old @now)

  @advance(@period.to)
  take @tally
}

// Counts the seconds up to `end`, in which the hub sent nothing new.
fn Timeline.advance(edit self, end: Second) {
  require @position <= end <= @period.to
  claim @position == end and @period == old @period
  claim @tally.trace.adds_network(old @tally.trace, old @network, end, old @now)

  (known_from, known_to) = @network.known_part(@position, end, @now)
  if @position < known_from { @tally.add_unknown(known_from - @position) }
  if known_from < known_to { @tally.add_known(@found, known_to - known_from) }
  if known_to < end { @tally.add_unknown(end - known_to) }
  @position = end
}
