// Follows a network through a period, and counts each of the period's seconds once.
import ./diagnosis { diagnose, Diagnosis }
import ./mesh { Node }
import ./network { Change, Network, Second }
import ./tally { Tally }

// Includes `from`, and not `to`.
pub data Period { from: Second, to: Second } where from < to

// The seconds from the period's start up to `position` have been counted.
pub type Timeline {
  pub readonly period: Period,
  pub readonly position: Second,
  now: Second,
  network: Network,
  found: Diagnosis,
  tally: Tally,
}
  claim @period.from <= @position <= @period.to
  claim @tally.elapsed == @position - @period.from

// `network` has had every event from before the period.
pub fn Timeline.new(take network: Network, period: Period, now: Second) -> Timeline {
  claim result.period == period

  found = diagnose(network.mesh())
  Timeline { period, position: period.from, now, network, found, tally: Tally() }
}

// Takes the changes of one second. The seconds have to come in order.
pub fn Timeline.record(edit self, second: Second, changes: [Change]) {
  require @position <= second < @period.to
  claim @period == old @period

  @advance(second)
  @network.apply(second, changes)
  if changes.any(change => change is not (:heartbeat | :command_failed(_))) {
    @found = diagnose(@network.mesh())
  }

  for change in changes {
    if change is :command_failed(lamp) { @tally.add_failed_command(@found, lamp) }
  }
}

pub fn Timeline.finish(take self) -> Tally {
  claim every lamp: Node {
    result.seconds[lamp].total() == (old @period).to - (old @period).from
  }

  @advance(@period.to)
  take @tally
}

// Counts the seconds up to `end`, in which the hub sent nothing new.
fn Timeline.advance(edit self, end: Second) {
  require @position <= end <= @period.to
  claim @position == end and @period == old @period

  // The seconds after the hub fell silent are unknown for every lamp, and the others have the
  // status that was found.
  spec heard = heard_seconds((old @network).last_event, old @position, end, old @now)
  claim every lamp: Node {
    @tally.seconds[lamp].unknown
      == (old @tally).seconds[lamp].unknown
        + end
        - old @position
        - if (old @found).status[lamp] is :unknown { 0 } else { heard }
  }

  known = @network.known_seconds(@position, end, @now)
  if known > 0 { @tally.add_known(@found, known) }
  @tally.add_unknown(end - @position - known)
  @position = end
}

spec fn heard_seconds(last_event: Int?, from: Int, to: Int, now: Int) -> Int {
  last = last_event else return 0
  max(min(min(last + 300, now + 1), to) - from, 0)
}
