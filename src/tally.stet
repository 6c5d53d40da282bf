// Running totals of how a home's lamps spent their time.
import ./diagnosis { Diagnosis, Reliance, Status }
import ./mesh { Node, node_count }
import ./node_sets { NodeSet }

pub data ByStatus { reachable: Size = 0, stranded: Size = 0, off: Size = 0, unknown: Size = 0 }

pub spec fn ByStatus.total(self) -> Int { @reachable + @stranded + @off + @unknown }

fn ByStatus.plus(self, status: Status, amount: Size) -> ByStatus {
  match status {
    :reachable => ByStatus { ..self, reachable: @reachable + amount }
    :stranded => ByStatus { ..self, stranded: @stranded + amount }
    :off => ByStatus { ..self, off: @off + amount }
    :unknown => ByStatus { ..self, unknown: @unknown + amount }
  }
}

// An amount for each relay, and then each lamp.
pub type ByPair = List<[Size; node_count]> where it.size == node_count

fn no_pairs() -> ByPair { List.filled(node_count, [0; node_count]) }

fn add_to_pairs(edit amounts: ByPair, pairs: Set<Reliance>, amount: Size) {
  claim every relay: Node, lamp: Node {
    amounts[relay][lamp]
      == (old amounts)[relay][lamp] + if pairs.has(Reliance { lamp, relay }) { amount } else { 0 }
  }

  for pair in pairs {
    invariant every relay: Node, lamp: Node {
      amounts[relay][lamp]
        == (old amounts)[relay][lamp]
          + if pairs.has(Reliance { lamp, relay }) and not _rest.has(Reliance { lamp, relay }) {
            amount
          } else {
            0
          }
    }

    amounts[pair.relay][pair.lamp] += amount
  }
}

pub type Tally {
  pub readonly elapsed: Size = 0,
  pub readonly seconds: [ByStatus; node_count] = [ByStatus {}; node_count],
  pub readonly failed_commands: [ByStatus; node_count] = [ByStatus {}; node_count],

  // The part of a lamp's reachable time in which losing one relay would have stranded it.
  pub readonly single_relay_seconds: [Size; node_count] = [0; node_count],
  pub readonly dependence_seconds: ByPair = no_pairs(),
  pub readonly blame_seconds: ByPair = no_pairs(),

  // For each relay, the commands that failed to reach a lamp while it was to blame for that lamp.
  pub readonly blame_commands: [Size; node_count] = [0; node_count],
}
  claim every lamp: Node { @seconds[lamp].total() == @elapsed }

  // A lamp is never blamed for longer than it was off, or than the other one was stranded.
  claim every relay: Node, lamp: Node {
    @blame_seconds[relay][lamp] <= min(@seconds[relay].off, @seconds[lamp].stranded)
  }

pub fn Tally.new() -> Tally { Tally {} }

pub fn Tally.add_known(edit self, found: Diagnosis, span: Size) {
  claim @elapsed == old @elapsed + span
  claim every lamp: Node {
    @seconds[lamp] == (old @seconds)[lamp].plus(found.status[lamp], span)
  }

  claim every relay: Node, lamp: Node {
    @blame_seconds[relay][lamp]
      == (old @blame_seconds)[relay][lamp]
        + if found.blame.has(Reliance { lamp, relay }) { span } else { 0 }
  }

  for lamp in 0..node_count {
    @seconds[lamp] = @seconds[lamp].plus(found.status[lamp], span)
  }

  @elapsed += span

  add_to_pairs(edit @blame_seconds, found.blame, span)

  for lamp in 0..node_count {
    var left = copy found.dependence[lamp]
    if left != NodeSet.empty() { @single_relay_seconds[lamp] += span }
    while left.pop() is some(relay) { @dependence_seconds[relay][lamp] += span }
  }
}

pub fn Tally.add_unknown(edit self, span: Size) {
  claim @elapsed == old @elapsed + span
  claim every lamp: Node { @seconds[lamp] == (old @seconds)[lamp].plus(:unknown, span) }

  for lamp in 0..node_count { @seconds[lamp].unknown += span }
  @elapsed += span
}

pub fn Tally.add_failed_command(edit self, found: Diagnosis, lamp: Node) {
  @failed_commands[lamp] = @failed_commands[lamp].plus(found.status[lamp], 1)
  for blamed in found.blame {
    if blamed.lamp == lamp { @blame_commands[blamed.relay] += 1 }
  }
}
