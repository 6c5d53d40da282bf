// Running totals of how a home's lamps spent their time.
import ./access { Viewer }
import ./diagnosis {
  depends_on, deserves_blame, diagnose, Diagnosis, has_single_relay, Status, status_in,
}
import ./history_rules { follows_history, has_true_checkpoints }
import ./mesh { Mesh, Node, node_count }
import ./network { Second }
import ./node_sets { NodeSet }
import ./replay
import ./state { State }
import ./timeline { Observer }
import ./times { Period }
import ./traces { Trace }

pub data ByStatus { reachable: Size = 0, stranded: Size = 0, off: Size = 0, unknown: Size = 0 }

pub spec fn ByStatus.total(self) -> Int { @reachable + @stranded + @off + @unknown }

pub spec fn ByStatus.under(self, status: Status) -> Int {
  match status {
    :reachable => @reachable
    :stranded => @stranded
    :off => @off
    :unknown => @unknown
  }
}

fn ByStatus.plus(self, status: Status, amount: Size) -> ByStatus {
  match status {
    :reachable => ByStatus { ..self, reachable: @reachable + amount }
    :stranded => ByStatus { ..self, stranded: @stranded + amount }
    :off => ByStatus { ..self, off: @off + amount }
    :unknown => ByStatus { ..self, unknown: @unknown + amount }
  }
}

// An amount for each relay, and then each lamp.
pub type ByPair = List<[Size; node_count]> where it.size == node_count

fn no_pairs() -> ByPair { List.filled(node_count, [0; node_count]) }

inline fn add_to_pairs(edit amounts: ByPair, relays: NodeSet, lamp: Node, amount: Size) {
  claim every r: Node, l: Node {
    amounts[r][l] == (old amounts)[r][l] + if l == lamp and relays.has(r) { amount } else { 0 }
  }

  var left = copy relays
  while left.pop() is some(relay) {
    invariant every r: Node {
      if left.has(r) { relays.has(r) }
    }

    invariant every r: Node, l: Node {
      amounts[r][l]
        == (old amounts)[r][l]
          + if l == lamp and relays.has(r) and not left.has(r) { amount } else { 0 }
    }

    amounts[relay][lamp] += amount
  }
}

pub type Tally {
  // The network in each of the seconds that have been counted.
  pub readonly trace: ProofOnly<Trace>,
  pub readonly elapsed: Size = 0,
  pub readonly seconds: [ByStatus; node_count] = [ByStatus {}; node_count],
  pub readonly failed_commands: [ByStatus; node_count] = [ByStatus {}; node_count],

  // The part of a lamp's reachable time in which losing one relay would have stranded it.
  pub readonly single_relay_seconds: [Size; node_count] = [0; node_count],
  pub readonly dependence_seconds: ByPair = no_pairs(),
  pub readonly blame_seconds: ByPair = no_pairs(),

  // For each relay, the commands that failed to reach a lamp while it was to blame for that lamp.
  pub readonly blame_commands: [Size; node_count] = [0; node_count],
}
  claim every lamp: Node { @seconds[lamp].total() == @elapsed }

  // A lamp is never blamed for longer than it was off, or than the other one was stranded.
  claim every relay: Node, lamp: Node {
    @blame_seconds[relay][lamp] <= min(@seconds[relay].off, @seconds[lamp].stranded)
  }

  // Each total is the number of seconds in which the network was that way.
  claim @trace.meshes.size == @elapsed
  claim every lamp: Node, status: Status {
    @seconds[lamp].under(status) == @trace.meshes.count(mesh => status_in(mesh, lamp) == status)
  }

  claim every relay: Node, lamp: Node {
    @blame_seconds[relay][lamp] == @trace.meshes.count(mesh => deserves_blame(mesh, relay, lamp))
  }

  claim every relay: Node, lamp: Node {
    @dependence_seconds[relay][lamp] == @trace.meshes.count(mesh => depends_on(mesh, relay, lamp))
  }

  claim every lamp: Node {
    @single_relay_seconds[lamp] == @trace.meshes.count(mesh => has_single_relay(mesh, lamp))
  }

pub fn Tally.new(from: Second) -> Tally {
  claim result.trace.from == from and result.trace.meshes.is_empty()

  Tally { trace: proof_only(Trace { from, meshes: [] }) }
}

pub Tally is Observer {
  Finding = Diagnosis

  spec fn seen(self) -> Trace { @trace }
  spec fn mesh_of(found: Diagnosis) -> Mesh { found.mesh }

  fn examine(self, mesh: Mesh) -> Diagnosis { diagnose(mesh) }

  fn add_known(edit self, found: Diagnosis, span: Size) {
    claim @elapsed == old @elapsed + span
    claim every lamp: Node {
      @seconds[lamp] == (old @seconds)[lamp].plus(found.status[lamp], span)
    }

    claim every relay: Node, lamp: Node {
      @blame_seconds[relay][lamp]
        == (old @blame_seconds)[relay][lamp] + if found.blame[lamp].has(relay) { span } else { 0 }
    }

    for lamp in 0..node_count {
      @seconds[lamp] = @seconds[lamp].plus(found.status[lamp], span)
    }

    for lamp in 0..node_count {
      invariant every r: Node, l: Node {
        @blame_seconds[r][l]
          == (old @blame_seconds)[r][l] + if l < lamp and found.blame[l].has(r) { span } else { 0 }
      }

      if found.status[lamp] is :stranded {
        add_to_pairs(edit @blame_seconds, found.blame[lamp], Node(lamp), span)
      }
    }

    for lamp in 0..node_count {
      invariant every r: Node, l: Node {
        @dependence_seconds[r][l]
          == (old @dependence_seconds)[r][l]
            + if l < lamp and found.dependence[l].has(r) { span } else { 0 }
      }

      invariant every l: Node {
        @single_relay_seconds[l]
          == (old @single_relay_seconds)[l]
            + if l < lamp and not found.dependence[l].is_empty() { span } else { 0 }
      }

      if found.dependence[lamp].is_empty() { continue }
      @single_relay_seconds[lamp] += span
      add_to_pairs(edit @dependence_seconds, found.dependence[lamp], Node(lamp), span)
    }

    prove every lamp: Node {
      found.dependence[lamp].is_empty() != has_single_relay(found.mesh, lamp)
    }

    prove every lamp: Node {
      @single_relay_seconds[lamp]
        == (old @single_relay_seconds)[lamp]
          + if has_single_relay(found.mesh, lamp) { span } else { 0 }
    }

    @elapsed += span
    @trace = proof_only(@trace.plus(found.mesh, span))
  }

  fn add_unknown(edit self, span: Size) {
    claim @elapsed == old @elapsed + span
    claim every lamp: Node { @seconds[lamp] == (old @seconds)[lamp].plus(:unknown, span) }

    for lamp in 0..node_count { @seconds[lamp].unknown += span }
    @elapsed += span
    @trace = proof_only(@trace.plus(Mesh.blank(), span))
  }

  fn add_failed_command(edit self, found: Diagnosis, lamp: Node) {
    @failed_commands[lamp] = @failed_commands[lamp].plus(found.status[lamp], 1)
    var blamed = copy found.blame[lamp]
    while blamed.pop() is some(relay) { @blame_commands[relay] += 1 }
  }

  fn add_unknown_failed_command(edit self, lamp: Node) { @failed_commands[lamp].unknown += 1 }
}

pub fn tally_period(state: State, viewer: Viewer, period: Period, now: Second) -> Tally {
  claim if succeeds {
    every lamp: Node { result.seconds[lamp].total() == period.to - period.from }
  }

  claim if succeeds and has_true_checkpoints(state.past(), viewer) {
    result.trace.from == period.from
      and result.trace.end() == period.to
      and follows_history(result.trace, state.events.contents(), viewer, now)
  }

  start = replay.network_before(state, viewer, period.from)
  replay.walk_period(state.events, viewer, start, period, now, Tally(period.from)).0
}
