// Follows a network through a period, and gives each of the period's seconds to an observer once.
import ./mesh { Mesh, Node }
import ./network { Change, Network, Second }
import ./times { Period }
import ./traces { Trace }

// What a walk through a period is for, such as a report's totals or a search for outages.
pub trait Observer {
  // What it needs to know of a mesh. That's only worked out again when the mesh may have changed.
  type Finding: Owned

  // The seconds that it has been given.
  spec seen(self) -> Trace
  spec mesh_of(found: Self.Finding) -> Mesh

  // A walk leaves any settings alone, such as which outages are wanted.
  spec has_settings_of(self, _earlier: Self) -> Bool { true }

  examine(self, mesh: Mesh) -> Self.Finding uses nothing
    claim Self.mesh_of(result) == mesh

  add_known(edit self, found: Self.Finding, span: Size) uses nothing
    require span > 0
    claim @seen().extends((old self).seen(), Self.mesh_of(found), span)
    claim @has_settings_of(old self)

  add_unknown(edit self, span: Size) uses nothing
    require span > 0
    claim @seen().extends((old self).seen(), Mesh.blank(), span)
    claim @has_settings_of(old self)

  // The command failed in the next second to be added.
  add_failed_command(edit self, found: Self.Finding, lamp: Node) uses nothing
    claim @seen() == (old self).seen() and @has_settings_of(old self)

  add_unknown_failed_command(edit self, lamp: Node) uses nothing
    claim @seen() == (old self).seen() and @has_settings_of(old self)
}

// The observer has had the seconds up to `position`.
pub type Timeline<O: Observer + Owned> {
  pub readonly period: Period,
  pub readonly position: Second,
  pub readonly now: Second,
  pub readonly network: Network,
  found: O.Finding,
  pub readonly observer: O,
}
  claim @period.from <= @position <= @period.to and @observer.seen().end() == @position

  // The finding is never stale.
  claim @network.has_mesh(O.mesh_of(@found))

// `network` has had every event from before the period.
pub fn Timeline.new(
  take network: Network,
  period: Period,
  now: Second,
  take observer: O,
) -> Timeline<O> {
  proved require observer.seen().end() == period.from
  claim result.period == period and result.position == period.from and result.now == now
  claim identical(result.network, old network) and identical(result.observer, old observer)

  found = observer.examine(network.mesh())
  Timeline { period, position: period.from, now, network, found, observer }
}

// Takes the changes of one second. The seconds have to come in order.
pub fn Timeline.record(edit self, second: Second, changes: [Change]) {
  require @position <= second < @period.to
  claim @period == old @period and @position == second and @network.last_event == second
  claim @now == old @now
  claim if (old @network).is_tidy(second) { @network.follows(old @network, second, changes) }
  claim has_advanced(@observer, old self, second)

  @advance(second)
  @network.apply(second, changes)
  if changes.any(change => change.may_alter_mesh()) { @found = @observer.examine(@network.mesh()) }

  for change in changes {
    :command_failed(lamp) = change else continue
    if @network.is_known(second, @now) {
      @observer.add_failed_command(@found, lamp)
    } else {
      @observer.add_unknown_failed_command(lamp)
    }
  }
}

// Returns the observer, and the network after all of the changes that were recorded.
pub fn Timeline.finish(take self) -> (O, Network) {
  claim has_advanced(result.0, old self, (old @period).to) and identical(result.1, old @network)

  @advance(@period.to)
  (take @observer, take @network)
}

// Adds the seconds up to `end`, in which the hub sent nothing new.
fn Timeline.advance(edit self, end: Second) {
  require @position <= end <= @period.to
  claim @position == end and @period == old @period
  claim has_advanced(@observer, old self, end)

  (known_from, known_to) = @network.known_part(@position, end, @now)
  if @position < known_from { @observer.add_unknown(known_from - @position) }
  if known_from < known_to { @observer.add_known(@found, known_to - known_from) }
  if known_to < end { @observer.add_unknown(end - known_to) }
  @position = end
}

// Whether `observer` is the one that `before` had, with each further second up to `end`.
pub spec fn has_advanced<O: Observer + Owned>(observer: O, before: Timeline<O>, end: Int) -> Bool {
  observer.seen().adds_network(before.observer.seen(), before.network, end, before.now)
    and observer.has_settings_of(before.observer)
}
