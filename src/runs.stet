// Turns the seconds in which lamps are stranded into outages.
import ./causes { Cause, Explanation }
import ./diagnosis { Status }
import ./mesh { Node, node_count }
import ./network { Second }
import ./node_sets { NodeSet }
import ./pages { Page, Picker }

// What the lamps of one outage have in common. The causes have their seconds, with the most first.
pub data Course {
  from: Second,
  to: Second,
  before: Status,
  after: Status,
  causes: List<(Cause, Size)>,
}

pub data Outage { lamps: NodeSet, course: Course, failed_commands: Size }

// Lamps that are still stranded, and have had the same cause in each second so far. The causes are
// in the order that they first occurred.
data Run { lamps: NodeSet, from: Second, before: Status, causes: Map<Cause, Size> = Map() }

// The seconds up to `position` have been added.
pub type Runs {
  picker: Picker,
  pub readonly position: Second,

  // Each lamp's status in the second before `position`.
  status: [Status; node_count],

  // The query's lamps that were stranded in that second, if it's one that was added.
  stranded: NodeSet = NodeSet.empty(),
  ongoing: List<Run> = [],

  // Each lamp's failed commands since it was last anything but stranded.
  failed_commands: [Size; node_count] = [0; node_count],
}

// `before` has the statuses in the second before `from`.
pub fn Runs.new(from: Second, before: [Status; node_count], take picker: Picker) -> Runs {
  Runs { picker, position: from, status: before }
}

// Adds seconds that are all alike.
pub fn Runs.add(edit self, found: Explanation, span: Size) {
  require span > 0

  stranded = NodeSet.of(lamp => found.status[lamp] is :stranded).intersection(@picker.query.lamps)
  @end(@stranded.difference(stranded), found.status)

  var starting = stranded.difference(@stranded)
  while starting.pop_alike(@status) is some((before, lamps)) {
    @ongoing.push(Run { lamps, from: @position, before })
  }

  // A long run can gather many causes, so it's dropped as soon as it can't be shown.
  @ongoing.retain(run => @picker.may_keep(run.from))
  @add_causes(found.causes, span)
  @position += span
  @status = found.status
  @stranded = stranded
}

// The command failed in the next second to be added.
pub fn Runs.add_failed_command(edit self, found: Explanation, lamp: Node) {
  if found.status[lamp] is :stranded { @failed_commands[lamp] += 1 }
}

// `after` has the statuses in the first second that wasn't added.
pub fn Runs.finish(take self, after: [Status; node_count]) -> Page {
  @end(@stranded, after)
  (take @picker).finish()
}

// A run splits when its lamps' causes differ.
fn Runs.add_causes(edit self, causes: [Cause; node_count], span: Size) {
  var parts = List<Run>()
  for edit run in @ongoing {
    var others = copy run.lamps
    (first_cause, first_lamps) = others.pop_alike(causes) else panic("a run has a lamp")
    while others.pop_alike(causes) is some((cause, lamps)) {
      var part = Run { ..run, lamps }
      part.causes.get_or_insert(cause, 0) += span
      parts.push(part)
    }

    run.lamps = first_lamps
    run.causes.get_or_insert(first_cause, 0) += span
  }

  @ongoing.append(parts)
}

// Runs that split may end with the same totals after all, and then they're one outage.
fn Runs.end(edit self, ending: NodeSet, status: [Status; node_count]) {
  var ended = Map<Course, NodeSet>()
  for edit run in @ongoing {
    var leaving = run.lamps.intersection(ending)
    run.lamps = run.lamps.difference(ending)
    while leaving.pop_alike(status) is some((after, lamps)) {
      causes = run.causes.map((cause, seconds) => (cause, seconds)).sorted_by(it => -it.1)
      course = Course { from: run.from, to: @position, before: run.before, after, causes }
      edit sharing = ended.get_or_insert(course, NodeSet.empty())
      sharing = sharing.union(lamps)
    }
  }

  @ongoing.retain(run => not run.lamps.is_empty())
  for course, lamps in ended {
    failed_commands = lamps.list().sum(lamp => @failed_commands[lamp])
    @picker.offer(Outage { lamps, course, failed_commands })
  }

  for lamp in ending.list() { @failed_commands[lamp] = 0 }
}
