// Turns the seconds in which lamps are stranded into outages.
part run_rules

import ./causes { Cause, Explanation }
import ./diagnosis { Status }
import ./mesh { Node, node_count, Ranks }
import ./network { Second }
import ./node_sets { NodeSet }
import ./pages { Page, Picker, Selection }
import ./traces { Start, Stretch, Trace }

// What the lamps of one outage have in common. The causes have their seconds, with the most first.
pub data Course {
  from: Second,
  to: Second,
  before: Status,
  after: Status,
  causes: List<(Cause, Size)>,
}

pub data Outage { lamps: NodeSet, course: Course, failed_commands: Size }

// Lamps that are still stranded, and have had the same cause in each second so far. The causes are
// in the order that they first occurred.
data Run { lamps: NodeSet, from: Second, before: Status, causes: Map<Cause, Size> = Map() }

// The seconds up to `position` have been added.
pub type Runs {
  pub readonly trace: ProofOnly<Trace>,
  pub readonly picker: Picker,
  pub readonly position: Second,

  // Each lamp's status in the second before `position`.
  status: [Status; node_count],

  // The selection's lamps that were stranded in that second, if it's one that was added.
  stranded: NodeSet = NodeSet.empty(),
  ongoing: List<Run> = [],

  // Each lamp's failed commands since it was last anything but stranded.
  failed_commands: [Size; node_count] = [0; node_count],
}

// `before` is about the second before `from`.
pub fn Runs.new(from: Second, before: Explanation, selection: Selection, ranks: Ranks) -> Runs {
  claim result.is_faithful() and result.picker.selection == selection and result.position == from
  claim result.trace.period_start() == from and result.trace.meshes == [before.mesh]

  spec trace = Trace { from: from - 1, meshes: [before.mesh] }
  Runs {
    trace: proof_only(trace),
    picker: Picker(selection, ranks),
    position: from,
    status: before.status,
  }
}

// Adds seconds that are all alike.
pub fn Runs.add(edit self, found: Explanation, span: Size) {
  require span > 0
  claim @position == old @position + span and @picker.selection == old @picker.selection
  claim @trace.extends(old @trace, found.mesh, span)
  claim if (old self).is_faithful() { @is_faithful() }

  stranded =
    NodeSet.of(lamp => found.status[lamp] is :stranded).intersection(@picker.selection.lamps)
  @end(@stranded.difference(stranded), found.status)

  @begin(stranded.difference(@stranded))

  // A long run can gather many causes, so it's dropped as soon as it can't be shown.
  @ongoing.retain(run => @picker.may_keep(run.from))
  @add_causes(found.causes, span)
  @position += span
  @status = found.status
  @stranded = stranded
  @trace = proof_only(@trace.plus(found.mesh, span))
  proof traces.extending_keeps_the_past(old @trace, @trace, found.mesh, span)
}

// The command failed in the next second to be added.
pub fn Runs.add_failed_command(edit self, found: Explanation, lamp: Node) {
  claim if (old self).is_faithful() { @is_faithful() }

  if found.status[lamp] is :stranded { @failed_commands[lamp] += 1 }
}

// `after` is about the first second that wasn't added.
pub fn Runs.finish(take self, after: Explanation) -> Page {
  claim if (old self).is_faithful() {
    lists_outages(result, old @picker.selection, (old @trace).plus(after.mesh, 1), old @position)
  }

  @end(@stranded, after.status)
  (take @picker).finish()
}

fn Runs.begin(edit self, starting: NodeSet) {
  claim every start: Start {
    has_start(@ongoing, start)
      == (has_start(old @ongoing, start)
        or (starting.has(start.lamp)
          and start.from == @position
          and start.before == @status[start.lamp]))
  }

  var left = copy starting
  while left.pop_alike(@status) is some((before, lamps)) {
    invariant every lamp: Node { starting.has(lamp) or not left.has(lamp) }
    invariant every start: Start {
      has_start(@ongoing, start)
        == (has_start(old @ongoing, start)
          or (starting.has(start.lamp)
            and not left.has(start.lamp)
            and start.from == @position
            and start.before == @status[start.lamp]))
    }

    @ongoing.push(Run { lamps, from: @position, before })
  }
}

fn Runs.add_causes(edit self, causes: [Cause; node_count], span: Size) {
  claim every start: Start { has_start(@ongoing, start) == has_start(old @ongoing, start) }

  var parts = List<Run>()
  for i in 0..@ongoing.size { @ongoing[i].add_causes(causes, span, edit parts) }
  @ongoing.append(parts)
}

// The lamps whose cause isn't the first one's split off into `parts`.
fn Run.add_causes(edit self, causes: [Cause; node_count], span: Size, edit parts: List<Run>) {
  claim every start: Start {
    (@has(start) or has_start(parts, start))
      == ((old self).has(start) or has_start(old parts, start))
  }

  var others = copy @lamps
  (first_cause, first_lamps) = others.pop_alike(causes) else panic("a run has a lamp")
  while others.pop_alike(causes) is some((cause, lamps)) {
    invariant every lamp: Node {
      if others.has(lamp) { @lamps.has(lamp) and not first_lamps.has(lamp) }
    }

    invariant every start: Start {
      has_start(parts, start)
        == (has_start(old parts, start)
          or (@has(start) and not first_lamps.has(start.lamp) and not others.has(start.lamp)))
    }

    var part = Run { ..self, lamps }
    part.causes.get_or_insert(cause, 0) += span
    parts.push(part)
  }

  @lamps = first_lamps
  @causes.get_or_insert(first_cause, 0) += span
}

fn Runs.end(edit self, ending: NodeSet, status: [Status; node_count]) {
  claim @picker.selection == old @picker.selection
    and ((old @picker).is_whole() or not @picker.is_whole())
  claim every start: Start {
    has_start(@ongoing, start) == (has_start(old @ongoing, start) and not ending.has(start.lamp))
  }

  claim every stretch: Stretch {
    is_offered = (old @picker).has(stretch)
      or (has_start(old @ongoing, stretch.start) and is_ending(stretch, ending, @position, status))
    if @picker.has(stretch) {
      is_offered
    } else {
      not (is_offered and @picker.is_whole() and stretch.start.from < stretch.to)
    }
  }

  // Runs that split may end with the same totals after all, and then they're one outage.
  var ended = Map<Course, NodeSet>()
  for done, run in @ongoing {
    invariant every stretch: Stretch {
      has_stretch(ended, stretch)
        == (has_start(@ongoing[..done], stretch.start)
          and is_ending(stretch, ending, @position, status))
    }

    run.add_endings(ending, @position, status, edit ended)
  }

  @offer(ended)
  for edit run in @ongoing { run.lamps = run.lamps.difference(ending) }
  @ongoing.retain(run => not run.lamps.is_empty())
  for lamp in ending.list() { @failed_commands[lamp] = 0 }
}

fn Run.add_endings(
  self,
  ending: NodeSet,
  to: Second,
  status: [Status; node_count],
  edit ended: Map<Course, NodeSet>,
) {
  claim every stretch: Stretch {
    has_stretch(ended, stretch)
      == (has_stretch(old ended, stretch)
        or (@has(stretch.start) and is_ending(stretch, ending, to, status)))
  }

  var left = @lamps.intersection(ending)
  while left.pop_alike(status) is some((after, lamps)) {
    invariant every lamp: Node {
      if left.has(lamp) { @lamps.has(lamp) and ending.has(lamp) }
    }

    invariant every stretch: Stretch {
      has_stretch(ended, stretch)
        == (has_stretch(old ended, stretch)
          or (@has(stretch.start)
            and is_ending(stretch, ending, to, status)
            and not left.has(stretch.start.lamp)))
    }

    causes = @causes.map((cause, seconds) => (cause, seconds)).sorted_by(it => -it.1)
    share(edit ended, Course { from: @from, to, before: @before, after, causes }, lamps)
  }
}

fn share(edit outages: Map<Course, NodeSet>, take course: Course, lamps: NodeSet) {
  claim every stretch: Stretch {
    has_stretch(outages, stretch)
      == (has_stretch(old outages, stretch)
        or (lamps.has(stretch.start.lamp) and (old course).fits(stretch)))
  }

  edit sharing = outages.get_or_insert(course, NodeSet.empty())
  sharing = sharing.union(lamps)
}

fn Runs.offer(edit self, ended: Map<Course, NodeSet>) {
  claim @picker.selection == old @picker.selection
    and ((old @picker).is_whole() or not @picker.is_whole())
  claim every stretch: Stretch {
    is_offered = (old @picker).has(stretch) or has_stretch(ended, stretch)
    if @picker.has(stretch) {
      is_offered
    } else {
      not (is_offered and @picker.is_whole() and stretch.start.from < stretch.to)
    }
  }

  for course, lamps in ended {
    invariant every stretch: Stretch {
      is_offered = (old @picker).has(stretch) or any done: Course {
        ended.get(done) is some(its)
          and not _rest.has(done)
          and its.has(stretch.start.lamp)
          and done.fits(stretch)
      }

      if @picker.has(stretch) {
        is_offered
      } else {
        not (is_offered and @picker.is_whole() and stretch.start.from < stretch.to)
      }
    }

    failed_commands = lamps.list().sum(lamp => @failed_commands[lamp])
    @picker.offer(Outage { lamps, course, failed_commands })
  }
}
