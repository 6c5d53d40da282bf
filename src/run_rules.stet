// What it means for runs and pages to agree with each second's mesh. Only claims use this.
part of runs

pub spec fn Outage.has(self, stretch: Stretch) -> Bool {
  @lamps.has(stretch.start.lamp) and @course.fits(stretch)
}

spec fn Course.fits(self, stretch: Stretch) -> Bool {
  @from == stretch.start.from
    and @to == stretch.to
    and @before == stretch.start.before
    and @after == stretch.after
}

spec fn Run.has(self, start: Start) -> Bool {
  @lamps.has(start.lamp) and @from == start.from and @before == start.before
}

spec fn has_start(runs: [Run], start: Start) -> Bool {
  any run in runs { run.has(start) }
}

spec fn has_stretch(outages: Map<Course, NodeSet>, stretch: Stretch) -> Bool {
  any course: Course {
    outages.get(course) is some(lamps) and lamps.has(stretch.start.lamp) and course.fits(stretch)
  }
}

// Whether `stretch` is that of one of `ending`, and stops at `to` with these statuses.
spec fn is_ending(
  stretch: Stretch,
  ending: NodeSet,
  to: Int,
  status: [Status; node_count],
) -> Bool {
  ending.has(stretch.start.lamp)
    and stretch.to == to
    and stretch.after == status[stretch.start.lamp]
}

// Whether each run and each outage so far is real, and none is missing unless the page leaves some
// out.
pub spec fn Runs.is_faithful(self) -> Bool {
  @trace.period_start() <= @position
    and @trace.end() == @position
    and (every lamp: Node {
      @status[lamp] == @trace.status(lamp, @position - 1)
        and @stranded.has(lamp)
          == (@trace.period_start() < @position
            and @picker.selection.lamps.has(lamp)
            and @status[lamp] is :stranded)
    })
    and (every start: Start {
      is_real = @picker.selection.lamps.has(start.lamp) and @trace.lasts(start, @position)
      if has_start(@ongoing, start) { is_real } else { not (is_real and @picker.is_whole()) }
    })
    and every stretch: Stretch {
      is_real = @picker.selection.lamps.has(stretch.start.lamp) and @trace.has(stretch, @position)
      if @picker.has(stretch) { is_real } else { not (is_real and @picker.is_whole()) }
    }
}

// Whether each of the page's outages is real, and it has them all if it's the only page and the
// selection takes any length and any culprit.
pub spec fn lists_outages(page: Page, selection: Selection, trace: Trace, to: Int) -> Bool {
  every stretch: Stretch {
    is_real = selection.lamps.has(stretch.start.lamp) and trace.has(stretch, to)
    if page.has(stretch) {
      is_real
    } else {
      not (is_real and selection.skips_none() and page.next is none)
    }
  }
}
