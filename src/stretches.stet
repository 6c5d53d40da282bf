// What it means for a lamp to have an outage. Only claims use this.
part of traces

// One lamp's part in an outage.
pub spec data Stretch { start: Start, to: Int, after: Status }
pub spec data Start { lamp: Node, from: Int, before: Status }

// An outage says what came before it, so the trace begins with the second before the period.
pub spec fn Trace.period_start(self) -> Int { @from + 1 }

// Whether the lamp is stranded from `start` up to `to`, and not just before, within the period.
pub spec fn Trace.lasts(self, start: Start, to: Int) -> Bool {
  @period_start() <= start.from < to
    and start.before == @status(start.lamp, start.from - 1)
    and (start.before is not :stranded or start.from == @period_start())
    and every second in start.from..to { @status(start.lamp, second) is :stranded }
}

// Whether `stretch` is as long as it can be within a period that ends at `to`.
pub spec fn Trace.has(self, stretch: Stretch, to: Int) -> Bool {
  @lasts(stretch.start, stretch.to)
    and stretch.to <= to
    and stretch.to < @end()
    and stretch.after == @status(stretch.start.lamp, stretch.to)
    and (stretch.after is not :stranded or stretch.to == to)
}

pub spec fn Stretch.covers(self, lamp: Node, second: Int) -> Bool {
  @start.lamp == lamp and @start.from <= second < @to
}

pub proof fn extending_keeps_the_past(earlier: Trace, later: Trace, mesh: Mesh, span: Int) {
  require later.extends(earlier, mesh, span), span > 0
  claim every lamp: Node, second: Int {
    if second < later.end() {
      later.status(lamp, second)
        == if second < earlier.end() { earlier.status(lamp, second) } else { status_in(mesh, lamp) }
    }
  }

  claim if earlier.period_start() <= earlier.end() {
    every start: Start {
      later.lasts(start, later.end())
        == (status_in(mesh, start.lamp) is :stranded
          and (earlier.lasts(start, earlier.end())
            or (start.from == earlier.end()
              and start.before == earlier.status(start.lamp, start.from - 1)
              and (start.before is not :stranded or start.from == earlier.period_start()))))
    }
  }

  claim every stretch: Stretch {
    ends_here = earlier.lasts(stretch.start, earlier.end())
      and stretch.to == earlier.end()
      and stretch.after == status_in(mesh, stretch.start.lamp)
    had = earlier.has(stretch, earlier.end())
    later.has(stretch, earlier.end()) == (had or ends_here)
      and later.has(stretch, later.end()) == (had or (ends_here and stretch.after is not :stranded))
  }
}

// So a lamp's outages add up to its stranded seconds.
pub proof fn each_stranded_second_is_in_one(trace: Trace, to: Int, lamp: Node, second: Int) {
  require to < trace.end()
  claim (trace.period_start() <= second < to and trace.status(lamp, second) is :stranded)
    == any stretch: Stretch { trace.has(stretch, to) and stretch.covers(lamp, second) }
  claim every a: Stretch, b: Stretch {
    if trace.has(a, to) and trace.has(b, to) and a.covers(lamp, second) and b.covers(lamp, second) {
      a == b
    }
  }

  if trace.period_start() <= second < to and trace.status(lamp, second) is :stranded {
    spec (first, end) = (trace.run_start(lamp, second), trace.run_end(lamp, second, to))
    spec start = Start { lamp, from: first, before: trace.status(lamp, first - 1) }
    spec stretch = Stretch { start, to: end, after: trace.status(lamp, end) }
    prove trace.has(stretch, to) and stretch.covers(lamp, second)
  }
}

spec fn Trace.run_start(self, lamp: Node, second: Int) -> Int {
  require @period_start() <= second
  decreases second - @period_start()
  claim @period_start() <= result <= second
    and (result == @period_start() or @status(lamp, result - 1) is not :stranded)
  claim every it in result..second { @status(lamp, it) is :stranded }

  if second == @period_start() or @status(lamp, second - 1) is not :stranded { return second }
  @run_start(lamp, second - 1)
}

spec fn Trace.run_end(self, lamp: Node, second: Int, to: Int) -> Int {
  require second <= to
  decreases to - second
  claim second <= result <= to and (result == to or @status(lamp, result) is not :stranded)
  claim every it in second..result { @status(lamp, it) is :stranded }

  if second == to or @status(lamp, second) is not :stranded { return second }
  @run_end(lamp, second + 1, to)
}
