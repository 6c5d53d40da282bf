// A slow, plain version of SPEC.md, for tests to compare with. It shares no code with the program.

// Node 0 is the hub. A lamp that's neither on nor off isn't known.
pub data World { on: Set<Int> = Set(), off: Set<Int> = Set(), links: List<(Int, Int)> = [] }

fn World.reaches(self, lamp: Int) -> Bool {
  var reached = Set.of([0])
  loop {
    size = reached.size
    for (a, b) in @links {
      if reached.has(a) and @on.has(b) { reached.add(b) }
      if reached.has(b) and @on.has(a) { reached.add(a) }
    }

    if reached.size == size { return reached.has(lamp) }
  }
}

pub fn World.status(self, lamp: Int) -> Text {
  if @off.has(lamp) { return "off" }
  if not @on.has(lamp) { return "unknown" }
  if @reaches(lamp) { "reachable" } else { "stranded" }
}

pub fn World.blames(self, relay: Int, lamp: Int) -> Bool {
  @off.has(relay)
    and @status(lamp) == "stranded"
    and World { ..self, on: @on.union(Set.of([relay])) }.reaches(lamp)
}

pub fn World.depends(self, relay: Int, lamp: Int) -> Bool {
  relay != lamp
    and @status(lamp) == "reachable"
    and not World { ..self, on: @on.difference(Set.of([relay])) }.reaches(lamp)
}
