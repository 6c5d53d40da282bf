// A slow, plain version of SPEC.md, for tests to compare with. It shares no code with the program.
import random

// Node 0 is the hub. A lamp that's neither on nor off isn't known.
pub data World { on: Set<Int> = Set(), off: Set<Int> = Set(), links: List<(Int, Int)> = [] }

fn World.reaches(self, lamp: Int) -> Bool {
  var reached = Set.of([0])
  loop {
    size = reached.size
    for (a, b) in @links {
      if reached.has(a) and @on.has(b) { reached.add(b) }
      if reached.has(b) and @on.has(a) { reached.add(a) }
    }

    if reached.size == size { return reached.has(lamp) }
  }
}

pub fn World.status(self, lamp: Int) -> Text {
  if @off.has(lamp) { return "off" }
  if not @on.has(lamp) { return "unknown" }
  if @reaches(lamp) { "reachable" } else { "stranded" }
}

pub fn World.blames(self, relay: Int, lamp: Int) -> Bool {
  @off.has(relay)
    and @status(lamp) == "stranded"
    and World { ..self, on: @on.union(Set.of([relay])) }.reaches(lamp)
}

pub fn World.depends(self, relay: Int, lamp: Int) -> Bool {
  relay != lamp
    and @status(lamp) == "reachable"
    and not World { ..self, on: @on.difference(Set.of([relay])) }.reaches(lamp)
}

// Tries every set of the lamps that are off. `by_name` has the lamps in the order of their names.
pub fn World.switch_on(self, lamp: Int, by_name: [Int]) -> List<Int> {
  if @status(lamp) != "stranded" { return [] }
  var sets: List<List<Int>> = [[]]
  for place, relay in by_name {
    if @off.has(relay) { sets += sets.map(set => set + [place]) }
  }

  for places in sets.sorted().sorted_by(set => set.size) {
    chosen = places.map(place => by_name[place])
    if (World { ..self, on: @on.union(Set.of(chosen)) }).reaches(lamp) { return chosen }
  }

  []
}

pub type Kind =
  | heartbeat
  | restart
  | link_up
  | link_down
  | lamp_on
  | lamp_off
  | lamp_removed
  | command_failed

// An event about one lamp names it in `a`.
pub data Event { at: Int, kind: Kind, a: Int, b: Int }

// Returns the world at each of the first `count` seconds. `events` are in the order that they
// happened.
pub fn worlds(events: [Event], count: Int) -> List<World> {
  var world = World {}, all = List<World>()

  // For each link that's down, the number of seconds on end that both of its ends have been on.
  var down = Map<(Int, Int), Int>()
  for second in 0..count {
    for event in events.filter(it => it.at == second) { world.apply(event, edit down) }

    // A link that's down only counts while one of its ends is off, and is forgotten once it has
    // been lost for over 60 seconds.
    for link in down.keys() {
      down[link] = if world.off.has(link.0) or world.off.has(link.1) { 0 } else { down[link] + 1 }
    }

    world.links.retain(link => (down.get(link) else 0) <= 60)
    links = world.links.filter(link => (down.get(link) else 0) == 0)
    is_known = events.any(event => event.at <= second < event.at + 300)
      and not events.any(event => event.kind is :restart and event.at <= second <= event.at + 59)
    all.push(if is_known { World { ..world, links } } else { World {} })
  }

  all
}

fn World.apply(edit self, event: Event, edit down: Map<(Int, Int), Int>) {
  link = (min(event.a, event.b), max(event.a, event.b))
  match event.kind {
    :heartbeat | :command_failed => {}
    :restart => for known in @links { _ = down.get_or_insert(known, 0) }
    :link_down => _ = down.get_or_insert(link, 0)
    :link_up => {
      @links.push_unique(link)
      _ = down.swap_remove(link)
      for end in [event.a, event.b] {
        if end != 0 { @set_power(end, on: true, off: false) }
      }
    }
    :lamp_on => @set_power(event.a, on: true, off: false)
    :lamp_off => @set_power(event.a, on: false, off: true)
    :lamp_removed => {
      @set_power(event.a, on: false, off: false)
      @links.retain(((a, b)) => a != event.a and b != event.a)
    }
  }
}

fn World.set_power(edit self, lamp: Int, on: Bool, off: Bool) {
  if on { @on.add(lamp) } else { _ = @on.swap_remove(lamp) }
  if off { @off.add(lamp) } else { _ = @off.swap_remove(lamp) }
}

// A history of four lamps, with many ties, some gaps near five minutes, and enough links to matter.
pub fn random_events(seed: u64, count: Int) -> List<Event> {
  usual: List<Kind> =
    Kind.all.map(it => it) + [:link_up, :link_up, :link_up, :lamp_off, :lamp_off, :command_failed]

  // A restart hides the next minute, so it's the rarest.
  kinds = usual + usual.filter(kind => kind is not :restart)
  gaps = [0, 0, 0, 0, 0, 1, 1, 2, 5, 10, 20, 30]
  var rng = random.new(seed), events = List<Event>(), at = 0
  for _ in 0..count {
    at += if rng.below(25) == 0 { 299 + rng.below(4) } else { gaps[rng.below(gaps.size)] }
    a = 1 + rng.below(4)
    events.push(Event { at, kind: kinds[rng.below(kinds.size)], a, b: (a + 1 + rng.below(4)) % 5 })
  }

  events
}

// A history of two lamps, in which each of the three links is lost many times. Events often come
// just under or just over a minute after an earlier one.
pub fn random_outages(seed: u64, count: Int) -> List<Event> {
  kinds: List<Kind> = Kind.all.map(it => it)
    + List.filled(3, [Kind.link_up, :link_up, :link_down, :lamp_off, :lamp_on]).flat_map(it => it)
  gaps = [0, 0, 0, 0, 1, 1, 1, 2, 30, 30, 58, 59, 60, 61]
  var rng = random.new(seed), events = List<Event>(), at = 0
  for _ in 0..count {
    at += gaps[rng.below(gaps.size)]
    a = 1 + rng.below(2)
    events.push(Event { at, kind: kinds[rng.below(kinds.size)], a, b: (a + 1 + rng.below(2)) % 3 })
  }

  events
}
