// Rebuilds a home's network from its hub's events, a second at a time.
part network_rules

import server/store
import ./mesh { hub, Link, Mesh, Node, node_count, Power }

// Seconds since the start of 1970.
pub type Second = Int

// A hub is silent once this many seconds have passed since its last event.
const silence_after = 300

pub type Lamp = Node where it != hub

pub type Change =
  | heartbeat
  | restart
  | link_up(Link)
  | link_down(Link)
  | lamp_on(Lamp)
  | lamp_off(Lamp)
  | lamp_removed(Lamp)
  | command_failed(Lamp)

pub fn Change.may_alter_mesh(self) -> Bool { self is not (:heartbeat | :command_failed(_)) }

pub type Network {
  power: [Power; node_count] = [:absent; node_count],
  heard: Set<Link> = Set(),

  // Links that went down while one end was off. That says nothing about whether they'd work, so
  // they stay among its last known links until both ends are on again.
  dormant: Set<Link> = Set(),
  pub readonly last_event: Second? = none,
}

pub Network is store.Row

pub fn Network.new() -> Network {
  claim result.is_new()

  Network {}
}

// Whether `mesh` has this network's lamps, and all of their last known links.
pub spec fn Network.has_mesh(self, mesh: Mesh) -> Bool {
  mesh.power == @power and every link: Link {
    mesh.links.has(link) == (@heard.has(link) or @dormant.has(link))
  }
}

// Whether `mesh` is what's known at `second`. That's nothing from five minutes after the hub's last
// event, or in the future.
pub spec fn Network.shows(self, mesh: Mesh, second: Int, now: Int) -> Bool {
  is_heard = @last_event is some(last) and second < last + 300 and second <= now
  if is_heard { @has_mesh(mesh) } else { mesh.is_blank() }
}

pub fn Network.mesh(self) -> Mesh {
  claim @has_mesh(result)

  Mesh { power: @power, links: @heard.keys() + @dormant.keys() }
}

pub fn Network.link_count(self) -> Int { @heard.size + @dormant.size }

// How many of the seconds from `from` up to `to` the hub's last event still vouches for. They're
// the first ones, and none is in the future.
pub fn Network.known_seconds(self, from: Second, to: Second, now: Second) -> Size {
  require from <= to
  claim result <= to - from

  last = @last_event else return 0
  max(min(min(last + silence_after, now + 1), to) - from, 0)
}

pub fn Network.is_silent(self, second: Second, now: Second) -> Bool {
  @known_seconds(second, second + 1, now) == 0
}

// What's known at `second`, given every event up to then. It has no lamps if the hub is silent.
pub fn Network.mesh_at(self, second: Second, now: Second) -> Mesh {
  claim @shows(result, second, now)

  if @is_silent(second, now) { Mesh.blank() } else { @mesh() }
}

// Takes all of one second's changes together, since a hub may report that a lamp's links are down
// just before it reports that the lamp is off.
pub fn Network.apply(edit self, second: Second, changes: [Change]) {
  claim @last_event == second
  claim if not changes.any(change => change.may_alter_mesh()) {
    @power == old @power and @heard == old @heard and @dormant == old @dormant
  }

  claim if (old self).is_tidy() { @follows(old self, second, changes) }

  // Nobody is blamed over a link that was never reported, and a lamp that's off loses none.
  claim if (old self).is_tidy() {
    every link: Link {
      if (old self).state_of(link) is :forgotten {
        @state_of(link) is :forgotten or changes.has(:link_up(link))
      } else if @is_dark(link) {
        @state_of(link) is not :forgotten or changes.any(it => removes(it, link))
      }
    }
  }

  // The dormant links that may have both ends on by the end of this second.
  var doubtful = Set<Link>()
  for done, change in changes {
    invariant if not changes[..done].any(it => it.may_alter_mesh()) {
      identical(self, old self) and doubtful.is_empty()
    }

    invariant every node: Node {
      @power[node] == power_after((old @power)[node], node, changes[..done])
    }

    invariant if (old self).is_tidy() {
      @is_tidy_except(doubtful) and every link: Link {
        @state_of(link) == link_after((old self).state_of(link), link, changes[..done])
      }
    }

    match change {
      :heartbeat | :command_failed(_) => {}
      :restart => @drop_all(edit doubtful)
      :link_down(link) => @drop(link, edit doubtful)
      :link_up(link) => @raise(link, edit doubtful)
      :lamp_on(lamp) => @switch_on(lamp, edit doubtful)
      :lamp_off(lamp) => @power[lamp] = :off
      :lamp_removed(lamp) => @remove(lamp)
    }
  }

  @forget(doubtful)
  @last_event = second
}

fn Network.forget(edit self, doubtful: Set<Link>) {
  claim @power == old @power and @heard == old @heard
  claim if doubtful.is_empty() { @dormant == old @dormant }
  claim every link: Link {
    @dormant.has(link) == ((old @dormant).has(link) and (@is_dark(link) or not doubtful.has(link)))
  }

  for link in doubtful {
    if @power[link.low] is not :off and @power[link.high] is not :off {
      _ = @dormant.swap_remove(link)
    }
  }
}

fn Network.drop(edit self, link: Link, edit doubtful: Set<Link>) {
  if not @heard.has(link) { return }
  _ = @heard.swap_remove(link)
  @dormant.add(link)
  doubtful.add(link)
}

fn Network.drop_all(edit self, edit doubtful: Set<Link>) {
  claim every link: Link {
    was_heard = (old @heard).has(link)
    not @heard.has(link)
      and @dormant.has(link) == (was_heard or (old @dormant).has(link))
      and doubtful.has(link) == (was_heard or (old doubtful).has(link))
  }

  @dormant.add_all(@heard)
  doubtful.add_all(@heard)
  @heard = Set()
}

// A lamp that's heard has power, even if the hub didn't say that it came on.
fn Network.raise(edit self, link: Link, edit doubtful: Set<Link>) {
  _ = @dormant.swap_remove(link)
  @heard.add(link)
  if link.low != hub { @switch_on(link.low, edit doubtful) }
  @switch_on(link.high, edit doubtful)
}

fn Network.switch_on(edit self, lamp: Lamp, edit doubtful: Set<Link>) {
  claim every node: Node {
    @power[node] == if node == lamp { :on } else { (old @power)[node] }
  }

  claim if (old self).is_tidy_except(old doubtful) { @is_tidy_except(doubtful) }

  if @power[lamp] is :off {
    doubtful.extend(possible_links(lamp).filter(link => @dormant.has(link)))
  }

  @power[lamp] = :on
}

fn Network.remove(edit self, lamp: Lamp) {
  claim every node: Node {
    @power[node] == if node == lamp { :absent } else { (old @power)[node] }
  }

  claim every link: Link {
    @heard.has(link) == ((old @heard).has(link) and not link.has_end(lamp))
      and @dormant.has(link) == ((old @dormant).has(link) and not link.has_end(lamp))
  }

  @power[lamp] = :absent
  links = possible_links(lamp)
  for done, link in links {
    invariant every other: Link {
      @heard.has(other) == ((old @heard).has(other) and not links[..done].has(other))
        and @dormant.has(other) == ((old @dormant).has(other) and not links[..done].has(other))
    }

    _ = @heard.swap_remove(link)
    _ = @dormant.swap_remove(link)
  }
}

// A dense network has far more links than this, so it's quicker to try these than to scan them.
fn possible_links(lamp: Lamp) -> List<Link> {
  claim every link: Link { result.has(link) == link.has_end(lamp) }

  var links = List<Link>()
  for other in 0..node_count {
    invariant every link: Link {
      links.has(link)
        == ((link.low == lamp and link.high < other) or (link.high == lamp and link.low < other))
    }

    if other != lamp { links.push(Link.between(lamp, Node(other))) }
  }

  links
}
