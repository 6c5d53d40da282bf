// Rebuilds a home's network from its hub's events, a second at a time.
part network_rules

import server/store
import ./mesh { hub, Link, Mesh, Node, node_count, Power }

// Seconds since the start of 1970.
pub type Second = Int

// A hub is silent once this many seconds have passed since its last event.
const silence_after = 300

// A lost link is put down to a lamp that goes off at most this many seconds later.
const max_off_delay = 60

// A hub that restarts has this many seconds to report its links again.
const restart_length = 60

pub type Lamp = Node where it != hub

pub type Change =
  | heartbeat
  | restart
  | link_up(Link)
  | link_down(Link)
  | lamp_on(Lamp)
  | lamp_off(Lamp)
  | lamp_removed(Lamp)
  | command_failed(Lamp)

pub fn Change.may_alter_mesh(self) -> Bool { self is not (:heartbeat | :command_failed(_)) }

pub type Network {
  power: [Power; node_count] = [:absent; node_count],
  heard: Set<Link> = Set(),

  // The second in which each link went down. It's among the last known links while an end is off,
  // and lost while both are on. Switching a lamp moves none of these, since it may have 255.
  down: Map<Link, Second> = Map(),

  // When each lamp last came back on. While it's off, this keeps up with the events, so that its
  // links don't expire.
  off_until: [Second?; node_count] = [none; node_count],
  pub readonly last_event: Second? = none,
  pub readonly last_restart: Second? = none,
}

pub Network is store.Row

pub fn Network.new() -> Network {
  claim result.is_new()

  Network {}
}

// Whether `mesh` has this network's lamps, and all of their last known links.
pub spec fn Network.has_mesh(self, mesh: Mesh) -> Bool {
  mesh.power == @power and every link: Link { mesh.links.has(link) == @is_last_known(link) }
}

// Whether `mesh` is what's known at `second`. That's nothing from five minutes after the hub's last
// event, for a minute from a restart, or in the future.
pub spec fn Network.shows(self, mesh: Mesh, second: Int, now: Int) -> Bool {
  is_heard = @last_event is some(last) and second < last + 300 and second <= now
  is_starting = @last_restart is some(restart) and second <= restart + 59
  if is_heard and not is_starting { @has_mesh(mesh) } else { mesh.is_blank() }
}

pub fn Network.mesh(self) -> Mesh {
  claim @has_mesh(result)

  dormant = @down.keys().filter(link => @power[link.low] is :off or @power[link.high] is :off)
  Mesh { power: @power, links: @heard.keys() + dormant }
}

pub fn Network.link_count(self) -> Int { @heard.size + @down.size }

// The second from which the hub's last event no longer vouches for the network. It never vouches
// for the future.
fn Network.silent_from(self, now: Second) -> Second {
  last = @last_event else return Int.min_value()
  min(last + silence_after, now + 1)
}

pub fn Network.is_silent(self, second: Second, now: Second) -> Bool { second >= @silent_from(now) }

// The part of the seconds from `from` up to `to` in which the lamps are known, if there are no more
// events until then. Before it the hub is restarting, and after it the hub is silent.
pub fn Network.known_part(self, from: Second, to: Second, now: Second) -> (Second, Second) {
  require from <= to
  claim from <= result.0 <= result.1 <= to

  ready = if @last_restart is some(restart) { restart + restart_length } else { from }
  start = ready.clamp(from, to)
  (start, @silent_from(now).clamp(start, to))
}

pub fn Network.is_known(self, second: Second, now: Second) -> Bool {
  (start, end) = @known_part(second, second + 1, now)
  start < end
}

// What's known at `second`, given every event up to then.
pub fn Network.mesh_at(self, second: Second, now: Second) -> Mesh {
  claim @shows(result, second, now)

  if @is_known(second, now) { @mesh() } else { Mesh.blank() }
}

// Takes all of one second's changes together, so a lamp that goes off and on again within it was
// never off.
pub fn Network.apply(edit self, second: Second, changes: [Change]) {
  claim @last_event == second
  claim if not changes.any(change => change.may_alter_mesh()) {
    @power == old @power
      and every link: Link { @is_last_known(link) == (old self).is_last_known(link) }
  }

  claim if (old self).is_tidy(second) { @follows(old self, second, changes) }

  // Nobody is blamed over a link that was never reported or has been lost for too long, and a lamp
  // that's off loses none of the others.
  claim if (old self).is_tidy(second) {
    every link: Link {
      if (old self).state_at(link, second) is :forgotten {
        (@state_at(link, second) is :forgotten and not @is_last_known(link))
          or changes.has(:link_up(link))
      } else if @is_dark(link) {
        @is_last_known(link) or changes.any(it => removes(it, link))
      }
    }
  }

  @begin(second)
  spec begun = self
  for done, change in changes {
    invariant if not changes[..done].any(it => it.may_alter_mesh()) { identical(self, begun) }
    invariant @last_restart
      == if changes[..done].has(:restart) { second } else { old @last_restart }
    invariant every node: Node {
      @power[node] == power_after((old @power)[node], node, changes[..done])
    }

    invariant if (old self).is_tidy(second) {
      @is_tidy(second + 1) and every link: Link {
        @state_during(link, second)
          == link_after((old self).state_at(link, second), link, changes[..done])
      }
    }

    invariant every link: Link { not (@is_dark(link) and @is_too_old(link, second)) }

    match change {
      :heartbeat | :command_failed(_) => {}
      :restart => @restart(second)
      :link_down(link) => if @heard.swap_remove(link) { @down[link] = second }
      :link_up(link) => @raise(link)
      :lamp_on(lamp) => @power[lamp] = :on
      :lamp_off(lamp) => @switch_off(lamp, second)
      :lamp_removed(lamp) => @remove(lamp)
    }
  }

  @last_event = second
}

fn Network.begin(edit self, second: Second) {
  claim every link: Link { @is_last_known(link) == (old self).is_last_known(link) }
  claim every link: Link { not (@is_dark(link) and @is_too_old(link, second)) }
  claim if (old self).is_tidy(second) {
    @is_tidy(second + 1) and every link: Link {
      @state_during(link, second) == (old self).state_at(link, second)
    }
  }

  for node in 0..node_count {
    if @power[node] is :off { @off_until[node] = second }
  }

  // This only saves space, and may have every link to look at, so once an hour is enough.
  if @last_event is some(last) and last / 3600 != second / 3600 {
    @forget_expired(@down.keys(), second)
  }
}

// Whether this link has been lost for too long to count again.
fn Network.has_expired(self, link: Link, second: Second) -> Bool {
  went_down = @down.get(link) else return false
  came_on = max(@off_until[link.low] else went_down, @off_until[link.high] else went_down)
  second > max(went_down, came_on) + max_off_delay
}

fn Network.forget_expired(edit self, links: [Link], second: Second) {
  claim every link: Link {
    @down.get(link)
      == if links.has(link) and (old self).is_too_old(link, second) {
        none
      } else {
        (old @down).get(link)
      }
  }

  for link in links {
    if @has_expired(link, second) { _ = @down.swap_remove(link) }
  }
}

fn Network.restart(edit self, second: Second) {
  claim @last_restart == second
  claim every link: Link {
    not @heard.has(link)
      and @down.get(link) == if (old @heard).has(link) { second } else { (old @down).get(link) }
  }

  for link in @heard { @down[link] = second }
  @heard = Set()
  @last_restart = second
}

// A lamp that's heard has power, even if the hub didn't say that it came on.
fn Network.raise(edit self, link: Link) {
  _ = @down.swap_remove(link)
  @heard.add(link)
  if link.low != hub { @power[link.low] = :on }
  @power[link.high] = :on
}

// The lamp's lost links count again, so those that have expired have to go first.
fn Network.switch_off(edit self, lamp: Lamp, second: Second) {
  if @power[lamp] is not :off { @forget_expired(possible_links(lamp), second) }
  @power[lamp] = :off
}

fn Network.remove(edit self, lamp: Lamp) {
  claim every node: Node {
    @power[node] == if node == lamp { :absent } else { (old @power)[node] }
  }

  claim every link: Link {
    @heard.has(link) == ((old @heard).has(link) and not link.has_end(lamp))
      and @down.get(link) == if link.has_end(lamp) { none } else { (old @down).get(link) }
  }

  @power[lamp] = :absent
  links = possible_links(lamp)
  for done, link in links {
    invariant every other: Link {
      @heard.has(other) == ((old @heard).has(other) and not links[..done].has(other))
        and @down.get(other) == if links[..done].has(other) { none } else { (old @down).get(other) }
    }

    _ = @heard.swap_remove(link)
    _ = @down.swap_remove(link)
  }
}

// A dense network has far more links than this, so it's quicker to try these than to scan them.
fn possible_links(lamp: Lamp) -> List<Link> {
  claim every link: Link { result.has(link) == link.has_end(lamp) }

  var links = List<Link>()
  for other in 0..node_count {
    invariant every link: Link {
      links.has(link)
        == ((link.low == lamp and link.high < other) or (link.high == lamp and link.low < other))
    }

    if other != lamp { links.push(Link.between(lamp, Node(other))) }
  }

  links
}
