// What each change means for one lamp and for one link. Only claims use this.
part of network

// Whether this is what `earlier` becomes, after one second's changes.
pub spec fn Network.follows(self, earlier: Network, second: Int, changes: [Change]) -> Bool {
  @last_event is some(last)
    and last == second
    and @is_tidy()
    and (every node: Node {
      @power[node] == power_after(earlier.power[node], node, changes)
    })
    and every link: Link {
      reported = link_after(earlier.state_of(link), link, changes)
      @state_of(link)
        == if reported is :down and not @is_dark(link) { :forgotten } else { reported }
    }
}

pub spec fn Network.is_new(self) -> Bool {
  @last_event is none
    and @heard.is_empty()
    and @dormant.is_empty()
    and every node: Node { @power[node] is :absent }
}

// A link that's down is still one of the last known links of its ends.
spec type LinkState = up | down | forgotten

spec fn power_after(start: Power, node: Node, changes: [Change]) -> Power {
  last = changes.last() else return start
  match last {
    :link_up(link) if node != hub and link.has_end(node) => :on
    :lamp_on(lamp) if lamp == node => :on
    :lamp_off(lamp) if lamp == node => :off
    :lamp_removed(lamp) if lamp == node => :absent
    else => power_after(start, node, changes[..changes.size - 1])
  }
}

spec fn link_after(start: LinkState, link: Link, changes: [Change]) -> LinkState {
  claim if start is :forgotten { result is :forgotten or changes.has(:link_up(link)) }
  claim if result is :forgotten { start is :forgotten or changes.any(it => removes(it, link)) }

  last = changes.last() else return start
  earlier = link_after(start, link, changes[..changes.size - 1])
  match last {
    :link_up(named) if named == link => :up
    :link_down(named) if named == link and earlier is :up => :down
    :restart if earlier is :up => :down
    :lamp_removed(lamp) if link.has_end(lamp) => :forgotten
    else => earlier
  }
}

spec fn removes(change: Change, link: Link) -> Bool {
  change is :lamp_removed(lamp) and link.has_end(lamp)
}

spec fn Network.state_of(self, link: Link) -> LinkState {
  if @heard.has(link) { :up } else if @dormant.has(link) { :down } else { :forgotten }
}

spec fn Network.is_dark(self, link: Link) -> Bool {
  @power[link.low] is :off or @power[link.high] is :off
}

// Between seconds, a link that's down is only remembered while one of its ends is off.
pub spec fn Network.is_tidy(self) -> Bool { @is_tidy_except(Set()) }

spec fn Network.is_tidy_except(self, doubtful: Set<Link>) -> Bool {
  every link: Link {
    if @dormant.has(link) {
      not @heard.has(link) and (@is_dark(link) or doubtful.has(link))
    }
  }
}
