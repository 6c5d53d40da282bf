// What each change means for one lamp and for one link. Only claims use this.
part of network

// Whether this is what `earlier` becomes, after one second's changes.
pub spec fn Network.follows(self, earlier: Network, second: Int, changes: [Change]) -> Bool {
  @last_event is some(last)
    and last == second
    and (if changes.has(:restart) {
      @last_restart is some(restart) and restart == second
    } else {
      @last_restart == earlier.last_restart
    })
    and @is_tidy(second + 1)
    and (every node: Node {
      @power[node] == power_after(earlier.power[node], node, changes)
    })
    and every link: Link {
      @state_at(link, second) == match link_after(earlier.state_at(link, second), link, changes) {
        :down | :lost(_) if @is_dark(link) => :down
        :down => :lost(second)
        reported => reported
      }
    }
}

pub spec fn Network.is_new(self) -> Bool {
  @last_event is none
    and @last_restart is none
    and @heard.is_empty()
    and @down.is_empty()
    and every node: Node { @power[node] is :absent and @off_until[node] is none }
}

// A link that's down is still one of the last known links of its ends. One that's lost isn't, but
// will be again if an end goes off in time.
spec type LinkState = up | down | lost(since: Int) | forgotten

spec fn power_after(start: Power, node: Node, changes: [Change]) -> Power {
  last = changes.last() else return start
  match last {
    :link_up(link) if node != hub and link.has_end(node) => :on
    :lamp_on(lamp) if lamp == node => :on
    :lamp_off(lamp) if lamp == node => :off
    :lamp_removed(lamp) if lamp == node => :absent
    else => power_after(start, node, changes[..changes.size - 1])
  }
}

spec fn link_after(start: LinkState, link: Link, changes: [Change]) -> LinkState {
  claim if start is :forgotten { result is :forgotten or changes.has(:link_up(link)) }
  claim if result is :forgotten { start is :forgotten or changes.any(it => removes(it, link)) }

  last = changes.last() else return start
  earlier = link_after(start, link, changes[..changes.size - 1])
  match last {
    :link_up(named) if named == link => :up
    :link_down(named) if named == link and earlier is :up => :down
    :restart if earlier is :up => :down
    :lamp_removed(lamp) if link.has_end(lamp) => :forgotten
    else => earlier
  }
}

spec fn removes(change: Change, link: Link) -> Bool {
  change is :lamp_removed(lamp) and link.has_end(lamp)
}

// The link's state in `second`, if there are no more events until then.
spec fn Network.state_at(self, link: Link, second: Int) -> LinkState {
  if @heard.has(link) { return :up }
  since = @lost_since(link) else return :forgotten
  if @is_dark(link) { :down } else if second - since <= 60 { :lost(since) } else { :forgotten }
}

// The same partway through `second`, before it's known which lamps will be off.
spec fn Network.state_during(self, link: Link, second: Int) -> LinkState {
  if @heard.has(link) { return :up }
  since = @lost_since(link) else return :forgotten
  if since == second { :down } else if second - since <= 60 { :lost(since) } else { :forgotten }
}

spec fn Network.is_too_old(self, link: Link, second: Int) -> Bool {
  @lost_since(link) is some(since) and second - since > 60
}

// When the link went down or one of its ends came back on, whichever was last.
spec fn Network.lost_since(self, link: Link) -> Int? {
  went_down = try @down.get(link)
  max(went_down, max(@off_until[link.low] else went_down, @off_until[link.high] else went_down))
}

spec fn Network.is_last_known(self, link: Link) -> Bool {
  @heard.has(link) or (@down.has(link) and @is_dark(link))
}

spec fn Network.is_dark(self, link: Link) -> Bool {
  @power[link.low] is :off or @power[link.high] is :off
}

// No link is both up and down, and nothing is dated `end` or later.
pub spec fn Network.is_tidy(self, end: Int) -> Bool {
  (every link: Link {
    if @down.get(link) is some(went_down) { went_down < end and not @heard.has(link) }
  })
    and every node: Node {
      if @off_until[node] is some(until) { until < end }
    }
}
