// What it means for a report to list a tally. Only claims use this.
part of reports

// Whether `list` has each lamp with some seconds, and no other, with the most seconds first.
spec fn lists_shares(list: [Share], roster: Roster, seconds_of: fn(Node) -> Int) -> Bool {
  (every share in list {
    share.seconds > 0 and any lamp: Node {
      roster.has_lamp(lamp, share.name) and share.seconds == seconds_of(lamp)
    }
  })
    and (every lamp: Node {
      if roster.is_lamp(lamp) and seconds_of(lamp) > 0 {
        any share in list {
          roster.has_lamp(lamp, share.name) and share.seconds == seconds_of(lamp)
        }
      }
    })
    and every i in 1..list.size { list[i - 1].seconds >= list[i].seconds }
}

spec fn is_culprit(entry: Culprit, roster: Roster, tally: Tally, relay: Node) -> Bool {
  roster.has_lamp(relay, entry.name)
    and lists_shares(entry.stranded, roster, lamp => tally.blame_seconds[relay][lamp])
    and entry.lamp_seconds == entry.stranded.sum(share => share.seconds)
}

spec fn lists_culprits(list: [Culprit], roster: Roster, tally: Tally) -> Bool {
  (every entry in list {
    entry.lamp_seconds > 0 and any relay: Node { is_culprit(entry, roster, tally, relay) }
  })
    and (every relay: Node, lamp: Node {
      if roster.is_lamp(relay) and roster.is_lamp(lamp) and tally.blame_seconds[relay][lamp] > 0 {
        any entry in list { is_culprit(entry, roster, tally, relay) }
      }
    })
    and every i in 1..list.size { list[i - 1].lamp_seconds >= list[i].lamp_seconds }
}

spec fn is_exposed(entry: ExposedLamp, roster: Roster, tally: Tally, lamp: Node) -> Bool {
  roster.has_lamp(lamp, entry.name)
    and entry.stranded_seconds == tally.seconds[lamp].stranded
    and entry.single_relay_seconds == tally.single_relay_seconds[lamp]
    and lists_shares(entry.depended_on, roster, relay => tally.dependence_seconds[relay][lamp])
}

spec fn time_at_risk(entry: ExposedLamp) -> Int {
  entry.stranded_seconds + entry.single_relay_seconds
}

spec fn lists_exposed(list: [ExposedLamp], roster: Roster, tally: Tally) -> Bool {
  (every entry in list {
    time_at_risk(entry) > 0 and any lamp: Node { is_exposed(entry, roster, tally, lamp) }
  })
    and (every lamp: Node {
      if roster.is_lamp(lamp)
          and tally.seconds[lamp].stranded + tally.single_relay_seconds[lamp] > 0 {
        any entry in list { is_exposed(entry, roster, tally, lamp) }
      }
    })
    and every i in 1..list.size { time_at_risk(list[i - 1]) >= time_at_risk(list[i]) }
}

spec fn has_totals(entry: LampTotals, roster: Roster, tally: Tally, lamp: Node) -> Bool {
  roster.has_lamp(lamp, entry.name)
    and entry.seconds == tally.seconds[lamp]
    and entry.single_relay_seconds == tally.single_relay_seconds[lamp]
}

spec fn lists_totals(list: [LampTotals], roster: Roster, tally: Tally) -> Bool {
  (every entry in list {
    any lamp: Node { has_totals(entry, roster, tally, lamp) }
  })
    and every lamp: Node {
      if roster.is_lamp(lamp) {
        any entry in list { has_totals(entry, roster, tally, lamp) }
      }
    }
}

spec fn Report.lists(self, roster: Roster, tally: Tally) -> Bool {
  lists_culprits(@culprits, roster, tally)
    and lists_exposed(@needs_neighbor, roster, tally)
    and lists_totals(@lamps, roster, tally)
}
