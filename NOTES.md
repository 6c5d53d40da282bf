# Notes

## Rules that must always hold
1. My lamp is blamed for stranding another only if switching it back on, with the links that it last had, would reconnect that lamp.
2. Each lamp's reachable, stranded, off and unknown seconds add up exactly to the period that I asked for.
3. While my hub is silent, and for a minute from a restart, all of its lamps are unknown, and none is blamed.
4. A lamp is said to depend on a relay exactly when losing that relay would cut it off.
5. An event that was acknowledged is kept and counts once, however late or often my hub sends it.
6. Only I and the staff I've invited can see my home, and only my hub can add to its history.
7. A link that stays lost for over 60 seconds gets no lamp blamed until it's reported up again.
8. The same events give the same answers, with `links` in the same order, however late and in whatever order they come, across midnight, and whichever release stored them.
9. Across all pages, unfiltered, every second in which my lamp is stranded is in exactly one of its outages, and no other second is. So they add up to the report's stranded seconds.
10. Switching on all the lamps in a `switch_on` that isn't empty would reconnect that lamp, and no fewer would.
11. For a given period, an outage has the same `culprit` on every page and with any filters, and the pages for `culprit=NAME` have exactly that culprit's outages, in the same order as without the filter.
12. Failed commands never use up a day's room for other events.
13. A session over ten minutes old can't delete a home, or let anyone new into one, without my password. No session outlasts a change of password.

## Other rules
- A link that's reported down in the second that a lamp goes off, or while either end is off, is still one of that lamp's last known links.
- A lost link's 60 seconds don't start again at a `restart`, or if a lamp goes off and on within one second.
- Switching a lamp on brings back each of its links that wasn't reported down.
- A lamp is unknown until a `link_up`, `lamp_on` or `lamp_off` names it, and again after `lamp_removed`. It stays in the home's lists either way.
- A failed command changes no lamp's status. It's counted under the status that its lamp has in that second.
- A lamp that hears the hub directly never depends on a single relay, since the hub isn't one.
- An outage that's still going on ends with the present second, so if the period goes further, its `after` is `unknown`.
- If several of `lamp`, `culprit` and `cursor` are bad, the refusal names the first in that order.
- Of two events in a batch that conflict with each other, the refusal names the later.
- Lamp names are case-sensitive. Members' names aren't, and can't be email addresses.
- An invitation takes effect at once, and lasts until the owner or the invited member ends it.
- `POST /password` with no `password` gets 403 `bad_password`, as with a wrong one. With no `new_password` it gets 400.
- History is kept until its home is deleted. Deleting an account deletes its homes and invitations a moment later.
