# Notes

## Open questions
- Should a failed command use up a lamp name? Today a `command_failed` for a name that the home has never had takes one of its 255. So failed commands to enough made-up names get a real new lamp's events refused with `too_many_lamps`, which goes against rule 14. The second review reported that, and the ticket "Four faults" keeps the reviews' other points as they are, so it stays. To end it, such a command would have to be refused or dropped, even when it only came before its lamp's first event, against rules 5 and 9.

## Rules that must always hold
1. My lamp is blamed for stranding another only if switching it back on, with the links that it last had, would reconnect that lamp.
2. Each lamp's reachable, stranded, off and unknown seconds add up exactly to the period that I asked for.
3. While my hub is silent, all of its lamps are unknown, and none is blamed.
4. A lamp is said to depend on a relay exactly when losing that relay would cut it off.
5. An event that was acknowledged is kept and counts once, however late or often my hub sends it.
6. Only I and the staff I've invited can see my home, and only my hub can add to its history.
7. A link that stays lost for over 60 seconds gets no lamp blamed until it's reported up again.
8. For a minute from a restart my lamps are unknown, and their seconds still add up to the period.
9. The same events give the same answers, however late they come, across midnight, and whichever release stored them.
10. Across all pages, unfiltered, every second in which my lamp is stranded is in exactly one of its outages, and no other second is. So they add up to the report's stranded seconds.
11. Switching on all the lamps in a `switch_on` that isn't empty would reconnect that lamp, and no fewer would.
12. For a given period, an outage has the same `culprit` on whichever page it comes, and with whichever filters.
13. Across all pages, `culprit=NAME` gives exactly the outages that have that culprit without the filter, in the same order.
14. However many commands fail, they never get another kind of event refused when it's sent without them. The one exception is the open question above.
15. A session over ten minutes old can't delete a home, or let anyone new into one, without my password. No session outlasts a change of password.
16. The same events give the same `links`, in whatever order they came.

## Other rules
- Times count in whole seconds, and a fraction is dropped. All of a second's events take effect at its start, in the order of their `seq`.
- A lamp's last known links are those that it had when it went off. A link that's reported down in that second, or while either end is off, is still one of them.
- A lost link's 60 seconds don't start again at a `restart`, or if a lamp goes off and on within one second.
- Switching a lamp on brings back each of its links that wasn't reported down.
- A lamp is unknown until a `link_up`, `lamp_on` or `lamp_off` names it, and again after `lamp_removed`. It stays in the home's lists either way.
- The future is unknown, and an event that's dated slightly ahead doesn't count until its time.
- A failed command changes no lamp's status. It's counted under the status that its lamp has in that second.
- A lamp that hears the hub directly never depends on a single relay, since the hub isn't one.
- An outage that's still going on ends with the present second, so if the period goes further, its `after` is `unknown`.
- An outage's `culprit` has to be in the `stranded_by` of one of its causes. Of those lamps, it's the one with the most seconds in `switch_on`, alone or with others, and a tie goes by name.
- An empty `lamp` or `culprit` is an unknown lamp, and an empty `cursor` is malformed. None is taken as left out. If several are bad, the refusal names the first in that order.
- Of two events in a batch that conflict with each other, the refusal names the later.
- Lamp names are case-sensitive. Members' names aren't, and can't be email addresses.
- An invitation takes effect at once, and lasts until the owner or the invited member ends it.
- If an invitation or a home's deletion has a `password`, repeating it with its `idempotency-key` gets 409 `already_done`, and not its first response.
- `POST /password` with no `password` gets 403 `bad_password`, as with a wrong one. With no `new_password` it gets 400.
- History is kept until its home is deleted. Deleting an account deletes its homes and invitations a moment later.
