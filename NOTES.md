# Notes

## Open questions
- **How does the service learn that a lamp is off?** SPEC.md has hubs post links and failed commands, but links alone can't tell a lamp that's off from the lone lamp behind it, since nobody hears either. So the hub says which it is, with `lamp_off` and `lamp_on`. If real hubs can't, such lamps count as stranded, and nobody is blamed.
- **When is a hub silent?** Here, five minutes after its last event. Those five minutes count as known.
- **Who is blamed when several lamps are off?** Each one that would reconnect the stranded lamp by itself gets the whole time. If it would take two together, neither is blamed.
- **Can a home have several hubs?** Here it has one. A second hub has its own network, so it's a second home.
- **Are the limits on a home high enough, and what should happen at one?** SPEC.md has none. Here, one event that's too old, past the day's 10,000 or about a 256th lamp name gets its whole batch refused. If the hub then drops a `lamp_on`, that lamp goes on being blamed on later days, with no warning in a report. More than 140 lamps that all hear each other have more links than a day can hold. The alternative is to take the rest of the batch, and count the home as unknown until its hub restarts.
- **How much may one account use?** Anyone can join, and nothing limits their rate of requests or the size of their history. An account can add a million events a day. One that sent costly late events from 30 homes slowed everyone's writes to about 0.4 s. The alternatives are a rate for each owner, or admitting only the maker's own hubs.
- **Who counts as support staff?** Here, any member whom an owner names. Anyone can take the name "support", or one that looks like it, and a deleted account's name is free again. The alternative is a role that the maker grants.

## Rules that must always hold
1. My lamp is blamed for stranding another only if switching it back on, with the links that it last had, would reconnect that lamp.
2. Each lamp's reachable, stranded, off and unknown seconds add up exactly to the period that I asked for.
3. While my hub is silent, all of its lamps are unknown, and none is blamed.
4. A lamp is said to depend on a relay exactly when losing that relay would cut it off.
5. An event that was acknowledged is kept and counts once, however late or often my hub sends it.
6. Only I and the staff I've invited can see my home, and only my hub can add to its history.
7. A link that stays lost for over 60 seconds gets no lamp blamed until it's reported up again.
8. For a minute from a restart my lamps are unknown, and their seconds still add up to the period.
9. The same events give the same answers, however late they come, across midnight, and whichever release stored them.

## Other rules
- Times count in whole seconds, and a fraction is dropped. All of a second's events take effect at its start, in the order of their `seq`.
- A lamp's last known links are those that it had when it went off. A link that's reported down in that second, or while either end is off, is still one of them.
- A link is lost when it goes down with both ends on, by `link_down` or `restart`, or when it's still down once both ends are on again. If either end is off at most 60 seconds later, it's a last known link again from that second. Earlier seconds keep their answers.
- Repeating `link_down` or `restart` doesn't start a lost link's 60 seconds again, and nor does a lamp that goes off and on within one second. `lamp_removed` forgets a lamp's links for good.
- Switching a lamp on brings back each of its links that wasn't reported down.
- A restart's minute is its own second and the next 59, and another restart starts it again. Events in it count toward the network that follows. It doesn't make the hub silent.
- After a silence, the network is taken to be as it was, until the hub says otherwise.
- A lamp is unknown until a `link_up`, `lamp_on` or `lamp_off` names it, and again after `lamp_removed`. It stays in the home's lists either way.
- The future is unknown, and an event that's dated slightly ahead doesn't count until its time.
- A failed command changes no lamp's status. It's counted under the status that its lamp has in that second.
- A lamp that hears the hub directly never depends on a single relay, since the hub isn't one.
- Of two events in a batch that conflict with each other, the refusal names the later. `day_full` names no event.
- Lamp names are case-sensitive. Members' names aren't, and can't be email addresses.
- An invitation takes effect at once, and lasts until the owner or the invited member ends it.
- History is kept until its home is deleted. Deleting an account deletes its homes and invitations a moment later.
