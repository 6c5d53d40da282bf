# Notes

## Open questions
- **How does the service learn that a lamp is off?** SPEC.md has hubs post links and failed commands, but links alone can't tell a lamp that's off from the lone lamp behind it, since nobody hears either. So the hub says which it is, with `lamp_off` and `lamp_on`. If real hubs can't, such lamps count as stranded, and nobody is blamed.
- **When is a hub silent?** Here, five minutes after its last event. Those five minutes count as known.
- **Who is blamed when several lamps are off?** Each one that would reconnect the stranded lamp by itself gets the whole time. If it would take two together, neither is blamed.
- **Can a home have several hubs?** Here it has one. A second hub has its own network, so it's a second home.

## Rules that must always hold
1. My lamp is blamed for stranding another only if switching it back on, with the links that it last had, would reconnect that lamp.
2. Each lamp's reachable, stranded, off and unknown seconds add up exactly to the period that I asked for.
3. While my hub is silent, all of its lamps are unknown, and none is blamed.
4. A lamp is said to depend on a relay exactly when losing that relay would cut it off.
5. An event that was acknowledged is kept and counts once, however late or often my hub sends it.
6. Only I and the staff I've invited can see my home, and only my hub can add to its history.
