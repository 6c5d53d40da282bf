# Weak Links Between Lamps

Smart lamps relay messages for each other, so switching one off at the wall can strand a whole room. This HTTP service finds the lamps that do that. A home's hub posts changes in which lamps hear each other. The owner, and the support staff they invite, can then see the network at any moment, which lamps cut others off, and which need another neighbor.

## Finding the lamp to blame
Build the server and start it:

    stet build
    tmp/main

It listens on http://127.0.0.1:8080, and saves to data/. `HOST`, `PORT` and `DATA` change those, and `HOSTS` lists the names that it answers to.

Run this once in another terminal. It needs curl, python3 and GNU date. Ann joins and adds a home, and its hub reports that the attic lamp is behind the hall lamp, which was off for a minute. She then asks for a report on the last five minutes.

```sh
api=http://127.0.0.1:8080
field() { python3 -c "import json, sys; print(json.load(sys.stdin)['$1'])"; }
show() { python3 -c "import json, sys; r = json.load(sys.stdin); [print(k, json.dumps(r[k])) for k in sys.argv[1:]]" "$@"; }
ago() { date -u -d "@$((now - $1))" +%FT%TZ; }
now=$(date +%s)

owner="Authorization: Bearer $(curl -s $api/join --json '{"name":"ann","password":"a long password"}' | field token)"
home=$api/homes/$(curl -s $api/homes -H "$owner" --json '{"name":"Villa"}' | field id)
hub="Authorization: Bearer $(curl -s $home/hub-key -H "$owner" --json '{}' | field key)"

curl -s $api/hub/events -H "$hub" --json '{"events":[
  {"at":"'$(ago 200)'","seq":1,"type":"link_up","a":"hub","b":"hall"},
  {"at":"'$(ago 200)'","seq":2,"type":"link_up","a":"hall","b":"attic"},
  {"at":"'$(ago 100)'","seq":3,"type":"lamp_off","lamp":"hall"},
  {"at":"'$(ago 70)'","seq":4,"type":"command_failed","lamp":"attic"},
  {"at":"'$(ago 40)'","seq":5,"type":"lamp_on","lamp":"hall"}]}' | show added

curl -s "$home/report?from=$(ago 300)&to=$(ago 0)" -H "$owner" | show culprits needs_neighbor
```

It prints:

```text
added 5
culprits [{"name": "hall", "lamp_seconds": 60, "failed_commands": 1, "stranded": [{"name": "attic", "seconds": 60}]}]
needs_neighbor [{"name": "attic", "stranded_seconds": 60, "single_relay_seconds": 140, "depended_on": [{"name": "hall", "seconds": 140}]}]
```

`culprits` says who's to blame. The hall stranded the attic for 60 seconds, and one command failed meanwhile. `needs_neighbor` says where another lamp would help. Even in the 140 seconds when the attic could be reached, it depended on the hall alone.

A lamp that's on is `reachable` if a chain of lamps that are on links it to the hub, and `stranded` if there's no such chain. Any other lamp is `off` or `unknown`. A lamp that's off is blamed for a stranded one if switching it on would reconnect that lamp, going by its last known links, which are those that it had when it went off. Each lamp that would do so by itself gets the whole blame. If it would take two together, neither gets any.

## What's proved, and what's only tested
The proofs start from a home's stored events, and cover the reads and writes that succeed. These are proved:
- **Blame.** The network and the report blame a lamp in exactly the seconds when switching it on would reconnect a stranded one. A link that was never reported doesn't count, and nor does one that has been lost for over 60 seconds.
- **Totals.** A lamp's reachable, stranded, off and unknown seconds are each counted correctly, and add up to the period. A report lists each lamp that stranded another or needs a neighbor, with the most seconds first.
- **Unknown time.** While the hub is silent, for a minute from a restart, and in the future, every lamp is unknown and none is blamed.
- **Relays.** A reachable lamp depends on a relay exactly when losing that relay would strand it.
- **What to switch on.** The lamps in the network's `switch_on` would reconnect that lamp, and no fewer would. A stranded lamp's list is empty only if no lamps would do.
- **Outages.** Each outage is a whole run of stranded seconds within the period, with the right `before` and `after`. A list that fits on one page misses none, unless it's filtered by length or culprit. Going by an outage's `causes`, its `culprit` is a blamed lamp with the most seconds in `switch_on`.
- **Events.** Storing a batch adds exactly its events, once each, and changes no other home's. No route or job loses one until its home is deleted. Each second's network is the one that replaying all the stored events would give, whenever they came.
- **Access.** The check for reading a home passes exactly its owner and invited staff, and gives anyone else 404 whether or not the home exists. Only the owner adds or deletes a home or changes its staff, except that staff may leave, and invitations end with the home.
- **Old sessions.** Inviting someone, making a hub key, and deleting a home or an account each go through the library's password check, with at most ten minutes' grace. For inviting and for deleting a home, the proof only sees the table calls that do those today.

The proofs assume that Stet's store works as its authors say, and that its disk holds what was written. That includes the checkpoints, which are copies of the network at midnight that a replay starts from.

Two rules are checked on every change instead: only its hub changes a home's history, and nobody passes the limits on homes and staff.

Everything else is only tested. In particular:
- An outage's `causes` are only tested, and so is whether switching its culprit on would have helped. So are which lamps share an outage, the order, the filters, and that several pages have each outage once and add up to the report.
- Counts of failed commands, `links`, `is_hub_silent` and a day's room for events are only tested.
- Sorting by name is only tested, with every tie that goes by name. So is that a list has each lamp once, which `lamp_seconds` relies on.
- Reading a request, accepting a valid one, saving lamps' names with their events, and writing the reply are only tested. That includes the names and times in an outage.
- Signing in, hub keys, that each route makes the right access check, and that a new password ends every session are only tested.
- Surviving crashes and overlapping batches, opening the first release's data, erasing what's deleted, and how long a write holds up others are only tested.

The tests compare the network, the report and the outages with a slow model that looks at every second. Others run the server on a simulated disk and network, with faults. To check everything, run `stet prove --thorough` and then `stet test --thorough --scripts`. The tests note that one case of `POST /hub/events` isn't tested, and src/scenes/privacy.tests says why and what covers it.

## Reference
Bodies are JSON. Times are RFC 3339, with any offset. They lose any fraction of a second, and replies give them in UTC. A refusal is `{"error": code, "message": text}`, with a `field` if one part of the request is at fault.

| Route | Who | What it does |
|-|-|-|
| `POST /join`, `POST /login` | anyone | Takes `name` and `password`, and returns a `token` |
| `POST /logout`, `DELETE /me` | a member | Ends the session, or deletes the account |
| `POST /password` | a member | Takes `password` and `new_password`, ends all of their sessions, and returns a new `token` |
| `POST /homes`, `GET /homes` | a member | Adds a home with a `name` of 1 to 100 characters, or lists their own |
| `DELETE /homes/:home` | owner | Deletes the home and its history |
| `POST /homes/:home/hub-key` | owner | Returns a new `key` for the hub, and revokes the old one |
| `POST /homes/:home/staff`, `GET` the same | owner | Invites the member with this `name`, or lists the staff |
| `DELETE /homes/:home/staff/:member` | owner | Ends an invitation, by the member's id |
| `GET /invitations?from=&limit=` | a member | Lists the homes that they're invited to, 50 at a time unless `limit` asks for 1 to 200. Pass `next` as `from` for more |
| `DELETE /invitations/:home` | staff | Ends their own invitation |
| `POST /hub/events` | hub | Stores a batch of `events`, and says how many were `added` and `repeated` |
| `GET /homes/:home/network?at=` | owner, staff | The network at that moment, or now |
| `GET /homes/:home/report?from=&to=` | owner, staff | Totals for the period from `from` up to `to` |
| `GET /homes/:home/outages?from=&to=&lamp=&culprit=&min_seconds=&limit=&cursor=` | owner, staff | A page of the `outages` in such a period, with the latest first |
| `GET /healthz` | anyone | Says whether the server is ready |

A period's `to` is now by default, and its `from` is seven days before `to`. It gets 400 `bad_period` if it starts before 1970, or is under a second long once the fractions are dropped.

On the four routes that take a query, a parameter that isn't listed above gets 400 `unknown_name`, with its name as the `field`. An empty `at`, `from` or `to` gets 400 `bad_request` with that `field`, so leave it out for the default. Only `/invitations` takes an empty `from`, for its first page.

### Passwords and staff
Ten minutes after logging in, making a hub key, inviting staff, and deleting a home or the account each need the `password` in the body too. Without the right one, they get 403 `bad_password`. On the owner's routes, staff get 403 `owner_only` and anyone else gets 404, whatever password they send. An invitation or a home's deletion that's repeated with its `idempotency-key` gets its first response, unless it has a `password`. Then it gets 409 `already_done`.

If a session may have been stolen, change the password. That always needs the present one, and the new one has to pass the rules for joining. Hub keys and invitations stay, so look at each home's staff, and replace its hub key if the thief may have made one. After five wrong passwords, only one try is allowed every 30 seconds, and one that comes sooner waits or gets 429.

Staff are whichever members an owner names. Anyone can join as "support", so a name proves nothing: get it from someone you trust.

### Events
Each event has a time `at`, a number `seq` and a `type`. The second and `seq` identify it, so a hub can safely send it again, or out of order. All of a second's events take effect at its start, in the order of their `seq`. The future is unknown, so an event that's dated ahead doesn't count until its time, even to end a silence. Its lamps are listed at once.

| Type | Fields | Meaning |
|-|-|-|
| `link_up`, `link_down` | `a`, `b` | These two now hear each other, or no longer do. Either may be `"hub"`. A lamp that's heard is on |
| `lamp_on`, `lamp_off` | `lamp` | It gained or lost power. Only `lamp_off` makes a lamp off, so one that has just lost its links is stranded |
| `lamp_removed` | `lamp` | It has left the network, and its links are forgotten for good |
| `command_failed` | `lamp` | A command didn't reach it |
| `heartbeat` | | Nothing changed |
| `restart` | | The hub lost track, so every link is down until it's reported again |

A batch is saved whole or not at all. If it's refused with `too_old`, `too_new`, `self_link`, `not_a_lamp`, `conflicting_event`, `too_many_lamps` or `day_full`, the `field` names an event at fault, as in `"events[1]"`, counting from 0. The hub can send the others again without it. A malformed event's `field` begins the same way.

A hub has to send something at least every five minutes, or it's silent, and its lamps are unknown. After a silence the network is as it was, so a hub that has lost or dropped events should send `restart` and report everything again, including which lamps are off.

### The network and the report
The network says whether the hub is silent in `is_hub_silent`. It lists its `links`, and for each lamp its `status`, the lamps that it's `stranded_by`, the lamps to `switch_on` and the relays that it `depends_on`. `switch_on` has the fewest lamps that would reconnect a stranded lamp if they were switched on together, and is empty if none would or the lamp isn't stranded. It's sorted by name, and of equally short lists it's the one that sorts first.

`lamps` is sorted by name. For `links`, take the hub first and then the lamps in that order: `a` is a link's earlier end, and the list is sorted by `a` and then `b`.

A report has three lists:
- `culprits`: the lamps that stranded others, with the most `lamp_seconds` first. Each has the lamps that it `stranded`, and their `failed_commands` meanwhile.
- `needs_neighbor`: the lamps that were stranded or depended on a single relay, with the most time first, and the relays that each `depended_on`.
- `lamps`: each lamp's `seconds` and `failed_commands` by status, and `single_relay_seconds`, the part of its reachable time in which losing one relay would have stranded it.

### Outages
An outage is an unbroken run of seconds in which a lamp is stranded, as long as it can be within the period. Any other status ends it, but a change of cause doesn't. The reply has the period's `from` and `to`, `outages` and `next`. Each outage has:
- `lamps`, sorted by name. Lamps share an outage when their `from`, `to`, `before`, `after` and `causes` are all the same, and its seconds are those of each lamp.
- `from`, its first second, `to`, the second after its last, and its length in `seconds`.
- `before` and `after`: the status in the second before `from`, and in the second `to`. So `stranded` shows that the period cut it short.
- `causes`: each pair of `stranded_by` and `switch_on` that the network gives meanwhile, with its `seconds`. The most seconds come first, and in a tie the pair that occurred first.
- `culprit`: the lamp that's to blame, or null if no cause has any in `stranded_by`. Of the lamps that are in a cause's `stranded_by`, it's the one with the most `seconds` in the causes that have it in `switch_on`, alone or with others. A tie goes to the name that sorts first. Only the period's seconds count, so another period may give another culprit.
- `failed_commands`: how many commands to its lamps failed during it.

So an outage that always needed two lamps together has a null `culprit`. But if one of the two went off a second before the other, that second of blame makes it the culprit. A report's `culprits` may name more lamps, since it has each one that would do by itself.

The latest `from` comes first, and ties go by the first name in `lamps`. An outage has to pass each filter that's given:
- `lamp` gives just that lamp's outages and failed commands.
- `culprit` gives just the outages with that `culprit`.
- `min_seconds`, which is at least 1, leaves out shorter outages.

A `lamp` or `culprit` that's empty, or isn't one of the home's lamps, gets 400 `unknown_lamp` with that `field`.

A page has at most `limit` of the outages that pass, from 1 to 500, and by default 100. If `next` isn't null, pass it as `cursor`, with the reply's `from` and `to` and the same filters. `limit` may change between pages. The pages together are the whole list, unless the history of the period, or of the second on either side of it, changes meanwhile. It does as time passes if the period reaches into the future. A `limit`, `min_seconds` or `cursor` that's bad or empty gets 400 with that `field`. The text of `next` may depend on the order in which events came.

### Limits
- A member may own 100 homes at a time, and gets 409 for another.
- A home has one hub, so a second hub needs a second home. It may have 100 staff, and 255 lamp names over its life, of up to 64 characters.
- A batch may have 1,000 events, dated from 30 days ago to a minute ahead.
- A UTC day has room for 10,000 failed commands and, apart from those, 10,000 other events. `day_full` names a new event whose day has no room left for its kind.
- Nothing else limits how much an account sends or stores.

**A lost link is remembered for 60 seconds.** A link is lost when it goes down with both ends on, by `link_down` or `restart`, or when it's still down once both ends are on again. If either end is off at most 60 seconds later, the link is among the last known links again from that second. Earlier seconds keep their answers, and repeating `link_down` doesn't start the 60 seconds again. No event says why a link went, so one that really failed within that time may earn a lamp blame.

**A hub that restarts has a minute to report its links.** In the second of a `restart` and the next 59, every lamp is unknown, none is blamed or depended on, and `links` is empty. That doesn't make `is_hub_silent` true. Another restart starts the minute again, and events in it count toward the network that follows.

**After a restart, a lamp may be stranded with nobody blamed.** The hub can't report the links between lamps that it can't reach, so those are forgotten. If the hall is off, with the attic behind it and the bed behind the attic, the attic is still blamed on the hall. But the bed has no `stranded_by`, `switch_on` or `culprit`.

**A hub whose day is full has to date its `restart` on a later day,** which starts at midnight UTC. A day with 10,000 events besides its failed commands refuses a `restart` or a heartbeat like any other. Until the hub restarts and reports everything again, answers go by the events that were stored, and may blame the wrong lamp.

**Removing a lamp doesn't free its name,** and even a failed command uses one up and gets that lamp listed. Once a home has had 255 names, a new lamp's events get 409 `too_many_lamps`, so answers leave it out and may blame the wrong lamp. The only way out is a new home, without the history.

A report that takes over 30 seconds gets 504, so ask for a shorter period. While many long reports are running, one may get 429 or 503 sooner. With 50 lamps, 100,000 changes take about two seconds. With 255 lamps that all hear each other, 10,000 take about five.

Each page of outages replays the whole period, so it has a report's time limit and takes about as long, or up to about twice as long if most lamps are off. A smaller `limit` doesn't make that quicker. A request also has 256 MiB of memory, and gets 507 beyond it. That's enough for 500 outages of 254 lamps with the longest names, which is a 32 MB reply. But an outage may have any number of causes, and each can name over 250 lamps. If a page gets 507, ask for a smaller `limit`, one `lamp` or a shorter period. A filtered page can get 507 even if it would be empty, and with `limit=1`. A shorter period helps there.

### Backups
Don't copy data/ while the server runs, or after it has crashed or been killed. If such a copy is cut short, the server may take the missing end for an unfinished write, and start on it having silently lost events. To take a safe one:
1. Stop the server with SIGTERM, and wait until it has exited with 0. If it had crashed, start it and stop it first.
2. Copy the whole folder to a new one, and check that the two are the same: `cp -RLp data backup && diff -r data backup`.
3. Start the server again. Keep the copy on another machine, and compare checksums once it's there. It has every home's history, so keep it private.

To restore it, stop the server, put the whole copy in place of data/, and start it. Everything since the backup is undone, so old passwords, sessions, hub keys and invitations work again, and deleted homes come back. Hubs can send their last 30 days of events again.

### Upgrading
Events that an earlier release stored get today's answers. The first start drops that release's checkpoints, so going back needs a backup. Each of a hub's batches then makes up to about 10,000 events' worth of new ones. Until it has caught up, reading its home replays the rest, which takes about a second for each million events.

Failed commands that were stored before they had room of their own still count among their day's other events.

## Layout
NOTES.md has the rules that must always hold, and the finer ones that this page leaves out. These modules are in src/:

| Job | Modules |
|-|-|
| Routes | `main` starts the server. The routes are in `accounts`, `homes`, `staff`, `hubs`, `snapshots`, `reports` and `outages`. `queries` reads a question, and `times` has periods and a reply's times |
| Storing | `state` has the tables and their rules, and `access` says who may do what. `history` stores a batch of `events`, `days` keeps a day's limits, and `checkpoints` saves the network at midnight |
| One moment | `network` applies events, and says when the lamps are known. `mesh`, `relays`, `diagnosis`, `advice` and `causes` analyze the result, with the help of `node_sets` |
| A period | `replay` reads the stored events, and `timeline` gives each second to an observer. That's `tally` for a report, or `outage_search` with `runs` and `pages` |
| Claims | `traces`, `stretches` and the files that end in `_rules` define the claims' terms |

A module's own tests are beside it, and src/scenes/ tests the whole server, with a file for each subject. The slow models are model.tests, outage_model.tests and replies.tests. The scripts in test/ run the built server on the largest homes and on old data.
