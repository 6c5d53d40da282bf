# Weak Links Between Lamps

An HTTP service that rebuilds a home's wireless lighting network over time, and finds the lamps whose loss cuts other lamps off. A home's hub posts what changes. Its owner, and the support staff they invite, can see the network at any moment, which lamps caused the most stranding, which need another neighbor, and each outage with its causes and its culprit.

## Running it

    stet build
    tmp/main

It listens on http://127.0.0.1:8080, and saves to data/. `HOST`, `PORT` and `DATA` change those, and `HOSTS` lists the names that it answers to. In this example, the attic is behind the hall, which is off for a minute:

```sh
api=http://127.0.0.1:8080
field() { python3 -c "import json, sys; print(json.load(sys.stdin)['$1'])"; }
ago() { date -u -d "@$((now - $1))" +%FT%TZ; }
now=$(date +%s)

owner="Authorization: Bearer $(curl -s $api/join --json '{"name":"ann","password":"a long password"}' | field token)"
home=$api/homes/$(curl -s $api/homes -H "$owner" --json '{"name":"Villa"}' | field id)
hub="Authorization: Bearer $(curl -s $home/hub-key -H "$owner" --json '{}' | field key)"

curl -s $api/hub/events -H "$hub" --json '{"events":[
  {"at":"'$(ago 200)'","seq":1,"type":"link_up","a":"hub","b":"hall"},
  {"at":"'$(ago 200)'","seq":2,"type":"link_up","a":"hall","b":"attic"},
  {"at":"'$(ago 100)'","seq":3,"type":"lamp_off","lamp":"hall"},
  {"at":"'$(ago 70)'","seq":4,"type":"command_failed","lamp":"attic"},
  {"at":"'$(ago 40)'","seq":5,"type":"lamp_on","lamp":"hall"}]}'

curl -s "$home/network?at=$(ago 50)" -H "$owner"
curl -s "$home/report?from=$(ago 300)&to=$(ago 0)" -H "$owner"
curl -s "$home/outages?from=$(ago 300)&to=$(ago 0)&lamp=attic" -H "$owner"
```

## Routes
Bodies are JSON, and times are RFC 3339. A refusal is `{"error": code, "message": text}`, with a `field` if one part of the request is at fault.

| Route | Who | What it does |
|-|-|-|
| `POST /join`, `POST /login` | anyone | Takes `name` and `password`, and returns a `token` |
| `POST /logout`, `DELETE /me` | a member | Ends the session, or deletes the account |
| `POST /password` | a member | Takes `password` and `new_password`, ends all of their sessions, and returns a new `token` |
| `POST /homes`, `GET /homes` | a member | Adds a home with a `name`, or lists their own |
| `DELETE /homes/:home` | owner | Deletes the home and its history |
| `POST /homes/:home/hub-key` | owner | Returns a new `key` for the hub, and revokes the old one |
| `POST /homes/:home/staff`, `GET` the same | owner | Invites the member with this `name`, or lists the staff |
| `DELETE /homes/:home/staff/:member` | owner | Ends an invitation, by the member's id |
| `GET /invitations?from=&limit=` | a member | Lists the homes that they're invited to. Pass `next` as `from` for more |
| `DELETE /invitations/:home` | staff | Ends their own invitation |
| `POST /hub/events` | hub | Stores a batch of `events`, and says how many were `added` and `repeated` |
| `GET /homes/:home/network?at=` | owner, staff | The network at that moment, or now |
| `GET /homes/:home/report?from=&to=` | owner, staff | Totals from `from` up to `to`, or for the last seven days |
| `GET /homes/:home/outages?from=&to=&lamp=&culprit=&min_seconds=&limit=&cursor=` | owner, staff | A page of the `outages` in such a period, with the latest first |
| `GET /healthz` | anyone | Says whether the server is ready |

On the four routes that take a query, a parameter that isn't listed above gets 400 `unknown_name`, with its name as the `field`. An empty `at`, `from` or `to` gets 400 `bad_request` with that `field`, so leave it out for the default. Only `/invitations` takes an empty `from`, for its first page.

Ten minutes after logging in, making a hub key, inviting staff, and deleting a home or the account each need the `password` in the body too. Without the right one, they get 403 `bad_password`. On the owner's routes, staff get 403 `owner_only` and anyone else gets 404, whatever password they send.

If a session may have been stolen, change the password. That always needs the present one, and the new one has to pass the rules for joining. Hub keys and invitations stay, so look at each home's staff, and replace its hub key if the thief may have made one. After five wrong passwords, only one try is allowed every 30 seconds, and one that comes sooner waits or gets 429.

Staff are whichever members an owner names. Anyone can join as "support", so a name proves nothing: get it from someone you trust.

### Events
Each event has a time `at`, a number `seq` and a `type`. The second and `seq` identify it, so a hub can safely send it again, or out of order.

| Type | Fields | Meaning |
|-|-|-|
| `link_up`, `link_down` | `a`, `b` | These two now hear each other, or no longer do. Either may be `"hub"`. A lamp that's heard is on |
| `lamp_on`, `lamp_off` | `lamp` | It gained or lost power. Only `lamp_off` makes a lamp off, so one that has just lost its links is stranded |
| `lamp_removed` | `lamp` | It has left the network, and its links are forgotten for good |
| `command_failed` | `lamp` | A command didn't reach it |
| `heartbeat` | | Nothing changed |
| `restart` | | The hub lost track, so every link is down until it's reported again |

A batch is saved whole or not at all. If it's refused with `too_old`, `too_new`, `self_link`, `not_a_lamp`, `conflicting_event`, `too_many_lamps` or `day_full`, the `field` names an event at fault, as in `"events[1]"`, counting from 0. The hub can send the others again without it. A malformed event's `field` begins the same way.

A hub has to send something at least every five minutes, or it's silent, and its lamps are unknown. After a silence the network is as it was, so a hub that has lost or dropped events should send `restart` and report everything again, including which lamps are off.

### Answers
A lamp is `reachable` if it's on and a chain of lamps that are on links it to the hub, and `stranded` if it's on with no such chain. Otherwise it's `off` or `unknown`. A lamp that's off is blamed for a stranded one if switching it on, with its last known links, would reconnect that lamp. Each lamp that would do so by itself gets the whole blame. If it would take two together, neither gets any.

The network lists its `links`, and for each lamp its `status`, the lamps that it's `stranded_by`, the lamps to `switch_on` and the relays that it `depends_on`. For a stranded lamp, `switch_on` has the fewest lamps that are off and, switched on together with their last known links, would reconnect it. It's sorted by name, and of equally short lists it's the one that sorts first. It's empty if no lamps would do, or if the lamp isn't stranded.

`lamps` is sorted by name. For `links`, take the hub first and then the lamps in that order: `a` is a link's earlier end, and the list is sorted by `a` and then `b`.

A report has three lists:
- `culprits`: the lamps that stranded others, with the most `lamp_seconds` first. Each has the lamps that it `stranded`, and their `failed_commands` meanwhile.
- `needs_neighbor`: the lamps that were stranded or depended on a single relay, with the most time first, and the relays that each `depended_on`.
- `lamps`: each lamp's `seconds` and `failed_commands` by status, and `single_relay_seconds`, the part of its reachable time in which losing one relay would have stranded it.

### Outages
An outage is an unbroken run of seconds in which a lamp is stranded, as long as it can be within the period. Any other status ends it, but a change of cause doesn't. The reply has the period's `from` and `to`, `outages` and `next`. Each outage has:
- `lamps`, sorted by name. Lamps share an outage when their `from`, `to`, `before`, `after` and `causes` are all the same, and its seconds are those of each lamp.
- `from`, its first second, `to`, the second after its last, and its length in `seconds`.
- `before` and `after`: the status in the second before `from`, and in the second `to`. So `stranded` shows that the period cut it short.
- `causes`: each pair of `stranded_by` and `switch_on` that the network gives meanwhile, with its `seconds`. The most seconds come first, and in a tie the pair that occurred first.
- `culprit`: the lamp that's to blame, or null if no cause has any in `stranded_by`. Of the lamps that are in a cause's `stranded_by`, it's the one with the most `seconds` in the causes that have it in `switch_on`, alone or with others. A tie goes to the name that sorts first. Only the period's seconds count, so another period may give another culprit.
- `failed_commands`: how many commands to its lamps failed during it.

So an outage that always needed two lamps together has a null `culprit`, since neither is blamed, and its `switch_on` still names both. But one second of blame is enough to make a `culprit`: if one of the two went off a second before the other, it's named, though switching it on alone would have helped for only that second. A report's `culprits` count differently: there, each lamp that would do by itself gets the whole blame.

The latest `from` comes first, and ties go by the first name in `lamps`. An outage has to pass each filter that's given:
- `lamp` gives just that lamp's outages and failed commands.
- `culprit` gives just the outages with that `culprit`, so none for a lamp that's the culprit of none.
- `min_seconds`, which is at least 1, leaves out shorter outages.

A `lamp` or `culprit` that's empty, or isn't one of the home's lamps, gets 400 `unknown_lamp` with that `field`.

A page has at most `limit` of the outages that pass, from 1 to 500, and by default 100. If `next` isn't null, pass it as `cursor`, with the reply's `from` and `to` and the same filters. `limit` may change between pages. The pages together are the whole list, unless the history of the period, or of the second on either side of it, changes meanwhile. It does as time passes if the period reaches into the future. A bad `limit`, `min_seconds` or `cursor` gets 400 with that `field`.

### Limits
**A lost link is remembered for 60 seconds.** A link is lost when it goes down with both ends on, by `link_down` or `restart`, or when it's still down once both ends are on again. If either end is off at most 60 seconds later, the link is among the last known links again from that second. Earlier seconds keep their answers, and repeating `link_down` doesn't start the 60 seconds again. No event says why a link went, so one that really failed within that time may earn a lamp blame.

**A hub that restarts has a minute to report its links.** In the second of a `restart` and the next 59, every lamp is unknown, none is blamed or depended on, and `links` is empty. That doesn't make `is_hub_silent` true. Another restart starts the minute again, and events in it count toward the network that follows.

**After a restart, a lamp may be stranded with nobody blamed.** The hub can't report the links between lamps that it can't reach, so those are forgotten. If the hall is off, with the attic behind it and the bed behind the attic, the attic is still blamed on the hall. But the bed has no `stranded_by`, `switch_on` or `culprit`.

A member may own 100 homes. A home has one hub, so a second hub needs a second home. It may have 100 staff, and 255 lamp names over its life, of up to 64 characters. A UTC day has room for 10,000 failed commands and, apart from those, 10,000 other events. `day_full` names a new event whose day has no room left for its kind. A batch may have 1,000 events, dated from 30 days ago to a minute ahead. Nothing else limits how much an account sends or stores.

**A hub whose day is full has to date its `restart` on a later day,** which starts at midnight UTC. A day with 10,000 events besides its failed commands refuses a `restart` or a heartbeat like any other. Until the hub restarts and reports everything again, answers go by the events that were stored, and may blame the wrong lamp.

**Removing a lamp doesn't free its name,** and even a failed command uses one up. Once a home has had 255 names, a new lamp's events get 409 `too_many_lamps`, so answers leave it out and may blame the wrong lamp. The only way out is a new home, without the history.

A report that takes over 30 seconds gets 504, so ask for a shorter period. While many long reports are running, one may get 429 or 503 sooner. With 50 lamps, 100,000 changes take about two seconds. With 255 lamps that all hear each other, 10,000 take about five.

Each page of outages replays the whole period, so it has a report's time limit and takes about as long, or up to about twice as long if most lamps are off. A smaller `limit` doesn't make that quicker. A request also has 256 MiB of memory, and gets 507 beyond it. That's enough for 500 outages of 254 lamps with the longest names, which is a 32 MB reply. But an outage may have any number of causes, and each can name over 250 lamps. If a page gets 507, ask for a smaller `limit`, one `lamp` or a shorter period. A filtered page can get 507 even if it would be empty, and with `limit=1`. A shorter period helps there.

### Backups
Don't copy data/ while the server runs, or after it has crashed or been killed. If such a copy is cut short, the server may take the missing end for an unfinished write, and start on it having silently lost events. To take a safe one:
1. Stop the server with SIGTERM, and wait until it has exited with 0. If it had crashed, start it and stop it first.
2. Copy the whole folder to a new one, and check that the two are the same: `cp -RLp data backup && diff -r data backup`.
3. Start the server again. Keep the copy on another machine, and compare checksums once it's there. It has every home's history, so keep it private.

To restore it, stop the server, put the whole copy in place of data/, and start it. Everything since the backup is undone, so old passwords, sessions, hub keys and invitations work again, and deleted homes come back. Hubs can send their last 30 days of events again.

### Upgrading
Events that an earlier release stored get today's answers. The first start drops that release's checkpoints, so going back needs a backup. Each of a hub's batches then makes up to about 10,000 events' worth of new ones. Until it has caught up, reading its home replays the rest, which takes about a second for each million events.

Failed commands that were stored before they had room of their own still count among their day's other events.

## What's proved, and what's tested
The proofs start from a home's stored events. They end at the lamps' statuses, blame and totals in the network and in a report, and at when each outage starts and ends. The gaps that several rules share come after the table.

| Rule | Proved | Only tested |
|-|-|-|
| Blame | In each second, a lamp is blamed exactly when it's off, and switching it on would reconnect a stranded one. A link that was never reported up doesn't count. The network's `stranded_by` names all such lamps, and no others. A report gives each culprit just those seconds, and lists the culprits, and the lamps that each `stranded`, with the most first | The blame in an outage (see below) |
| Sums | Each of a lamp's four totals is the number of seconds in which it had that status, and they add up to the period | |
| Silence | Before the hub's first event, from five minutes after its latest, and in the future, every lamp is unknown, and none is blamed or depended on | |
| Single relays | A reachable lamp depends on a relay exactly when switching that off would strand it. `depends_on` names all such relays, and no others. A report's `single_relay_seconds` and `depended_on` count just those seconds. `needs_neighbor` has each lamp that was stranded or had a single relay, and no other. It and `depended_on` have the most seconds first | |
| Events | Storing a batch adds exactly its events, once each, and changes no other home's. Two different events never share a second and `seq`. No route or background job can lose an event until its home is deleted | That a batch is read correctly and stored before it's acknowledged. Its `added` and `repeated`, and which event a refusal names. Surviving crashes, disk faults and overlapping batches |
| Access | The check for reading a home passes exactly its owner and invited staff, and the owner's check passes only the owner. Both give someone who is neither the same 404, whether or not the home exists. On every route, only its owner adds or deletes a home or changes its staff, except that staff may leave. Invitations end with the home | Signing in, hub keys, that each route makes the right check, and that no other reply gives away a home or its events |
| Lost links | A lost link is a last known link again exactly when an end is off within 60 seconds, unless it was reported up or an end was removed first. After those 60 seconds, only `link_up` brings it back | |
| Restarts | In the minute from a stored `restart`, whatever else was sent, every lamp is unknown, and none is blamed or depended on. The sums hold then too | |
| Same answers | In each second, the lamps' power and last known links are those that replaying all of the stored events would give, whenever they came. That holds though a replay starts from a checkpoint, which is a saved copy of the network at midnight. It doesn't cover the text of an outage page's `next`, which does depend on which events came first | Opening the first release's data, and that its checkpoints aren't used |
| Outages | On any page and with any filters, an outage is a whole run of stranded seconds within the period for each of its lamps, with the right `before` and `after`. If a first page has a null `next`, and there's no `min_seconds` or `culprit`, it misses no stranded second of the lamps that were asked for | That a list of several pages misses no outage, and that no list has one twice. So it's only tested that outages add up to the report's seconds. Also which lamps share an outage, the order, `limit`, `next` and `min_seconds` |
| What to switch on | The lamps in the network's `switch_on` are off, switching them on would reconnect that lamp, and no fewer would. It's empty exactly when the lamp isn't stranded or no lamps would reconnect it | Which of equally short lists it is |
| Culprits | An outage's culprit is picked correctly from its `causes`. It's in a `stranded_by`, no other such lamp has more seconds in `switch_on`, and there is one unless every `stranded_by` is empty | Both rules themselves: that pages and filters don't change a `culprit`, and that `culprit=NAME` gives exactly that lamp's outages, in order |
| A day's room | | All of it, with drawn batches of each type of event on a day that's nearly full |
| Old sessions | A request removes a home or saves an invitation only after the library's check of the password has passed, with at most ten minutes' grace. A hub key and deleting an account have no more grace than that | That the library's check asks for the right password, and that a change of password ends every session, even one from a login that races with it |
| Order of links | | All of it, with drawn orders and names, and on the first release's data |

Where the proofs stop:
- An outage's `causes` are only tested, with their `stranded_by`, `switch_on` and `seconds`. So it's only tested that switching its culprit on would have helped.
- Every count of failed commands is only tested, as are the network's `links` and `is_hub_silent`.
- Reading a request's times and filters is only tested, and so is writing its reply. That includes the JSON, the times in it, and an outage's `seconds` and lamp names.
- Sorting by name is only tested, so every tie that goes by name is too. So is that a list has each lamp once, which a culprit's `lamp_seconds` relies on.
- Events are stored with a number for each lamp. It's proved that a new name leaves the others' numbers alone, and only tested that the names are saved with the events.
- The proofs are about the reads and writes that succeed. That a valid request is accepted and answered is only tested.
- It's only tested that a deleted home's history and a deleted account's data are erased. So is how much work a batch or a clean-up does while other writes wait. For access, the clean-up after a deleted account counts as that member.
- The proof about old sessions covers every call of the homes' `remove` and the invitations' `put`, which is how they're changed today. It wouldn't see a route that used another of a table's calls, such as `insert`.
- The proofs assume that the store works as its authors say, and that the checkpoints on its disk are right. It's proved that no route or job makes them wrong, but nothing checks them when they're read.

These are checked at run time, on every change, and not proved: that only its hub changes a home's events, names, daily counts and checkpoints, and the limits on homes and staff.

Tests also compare the whole of the network's and the report's replies with a slow model that looks at every second, after events that come late, twice and out of order. They compare the outages with it too, across pages and with each filter, and the model finds `switch_on` by trying every set of lamps.

The access test notes that one case of `POST /hub/events` isn't tested. It tries each type of event by editing a request that worked, but it can't make up the event's time, and it would reuse one second and `seq`, which is refused as a conflict. Another test sends each of the eight types as another home's hub, and as each kind of member.

## Layout
In src/, `mesh`, `relays`, `diagnosis`, `advice` and `causes` analyze one moment, with the help of `node_sets`, and `causes` also picks an outage's culprit. `network` applies events, and `timeline` and `tally` total a period. `outage_search`, `runs` and `pages` find a page of its outages. `events`, `history` and `state` store the data, `access` says who may do what, and `queries` refuses unknown parameters. `stretches` and the files that end in `_rules` define the terms of the claims, and the other modules are routes.
