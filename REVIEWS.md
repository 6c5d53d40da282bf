# Reviews

## 2027-01-09, at dd9f010
**I found no bug.**

### What I tried, on the built server
- 2,164 random homes against a separate model, written from README.md and NOTES.md. Their events came shuffled and repeated, around midnight, with gaps at the 60 and 300 second edges and with odd lamp names. The network, the report and 34,212 paged lists of outages, with each mix of filters, all matched.
- Times from the year 0 to 9999, offsets, fractions and the present second. Malformed events, filters and cursors, and a 256th lamp.
- A home's routes as a stranger, as staff, as its hub and as another hub. Replaced hub keys, repeated idempotency keys and a deleted account.
- Eight callers sending overlapping batches, with three kills in the middle. Every acknowledged event was kept once, and no batch was half saved. Long reports stayed right while their home was deleted.
- A second server on the same data, data reached through a link, and each data file cut short. One such cut lost events (4 below).
- Up to 290,000 events, and 255 lamps as a chain, a sparse mesh and a full one. No batch took over 0.1 s, and reads took about what README.md says. The one that needed over 30 s got its 504. I couldn't provoke a 507.

### For the owner to decide
These could hurt a user, but each is documented or could fairly be wanted. T is a whole second in the past.

1. **Whether an outage has a culprit can turn on one second.** This is the open question in NOTES.md. The links are hub–hall, hall–stairs and stairs–attic, and the period is T to T+300. If the stairs and the hall both go off at T+100, the attic's 200 second outage has a null `culprit`, and no `culprit=` filter finds it. The ticket's sum gives the hall. If the hall goes off at T+101 instead, the culprit is the stairs, though switching it on alone would have helped for just 1 of the 200 seconds.
2. **A full day can leave a lamp wrongly blamed on later days, with no warning in a report.** The hall goes off, and failed commands to the attic behind it fill the day's 10,000 events. The hall's `lamp_on` then gets 409 `day_full`, as do a `restart` and a heartbeat on that day. With only heartbeats on the next day, the hall is blamed for all 86,400 seconds of it. The owner has kept this limit, and the hub is meant to send `restart` and report everything again. It has to date that after midnight UTC, which README.md doesn't say.
3. **Two settled rules can blame the wrong lamp, as README.md warns.** A link that really fails 60 seconds before its lamp goes off gets that lamp blamed for as long as it's off. And after a day's silence, one heartbeat brings back the old network and its blame.
4. **After a kill, a journal that's then cut short is taken for an unfinished write.** I stored 200 events, killed the server and cut data/state.1 to half of what it held. The server started with 73 of them, and logged only that it had dropped 11 bytes. After a clean stop, it refuses to start on such a file. This is how the store works, and it takes damage from outside, such as a bad copy. But README.md says nothing on how to take a backup.
5. **The order of `links`, and which end is `a`, depend on the order in which events came.** Post `link_up` for hub–hall, hall–stairs and stairs–attic, one to a batch. The network lists them that way. Post the same three in reverse, and it lists hub–hall, stairs–attic and stairs–hall. They're the same links, and no order is promised. But rule 9 says "the same answers", and a client that compares replies would see a difference.

## 2027-01-09, at 77ba33f
**I found no bug.** I looked where the review above didn't, and its five points still stand.

### What I tried, on the built server
- Upgrading. I built the first release (ef1f920), gave it 100 random homes, and killed the new one eight times as it started on that data. 7,200 replies matched those of a fresh server with the same events, before and after more batches. Old sessions, hub keys and invitations still worked, and the old release then refused the data.
- 4.4 million events in 40 homes with 256 MB of memory, through 14 kills and stops, four of them just after a home was deleted. Then writes that failed for lack of room, which got 507 and worked again afterward. No acknowledged event was lost, and no batch was half saved.
- A flipped bit in a disk table, or a missing table file, 24 times. The server refused to start or answered 500 `damaged`, and never gave a wrong report.
- Up to 200 long reads at once. Hubs' batches and another owner's reports still took about 0.01 s. Late batches on a full mesh of 255 lamps took at most 0.05 s.
- Accounts: Swedish names in each case and spelling, the 101st home and staff member, pages of invitations, and a session over ten minutes old. New hub keys, invitations and batches racing with each other and with a deletion left no access behind.
- Malformed events, a full batch of the longest escaped names, and README.md's example. The log had none of the lamp names, passwords or tokens that I looked for.

### For the owner to decide
These could hurt a user, but each is documented or could fairly be wanted. T is a whole second in the past.

1. **A stolen session can do lasting harm, and its owner can't end it.** After ten minutes, a hub key or deleting the account needs the password. But the same session deleted a home with its history, and invited another member, with no password. That member could still read the home after the session logged out. Logging out ends only the caller's own session, and no route changes a password.
2. **A restart can clear a culprit that's still off.** The links are hub–hall, hall–attic and attic–bed, and the hall goes off at T+50. At T+100 the hub sends `restart`, and then `lamp_off` for the hall, as README.md asks. It doesn't report attic–bed, since it can't reach either lamp. From T+160 the attic is still blamed on the hall, but the bed has a null `culprit` and an empty `switch_on`. That follows rule 7, though the hall is all that's wrong.
3. **A home that has used its 255 names can blame the wrong lamp for good.** `lamp_removed` frees no name, and even a `command_failed` uses one. In a home with two lamps and 253 removed ones, the hall was off, and a new lamp reconnected the attic. Its links got 409 `too_many_lamps`, so the report went on blaming the hall, with no warning. The only way out is a new home, without the history.
4. **A page of outages can get 507 when its answer is an empty list.** Take a chain of 50 lamps, with every other one switched at random, 9,000 times a day in all, for 28 days. The unfiltered first page comes in 2 s. But `culprit=` the last lamp, or a `min_seconds` that nothing reaches, gets 507 even with `limit=1`. With 255 lamps, a week is enough, and with 100 for 28 days, one `lamp` gets it too. The same `culprit` filter worked for a period of one day.
5. **A misspelled filter is ignored without warning.** `culprits=attic` gives the unfiltered outages, with 200, and an empty `from=` or `to=` gives the default. An unknown field in an event is refused, and so is an empty `culprit`.
