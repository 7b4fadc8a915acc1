# Reviews

## 2027-01-09, of 65b5be5

No bug was found on a floor that this build created. The two below need data that an early build saved. Each is hinted at in a commit's message, but NOTES.md rules it out.

Unless it says otherwise, a floor here has cells of 100 cm and an antenna of 0 dBm at (0,0). Readings fail below -100, and both distances are 300 cm.

### Bugs

**1. After an upgrade, shelving hides a failure, and a weak cell turns good with nothing measured.**

- Input: with the build of be80b99, draw 4 open rows of 21 cells, with a route from (10,0) to (11,0) and `reopen_within_cm` 0. Upload -120 at (10,3) and -70 at (13,0), so that (10,0) is weak. Save a layout with shelving at (10,2) and `good_within_cm` 0. Start this build on that data, and set `good_within_cm` back to 300.
- Right: both cells are unknown, as they are if this build takes every step. Rule 4 says that no move makes a stretch good, and NOTES.md that a longer required distance reopens around each earlier change of shelving.
- Seen: the whole route is good, with no warning.

**2. After an upgrade, renaming a route reopens cells behind many racks.**

- Input: with the build of be80b99, draw one row, of `.S` 15 times and then 11 open cells, with a route from (30,0) to (40,0). Upload -70 at (33,0) and -120 at (40,0), so that 30 to 36 are good and 37 to 40 weak. Start this build on that data, and save the same layout with the route renamed.
- Right: nothing reopens, as on the same floor drawn with this build. NOTES.md says that changing names reopens nothing.
- Seen: `reopened_cells` is 13, the whole route is unknown, and the failure is listed as reopened.

### For the owner to decide

Each of these was seen, and could hurt someone, but may be what's wanted. The worst is first.

1. **Should a retried request for a round get walks that are no longer safe?** On two open rows of 21 cells, Bob takes a round along the first with an `idempotency-key`. Ann restricts (5,0) to (7,0). His retry gets 200 with the first reply, whose second walk crosses all three cells, and whose `held_until` is an hour away. Only its `revision` is old, and he can't tell that from the reply. NOTES.md allows the first reply, but warns only that the stops may be someone else's. SPEC.md and rules 1 and 10 allow no such walk.
2. **Should a full floor still be called good once it refuses failures?** After 100,000 passes, -160 on the route gets 409, and the manager's report stays all good. `next` goes on giving spots whose readings can't be uploaded.
3. **Should a failure that's uploaded for an earlier revision vanish?** Ann reopens (10,0), and uploads -70 there for revision 2. Bob, who is out of range and still on revision 1, then uploads -160 there. It's accepted, but the cell stays good and no failure is listed, even if his was the later measurement.
4. **Should more reopen after a change that the model hardly sees?** Passes at exactly -100 stay good behind a rack that grows from 1 m deep to 15 m. One at (20,0) also stays good when the only antenna moves from (0,0) to (40,0).
5. **Should a lower threshold clear a failure without a trace?** After -120 at (10,0), a threshold of -130 makes 7 to 13 good, and empties the list of failures.
6. **Should an estimate use readings from behind a wall?** NOTES.md says that a reading doesn't count through a wall, which holds only for statuses. With a wall along row 1, an antenna of 20 dBm and -60 at (10,0), the good stretch's lowest estimate is -62. After -160 at (12,2), it's -122, and the stretch is still good.
7. **Should `next` go around the caller's own blocked cells?** Bob's round has (2,0) blocked, and his `next` leads through it.
8. **Should a stranger be able to spoil someone's retries?** Anyone can join, add Cyd to a floor of their own and take her off it. Her retry of a round on another floor then gets 409 `already_done`. Also, her retry of a round gets 403 once she's a manager, and 404 once she's off that team, where NOTES.md promises the first reply and README.md a 409.

### What was tried

All of it was through the built server.

- Random histories on 9,700 small floors, with two technicians, blocked cells, late uploads, new layouts and 240 kills. Every walk was safe and a shortest one, by a separate search. The list of rounds and picking up agreed with a model, no spot was held twice, and every survey ended with all that could be walked to settled.
- Rounds against following `next`, on 150 floors where nothing fails. The median round walked 0.97 times as far, and the worst, of 7 stops, 1.45 times.
- Eight floors of 100,000 cells, four at a time, including a maze, restricted lanes and 80,000 reopened failures. At worst a report took 6 s, `next` 11 s, a round 19 s and picking one up 0.2 s. With 100 rounds of 200 stops, or 300 of 5, each with 1,000 blocked cells, uploading, listing and picking up took under 0.1 s.
- Four large rounds and eight reports at once, and 3,000 races between a round and an upload.
- Kills during 3,500 uploads with keys, of which none was lost or doubled. A second server on the same data, and a journal that was cut short, were both refused.
- A stranger on the floor's routes, odd coordinates, names and cursors, a round that ran out across a restart, and the README's example.

Passes that age out, a clock that's set back and a full disk weren't tried.
