# Reviews

## 2027-01-09, of 65b5be5

No bug was found on a floor that this build created. The two below need data that an early build saved. Each is hinted at in a commit's message, but NOTES.md rules it out.

Unless it says otherwise, a floor here has cells of 100 cm and an antenna of 0 dBm at (0,0). Readings fail below -100, and both distances are 300 cm.

### Bugs

**1. After an upgrade, shelving hides a failure, and a weak cell turns good with nothing measured.**

- Input: with the build of be80b99, draw 4 open rows of 21 cells, with a route from (10,0) to (11,0) and `reopen_within_cm` 0. Upload -120 at (10,3) and -70 at (13,0), so that (10,0) is weak. Save a layout with shelving at (10,2) and `good_within_cm` 0. Start this build on that data, and set `good_within_cm` back to 300.
- Right: both cells are unknown, as they are if this build takes every step. Rule 4 says that no move makes a stretch good, and NOTES.md that a longer required distance reopens around each earlier change of shelving.
- Seen: the whole route is good, with no warning.

**2. After an upgrade, renaming a route reopens cells behind many racks.**

- Input: with the build of be80b99, draw one row, of `.S` 15 times and then 11 open cells, with a route from (30,0) to (40,0). Upload -70 at (33,0) and -120 at (40,0), so that 30 to 36 are good and 37 to 40 weak. Start this build on that data, and save the same layout with the route renamed.
- Right: nothing reopens, as on the same floor drawn with this build. NOTES.md says that changing names reopens nothing.
- Seen: `reopened_cells` is 13, the whole route is unknown, and the failure is listed as reopened.

### For the owner to decide

Each of these was seen, and could hurt someone, but may be what's wanted. The worst is first.

1. **Should a retried request for a round get walks that are no longer safe?** On two open rows of 21 cells, Bob takes a round along the first with an `idempotency-key`. Ann restricts (5,0) to (7,0). His retry gets 200 with the first reply, whose second walk crosses all three cells, and whose `held_until` is an hour away. Only its `revision` is old, and he can't tell that from the reply. NOTES.md allows the first reply, but warns only that the stops may be someone else's. SPEC.md and rules 1 and 10 allow no such walk.
2. **Should a full floor still be called good once it refuses failures?** After 100,000 passes, -160 on the route gets 409, and the manager's report stays all good. `next` goes on giving spots whose readings can't be uploaded.
3. **Should a failure that's uploaded for an earlier revision vanish?** Ann reopens (10,0), and uploads -70 there for revision 2. Bob, who is out of range and still on revision 1, then uploads -160 there. It's accepted, but the cell stays good and no failure is listed, even if his was the later measurement.
4. **Should more reopen after a change that the model hardly sees?** Passes at exactly -100 stay good behind a rack that grows from 1 m deep to 15 m. One at (20,0) also stays good when the only antenna moves from (0,0) to (40,0).
5. **Should a lower threshold clear a failure without a trace?** After -120 at (10,0), a threshold of -130 makes 7 to 13 good, and empties the list of failures.
6. **Should an estimate use readings from behind a wall?** NOTES.md says that a reading doesn't count through a wall, which holds only for statuses. With a wall along row 1, an antenna of 20 dBm and -60 at (10,0), the good stretch's lowest estimate is -62. After -160 at (12,2), it's -122, and the stretch is still good.
7. **Should `next` go around the caller's own blocked cells?** Bob's round has (2,0) blocked, and his `next` leads through it.
8. **Should a stranger be able to spoil someone's retries?** Anyone can join, add Cyd to a floor of their own and take her off it. Her retry of a round on another floor then gets 409 `already_done`. Also, her retry of a round gets 403 once she's a manager, and 404 once she's off that team, where NOTES.md promises the first reply and README.md a 409.

### What was tried

All of it was through the built server.

- Random histories on 9,700 small floors, with two technicians, blocked cells, late uploads, new layouts and 240 kills. Every walk was safe and a shortest one, by a separate search. The list of rounds and picking up agreed with a model, no spot was held twice, and every survey ended with all that could be walked to settled.
- Rounds against following `next`, on 150 floors where nothing fails. The median round walked 0.97 times as far, and the worst, of 7 stops, 1.45 times.
- Eight floors of 100,000 cells, four at a time, including a maze, restricted lanes and 80,000 reopened failures. At worst a report took 6 s, `next` 11 s, a round 19 s and picking one up 0.2 s. With 100 rounds of 200 stops, or 300 of 5, each with 1,000 blocked cells, uploading, listing and picking up took under 0.1 s.
- Four large rounds and eight reports at once, and 3,000 races between a round and an upload.
- Kills during 3,500 uploads with keys, of which none was lost or doubled. A second server on the same data, and a journal that was cut short, were both refused.
- A stranger on the floor's routes, odd coordinates, names and cursors, a round that ran out across a restart, and the README's example.

Passes that age out, a clock that's set back and a full disk weren't tried.

## 2027-01-09, second review, of c9eb98d

The code is that of 65b5be5. This review looked at whether the spots are worth the walk, and at time, full storage and limits. Floors are as above, and a pass lasts 24 hours. What needed a clock or a full disk was run in the simulated server, and the rest in the built one.

### Bugs

**1. A technician is sent to hundreds of spots that can't settle anything, where a restricted lane borders a weak patch.**

- Input: 22 rows of 41 cells, all open except that rows 1 to 3 are restricted from x 1 on. The route runs from (20,1) to (21,1), and the required distance is 1,000 cm. Upload -70 at (20,0) and (21,0), and -120 at (20,4), (21,4) and (20,10). Follow `next` from (0,0), measuring -70 above row 3 and -120 from there down.
- Right: `out_of_reach` at once, or nearly. Every cell between the route and the failures in row 4 is restricted, so no pass can make it good. No new spot is as near as the passes in row 0, so no failure there can make it weak. SPEC.md asks for the most useful spot, weighed against the walk. NOTES.md does send them toward a failure, but no owner would want that once it can't help.
- Seen: 92 spots and 805 m of walking, and then `out_of_reach` with both cells still unknown. They also stay unknown if all 92 pass, or all fail. By rounds, it takes 61 rounds. With 2,000 cm, and the last failure at (20,20), it's 492 spots and 4.8 km, or 318 rounds.
- It needs no prepared readings. Make that floor 61 wide, with routes from x 1 to 60 in rows 1 and 11, and a signal of -98 - y. The survey takes 495 spots and 2.4 km, and 418 of them change no stretch. With nothing restricted it takes 17 spots and 231 m.

**2. A retry with the same `idempotency-key` is done again after a day, which can turn a route good with nothing measured.**

- Input: on one row of 21 cells with a route along it, Bob uploads -70 at 3, 10 and 17 with a key. 25 hours later, when the route is unknown again, his tablet repeats the request, as it would after a lost reply and a weekend switched off.
- Right: the first reply, and no change. README.md says that the key makes a write safe to retry, and its exceptions name no time limit. After 23 hours, that's what happens.
- Seen: 201, the floor has six readings, and the whole route is good. Likewise, a repeated `reopen` of 300 cm around 10 makes another revision and reopens a failure that was measured there in between, so 7 to 13 go from weak to unknown.

**3. Where routes are close together, unexplored stretches come before an edge or a reopened failure that the technician is standing on.**

- Input: 41 open rows of 100 cells, with a route along every second row from row 0, and a required distance of 1,000 cm. Upload -120 at (48,20) and -70 at (52,20), and ask for `next` from (51,20).
- Right: an `edge`, such as (51,20) itself, which is the answer with a route along every third row from row 2. NOTES.md says that edges and reopened failures come before unexplored stretches, unless they're much farther away.
- Seen: (73,20), `unknown`, 22 m away. A round from there gets to its first edge at stop 16, after 312 m.
- The same goes for a reopened failure, even with routes 8 m apart. Put one along every eighth row, with 2,000 cm. Upload -120 at (50,24), and reopen 0 cm around it. From that very cell, `next` gives (79,24), `unknown`, 29 m away.

### For the owner to decide

Each of these was seen. The worst is first.

1. **Should a stranger be able to stop everyone's uploads?** With `STET_MEMORY=1G`, three new accounts created 225 empty floors of 100,000 cells in 7 s. A failure on Ann's floor then got 507. It was accepted after a restart. Nobody but those accounts can delete the floors.
2. **Should a pass with a wrong date become current later?** Passes are uploaded while the server's clock is 72 hours fast, and the clock is then put right. The route is unknown, as NOTES.md says. But 73 hours later it turns good with nothing measured, on passes that are three times too old.
3. **Should setting the clock back revive what has ended?** Bob's round runs out, and Cyd uploads two of its three stops. After a step back of 5 minutes, it's listed again with all three, and Cyd's `next` says `held`. A step back also revives passes that had aged out, and takes the failure that they'd cleared off the list again.
4. **Should a survey be `done` with a reopened failure beside the route?** With a route along row 0, upload -120 at (10,2) and reopen it. Following `next` ends in `done` without going there, and the report goes on listing the failure.
5. **Should a late upload be accepted inside a wall that was always there?** With a wall along row 1, a mistyped -120 at (10,1) gets 400. Once Ann has reopened 300 cm around (10,0), the same upload gets 201. A pass there for the new revision gets 400, so nothing can clear it while the wall stands.

### What was tried

These gave the right answers.

- Passes a minute before and after they age out, including one that had cleared a failure.
- An upload, a round and a reopening on a full disk, which each got 507 and changed nothing, and then an upload and a restart once there was room.
- An upgrade from aabb80e with a round held: picking it up, retrying it, releasing a stop and replacing it.
- Three abandoned requests for a round and then a fourth, whose stops were the ones held. A demotion, a removal from the team, and a newly restricted start, each while a round was being planned.
- 599 technicians who each took a round with 1,000 blocked cells, 16 at a time, and one upload that released a stop in all of them. Joining was limited at 600 accounts, so a team of 1,000 wasn't tried.
- 110 floors created eight at a time, of which 100 were accepted, and paging through them.
- Floors of 100,000 cells with fenced or hidden lanes, up to 30,000 reopened failures, or 64 antennas behind a wall. At worst a layout took 8 s, `next` 4.5 s and a round 15 s.
- Misspelled, repeated and null fields, fractional readings, and names that differ in case or spacing.
