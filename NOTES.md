# Notes

## What must always hold
1. Nobody is sent through a wall, shelving or a restricted cell, whether by `next`, a round or a retry. No round leads through one of its blocked cells either.
2. A stretch is called good only if each of its cells has a current, passing reading within the required distance.
3. A measured failure is never smoothed away by stronger readings nearby.
4. When shelving or an antenna moves, the stretches that it affects reopen, and the others keep their status. No move makes a stretch good without a new reading.
5. A technician who follows the suggestions finishes, with every stretch that they can walk to called good or weak. `done` means that no route has an unknown cell, and `out_of_reach` leaves no cell that passes within their reach would make good.
6. A reading that was acknowledged is never lost or altered while its floor exists.
7. A retry never records a reading or reopens a cell a second time while its key lasts. That's 30 days, or one day if an earlier version saved the key.
8. Only a floor's team can see it, and each of them can change only what their role allows.
9. No spot is held for two people at once, even if they ask at the same moment, and nobody is given a spot that someone else holds.
10. A planned stop is never taken for a reading. It counts toward no report, no estimate and no `done`.
11. Picking up a round gives exactly the stops that the list of rounds shows for that member, and changes no round.

## Other rules
- A passing reading lasts for a time that the planner sets, or until its cell reopens. Its age counts from when the server recorded it, so one that's uploaded late lasts longer by the delay.
- A failure never ages out: it stands until its cell reopens.
- A later, stronger reading on the very same cell doesn't clear a failure, since a signal that comes and goes still stops carts. The cell has to reopen first.
- A reading doesn't count toward a status through a wall. It has to be within the required distance, with no wall or shelving on the straight line between. Estimates do use readings from behind walls, so a good stretch can show a failing estimate.
- At least the required distance reopens around a wall or shelving that changes, even if the planner's `reopen_within_cm` is smaller. Otherwise new shelving could hide a failure, and turn a weak stretch good with nothing measured.
- A distant stretch doesn't reopen if the model sees less than 3 dB of difference since the cell last opened. So a pass at the very threshold outlasts a loss of 2 dB, or of 4 dB if the signal had first risen by 2. It also outlasts a rack being made deeper, or its antenna moving to another place that's as far away.
- Each leg of a route follows a row or a column, so a diagonal has to be drawn as steps.
- A cart route may cross a restricted area. What can't be measured from outside stays unknown.
- Once a floor has 100,000 readings, no more are accepted, even failures, and the planner has to start a new floor.
- Anyone who can reach the server may join, and a planner adds people to a team without asking them. Anyone who joins can fill the server's memory, and other people's writes then get 507.
- A cell with no reading of its own is weak if a standing failure in range is at least as near as every pass. It's good if a pass is in range, and a pass lies between it and each failure in range. Otherwise it's unknown. So a stretch beside a failure can be weak until it's measured itself.
- A reading can make a cell good or weak only if it was taken since that cell last reopened. A pass doesn't count while a failure stands on its own cell.
- A failure that has reopened still keeps the cells around it from being good, in the same way. It's listed in the report until a pass on its own cell clears it, even if shelving now stands there.
- When the pass that cleared a failure stops being current, that cell has to be measured again on the spot. A reading nearby won't do.
- Besides the cells near a change, any cell reopens whose modeled signal has moved by 3 dB since it last opened, as in the shadow of new shelving, even where the model expects no signal at all. A cell that relied on a reopened reading becomes unknown too, or weak if a standing failure is then the nearest.
- Changing restrictions, routes, names or criteria reopens nothing, except that a longer required distance reopens that far around each earlier change of a wall or shelving. Readings from since that change still count. New criteria apply to the readings that are already there, so a lower threshold can turn a failure into a pass.
- On a floor from before the upgrade that added this rule, shelving is supposed to have changed on each cell when it last reopened before that upgrade. So a longer required distance reopens around all of those, just as it does around real changes, and a later pass can then clear a failure.
- A cell with several current passes and no standing failure is estimated at the weakest of them.
- A floor's grid and its cells can't change size. That takes a new floor.
- The server trusts its clock. A pass that seems to be from the future isn't current until the clock gets there, and setting the clock back can revive a pass or a round that had run out.
- A reading may be taken anywhere but in a wall or shelving, and not just where it was suggested. That includes a restricted cell, as from a cart's own modem. A late upload may include a cell in a wall or shelving, even one that was always there, if that cell has reopened since the upload's revision.
- A late upload is taken at its word. A failure for a revision from before its cell reopened is cleared by a pass from a later revision, even if that pass was uploaded first.
- The survey looks for a weak patch only where it has to measure anyway, so it can miss one that fits between two passing readings. A shorter required distance finds smaller patches.
- If the spot for an edge or a recheck is within a walk of twice the required distance, `next` gives an edge or a recheck, however close the routes are. So does each stop of a round. Beyond that, they're weighed against unexplored stretches, which can come first if they're nearer or settle several routes at once.
- For an unknown cell or an edge that the technician can't walk to, the spot is the nearest one in range that they can. If a failure still keeps the cell unknown, they're then sent between the two, or to the failure itself, but only if a failure there would make the cell weak, or passes at places that they can walk to could still make it good. They're sent nowhere else for it, even to a place that's just as near on the other side of a lane.
- `next` holds nothing, so two technicians who use it close together may be sent to the same spot. It ignores blocked cells, even those of the caller's own round.
- `done` is only about the routes' cells, so it can leave a reopened failure beside a route, which the report goes on listing.
- Each cell of a route counts for one cell's length, including both ends.
- Accounts can't be deleted. A floor counts toward its creator's limit until it's deleted, even if they've left its team.

### Rounds
- A round's stops are chosen for the same reasons as `next`'s spots, supposing that each earlier stop passes. None comes twice, and each has a shortest walk from the one before. Where nothing fails, a round is about as short as following `next`.
- An edge takes one visit. From each border between good and weak, go along the route both ways, for as many whole cells as fit in the required distance, or until a measured cell or the route's end. Room permitting, each of those cells that the technician can walk to and nobody else holds is a stop, in the order that they come to them. Its reason is `edge`, or `recheck` if it has a reopened failure.
- The borders that a round measures around are those in the report, and any that would be there once held or earlier stops have passed. Where an unknown cell lies between good and weak there's no border, so that edge can take a second visit.
- If one round had no room for all of an edge, someone else's gets the cells that aren't held, even if passes at the held ones would leave no border. So a round can have stops where `next` says `held`.
- A blocked open cell counts as restricted, for that round alone, and for as long as it lasts.
- A round has fewer than `max_stops` only if, once its stops and those that others hold have passed, `next` would have nothing more for this technician, given what's blocked.
- A round's stops are held for its taker, also across a restart. Each member has one round on a floor, and a new one replaces it, even if it's empty.
- Everyone else's rounds and `next` suppose that held stops will pass. `next` ignores the caller's own round.
- The outcome of a round or of `next` is `measure` if there's a stop, and `held` if there would be one without other people's holds. Otherwise it's `done` or `out_of_reach`, by the real readings.
- A stop is released once anyone records a reading on its cell for the round's revision.
- A round ends when no stop is left, its minutes are up, the floor gets a new revision, its holder leaves the team or becomes a manager, or its holder or a planner deletes it. Its readings are accepted just the same afterward.
- A manager can't hold a round, so deleting one under their own id gets 403, and not 404.
- A retry with the same `idempotency-key` gets the first reply, with any stops that have been released since, only while that very round is still held. Once it has ended or been replaced, the retry gets 409 `round_ended` and changes nothing. A first reply with no stops is repeated even if the floor has changed. Once they may not take a round, any retry of one gets 403, or 404 if they're off the team.
- The list of rounds is sorted by name, ignoring case.
- Anyone on the team may pick up a member's round, from any cell that its stops can be walked to from. They get the stops that haven't been released, in their original order even if a later one is nearer. Each has a shortest walk from the one before, or for the first, from that cell.
- A round's blocked cells still count when it's picked up, so the walks go around them. If the way has been cleared since, it takes a new round to use it.
- Picking up is 404 if that member has no round, or it has ended. Otherwise it's 400 if the cell is off the grid, isn't open or is blocked, or there's no walk from it to the stops. A missing `x` or `y`, or one that isn't a whole number, gets 400 before anything is looked up. A whole number such as -1 or 500 is just off the grid.
- A round that an earlier version saved without its blocked cells can't be picked up, and gets 409 `round_too_old`. It's still listed, held and released, and runs out within 12 hours.
