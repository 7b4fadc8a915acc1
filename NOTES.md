# Notes

## What must always hold
1. Nobody is sent through a wall, shelving or a restricted cell, whether by `next`, a round or a retry. No round leads through one of its blocked cells either.
2. A stretch is called good only if each of its cells has a current, passing reading within the required distance.
3. A measured failure is never smoothed away by stronger readings nearby.
4. When shelving or an antenna moves, the stretches that it affects reopen, and the others keep their status. No move makes a stretch good without a new reading.
5. A technician who follows the suggestions finishes, with every stretch that they can walk to called good or weak. `done` means that no route has an unknown cell, and `out_of_reach` leaves no cell that passes within their reach would make good.
6. A reading that was acknowledged is never lost or altered while its floor exists.
7. A retry never records a reading or reopens a cell a second time while its key lasts. That's 30 days, or one day if an earlier version saved the key.
8. Only a floor's team can see it, and each of them can change only what their role allows.
9. No spot is held for two people at once, even if they ask at the same moment, and nobody is given a spot that someone else holds.
10. A planned stop is never taken for a reading. It counts toward no report, no estimate and no `done`.
11. Picking up a round gives exactly the stops that the list of rounds shows for that member, and changes no round.

## Other rules
README.md explains the words that are used here, and has the limits.

### Readings and statuses
- A reading may be taken anywhere but in a wall or shelving, and not just where it was suggested. That includes a restricted cell, as from a cart's own modem.
- A cell with a standing failure of its own is weak, even with a later pass, since a signal that comes and goes still stops carts. That pass counts for no other cell either. Otherwise a cell with a current pass is good, and one with a reopened failure is unknown.
- Any other cell is weak if a standing failure in range is at least as near as every pass. It's good if a pass is in range, and a pass lies between it and each failure in range that hasn't been cleared. Otherwise it's unknown. So a stretch beside a failure can be weak until it's measured itself.
- A reading can make a cell good or weak only if it was taken since that cell last reopened. So a cell that relied on a reopened reading becomes unknown too, or weak if a standing failure is then the nearest.
- A reopened failure is listed in the report until it's cleared, even if shelving now stands there.
- A cell with several current passes and no standing failure is estimated at the weakest of them.
- Each cell of a route counts for one cell's length, including both ends.

### Reopening
- A distant cell reopens if its modeled signal has moved by 3 dB since it last opened, as in the shadow of new shelving, even where the model expects no signal at all. So a pass at the very threshold outlasts a loss of 2 dB, or of 4 dB if the signal had first risen by 2. It also outlasts a rack being made deeper, or its antenna moving to another place that's as far away.
- Changing restrictions, routes, names or criteria reopens nothing, except that a longer required distance reopens that far around each earlier change of a wall or shelving. Readings from since that change still count.
- New criteria apply to the readings that are already there, so a lower threshold can turn a failure into a pass.

### The next spot
- If the spot for an edge or a recheck is within a walk of twice the required distance, `next` gives an edge or a recheck, however close the routes are. So does each stop of a round. Beyond that, they're weighed against unexplored stretches, which can come first if they're nearer or settle several routes at once.
- A cart route may cross a restricted area. For an unknown cell or an edge that the technician can't walk to, the spot is the nearest one in range that they can. If a failure still keeps the cell unknown, they're then sent between the two, or to the failure itself, but only if a failure there would make the cell weak, or passes at places that they can walk to could still make it good. They're sent nowhere else for it, even to a place that's just as near on the other side of a lane.

### Rounds
- A round's stops are chosen for the same reasons as `next`'s spots, supposing that each earlier stop passes. Straight after a stop on an edge, a round doesn't explore while another cell of an edge is within twice the required distance's whole cells and one step more.
- An edge takes one visit. From each border between good and weak, go along the route both ways, for as many whole cells as fit in the required distance, or until a measured cell or the route's end. Room permitting, each of those cells that the technician can walk to and nobody else holds is a stop, in the order that they come to them. Its reason is `edge`, or `recheck` if it has a reopened failure.
- The borders that a round measures around are those in the report, and any that would be there once held or earlier stops have passed. Where an unknown cell lies between good and weak there's no border, so that edge can take a second visit.
- If one round had no room for all of an edge, someone else's gets the cells that aren't held, even if passes at the held ones would leave no border. So a round can have stops where `next` says `held`.
- A blocked open cell counts as restricted, for that round alone, and for as long as it lasts. If the way has been cleared since, it takes a new round to use it.
- A round has fewer than `max_stops` only if, once its stops and those that others hold have passed, `next` would have nothing more for this technician, given what's blocked.
- Everyone else's rounds and `next` suppose that held stops will pass. `next` ignores the caller's own round.
- A stop is released once anyone records a reading on its cell for the round's revision.
- A round ends when no stop is left, its minutes are up, the floor gets a new revision, its holder leaves the team or becomes a manager, or it's deleted. It also ends when its holder takes a new one, even an empty one. Its readings can still be uploaded afterward.
- A manager can't hold a round, so deleting one under their own id gets 403, and not 404.
- The first reply that a retried round gets includes any stops that have been released since. One with no stops is repeated even if the floor has changed.
- The list of rounds is sorted by name, ignoring case.
- Anyone on the team may pick up a member's round. A missing `x` or `y`, or one that isn't a whole number, gets 400 first. Next comes 404 if there's no such round. Then comes 400 if the cell is off the grid, as with -1 or 500, or isn't open, is blocked or has no walk to the stops. Last comes 409 `round_too_old`.

### People
- A planner adds people to a team without asking them.
- Accounts can't be deleted. A floor counts toward its creator's limit until it's deleted, even if they've left its team.
