# Notes

## Open questions
SPEC.md is a short brief. These are the places where its owner might have decided otherwise.

- **When does a reading stop being current?** A passing reading lasts for a time that the planner sets, or until its cell reopens. A failure never ages out: it stands until its cell reopens.
- **Does a later, stronger reading on the very same cell clear a failure?** No, since a signal that comes and goes still stops carts. The cell has to reopen first.
- **Does a reading count through a wall?** No. It has to be within the required distance, with no wall or shelving on the straight line between.
- **May less than the required distance reopen around a wall or shelving that changes?** No, even if the planner's `reopen_within_cm` is smaller. The obstacle decides which readings those cells can see, so new shelving could hide a failure and turn a weak stretch good with nothing measured.
- **Do routes run diagonally?** Not here. Each leg follows a row or a column, so a diagonal has to be drawn as steps.
- **May a cart route cross a restricted area?** Yes, since those are often for carts alone. What can't be measured from outside stays unknown.
- **Should a change reopen a distant stretch if the model sees little difference?** Not here: it takes 3 dB since the cell last opened. So a pass at the very threshold outlasts a loss of 2 dB, or of 4 dB if the signal had first risen by 2. It also outlasts a rack being made deeper, or its antenna moving to another place that's as far away. The alternative is more surveying after each change.
- **How old is a pass that's uploaded late?** Its age counts from when the server recorded it, so it lasts longer by the delay. The alternative is for uploads to say when each reading was taken.
- **What happens when a floor has 100,000 readings?** No more are accepted, even failures, and the planner has to start a new floor. The alternative is to drop passes that no longer count, which rule 6 forbids.
- **May anyone who can reach the server join?** Yes, and a planner adds people to a team without asking them. So strangers could fill the store between them, or clutter someone's list of floors. The alternative is invitations.

## What must always hold
1. The technician is never sent through a wall, shelving or a restricted cell.
2. A stretch is called good only if each of its cells has a current, passing reading within the required distance.
3. A measured failure is never smoothed away by stronger readings nearby.
4. When shelving or an antenna moves, the stretches that it affects reopen, and the others keep their status. No move makes a stretch good without a new reading.
5. A technician who follows the suggestions finishes, with every stretch that they can walk to called good or weak.
6. A reading that was acknowledged is never lost or altered while its floor exists.
7. Only a floor's team can see it, and each of them can change only what their role allows.

## Other rules
- A cell with no reading of its own is weak if a standing failure in range is at least as near as every pass. It's good if a pass is in range, and a pass lies between it and each failure in range. Otherwise it's unknown. So a stretch beside a failure can be weak until it's measured itself.
- A reading can make a cell good or weak only if it was taken since that cell last reopened. A pass doesn't count while a failure stands on its own cell.
- A failure that has reopened still keeps the cells around it from being good, in the same way. It's listed in the report until a pass on its own cell clears it, even if shelving now stands there.
- When the pass that cleared a failure stops being current, that cell has to be measured again on the spot. A reading nearby won't do.
- Besides the cells near a change, any cell reopens whose modeled signal has moved by 3 dB since it last opened, as in the shadow of new shelving, even where the model expects no signal at all. A cell that relied on a reopened reading becomes unknown too, or weak if a standing failure is then the nearest.
- Changing restrictions, routes, names or criteria reopens nothing, except that a longer required distance reopens that far around each earlier change of a wall or shelving. Readings from since that change still count. New criteria apply to the readings that are already there, so a lower threshold can turn a failure into a pass.
- A cell with several current passes and no standing failure is estimated at the weakest of them.
- A floor's grid and its cells can't change size. That takes a new floor.
- A pass that seems to be from the future isn't current.
- A reading may be taken anywhere but in a wall or shelving, and not just where it was suggested. That includes a restricted cell, as from a cart's own modem. A late upload may include a cell where one now stands, if that cell has reopened since the upload's revision.
- The survey looks for a weak patch only where it has to measure anyway, so it can miss one that fits between two passing readings. A shorter required distance finds smaller patches.
- Edges and reopened failures come before unexplored stretches, unless they're much farther away.
- For an unknown cell or an edge that the technician can't walk to, the spot is the nearest one in range that they can. If a failure still keeps the cell unknown, they're then sent between the two, or to the failure itself.
- Spots aren't reserved, so two technicians who are close together may be sent to the same one.
- Each cell of a route counts for one cell's length, including both ends.
- Accounts can't be deleted. A floor counts toward its creator's limit until it's deleted, even if they've left its team.
