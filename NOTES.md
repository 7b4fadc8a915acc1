# Notes

## Open questions
SPEC.md is a short brief. These are the places where its owner might have decided otherwise.

- **When does a reading stop being current?** A passing reading lasts for a time that the planner sets, or until its cell reopens. A failure never ages out: it stands until its cell reopens.
- **Does a later, stronger reading on the very same cell clear a failure?** No, since a signal that comes and goes still stops carts. The cell has to reopen first.
- **Does a reading count through a wall?** No. It has to be within the required distance, with no wall or shelving on the straight line between.
- **May a cart route cross a restricted area?** Yes, since those are often for carts alone. What can't be measured from outside stays unknown.

## What must always hold
1. The technician is never sent through a wall, shelving or a restricted cell.
2. A stretch is called good only if each of its cells has a current, passing reading within the required distance.
3. A measured failure is never smoothed away by stronger readings nearby.
4. When shelving or an antenna moves, the stretches that it affects reopen, and the others keep their status.
5. A technician who follows the suggestions finishes, with every stretch that can be measured called good or weak.
6. A reading that was acknowledged is never lost or altered while its floor exists.
7. Only a floor's team can see it, and each of them can change only what their role allows.
