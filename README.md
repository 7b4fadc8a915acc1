# Factory Signal Survey

An HTTP service that sends a technician to the next most useful measuring spot, until weak radio coverage along a factory's cart routes is outlined. The plant manager gets each route in good, weak and unknown stretches, which reopen locally when shelving or antennas move. NOTES.md has the finer rules.

## Running it

    stet build
    tmp/main

It listens on 127.0.0.1:8080 and keeps its data in data/. Set `HOST`, `PORT` and `DATA` to change those, and `HOSTS` to the names that it's called by. It upgrades an earlier version's data as it starts, so going back to that version takes a backup.

Join, and draw a floor. In `rows`, `.` is open floor, `#` a wall, `S` shelving and `X` a restricted cell. `x` counts columns and `y` rows, from 0 at the top left.

```sh
field() { sed "s/.*\"$1\":\"\([^\"]*\)\".*/\1/"; }
TOKEN=$(curl -s 127.0.0.1:8080/join --json '{"name":"ann","password":"a long password"}' | field token)
api() { curl -s -w '\n' -H "Authorization: Bearer $TOKEN" "127.0.0.1:8080$@"; }

FLOOR=$(api /floors --json '{"name":"Hall 1","layout":{
  "cell_cm":100,
  "rows":["......#.......",
          ".SSS..#..XXX..",
          ".............."],
  "antennas":[{"name":"West","at":{"x":0,"y":0},"power_dbm":15}],
  "routes":[{"name":"Dock run","waypoints":[{"x":0,"y":2},{"x":13,"y":2}]}],
  "criteria":{"weak_below_dbm":-100,"good_within_cm":300,
              "current_for_hours":720,"reopen_within_cm":300}}}' | field id)
```

Ask where to go from where you stand, send what you measure there, and repeat. The report is there at any time.

```sh
api "/floors/$FLOOR/next?x=0&y=0"
api /floors/$FLOOR/readings --json '{"revision":1,"readings":[{"at":{"x":3,"y":2},"dbm":-71}]}'
api /floors/$FLOOR/coverage
```

Or take a whole round of spots at once, passing over any cells that are blocked today. They're held for you, so nobody else is sent there, and you can upload the readings when you're back in range.

```sh
api /floors/$FLOOR/rounds --json '{"from":{"x":3,"y":2},"max_stops":50,"minutes":60,"blocked":[{"x":5,"y":2}]}'
```

If you're called away, pick up the rest of it from wherever you stand.

```sh
ME=$(api /floors/$FLOOR/rounds | field member_id)
api "/floors/$FLOOR/rounds/$ME?x=0&y=0"
```

## Routes

Whoever creates a floor is its planner. A planner may use every route, a technician may read, record readings and take rounds, and a manager may read.

| Route | What it does |
|-|-|
| `POST /join`, `/login`, `/logout` | The first two take `{name, password}`, and return a bearer `token` |
| `POST /floors` | Creates a floor from `{name, layout}` |
| `GET /floors` | Lists your floors. Pass a page's `next` as `?from=` for the one after |
| `GET`, `DELETE /floors/:id` | Returns the floor's `layout` and `revision`, or deletes it with its readings |
| `PUT /floors/:id/layout` | Takes `{revision, layout}`, and reopens what the change affects. It's 409 unless `revision` is the latest |
| `POST /floors/:id/reopen` | Reopens `{at, within_cm}` by hand, as after a repair or a mistyped reading |
| `GET`, `POST /floors/:id/team` | Lists the team, or gives `{name, role}` to someone who has joined |
| `DELETE /floors/:id/team/:member_id` | Takes someone off the team |
| `GET /floors/:id/next?x=&y=` | Returns the `revision` and an `outcome`: `measure`, with a `spot` and the `walk` there; `held`, if what's left for you is in other people's rounds; `done`; or `out_of_reach`, if you can't walk to what's still unknown, and no pass anywhere that you can walk to would settle it |
| `POST /floors/:id/rounds` | Takes `{from, max_stops, minutes, blocked}`, for up to 200 stops, 720 minutes and 1,000 blocked cells, which are optional. Returns the `revision`, an `outcome` as `next` does, the `stops` in the form of its `spot`, their total `walk_cm` and, if there are any, `held_until`. It replaces your last round on the floor |
| `GET /floors/:id/rounds` | Lists the `rounds` that haven't ended, each with `member_id`, `name`, `held_until` and the cells of its remaining `stops` |
| `GET /floors/:id/rounds/:member_id?x=&y=` | Returns the rest of that member's round, for someone who stands there: its `revision`, `held_until`, the remaining `stops` in their order, each with `at`, `walk` and `walk_cm`, and their total `walk_cm`. The walks still go around the round's blocked cells. It's 404 if there's no such round, 400 if they can't walk to it from there, and 409 for one that an earlier version saved without its blocked cells |
| `DELETE /floors/:id/rounds/:member_id` | Ends a round, for its holder or a planner |
| `POST /floors/:id/readings` | Records `{revision, readings: [{at, dbm}]}`, where `revision` is the one that they were measured in. `dbm` is a whole number from -160, for no signal, to 0 |
| `GET /floors/:id/readings` | Lists the readings, in pages |
| `GET /floors/:id/coverage` | Returns each route's `stretches`, and the `failures` that haven't been cleared |
| `GET /floors/:id/estimate?x=&y=` | Returns one cell's status and estimated signal |

Send an `idempotency-key` header to make a write to a floor safe to retry for 30 days from the first try, also across restarts. After that it's done again. A key that an earlier version saved keeps the one day that it was given. A member can have 3,000,000 keys, and their replies are kept in memory for those 30 days, even if the floor is deleted. A retry gets the first reply, except that:

- Retrying a round or a layout gets 403 once your role doesn't allow it, and 404 once you're off the team or the floor is gone.
- It gets 409 `already_done` if you've been taken off any team since the first try, or if it's for a round whose reply was over 1 MiB.
- Retrying a round that had stops gets 409 `round_ended` once that round has ended or been replaced.

In a layout, an antenna's `power_dbm` is that of its reference signal, and a route runs along rows and columns between its `waypoints`. A reading below `weak_below_dbm` is a failure. `good_within_cm` is the required distance, `current_for_hours` is how long a pass counts, and `reopen_within_cm` is how far around a change the survey reopens. Around a wall or shelving that changes, at least the required distance reopens.

A floor can have 100,000 cells, 500 on a side, with 64 antennas, 200 routes of 20,000 cells in all, and 100,000 readings, sent up to 1,000 at a time. The criteria's distances can be up to 20 cells. With all of those at their limits, a report, a suggestion or a new layout usually takes up to 5 s, and took 13 s on the hardest floor that was tried. A round of 200 stops usually takes 2 to 7 s there, and took 34 s on the hardest. Picking one up took under 0.1 s on each floor that was tried. A floor's rounds are planned one at a time, and a request that has waited 5 minutes gets 503. A member can create 100 floors, and a team can have 1,000 people.

## Limits to know of

- The server trusts its clock, and everyone who can reach it. Anyone who joins can fill its memory.
- Estimates use readings from behind walls, so a good stretch can show a failing estimate.
- `next` ignores blocked cells, and `done` can leave a reopened failure beside a route.
- A late upload is taken at its word, so a pass from a later revision clears its failure, and its cell may be in a wall.

## What's proved

Readings are judged by today's criteria, so a lower threshold can turn a failure into a pass. A failure *stands* until its cell reopens, and no pass changes that. Once it has reopened, it's *cleared* for as long as that very cell has a current pass. A reading is *in range* of a cell if it's within the required distance, and the straight line between them touches no wall or shelving. A place is *between* two cells if it's nearer to each than they are to each other.

**Good, weak and unknown**

- Each cell has exactly the status that NOTES.md gives it. So it's good only with a pass of its own, or else if a pass lies between it and each failure in range that hasn't been cleared, even one that has reopened.
- A cell is good only with a passing reading in range, which isn't too old, and was taken since both its own cell and that one last reopened.
- A cell with a measured failure is weak until it reopens, whatever else is measured, and its estimate is the worst failure that stands on it. Even after that, it's good only with a later pass on that very cell.
- A cell is weak only with a standing failure in range. One with a current pass and no standing failure of its own is good.

**Reopening**

- A new layout reopens exactly the cells that are near a changed wall, shelf or antenna, or whose modeled signal has moved by 3 dB since they last opened. If it lengthens the required distance, each other cell reopens as of the last change of a wall or shelf within that distance. Reopening by hand reopens exactly the area that's asked for. What the model says for a cell is only tested.
- With the same criteria and readings, and at the same moment, a cell that has just reopened is unknown, and a cell keeps its status if nothing within the required distance of it has reopened. No cell becomes good.

**The next spot**

- A suggested walk goes from the technician's cell to the spot, one cell at a time with no diagonal steps, and never through a wall, shelving or a restricted cell. Advice is refused only if they aren't on an open cell.
- `done` means that no route has an unknown cell. `out_of_reach` means that one has, and that they can't walk to any such cell.
- Before `out_of_reach`, each unknown cell has been measured from the useful places in range that they can walk to. Those are the nearest, each failure that keeps the cell from being good, and the places between it and that failure. A place other than the nearest is left out only if a failure there wouldn't make the cell weak, and there's a failure that no pass within their reach would rule out. The exception is a cell with a reopened failure of its own, which only a reading on the spot can settle.
- So after `out_of_reach`, no readings at places that they can walk to would make an unknown cell good at that moment. For a round, that's only tested.
- The spot that's found for a cell that they can't walk to is the nearest in range, or a failure there would make the cell weak, or passes within their reach could rule out each failure in its way. That `next` and rounds give no other spot for it is only tested.
- Before `done` or `out_of_reach`, the cells on both sides of each border between good and weak have been measured. If they can't walk to one, it has been measured from as near as they can get, if that's in range.
- Nobody is sent to a spot that has a failure or a current pass from the latest revision.
- Nobody is sent to a spot that's in someone else's round. `held` is given only if there would be a spot without those rounds, and `done` and `out_of_reach` are what they would be without them. That `held` leaves them nothing else to do is only tested.

**Rounds**

- A round's walks join up, from the technician's cell through each stop, one cell at a time with no diagonal steps. They never lead through a wall, shelving, a restricted cell or a blocked one. Planning succeeds from any open cell that isn't blocked.
- A round has at most `max_stops`. None of them comes twice, has a failure or a current pass from the latest revision, or was in someone else's round when it was planned. That it has all the stops that it should is only tested.
- A round is `measure` just when it has a stop. `done` means that no route has an unknown cell by the real readings, and `out_of_reach` that one has.
- Picking up a round gives its revision, time and stops exactly as they're stored, and changes nothing. It's only tested that a round and its blocked cells are stored as they were given, and that releasing a stop leaves the rest in their order.
- The walks of a round that's picked up join up from the given cell, and never lead through a wall, shelving, a restricted cell or one of its stored blocked cells. A round that hasn't ended is refused only if there are no such walks, or an earlier version didn't store those cells.
- The report and a cell's estimate never suppose that a stop will pass.

**From the request to the report**

- A layout has the cells, antennas, routes and criteria that were drawn. A route's cells are all those that a cart passes and no others, one step at a time from its first waypoint to its last.
- An upload's readings pass their check just when its revision exists, and their cells are on the grid and not in a wall or shelving, unless that cell has reopened since. So readings that would have passed at once still pass after any change of layout. Each is then stored as it was sent.
- What's loaded for a report or for advice is the floor's stored plan, and every one of its stored readings and no others.
- The report has every route, in stretches with no gap or overlap. Every cell has its stretch's status, and the totals add up the stretches.
- The report lists a failure for each cell that has one which hasn't been cleared, and for no other. It's the worst that stands there, or if none does, the worst that has reopened.

**For every request, including any kind that's added later**

- A reading is never altered, and only removed with its floor. It's stored with the server's time, and with a revision that the floor has had.
- Once a floor exists, only its planners change it, its plan or its team, and only they and its technicians record its readings.
- A stored plan is only replaced by its next revision, in which the cells near each change have reopened and no cell has gone back to an earlier opening.
- Only its holder takes a round, adds a stop to it, or changes its time, its key or its blocked cells. They're a planner or technician of the floor for as long as it's stored. It's taken in the floor's latest revision, and no round outlasts a new one.
- A floor's name, layout, readings and rounds can only be opened by the store's rules and its indexes of creators and held spots, or through the check for access. That lets in just the floor's team, each for what their role allows, and gives an outsider the same 404 whether or not the floor exists.

Each of today's reads of a floor, its team included, succeeds only after that check has passed for that floor.

**Where the proofs stop**

They cover calls that return, so they don't rule out a panic or a time limit. They trust Stet's store, and sign-in. The handlers that pass a request's values and the clock's time to these functions, and turn their results into JSON, are only tested.

- A walk is safe, and a spot is nobody else's, as of when it's worked out. That a retry gets a round's walks again only while that round is held is only tested. Picking up a round always uses the latest layout.
- The server doesn't know when a reading was taken. It trusts the upload's `revision` to say whether that was before a cell reopened, and counts a pass's age from the upload.
- Reopening relies on what's stored about a floor's past, of which the earliest versions kept less. So on a floor that any earlier version saved, a longer required distance supposes that shelving changed on each cell when it had last reopened, and may reopen more than it needs to. That's only tested. A cell that the earliest versions had already turned good keeps that status, and their floor's next layout can reopen cells that it doesn't affect.

## What's checked at run time

A write is refused if it leaves a spot in two rounds or a floor with no planner, or goes over the limits on floors, people or readings. A round is planned again if someone else's has gained a stop, or the floor a revision, before it's saved. The rules above about readings, rounds, roles and a plan's revision number are also checked on every write.

## What's only tested

- That the replies follow from the acknowledged readings and layouts, on generated histories with waits and crashes.
- That a valid drawing is accepted and any other refused, on examples.
- That after an upgrade a longer required distance reopens around each earlier move of shelving, on generated histories.
- That walks are the shortest, against a plain version on generated floors.
- That following the suggestions comes to an end, with nothing unknown that more passes would settle, on generated floors that change between surveys.
- That a spot for a cell that can't be walked to could really change its status, unless it's the nearest, on generated floors.
- That an edge or a recheck within twice the required distance comes before exploring, in `next` and in rounds, on generated floors.
- That each stop of a round has a reason and a shortest walk, that an edge's cells are all taken as they come, and that a round ends early only with nothing left, against a plain version on generated floors.
- That a round is within a tenth of the stops and the walking of following `next` where nothing fails, on a sample warehouse.
- That a round that's picked up agrees with the list of rounds, has the right lengths, and gets 404 once it has ended, on examples.
- That no write to a floor is done again within 30 days, on an example of each.
- That a retry gets its round just while that's held, and never a walk through a cell that's closed now, on generated histories.
- That stops are released and rounds end when they should, who may delete one, and that people who ask at once get different stops, on examples.
- The estimates, a stretch's lowest estimate, and which of the useful spots comes first otherwise, on examples. The radio model uses textbook figures, and hasn't been compared with a real factory.
- That acknowledged readings and rounds survive crashes, power failures and a full disk, in simulations of the whole server.
- That no reply to an outsider, whether a refusal, a list or a write, shows what has happened to a floor. That compares two runs of the server, and doesn't cover timing.
