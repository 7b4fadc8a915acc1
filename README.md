# Factory Signal Survey

Driverless carts stop where a factory's private cellular signal fades. This HTTP service helps to find those places with few readings and little walking. A planner draws the floor, with its walls, antennas and cart routes. The service sends a technician to the next most useful measuring spot, until the weak patches along the routes are outlined. The plant manager gets each route divided into good, weak and unknown stretches.

## How a survey works

A floor's **layout** is a grid of square cells, with the antennas, the routes and the criteria for judging them. A **reading** is the signal that was measured on one cell. It's a **failure** if it's below the planner's threshold, and otherwise it's a **pass**.

The planner also sets the **required distance**, which is how far a reading counts. A reading is **in range** of a cell if it's within that distance, and the straight line between them touches no wall or shelving. A cell is **good** or **weak** by the readings in range, and **unknown** if they don't settle it. A **stretch** is a run of cells along a route that have the same status. The service also estimates the signal between readings, but an estimate never decides a status.

An **edge** is the place where a weak stretch meets a good one. The technician is sent to measure on both sides of it, so that it's known to the cell.

Floors change. Each new layout makes a new **revision** of the floor, and these are numbered from 1. When a wall, shelving or an antenna moves, the cells that it affects **reopen**, which means that earlier readings no longer make them good or weak. A planner can also reopen an area by hand, as after a repair, and that makes a new revision too.

A pass is **current** until it's too old or its cell reopens. A failure never ages, and **stands** until its cell reopens, whatever else is measured. After that it needs a **recheck** on the very same cell, and it's **cleared** for as long as that cell has a current pass.

A technician can ask for one spot at a time, or take a **round** of many. A round's stops are **held**, so that nobody else is sent to them, and the readings can be uploaded later.

NOTES.md has the rules that must always hold, and the finer points.

## Running a survey

Build the server, and start it.

    stet build
    tmp/main

It listens on 127.0.0.1:8080 and keeps its data in data/. Set `HOST`, `PORT` and `DATA` to change those, and `HOSTS` to the names that it's called by.

Run the rest in a second terminal, with curl 7.82 or later, on a server that Ann hasn't joined yet. The replies are broken into lines here, and your times will differ. First join, and draw a floor. In `rows`, `.` is open floor, `#` is a wall, `S` is shelving and `X` is a restricted cell, where nobody may walk. `x` counts columns and `y` counts rows, from 0 at the top left. This step prints nothing.

```sh
field() { sed "s/.*\"$1\":\"\([^\"]*\)\".*/\1/"; }
TOKEN=$(curl -s 127.0.0.1:8080/join --json '{"name":"ann","password":"a long password"}' | field token)
api() { curl -s -w '\n' -H "Authorization: Bearer $TOKEN" "127.0.0.1:8080$@"; }

FLOOR=$(api /floors --json '{"name":"Hall 1","layout":{
  "cell_cm":100,
  "rows":["....#.....",
          ".SS.#.XX..",
          ".........."],
  "antennas":[{"name":"West","at":{"x":0,"y":0},"power_dbm":15}],
  "routes":[{"name":"Dock run","waypoints":[{"x":0,"y":2},{"x":9,"y":2}]}],
  "criteria":{"weak_below_dbm":-100,"good_within_cm":200,
              "current_for_hours":720,"reopen_within_cm":200}}}' | field id)
```

Say where you stand, and ask where to go. The reply has a spot and the walk there.

```sh
api "/floors/$FLOOR/next?x=0&y=2"
```
```json
{"revision":1,"outcome":"measure","spot":{"at":{"x":2,"y":2},"reason":"unknown",
 "estimate_dbm":-47,"walk_cm":200,"walk":[{"x":0,"y":2},{"x":1,"y":2},{"x":2,"y":2}]}}
```

Upload what you measure there, with the revision that you were given, and ask again.

```sh
api /floors/$FLOOR/readings --json '{"revision":1,"readings":[{"at":{"x":2,"y":2},"dbm":-71}]}'
api "/floors/$FLOOR/next?x=2&y=2"
```
```json
{"recorded":1,"latest_revision":1}
{"revision":1,"outcome":"measure","spot":{"at":{"x":7,"y":2},"reason":"unknown",
 "estimate_dbm":-73,"walk_cm":500,"walk":[{"x":2,"y":2},{"x":3,"y":2},{"x":4,"y":2},
 {"x":5,"y":2},{"x":6,"y":2},{"x":7,"y":2}]}}
```

Suppose that this spot fails, so there's an edge to find. You could go on one spot at a time, but this takes a round instead. It names a cell that's blocked today, which its walks will avoid.

```sh
api /floors/$FLOOR/readings --json '{"revision":1,"readings":[{"at":{"x":7,"y":2},"dbm":-108}]}'
api /floors/$FLOOR/rounds --json '{"from":{"x":7,"y":2},"max_stops":50,"minutes":60,"blocked":[{"x":9,"y":2}]}'
```
```json
{"recorded":1,"latest_revision":1}
{"revision":1,"outcome":"measure","stops":[
 {"at":{"x":6,"y":2},"reason":"edge","estimate_dbm":-105,"walk_cm":100,"walk":[{"x":7,"y":2},{"x":6,"y":2}]},
 {"at":{"x":5,"y":2},"reason":"edge","estimate_dbm":-100,"walk_cm":100,"walk":[{"x":6,"y":2},{"x":5,"y":2}]},
 {"at":{"x":4,"y":2},"reason":"edge","estimate_dbm":-78,"walk_cm":100,"walk":[{"x":5,"y":2},{"x":4,"y":2}]},
 {"at":{"x":3,"y":2},"reason":"edge","estimate_dbm":-74,"walk_cm":100,"walk":[{"x":4,"y":2},{"x":3,"y":2}]}],
 "walk_cm":400,"held_until":"2027-01-09T12:50:23.348Z"}
```

If you're called away after two stops, upload those. You can then pick up the rest of the round from wherever you stand.

```sh
api /floors/$FLOOR/readings --json '{"revision":1,"readings":[
  {"at":{"x":6,"y":2},"dbm":-104},{"at":{"x":5,"y":2},"dbm":-97}]}'
ME=$(api /floors/$FLOOR/rounds | field member_id)
api "/floors/$FLOOR/rounds/$ME?x=5&y=2"
```
```json
{"recorded":2,"latest_revision":1}
{"revision":1,"stops":[
 {"at":{"x":4,"y":2},"walk_cm":100,"walk":[{"x":5,"y":2},{"x":4,"y":2}]},
 {"at":{"x":3,"y":2},"walk_cm":100,"walk":[{"x":4,"y":2},{"x":3,"y":2}]}],
 "walk_cm":200,"held_until":"2027-01-09T12:50:23.348Z"}
```

With those measured, the survey is done. The manager's report, which is there at any time, shows that the route is weak from x 6 on.

```sh
api /floors/$FLOOR/readings --json '{"revision":1,"readings":[
  {"at":{"x":4,"y":2},"dbm":-88},{"at":{"x":3,"y":2},"dbm":-80}]}'
api "/floors/$FLOOR/next?x=3&y=2"
api /floors/$FLOOR/coverage
```
```json
{"recorded":2,"latest_revision":1}
{"revision":1,"outcome":"done"}
{"revision":1,"routes":[{"name":"Dock run","good_cm":600,"weak_cm":400,"unknown_cm":0,"stretches":[
 {"status":"good","from":{"x":0,"y":2},"to":{"x":5,"y":2},"start_cm":0,"length_cm":600,"lowest_estimate_dbm":-97},
 {"status":"weak","from":{"x":6,"y":2},"to":{"x":9,"y":2},"start_cm":600,"length_cm":400,"lowest_estimate_dbm":-109}]}],
 "failures":[
 {"at":{"x":7,"y":2},"dbm":-108,"recorded_at":"2027-01-09T11:50:23.340Z","is_reopened":false},
 {"at":{"x":6,"y":2},"dbm":-104,"recorded_at":"2027-01-09T11:50:23.363Z","is_reopened":false}]}
```

## Requests

Whoever creates a floor is its planner, and may make every request. A technician may read, record readings and take rounds. A manager may only read.

| Request | What it does |
|-|-|
| `POST /join`, `/login`, `/logout` | The first two take `{name, password}`, and return a bearer `token`. The last ends that token. |
| `POST /floors` | Creates a floor from `{name, layout}`. |
| `GET /floors` | Lists your floors, `limit` at a time. Pass a page's `next` as `from` to get the one after. |
| `GET`, `DELETE /floors/:id` | Returns the floor's `layout` and `revision`, or deletes it with its readings. |
| `PUT /floors/:id/layout` | Takes `{revision, layout}`, and reopens what the change affects. It gets 409 unless `revision` is the latest. |
| `POST /floors/:id/reopen` | Reopens the area `{at, within_cm}` by hand. |
| `GET`, `POST /floors/:id/team` | Lists the team, or takes `{name, role}` and gives that role to someone who has joined. |
| `DELETE /floors/:id/team/:member_id` | Takes someone off the team. |
| `GET /floors/:id/next?x=&y=` | Returns the `revision`, an `outcome` and any `spot`, for someone who stands there. |
| `POST /floors/:id/rounds` | Takes `{from, max_stops, minutes}` and any `blocked` cells, and replaces your last round on the floor. It returns the `revision`, an `outcome`, the `stops`, their total `walk_cm` and, if there are stops, `held_until`. |
| `GET /floors/:id/rounds` | Lists the `rounds` that haven't ended, each with its `member_id`, `name`, `held_until` and remaining `stops`. |
| `GET /floors/:id/rounds/:member_id?x=&y=` | Returns the rest of that member's round in its original order, with walks from that cell that still go around its blocked cells. It gets 404 if there's no such round, and 400 if the stops can't be walked to from there. |
| `DELETE /floors/:id/rounds/:member_id` | Ends a round, for its holder or a planner. |
| `POST /floors/:id/readings` | Records `{revision, readings: [{at, dbm}]}`, where `revision` is the one that they were measured in. `dbm` is a whole number from -160, for no signal, to 0. |
| `GET /floors/:id/readings` | Lists the readings, in pages like those of the floors. |
| `GET /floors/:id/coverage` | Returns each route's `stretches`, and the `failures` that haven't been cleared. |
| `GET /floors/:id/estimate?x=&y=` | Returns one cell's status and estimated signal. |

In a layout, an antenna's `power_dbm` is that of its reference signal, and a route runs along rows and columns between its `waypoints`. There are four criteria. `weak_below_dbm` is the threshold, `good_within_cm` is the required distance, `current_for_hours` is how long a pass is current, and `reopen_within_cm` is how far around a change the cells reopen. Around a wall or shelving that changes, at least the required distance reopens.

A spot's `reason` is `unknown`, `edge` or `recheck`. The `outcome` of `next` or of a round is one of these:

- `measure` means that there's somewhere to go.
- `held` means that what's left for you is in other people's rounds.
- `done` means that no route has an unknown cell.
- `out_of_reach` means that you can't walk to what's still unknown, and that no pass anywhere that you can walk to would settle it.

Send an `idempotency-key` header to make a write to a floor safe to retry for 30 days from the first try, also across restarts. After that, the write is done again. A retry gets the first reply, with three exceptions:

- Retrying a round or a layout gets 403 once your role doesn't allow it, and 404 once you're off the team or the floor is gone.
- A retry gets 409 `already_done` if you've been taken off any team since the first try, or if it's for a round whose reply was over 1 MiB.
- Retrying a round that had stops gets 409 `round_ended` once that round has ended or been replaced.

## Limits

**Sizes**

- A floor can have 100,000 cells, with up to 500 on a side, 64 antennas, and 200 routes of 20,000 cells in all. The criteria's distances can be up to 20 cells. Changing the size of the grid or of its cells takes a new floor.
- A floor can have 100,000 readings, sent up to 1,000 at a time. After that even a failure is refused, and the planner has to start a new floor.
- A round can have 200 stops and 1,000 blocked cells, and can last 720 minutes.
- A member can create 100 floors, and a team can have 1,000 people.
- A member can have 3,000,000 idempotency keys. Their replies are kept in memory for the 30 days, even if the floor is deleted.

**Speed**

- On a floor that's at all of those limits, a report, a suggestion or a new layout usually takes up to 5 s, and took 13 s on the hardest floor that was tried.
- A round of 200 stops usually takes 2 to 7 s there, and took 34 s on the hardest floor. Picking one up took under 0.1 s on each.
- A floor's rounds are planned one at a time, and a request that has waited 5 minutes gets 503.

**What the survey can miss**

- It can miss a weak patch that fits between two passes. A shorter required distance finds smaller patches.
- The radio model uses textbook figures, and hasn't been compared with a real factory. Estimates use readings from behind walls, so a good stretch can show a failing estimate.
- `next` ignores blocked cells, even those of your own round. It also holds nothing, so two technicians who use it may be sent to the same spot.
- `done` is only about the routes' cells, so it can leave a reopened failure beside a route. The report goes on listing it.

**What the server trusts**

- Anyone who can reach the server may join, and can then fill its memory. Other people's writes then get 507.
- The server trusts its clock. A pass that seems to be from the future isn't current until the clock gets there, and setting the clock back can revive a pass or a round that had run out.
- It doesn't know when a reading was taken, and counts a pass's age from the upload. It takes the upload's `revision` at its word, so a pass from a later revision clears a failure from before its cell reopened, even if the pass was uploaded first. A late upload may also include a cell in a wall or shelving, even one that was always there, if that cell has reopened since.

**Data that an earlier version saved**

- The server upgrades such data as it starts, so going back to that version takes a backup.
- On the earliest floors, the next layout can reopen cells behind many racks, even if it only renames a route. A cell that the earliest versions had already turned good keeps that status.
- The earliest versions didn't save when shelving changed, and their floors can't be told from later ones. So on any floor from before the upgrade that deals with this, shelving is supposed to have changed on each cell when it had last reopened. A longer required distance reopens around all of those cells, which may be more than it needs to.
- On such a floor, a longer required distance can also let a pass clear an earlier failure on its own cell, so that a weak cell turns good with nothing new measured. That happens if the cell failed, a cell near it reopened, and it then passed, all before the upgrade.
- A round that was saved without its blocked cells can't be picked up, and gets 409 `round_too_old`. It's still listed and held, and runs out within 12 hours.
- An idempotency key that was saved for one day keeps that one day.

## What's proved

The compiler proves each of these for every input, when you run `stet prove`. Here a place is *between* two cells if it's nearer to each than they are to each other.

**Good, weak and unknown**

- Each cell has exactly the status that NOTES.md gives it. So it's good only with a pass of its own, or else if a pass lies between it and each failure in range that hasn't been cleared, even one that has reopened.
- A cell is good only with a current pass in range, from since that cell last reopened.
- A cell with a standing failure is weak, whatever else is measured, and its estimate is the worst failure that stands on it. Even after it reopens, it's good only with a later pass on that very cell.
- A cell is weak only with a standing failure in range. One with a current pass and no standing failure of its own is good.

**Reopening**

- A new layout reopens exactly the cells that are near a changed wall, shelf or antenna, or for which the radio model's answer has moved by 3 dB since they last opened. If it lengthens the required distance, each other cell reopens as of the last stored change of a wall or shelf within that distance.
- Reopening by hand reopens exactly the area that's asked for.
- With the same criteria and readings, and at the same moment, a cell that has just reopened is unknown, and a cell keeps its status if nothing within the required distance of it has reopened. No cell becomes good.

**The next spot**

- A suggested walk goes from the technician's cell to the spot, one cell at a time with no diagonal steps, and never through a wall, shelving or a restricted cell. Advice is refused only if they aren't on an open cell.
- `done` means that no route has an unknown cell. `out_of_reach` means that one has, and that they can't walk to any such cell.
- Before `out_of_reach`, each unknown cell has been measured from the useful places in range that they can walk to. Those are the nearest, each failure that keeps the cell from being good, and the places between it and that failure. A place other than the nearest is left out only if a failure there wouldn't make the cell weak, and there's a failure that no pass within their reach would rule out. The exception is a cell with a reopened failure of its own, which only a reading on the spot can settle.
- So after `next` says `out_of_reach`, no readings at places that they can walk to would make an unknown cell good at that moment.
- The search for a spot for a cell that they can't walk to finds one only if it's the nearest in range, or a failure there would make the cell weak, or passes within their reach could rule out each failure in its way.
- Before `done` or `out_of_reach`, the cells on both sides of each edge have been measured. If they can't walk to one, it has been measured from as near as they can get, if that's in range.
- Nobody is sent to a spot that has a failure or a current pass from the latest revision.
- Nobody is sent to a spot that's in someone else's round. `held` is given only if there would be a spot without those rounds, and `done` and `out_of_reach` are what they would be without them.

**Rounds**

- A round's walks join up, from the technician's cell through each stop, one cell at a time with no diagonal steps. They never lead through a wall, shelving, a restricted cell or a blocked one. Planning succeeds from any open cell that isn't blocked.
- A round has at most `max_stops`. None of them comes twice, has a failure or a current pass from the latest revision, or was in someone else's round when it was planned.
- A round is `measure` just when it has a stop. `done` means that no route has an unknown cell by the real readings, and `out_of_reach` means that one has.
- Picking up a round gives its revision, time and stops exactly as they're stored, and changes nothing.
- The walks of a round that's picked up join up from the given cell, and never lead through a wall, shelving, a restricted cell or one of its stored blocked cells. A round that hasn't ended is refused only if there are no such walks, or an earlier version didn't store those cells.
- The report and a cell's estimate never suppose that a stop will pass.

**From the request to the report**

- A layout has the cells, antennas, routes and criteria that were drawn. A route's cells are all those that a cart passes and no others, one step at a time from its first waypoint to its last.
- An upload's readings pass their check just when its revision exists, and their cells are on the grid and not in a wall or shelving, unless that cell has reopened since. So readings that would have passed at once still pass after any change of layout. Each is then stored as it was sent.
- What's loaded for a report or for advice is the floor's stored layout and revision, and every one of its stored readings and no others.
- The report has every route, in stretches with no gap or overlap. Every cell has its stretch's status, and the totals add up the stretches.
- The report lists a failure for each cell that has one which hasn't been cleared, and for no other. It's the worst that stands there, or if none does, the worst that has reopened.
- Each of today's reads of a floor, its team included, succeeds only after the check for access has passed for that floor.

**For every request, including any kind that's added later**

- A reading is never altered, and is only removed with its floor. It's stored with the server's time, and with a revision that the floor has had.
- Once a floor exists, only its planners change it, its layout or its team, and only they and its technicians record its readings.
- A stored revision is only replaced by the next, in which the cells near each change have reopened and no cell has gone back to an earlier opening.
- Only its holder takes a round, adds a stop to it, or changes its time, its key or its blocked cells. They're a planner or technician of the floor for as long as it's stored. It's taken in the floor's latest revision, and no round outlasts a new one.
- A floor's name, layout, readings and rounds can only be opened by the store's rules and its indexes of creators and held spots, or through the check for access. That lets in just the floor's team, each for what their role allows, and gives an outsider the same 404 whether or not the floor exists.

The proofs cover calls that return, so they don't rule out a panic or a time limit. They trust Stet's store, and sign-in. They show that a walk is safe, and that a spot is nobody else's, as of when it's worked out.

## What's checked as it runs

A write is refused if it leaves a spot in two rounds or a floor with no planner, or goes over the limits on floors, people or readings. A round is planned again if someone else's has gained a stop, or the floor a revision, before it's saved. The rules above about readings, rounds, roles and a revision's number are also checked on every write.

## What's only tested

`stet test --scripts` tries each of these, but nothing proves them.

**On generated floors and histories**

- The handlers pass a request's values and the clock's time to the proved functions, and turn their results into JSON. So the replies follow from the acknowledged readings and layouts, through waits and crashes.
- Walks are the shortest, as a plain version finds them.
- Following the suggestions comes to an end, with nothing unknown that more passes would settle, even if the floor changes between surveys.
- A spot for a cell that can't be walked to could really change its status, unless it's the nearest. `next` and rounds give no other spot for such a cell.
- An edge or a recheck within twice the required distance comes before exploring, in `next` and in rounds.
- Each stop of a round has a reason and a shortest walk, and an edge's cells are all taken as they come. A round has all the stops that it should, so one that ends early or is `out_of_reach` leaves nothing that the technician could settle.
- A retry gets its round just while that's held, and never a walk through a cell that's closed now.
- After an upgrade, a longer required distance reopens around each earlier move of shelving.

**On examples**

- A valid drawing is accepted, and any other is refused.
- The radio model, the estimates and a stretch's lowest estimate give the expected values, and the most useful spot comes first.
- `held` leaves the technician nothing else to do.
- A round is within a tenth of the stops and the walking of following `next`, in a sample warehouse where nothing fails.
- A round and its blocked cells are stored as they were given, and releasing a stop leaves the rest in their order.
- Stops are released and rounds end when they should, only the right people may delete one, and people who ask at once get different stops.
- A round that's picked up agrees with the list of rounds, has the right lengths, and gets 404 once it has ended.
- No kind of write to a floor is done again within 30 days.
- Logging in and out works, and lists come in pages.

**In simulations of the whole server**

- Acknowledged readings and rounds survive crashes, power failures and a full disk.
- No reply to an outsider, whether a refusal, a list or a write, shows what has happened to a floor. That compares two runs of the server, and doesn't cover timing.
