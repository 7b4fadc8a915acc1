# Factory Signal Survey

An HTTP service that sends a technician to the next most useful measuring spot, until weak radio coverage along a factory's cart routes is outlined. The plant manager gets each route in good, weak and unknown stretches, which reopen locally when shelving or antennas move. NOTES.md has the finer rules.

## Running it

    stet build
    tmp/main

It listens on 127.0.0.1:8080 and keeps its data in data/. Set `HOST`, `PORT` and `DATA` to change those, and `HOSTS` to the names that it's called by.

Join, and draw a floor. In `rows`, `.` is open floor, `#` a wall, `S` shelving and `X` a restricted cell. `x` counts columns and `y` rows, from 0 at the top left.

```sh
field() { sed "s/.*\"$1\":\"\([^\"]*\)\".*/\1/"; }
TOKEN=$(curl -s 127.0.0.1:8080/join --json '{"name":"ann","password":"a long password"}' | field token)
api() { curl -s -w '\n' -H "Authorization: Bearer $TOKEN" "127.0.0.1:8080$@"; }

FLOOR=$(api /floors --json '{"name":"Hall 1","layout":{
  "cell_cm":100,
  "rows":["......#.......",
          ".SSS..#..XXX..",
          ".............."],
  "antennas":[{"name":"West","at":{"x":0,"y":0},"power_dbm":15}],
  "routes":[{"name":"Dock run","waypoints":[{"x":0,"y":2},{"x":13,"y":2}]}],
  "criteria":{"weak_below_dbm":-100,"good_within_cm":300,
              "current_for_hours":720,"reopen_within_cm":300}}}' | field id)
```

Ask where to go from where you stand, send what you measure there, and repeat. The report is there at any time.

```sh
api "/floors/$FLOOR/next?x=0&y=0"
api /floors/$FLOOR/readings --json '{"revision":1,"readings":[{"at":{"x":3,"y":2},"dbm":-71}]}'
api /floors/$FLOOR/coverage
```

## Routes

Whoever creates a floor is its planner. A planner may use every route, a technician may read and record readings, and a manager may read.

| Route | What it does |
|-|-|
| `POST /join`, `/login`, `/logout` | The first two take `{name, password}`, and return a bearer `token` |
| `POST /floors` | Creates a floor from `{name, layout}` |
| `GET /floors` | Lists your floors. Pass a page's `next` as `?from=` for the one after |
| `GET`, `DELETE /floors/:id` | Returns the floor's `layout` and `revision`, or deletes it with its readings |
| `PUT /floors/:id/layout` | Takes `{revision, layout}`, and reopens what the change affects. It's 409 unless `revision` is the latest |
| `POST /floors/:id/reopen` | Reopens `{at, within_cm}` by hand, as after a repair or a mistyped reading |
| `GET`, `POST /floors/:id/team` | Lists the team, or gives `{name, role}` to someone who has joined |
| `DELETE /floors/:id/team/:member_id` | Takes someone off the team |
| `GET /floors/:id/next?x=&y=` | Returns the `revision` and an `outcome`: `measure`, with a `spot` and the `walk` there; `done`; or `out_of_reach`, if you can't walk to what's still unknown, and measuring at the nearest place in range that you can walk to would add nothing |
| `POST /floors/:id/readings` | Records `{revision, readings: [{at, dbm}]}`, where `revision` is the one that they were measured in. `dbm` is a whole number from -160, for no signal, to 0 |
| `GET /floors/:id/readings` | Lists the readings, in pages |
| `GET /floors/:id/coverage` | Returns each route's `stretches`, and the `failures` that haven't been cleared |
| `GET /floors/:id/estimate?x=&y=` | Returns one cell's status and estimated signal |

Send an `idempotency-key` header to make a write to a floor safe to retry.

In a layout, an antenna's `power_dbm` is that of its reference signal, and a route runs along rows and columns between its `waypoints`. A reading below `weak_below_dbm` is a failure. `good_within_cm` is the required distance, `current_for_hours` is how long a pass counts, and `reopen_within_cm` is how far around a change the survey reopens. Around a wall or shelving that changes, at least the required distance reopens.

A floor can have 100,000 cells, 500 on a side, with 64 antennas, 200 routes of 20,000 cells in all, and 100,000 readings, sent up to 1,000 at a time. The criteria's distances can be up to 20 cells. With all of those at their limits, a report, a suggestion or a new layout takes up to about 5 s. A member can create 100 floors, and a team can have 1,000 people.

## What's proved

A failure *stands* until its cell reopens.

- A suggested walk goes from the technician's cell to the spot, one cell at a time with no diagonal steps, and never through a wall, shelving or a restricted cell. That the spot itself is an open cell is checked on every call.
- A cell is good only with a passing reading within the required distance, which isn't too old, and was taken since both its own cell and that one last reopened.
- A cell with a measured failure is weak until it reopens, whatever else is measured, and its estimate is a failing one. Even after that, it's good only with a later pass on that very cell.
- A cell in range of a standing failure is good only if a current pass is nearer to it. What is in range, which takes a line of sight, is only tested.
- A cell is weak only with a standing failure within the required distance. One with a current pass and no standing failure of its own is good.
- A route's cells are divided into stretches with no gap or overlap, and every cell has its stretch's status.
- The check for access to a floor lets in only its team, only planners to plan, and no manager to measure. Nothing else can open a floor's name, layout or readings. That each route asks for the right one of those is only tested.

These are about the survey's functions, given a stored layout and its readings. Reading the layout, listing a route's cells, loading the readings and writing the replies are only tested.

## What's checked at run time

Every write is refused if it alters a reading, removes one without its floor, changes what the caller's role doesn't allow, or leaves a floor with no planner.

## What's only tested

- Which cells reopen after a change, and that walks are found and are the shortest, against plain versions on generated floors.
- That following the suggestions ends with every reachable route cell good or weak, and both sides of each edge measured, on generated floors that change between surveys.
- The estimates and the choice of spot, on examples. The radio model uses textbook figures, and hasn't been compared with a real factory.
- That acknowledged readings survive crashes, power failures and a full disk, and that teams and roles are kept apart, in simulations of the whole server.
