import bytes
import ./evidence { Evidence }
import ./layout { Drawing }
import ./samples {
  Index, antenna, cell, cell_at, corridor, draw, hall, reading, route, statuses, with_symbol,
}

// Draws an o for each cell that opened in the latest revision.
fn opened(plan: Plan) -> List<Text> {
  plan.tiles.rows.map(
    row => row.map(tile => if tile.opened_in == plan.revision { "o" } else { "." }).join("")
  )
}

fn after_change(before: Drawing, after: Drawing) -> Plan {
  Plan(Layout(before)).revised(Layout(after))
}

test "shelving reopens the cells near it and in its shadow, whether it comes or goes" {
  bare = Drawing { ..hall(14), antennas: [antenna(0, 2)], routes: [] }
  shelved = with_symbol(bare, cell(8, 2), "S")
  plan = if each(true, false) { after_change(bare, shelved) } else { after_change(shelved, bare) }
  expect opened(plan) == [
    "......ooooo...",
    "......ooooo...",
    ".....ooooooooo",
    "......ooooo...",
    "......ooooo...",
  ]

  expect plan.revision == 2 and plan.count_reopened_since(Plan(Layout(bare))) == 29
}

fn long_row(antennas: [Antenna]) -> Drawing { draw([".".repeat(40)], antennas) }

test "a moved antenna reopens both of its places, and not what another one serves" {
  plan = after_change(
    long_row([antenna(0, 0), antenna(39, 0)]),
    long_row([antenna(1, 0), antenna(39, 0)]),
  )

  // At x 5, the model goes from -63 to -60 dBm, and at x 6 only from -65 to -63.
  expect opened(plan) == ["o".repeat(6) + ".".repeat(34)]
}

test "a removed antenna reopens what it served" {
  plan = after_change(long_row([antenna(0, 0), antenna(39, 0)]), long_row([antenna(39, 0)]))

  // At x 18, the other antenna is only 2 dB weaker.
  expect opened(plan) == ["o".repeat(18) + ".".repeat(22)]
}

test "removing the only antenna reopens the cells behind many racks too" {
  row = "..S".repeat(18) + "......"
  plan = after_change(draw([row], [antenna(0, 0)]), draw([row]))
  expect opened(plan) == ["o".repeat(60)]
}

test "small changes add up" {
  var plan = Plan(Layout(long_row([antenna(0, 0)])))
  for lost_db in 1..=3 {
    next = plan.revised(Layout(long_row([Antenna { ..antenna(0, 0), power_dbm: -lost_db }])))
    expect next.count_reopened_since(plan) == if lost_db < 3 { 3 } else { 40 }
    plan = next
  }
}

test "restrictions, routes and names reopen nothing" {
  var drawing = with_symbol(hall(9), cell(4, 2), "X")
  drawing.antennas[0].name = "Renamed"
  drawing.routes.push(route([cell(1, 0), cell(1, 4)], "Spur"))
  expect after_change(hall(9), drawing).count_reopened_since(Plan(Layout(hall(9)))) == 0
}

test "a longer required distance reopens more around earlier shelving, as of when that came" {
  var drawing = draw(["S......#"])
  shelved = after_change(draw([".......#"]), drawing)
  drawing.criteria.good_within_cm = 500
  plan = shelved.revised(Layout(drawing))
  expect plan.tiles.rows[0].map(tile => tile.opened_in) == [2, 2, 2, 2, 2, 2, 1, 1]
  expect plan.revision == 3 and plan.count_reopened_since(shelved) == 2
}

test "the grid keeps its size, since readings refer to its cells" {
  resized = each(hall(10), Drawing { ..hall(9), cell_cm: 50 }, draw([".".repeat(9)]))
  expect after_change(hall(9), resized) fails error.Error { status: 400, .. }
}

test "an area can be reopened by hand" {
  plan = Plan(Layout(hall(5))).with_area_reopened(cell(0, 2), 100)
  expect opened(plan) == [".....", "o....", "oo...", "o....", "....."]
}

type Meters = Int where 0 <= it <= 4

// A hall of 12 by 5 cells.
data ShelvedHall { shelves: List<Index<60>>, antenna: Index<60> }

fn ShelvedHall.layout(self, reopen_m: Meters) -> Layout {
  var drawing = Drawing {
    ..hall(12),
    antennas: [antenna(@antenna % 12, @antenna / 12)],
    routes: [],
  }

  drawing.criteria.reopen_within_cm = 100 * reopen_m
  for index in @shelves {
    drawing = with_symbol(drawing, cell_at(index, width: 12), "S")
  }

  Layout(drawing)
}

fn is_within_meters(meters: Int, a: Index<60>, b: Index<60>) -> Bool {
  (a % 12 - b % 12).pow(2) + (a / 12 - b / 12).pow(2) <= meters * meters
}

// The required distance is 3 m, so at least that much reopens around a shelf.
test "a cell reopens just when something near it has moved, or its signal has shifted" (
  reopen_m: Meters,
  before: ShelvedHall,
  toggled: Index<60>,
  antenna_moves_to: Index<60>?,
) {
  others = before.shelves.filter(index => index != toggled)
  after = ShelvedHall {
    shelves: if before.shelves.has(toggled) { others } else { others + [toggled] },
    antenna: antenna_moves_to else before.antenna,
  }

  antenna_ends: List<Index<60>> = if after.antenna == before.antenna {
    []
  } else {
    [before.antenna, after.antenna]
  }

  (first, second) = (before.layout(reopen_m), after.layout(reopen_m))
  plan = Plan(first).revised(second)
  for index in 0..60 {
    at = cell_at(index, width: 12)
    is_near = is_within_meters(max(reopen_m, 3), toggled, index)
      or antenna_ends.any(end => is_within_meters(reopen_m, end, index))
    shift = radio.modeled_dbm(second, at) - radio.modeled_dbm(first, at)
    expect plan.tiles.at(at).opened_in == if is_near or shift.abs() >= 3 { 2 } else { 1 }
    expect plan.tiles.at(at).modeled_dbm == radio.modeled_dbm(second, at)
  }
}

type Racks = Int where 0 <= it <= 30
type Power = Int where -57 <= it <= 60

// This doesn't ask the model, so it holds whatever that makes of the floor.
test "halving or doubling every antenna's power reopens every cell" (
  racks: Racks,
  is_walled: Bool,
  powers: [Power; 2],
) {
  row = (if is_walled { ".#" } else { ".S" }).repeat(racks) + ".."
  antennas = List.filled_by(2, x => Antenna { ..antenna(x, 0), power_dbm: powers[x] })
  full = draw([row], antennas)
  halved = draw([row], antennas.map(one => Antenna { ..one, power_dbm: one.power_dbm - 3 }))
  expect opened(after_change(full, halved)) == ["o".repeat(row.size)]
  expect opened(after_change(halved, full)) == ["o".repeat(row.size)]
}

test "a cell that has reopened stays so through later changes" {
  plan = Plan(Layout(hall(9))).with_area_reopened(cell(4, 2), 0)
  later = plan.revised(Layout(hall(9))).with_area_reopened(cell(0, 0), 0)
  expect later.revision == 4 and later.tiles.at(cell(4, 2)).opened_in == 2
}

// A plan as the earliest versions saved it.
data EarliestTile { modeled_dbm: Int, opened_in: Revision, modeled_at_opening_dbm: Int }
data EarliestPlan { revision: Revision, layout: Layout, tiles: Grid<EarliestTile> }

fn saved_and_read<T: store.Row>(row: T) -> Plan {
  var saved = List<u8>()
  bytes.write_row(row, edit saved)
  bytes.read_row<Plan>(saved) else panic("a saved plan can be read")
}

fn upgraded(plan: Plan) -> Plan {
  tiles = plan.tiles.map_cells(at => {
    Tile { modeled_dbm, opened_in, modeled_at_opening_dbm, .. } = plan.tiles.at(at)
    EarliestTile { modeled_dbm, opened_in, modeled_at_opening_dbm }
  })

  saved_and_read(EarliestPlan { revision: plan.revision, layout: plan.layout, tiles })
}

test "shelving that the earliest versions saved doesn't hide a failure from a longer distance" {
  row = ".".repeat(21)
  var drawing = draw([row, row, row, row], [antenna(0, 0)], [route([cell(10, 0), cell(11, 0)])])
  drawing.criteria.reopen_within_cm = 0
  (first, readings) = (Plan(Layout(drawing)), [reading(10, 3, -120), reading(13, 0, -70)])
  expect statuses(Evidence(first, readings, Moment.epoch())) == "-+"

  drawing = with_symbol(drawing, cell(10, 2), "S")
  drawing.criteria.good_within_cm = 0
  shelved = first.revised(Layout(drawing))
  drawing.criteria.good_within_cm = 300
  for plan in [shelved, upgraded(shelved)] {
    expect statuses(Evidence(plan.revised(Layout(drawing)), readings, Moment.epoch())) == "??"
  }
}

test "after an upgrade, a longer distance can let a pass clear the failure on its own cell" {
  var drawing = corridor()
  plan = Plan(Layout(drawing)).with_area_reopened(cell(11, 0), 0)
  readings = [reading(10, 0, -120), reading(10, 0, -70, revision: 2)]
  expect Evidence(upgraded(plan), readings, Moment.epoch()).status(cell(10, 0)) is :weak

  drawing.criteria.good_within_cm = 400
  cleared = Evidence(upgraded(plan).revised(Layout(drawing)), readings, Moment.epoch())
  expect cleared.status(cell(10, 0)) is :good
  expect cleared.findings.map((_, finding) => finding.kind) == [:current_pass]

  never_upgraded = Evidence(plan.revised(Layout(drawing)), readings, Moment.epoch())
  expect never_upgraded.status(cell(10, 0)) is :weak
  expect never_upgraded.findings.map((_, finding) => finding.kind) == [:standing_failure]
}

type ShelvedHalls = List<ShelvedHall> where it.size <= 3

fn ShelvedHall.requiring(self, meters: Meters) -> Layout {
  var drawing = @layout(reopen_m: 0).drawing()
  drawing.criteria.good_within_cm = 100 * meters
  Layout(drawing)
}

test "whichever version saved a floor, a longer distance reopens around each move of shelving" (
  is_from_earliest: Bool,
  earlier: ShelvedHalls,
  when_saved: ShelvedHall,
  later: ShelvedHalls,
  meters: Meters,
) {
  var last = ShelvedHall { shelves: [], antenna: 0 }, plan = Plan(last.requiring(0))
  var moved_in = List.filled(60, 1), may_have_moved_in = List.filled(60, 1)
  for turn, next in earlier + [when_saved] + later {
    plan = plan.revised(next.requiring(0))
    for index in 0..60 {
      if next.shelves.has(index) == last.shelves.has(index) { continue }
      moved_in[index] = plan.revision
      may_have_moved_in[index] = plan.revision
    }

    last = next
    if turn != earlier.size { continue }
    if is_from_earliest { may_have_moved_in = openings(plan) }
    loaded = if is_from_earliest { upgraded(plan) } else { saved_and_read(plan) }
    expect openings(loaded) == openings(plan)
    plan = loaded
  }

  (before, after) = (openings(plan), openings(saved_and_read(plan).revised(last.requiring(meters))))
  for index in 0..60 {
    nearby = List.filled_by(60, i => i).filter(place => is_within_meters(meters, place, index))
    expect nearby.all(place => after[index] >= moved_in[place])
    expect after[index] == ([before[index]] + nearby.map(place => may_have_moved_in[place])).max()
  }
}

fn openings(plan: Plan) -> List<Int> {
  List.filled_by(60, index => plan.tiles.at(cell_at(index, width: 12)).opened_in)
}
