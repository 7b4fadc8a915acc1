// What the planner supplies: a floor's grid, antennas and cart routes, and the survey's criteria.
import error
import json { Json }
import server/store
import ./grid { Cell, Grid, max_side }

// These sizes bound the work of one request.
const max_cells = 100_000
const max_route_cells = 20_000
const max_antennas = 64
const max_routes = 200
pub const max_radius_cells = 20

pub type Name = Text where 1 <= it.char_count() <= 100
pub type Centimeters = Int where 0 <= it <= 100_000
pub type CellSize = Int where 10 <= it <= 5_000
pub type Hours = Int where 1 <= it <= 100_000
pub type TransmitDbm = Int where -60 <= it <= 60

pub const no_signal = -160
pub type Dbm = Int where no_signal <= it <= 0

// Anything above `no_signal`, so that finding no signal is always a failure.
pub type Threshold = Int where no_signal < it <= 0

// `loss_db` is what the signal is expected to lose in passing through.
pub table Ground | symbol: u8 | loss_db: Size | is_solid: Bool {
  open           | '.'        | 0             | false
  restricted     | 'X'        | 0             | false
  shelving       | 'S'        | 6             | true
  wall           | '#'        | 12            | true
}

pub data Antenna is Json { name: Name, at: Cell, power_dbm: TransmitDbm }
pub data Route is Json { name: Name, waypoints: List<Cell> }

pub data Criteria is Json {
  weak_below_dbm: Threshold,
  good_within_cm: Centimeters,    // the required distance from a reading
  current_for_hours: Hours,       // how long a passing reading counts
  reopen_within_cm: Centimeters,  // how far around a change the survey reopens
}

// A layout as it's sent, with a character for each cell. Nothing has checked how its parts fit.
pub data Drawing is Json {
  cell_cm: CellSize,
  rows: List<Text>,
  antennas: List<Antenna>,
  routes: List<Route>,
  criteria: Criteria,
}

pub type Layout {
  pub readonly cell_cm: CellSize,
  pub readonly ground: Grid<Ground>,
  pub readonly antennas: List<Antenna>,
  pub readonly routes: List<Route>,
  pub readonly criteria: Criteria,
}
  claim every row in @ground.rows { row.size == @ground.rows[0].size }
  claim every route in @routes { route.has_straight_legs() }

pub Layout is Equal, store.Row

// Fails with a 400 that says what's wrong with the drawing.
pub fn Layout.new(drawing: Drawing) -> Layout {
  // A layout is what was drawn. In particular, only a `.` becomes a cell that may be walked on.
  claim if succeeds {
    is_drawn_by(result.ground, drawing.rows)
      and result.cell_cm == drawing.cell_cm
      and result.antennas == drawing.antennas
      and result.routes == drawing.routes
      and result.criteria == drawing.criteria
  }

  Drawing { cell_cm, rows, antennas, routes, criteria } = drawing
  ground = read_ground(rows)
  check(antennas.size <= max_antennas, "a floor has at most {max_antennas} antennas")
  for index, antenna in antennas {
    check(ground.has(antenna.at), "antennas[{index}] is off the grid")
  }

  check_routes(ground, routes)
  check(
    max(criteria.good_within_cm, criteria.reopen_within_cm) <= max_radius_cells * cell_cm,
    "the criteria's distances can be at most {max_radius_cells} cells",
  )

  Layout { cell_cm, ground, antennas, routes, criteria }
}

spec fn is_drawn_by(ground: Grid<Ground>, rows: [Text]) -> Bool {
  ground.rows.size == rows.size and every y, row in ground.rows {
    row.size == rows[y].size and every x, kind in row {
      rows[y].bytes[x] == match kind {
        :open => '.'
        :restricted => 'X'
        :shelving => 'S'
        :wall => '#'
      }
    }
  }
}

fn check(is_fine: Bool, take problem: error.Sentence) {
  error.check(is_fine, problem, code: "bad_layout")
}

fn read_ground(rows: [Text]) -> Grid<Ground> {
  claim if succeeds {
    is_drawn_by(result, rows) and result.is_rectangle(result.width(), result.height())
  }

  check(1 <= rows.size <= max_side, "a floor has 1 to {max_side} rows")
  var ground = Grid<Ground> { rows: [] }
  for y, row in rows {
    cells = row.bytes.filter_map(symbol => Ground.all.first_where(kind => kind.symbol == symbol))
    check(cells.size == row.size, "rows[{y}] has a character other than . # S and X")
    check(1 <= row.size <= max_side, "a row has 1 to {max_side} cells")
    check(row.size == rows[0].size, "rows[{y}] isn't as long as the first row")
    ground.rows.push(cells)
  }

  check(ground.width() * ground.height() <= max_cells, "a floor has at most {max_cells} cells")
  ground
}

fn check_routes(ground: Grid<Ground>, routes: [Route]) {
  claim if succeeds {
    every route in routes { route.has_straight_legs() }
  }

  check(routes.size <= max_routes, "a floor has at most {max_routes} routes")
  var total_cells = 0
  for index, route in routes {
    check(routes[..index].all(other => other.name != route.name), "routes[{index}] repeats a name")
    check(route.waypoints.size >= 2, "routes[{index}] needs at least two waypoints")
    total_cells += 1
    for leg in 1..route.waypoints.size {
      (from, to) = (route.waypoints[leg - 1], route.waypoints[leg])
      check(
        (from.x == to.x) != (from.y == to.y),
        "routes[{index}].waypoints[{leg}] must be along a row or a column from the one before",
      )

      total_cells += (to.x - from.x).abs() + (to.y - from.y).abs()
    }

    check(total_cells <= max_route_cells, "the routes have at most {max_route_cells} cells in all")
    for cell in route.cells() {
      check(ground.has(cell), "routes[{index}] leaves the grid")
      check(not ground.at(cell).is_solid, "routes[{index}] is blocked at x {cell.x}, y {cell.y}")
    }
  }
}

// Every cell that a cart passes, in order.
pub fn Route.cells(self) -> List<Cell> {
  claim if @has_straight_legs() {
    every cell: Cell { result.has(cell) == @passes(cell) }
  }

  // They lead from the first waypoint to the last, one step at a time and with no detour.
  claim if @has_straight_legs() {
    result.first() == @waypoints.first()
      and result.last() == @waypoints.last()
      and result.size == 1 + length_of(@waypoints)
      and every i in 1..result.size { result[i - 1].steps_from(result[i]) == 1 }
  }

  var here = @waypoints[0], cells: List<Cell> = [here]
  for leg, goal in @waypoints {
    invariant here == @waypoints[max(leg - 1, 0)]
      and cells.first() == @waypoints[0]
      and cells.last() == here
    invariant if @has_straight_legs() {
      cells.size == 1 + length_of(@waypoints[..leg])
        and (every i in 1..cells.size { cells[i - 1].steps_from(cells[i]) == 1 })
        and every cell: Cell {
          cells.has(cell)
            == (cell == @waypoints[0]
              or any i in 1..leg { cell.is_in_box(@waypoints[i - 1], @waypoints[i]) })
        }
    }

    spec from = here
    while here != goal {
      invariant here.is_in_box(from, goal)
        and cells.first() == @waypoints[0]
        and cells.last() == here
      invariant if @has_straight_legs() {
        cells.size == 1 + length_of(@waypoints[..leg]) + from.steps_from(here)
          and (every i in 1..cells.size { cells[i - 1].steps_from(cells[i]) == 1 })
          and every cell: Cell {
            cells.has(cell)
              == (cell == @waypoints[0]
                or cell.is_in_box(from, here)
                or any i in 1..leg { cell.is_in_box(@waypoints[i - 1], @waypoints[i]) })
          }
      }

      here = Cell { x: here.x + (goal.x - here.x).sign(), y: here.y + (goal.y - here.y).sign() }
      cells.push(here)
    }
  }

  cells
}

pub spec fn Route.has_straight_legs(self) -> Bool {
  @waypoints.size >= 2 and every i in 1..@waypoints.size {
    @waypoints[i - 1].x == @waypoints[i].x or @waypoints[i - 1].y == @waypoints[i].y
  }
}

// A leg follows a row or a column, so its cells are those of the box between its ends.
pub spec fn Route.passes(self, cell: Cell) -> Bool {
  any i in 1..@waypoints.size { cell.is_in_box(@waypoints[i - 1], @waypoints[i]) }
}

spec fn length_of(waypoints: [Cell]) -> Int {
  if waypoints.size < 2 { return 0 }
  earlier = waypoints[..waypoints.size - 1]
  length_of(earlier) + earlier[earlier.size - 1].steps_from(waypoints[earlier.size])
}

pub fn Layout.drawing(self) -> Drawing {
  rows = @ground.rows.map(row => row.map(kind => kind.symbol).into_text() else panic("it's ASCII"))
  Drawing { cell_cm: @cell_cm, rows, antennas: @antennas, routes: @routes, criteria: @criteria }
}

// Whether the cell is on the grid, and isn't a wall or shelving.
pub fn Layout.has_space_at(self, cell: Cell) -> Bool {
  @ground.has(cell) and not @ground.at(cell).is_solid
}

pub fn Layout.is_within(self, distance: Centimeters, a: Cell, b: Cell) -> Bool {
  claim result == are_within(distance, @cell_cm, a, b)

  a.squared_distance(b) * @cell_cm * @cell_cm <= distance * distance
}

// Whether the centers of two cells of that size are at most `distance_cm` apart.
pub spec fn are_within(distance_cm: Int, cell_cm: Int, a: Cell, b: Cell) -> Bool {
  opaque
  (across, down) = ((a.x - b.x) * cell_cm, (a.y - b.y) * cell_cm)
  across * across + down * down <= distance_cm * distance_cm
}

// The cells within a straight-line distance of the center, whatever stands between.
pub fn Layout.cells_within(self, distance: Centimeters, center: Cell) -> List<Cell> {
  claim every cell: Cell {
    result.has(cell) == (@ground.has(cell) and are_within(distance, @cell_cm, center, cell))
  }

  prove every cell: Cell {
    if @ground.has(cell) and @is_within(distance, center, cell) {
      @ground.has_in_square(center, distance / @cell_cm, cell)
    }
  } by {
    offset_is_bounded(center.x - cell.x, center.y - cell.y, @cell_cm, distance)
    offset_is_bounded(center.y - cell.y, center.x - cell.x, @cell_cm, distance)
  }

  @ground.around(center, distance / @cell_cm).filter(cell => @is_within(distance, center, cell))
}

// How many whole cells fit in the required distance, along a row or a column.
pub fn Layout.required_cells(self) -> Size { @criteria.good_within_cm / @cell_cm }

pub fn Layout.cells_within_required_distance(self, center: Cell) -> List<Cell> {
  claim every cell: Cell {
    result.has(cell) == @has_within_required_distance(center, cell)
  }

  @cells_within(@criteria.good_within_cm, center)
}

pub spec fn Layout.has_within_required_distance(self, center: Cell, cell: Cell) -> Bool {
  @ground.has(cell) and are_within(@criteria.good_within_cm, @cell_cm, center, cell)
}

// A circle fits in the square around it.
proof fn offset_is_bounded(offset: Int, other: Int, cell_cm: CellSize, distance: Centimeters) {
  claim if (offset * offset + other * other) * cell_cm * cell_cm <= distance * distance {
    -(distance / cell_cm) <= offset <= distance / cell_cm
  }
}
