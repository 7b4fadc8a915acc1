// Small floors for the other tests to share.
import ./evidence { Evidence, Reading, Status }
import ./grid { Cell }
import ./layout { Antenna, Criteria, Drawing, Layout, Route }
import ./plan { Plan }

pub fn cell(x: Int, y: Int) -> Cell { Cell { x, y } }

pub fn antenna(x: Int, y: Int) -> Antenna { Antenna { name: "A", at: cell(x, y), power_dbm: 0 } }

pub fn route(waypoints: [Cell], name: Str = "Main") -> Route { Route { name, waypoints } }

pub const usual_criteria = Criteria {
  weak_below_dbm: -100,
  good_within_cm: 300,
  current_for_hours: 24,
  reopen_within_cm: 200,
}

// The cells are one meter wide.
pub fn draw(rows: [Str], antennas: [Antenna] = [], routes: [Route] = []) -> Drawing {
  Drawing {
    cell_cm: 100,
    rows: rows.map(row => copy row),
    antennas,
    routes,
    criteria: usual_criteria,
  }
}

// An empty hall of five rows, with an antenna at its left end and a route along its middle.
pub fn hall(length: Int) -> Drawing {
  row = ".".repeat(length)
  draw([row, row, row, row, row], [antenna(0, 0)], [route([cell(0, 2), cell(length - 1, 2)])])
}

// One row of 21 open cells, with a route along it.
pub fn corridor() -> Drawing {
  var drawing = draw([".".repeat(21)], [antenna(0, 0)], [route([cell(0, 0), cell(20, 0)])])
  drawing.criteria.reopen_within_cm = 300
  drawing
}

// The corridor, with a second row beside it.
pub fn wide_corridor() -> Drawing {
  var drawing = corridor()
  drawing.rows.push(".".repeat(21))
  drawing
}

// 22 rows, of which 1 to 3 are restricted from x 1 on. The required distance is 10 m.
pub fn beside_a_lane(width: Int, routes: [Route]) -> Drawing {
  (open, lane) = (".".repeat(width), "." + "X".repeat(width - 1))
  rows = List.filled_by(22, y => if 1 <= y <= 3 { lane[..] } else { open[..] })
  var drawing = draw(rows, [antenna(0, 0)], routes)
  drawing.criteria.good_within_cm = 1_000
  drawing
}

// Returns the drawing with one cell changed.
pub fn with_symbol(take drawing: Drawing, at: Cell, symbol: Str) -> Drawing {
  row = drawing.rows[at.y]
  drawing.rows[at.y] = "{row[..at.x]}{symbol}{row[at.x + 1..]}"
  drawing
}

// A reading that was recorded at the epoch.
pub fn reading(x: Int, y: Int, dbm: Int, revision: Int = 1) -> Reading {
  Reading { at: cell(x, y), dbm, revision, recorded_at: Moment.epoch() }
}

pub fn evidence_for(drawing: Drawing, readings: [Reading]) -> Evidence {
  Evidence(Plan(Layout(drawing)), readings, Moment.epoch())
}

// Draws the statuses along the first route: + is good, - is weak and ? is unknown.
pub fn statuses(evidence: Evidence) -> Text {
  evidence.plan.layout.routes[0].cells().map(at => symbol(evidence.status(at))).join("")
}

table symbol(status: Status) -> Str {
  :good    => "+"
  :weak    => "-"
  :unknown => "?"
}

// One of a floor's first `count` cells, numbered row by row, so that a test can generate it.
pub type Index<count> = Int where 0 <= it < count

// The usual width is that of an `Arrangement`.
pub fn cell_at(index: Int, width: Int = 8) -> Cell { cell(index % width, index / width) }

pub fn reading_at(index: Index<64>, passes: Bool, revision: Int = 1) -> Reading {
  at = cell_at(index)
  reading(at.x, at.y, if passes { -80 } else { -110 }, revision)
}

// An x on a floor of 8 columns or more.
pub type Column = Int where 0 <= it < 8

pub type RequiredCm = Int where 0 <= it <= 400

// Generated numbers lean toward 0, where no reading is in range of another cell. A test that needs
// readings to overlap counts down from `most_cm` instead, so that long distances are the commonest.
pub fn leaning_long(generated: RequiredCm, least_cm: Int, most_cm: Int) -> Int {
  most_cm - generated * (most_cm - least_cm) / 400
}

pub type Obstacle = wall | shelving | restricted

// One arrangement of an 8 by 8 floor, and where its signal is really weak.
pub data Arrangement {
  obstacles: List<(Index<64>, Obstacle)>,
  antenna: Index<64>,
  weak: List<Index<64>>,
  required_cm: RequiredCm,
}

// The technician starts in the corner, which stays open.
pub fn Arrangement.layout(self) -> Layout {
  loop_route = route([cell(1, 1), cell(6, 1), cell(6, 6), cell(1, 6), cell(1, 1)])
  at = cell_at(@antenna)
  var drawing = draw(List.filled(8, "........"), [antenna(at.x, at.y)], [loop_route])
  drawing.criteria.good_within_cm = @required_cm
  for (index, obstacle) in @obstacles {
    symbol = if obstacle is :restricted or loop_route.cells().has(cell_at(index)) {
      "X"
    } else if obstacle is :wall {
      "#"
    } else {
      "S"
    }

    if index > 0 { drawing = with_symbol(drawing, cell_at(index), symbol) }
  }

  Layout(drawing)
}
