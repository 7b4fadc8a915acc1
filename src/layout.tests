import ./samples { antenna, cell, draw, hall, route, usual_criteria, with_symbol }

fn is_refused(drawing: Drawing, problem: Str) -> Bool {
  _ = Layout(drawing) catch e { return e.status == 400 and "{e}".text().contains(problem) }
  false
}

test "a layout gives back the drawing that it was made from" {
  drawing = draw([".#S", "X.."], [antenna(1, 0)], [route([cell(0, 1), cell(2, 1)])])
  expect Layout(drawing).drawing() == drawing
  expect Layout(drawing).ground.rows == [[:open, :wall, :shelving], [:restricted, :open, :open]]
}

test "a route passes every cell between its waypoints" {
  expect route([cell(2, 0), cell(0, 0), cell(0, 1), cell(0, 0)]).cells()
    == [cell(2, 0), cell(1, 0), cell(0, 0), cell(0, 1), cell(0, 0)]
}

test "a grid has to be a rectangle of known characters" {
  expect is_refused(draw([]), "1 to 500 rows")
  expect is_refused(draw([""]), "1 to 500 cells")
  expect is_refused(draw(["..", "."]), "rows[1] isn't as long")
  expect is_refused(draw(["..", each(".x", "é")]), "rows[1] has a character")
  expect is_refused(draw([".."], [antenna(2, 0)]), "antennas[0] is off the grid")
}

test "a route has to be one that a cart can drive" {
  expect is_refused(with_symbol(hall(9), cell(4, 2), each("#", "S")), "blocked at x 4, y 2")
  across = route([cell(0, 0), cell(1, 0)])
  expect is_refused(draw(["."], routes: [across]), "leaves the grid")
  expect is_refused(draw([".."], routes: [across, across]), "routes[1] repeats a name")
  expect is_refused(draw([".."], routes: [route([cell(0, 0)])]), "at least two waypoints")
  crooked = route([cell(0, 0), each(cell(0, 0), cell(1, 1))])
  expect is_refused(draw(["..", ".."], routes: [crooked]), "along a row or a column")
}

// 20,000 cells of route, and then `extra` more.
fn shuttle(extra: Int) -> Route {
  route(List.filled_by(51, i => cell(i % 2 * 399, 0)) + [cell(49 + extra, 0)])
}

test "each size is accepted up to its limit, and no further" {
  largest = Drawing {
    cell_cm: 100,
    rows: List.filled(200, ".".repeat(500)),
    antennas: List.filled(64, antenna(0, 0)),
    routes: [shuttle(0)],
    criteria: Criteria { ..usual_criteria, good_within_cm: 2_000, reopen_within_cm: 2_000 },
  }

  expect Layout(largest).routes[0].cells().size == 20_000
  expect is_refused(Drawing { ..largest, rows: List.filled(201, ".".repeat(500)) }, "100000 cells")
  expect is_refused(Drawing { ..largest, rows: [".".repeat(501)] }, "1 to 500 cells")
  expect is_refused(Drawing { ..largest, rows: List.filled(501, ".") }, "1 to 500 rows")
  expect is_refused(Drawing { ..largest, antennas: List.filled(65, antenna(0, 0)) }, "64 antennas")
  expect is_refused(Drawing { ..largest, routes: [shuttle(1)] }, "20000 cells")
  expect is_refused(Drawing { ..largest, routes: List.filled(201, shuttle(0)) }, "200 routes")
  expect is_refused(Drawing { ..largest, cell_cm: 99 }, "at most 20 cells")
}
