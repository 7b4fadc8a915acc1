import ./samples { antenna, cell, draw, hall }

fn modeled_at_end(row: Str) -> Int {
  modeled_dbm(Layout(draw([row], [antenna(0, 0)])), cell(row.size - 1, 0))
}

test "the signal falls with distance" {
  expect [0, 1, 10, 100].map(x => modeled_dbm(Layout(hall(101)), cell(x, 0)))
    == [-43, -43, -71, -99]
}

test "each obstacle costs its loss once, and an antenna's own wall costs nothing" {
  expect modeled_at_end("....#......") == -71 - 12
  expect modeled_at_end("....###....") == -71 - 12
  expect modeled_at_end("..S..S.#S..") == -71 - 3 * 6 - 12
  expect modeled_at_end("#...XX.....") == -71
}

test "a cell is served by its best antenna, which needn't be the nearest" {
  layout = Layout(draw(["...........#.#."], [antenna(14, 0), antenna(0, 0)]))
  expect modeled_dbm(layout, cell(10, 0)) == -71
  expect modeled_dbm(Layout(draw(["."])), cell(0, 0)) == no_antenna_dbm
}

test "there's no sight between two walls that meet at a corner" {
  expect not is_in_sight(Layout(draw([".#", "#."])).ground, cell(0, 0), cell(1, 1))
}

// Whether the segment between two cells' centers touches a third cell's square.
fn touches(from: Cell, to: Cell, other: Cell) -> Bool {
  (dx, dy) = (to.x - from.x, to.y - from.y)
  min(from.x, to.x) <= other.x <= max(from.x, to.x)
    and min(from.y, to.y) <= other.y <= max(from.y, to.y)
    and 2 * (dx * (other.y - from.y) - dy * (other.x - from.x)).abs() <= dx.abs() + dy.abs()
}

test "an obstacle blocks sight just when the line touches it" {
  cells = List.filled_by(36, i => cell(i % 6, i / 6))
  for obstacle in cells {
    var ground = Grid<Ground> { rows: List.filled(6, List.filled(6, Ground.open)) }
    ground.set(obstacle, :shelving)
    for from in cells {
      for to in cells {
        is_blocked = obstacle != from and obstacle != to and touches(from, to, obstacle)
        expect is_in_sight(ground, from, to) == not is_blocked
      }
    }
  }
}
