import ./layout { Layout }
import ./samples { Index, cell, cell_at, draw }

fn walk(rows: [Str], from: Cell, to: Cell) -> List<Cell>? {
  ground = Layout(draw(rows)).ground
  distances = try distances_from(ground, from)
  _ = try distances.steps_to(to)
  distances.walk_to(ground, to)
}

test "a walk goes around walls, shelving and restricted cells" {
  expect walk([".{each("#", "S", "X")}.", "..."], cell(0, 0), cell(2, 0))
    == [cell(0, 0), cell(0, 1), cell(1, 1), cell(2, 1), cell(2, 0)]
}

test "there's no walk through a corner, or into or out of a restricted cell" {
  expect walk([".#", "X."], cell(0, 0), cell(1, 1)) is none
  expect walk([".X"], cell(0, 0), cell(1, 0)) is none
  expect walk([".X"], each(cell(1, 0), cell(2, 0), cell(0, 1)), cell(0, 0)) is none
  expect walk(["."], cell(0, 0), cell(0, 0)) == [cell(0, 0)]
}

// The slow way: keep shortening each cell's distance by its neighbors' until all have settled.
fn plain_steps(blocked: [Index<36>], start: Index<36> = 0) -> List<Int?> {
  var steps = List.filled_by(36, i => if i == start { some(0) } else { none })
  for _ in 0..36 {
    for from in 0..36 {
      for to in 0..36 {
        is_step = (from % 6 - to % 6).abs() + (from / 6 - to / 6).abs() == 1 and not blocked.has(to)
        if is_step and steps[from] is some(count) { steps[to] = min(steps[to] else 99, count + 1) }
      }
    }
  }

  steps
}

test "every cell that can be reached gets a shortest walk" (blocked: List<Index<36>>) {
  var ground = Layout(draw(List.filled(6, "......"))).ground
  for index in blocked {
    if index > 0 { ground.set(cell_at(index, width: 6), :restricted) }
  }

  distances = distances_from(ground, cell(0, 0)) else panic("the start is open")
  for index, expected in plain_steps(blocked) {
    goal = cell_at(index, width: 6)
    expect distances.steps_to(goal) == expected
    if expected is some(steps) { expect distances.walk_to(ground, goal).size == steps + 1 }

    // A search that stops at the goal finds the very same walk.
    expect walks_through(ground, cell(0, 0), [goal])?.first()
      == expected.map(_ => distances.walk_to(ground, goal))
  }
}

test "walks go through the stops in the order that they're given, or there are none" {
  ground = Layout(draw(["...#."])).ground
  expect walks_through(ground, cell(0, 0), [cell(0, 0), cell(2, 0), cell(1, 0)])
    == [[cell(0, 0)], [cell(0, 0), cell(1, 0), cell(2, 0)], [cell(2, 0), cell(1, 0)]]

  apart = each(cell(3, 0), cell(4, 0))
  expect walks_through(ground, apart, [cell(1, 0)]) is none
  expect walks_through(ground, cell(0, 0), [cell(1, 0), apart]) is none
}

test "each walk through the stops is a shortest one" (
  blocked: List<Index<36>>,
  places: [Index<36>; 4],
) {
  ground = with_blocked(
    Layout(draw(List.filled(6, "......"))).ground,
    blocked.map(i => cell_at(i, width: 6)),
  )
  walks =
    walks_through(ground, cell_at(places[0], width: 6), places[1..].map(i => cell_at(i, width: 6)))
  steps = List.filled_by(3, i => plain_steps(blocked, places[i])[places[i + 1]])
  if blocked.has(places[0]) or steps.has(none) {
    expect walks is none
  } else {
    expect walks is some(found) and found.map(walk => some(walk.size - 1)) == steps
  }
}
