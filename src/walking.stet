// Where the technician can go, and the shortest way there.
import ./grid { Cell, Grid }
import ./layout { CellSize, Ground }

// Each step is to an open cell that shares a side, so a walk can't cut a corner either.
pub spec fn is_safe_walk(ground: Grid<Ground>, walk: [Cell]) -> Bool {
  (every cell in walk { is_open(ground, cell) }) and every i in 1..walk.size {
    (walk[i].x - walk[i - 1].x).abs() + (walk[i].y - walk[i - 1].y).abs() == 1
  }
}

pub spec fn can_walk(ground: Grid<Ground>, from: Cell, to: Cell) -> Bool {
  opaque
  any walk: List<Cell> {
    is_safe_walk(ground, walk) and walk.first() == from and walk.last() == to
  }
}

pub spec fn is_open(ground: Grid<Ground>, cell: Cell) -> Bool {
  ground.rows.get(cell.y)?.get(cell.x) == :open
}

// Returns the ground with each of those cells restricted, if it was open.
pub fn with_blocked(ground: Grid<Ground>, blocked: [Cell]) -> Grid<Ground> {
  claim every cell: Cell {
    is_open(result, cell) == (is_open(ground, cell) and not blocked.has(cell))
  }

  var left = copy ground
  for cell in blocked {
    if can_stand_on(left, cell) { left.set(cell, :restricted) }
  }

  left
}

fn can_stand_on(ground: Grid<Ground>, cell: Cell) -> Bool {
  ground.has(cell) and ground.at(cell) is :open
}

fn open_neighbors(ground: Grid<Ground>, cell: Cell) -> List<Cell> {
  claim every other: Cell {
    result.has(other) == (is_open(ground, other) and other.steps_from(cell) == 1)
  }

  ground.around(cell, 1).filter(other => {
    (other.x == cell.x) != (other.y == cell.y) and can_stand_on(ground, other)
  })
}

// The walking distances from one cell.
pub type Distances { pub readonly start: Cell, steps: Grid<Size?> }

// Returns none if the technician may not be on the starting cell. Given a cell as `until`, the
// search stops when it gets there, and may leave out those that are farther.
pub fn distances_from(ground: Grid<Ground>, start: Cell, until: Cell? = none) -> Distances? {
  claim (result is not none) == is_open(ground, start)
  claim if result is some(distances) { distances.start == start }

  // The search reaches only open cells. Unless it stops early, it misses none that can be walked
  // to.
  claim if result is some(distances) {
    every cell: Cell {
      if distances.reaches(cell) {
        is_open(ground, cell)
      } else {
        not can_walk(ground, start, cell) or (until is some(last) and distances.reaches(last))
      }
    }
  }

  if not can_stand_on(ground, start) { return none }
  var steps: Grid<Size?> = ground.map_cells(_ => none), queue = Deque<(Cell, Size)>()
  steps.set(start, 0)
  queue.push_back((start, 0))
  while queue.pop_front() is some((cell, count)) {
    invariant every seen: Cell {
      if is_reached(steps, seen) {
        is_open(ground, seen)
          and (is_queued(queue.items(), seen) or is_explored(ground, steps, seen))
      }
    }

    if until is some(last) and steps.at(last) is not none { return Distances { start, steps } }
    neighbors = open_neighbors(ground, cell)
    for done, neighbor in neighbors {
      invariant is_reached(steps, start)
        and every other in neighbors[..done] { is_reached(steps, other) }
      invariant every seen: Cell {
        if is_reached(steps, seen) {
          is_open(ground, seen)
            and (seen == cell or is_queued(queue.items(), seen) or is_explored(ground, steps, seen))
        }
      }

      if steps.at(neighbor) is not none { continue }
      steps.set(neighbor, count + 1)
      queue.push_back((neighbor, count + 1))
    }
  }

  prove every goal: Cell {
    if can_walk(ground, start, goal) { is_reached(steps, goal) }
  } by {
    search_is_complete(ground, steps, start, goal)
  }

  Distances { start, steps }
}

pub spec fn Distances.reaches(self, cell: Cell) -> Bool { is_reached(@steps, cell) }

spec fn is_reached(steps: Grid<Size?>, cell: Cell) -> Bool {
  cell.y < steps.rows.size
    and cell.x < steps.rows[cell.y].size
    and steps.rows[cell.y][cell.x] is not none
}

spec fn is_queued(queue: [(Cell, Size)], cell: Cell) -> Bool {
  any entry in queue { entry.0 == cell }
}

spec fn is_explored(ground: Grid<Ground>, steps: Grid<Size?>, cell: Cell) -> Bool {
  every other: Cell {
    if is_open(ground, other) and other.steps_from(cell) == 1 { is_reached(steps, other) }
  }
}

// No walk can leave a set of cells that has the open neighbors of each of them.
proof fn search_is_complete(ground: Grid<Ground>, steps: Grid<Size?>, start: Cell, goal: Cell) {
  require is_reached(steps, start)
  require every cell: Cell {
    if is_reached(steps, cell) { is_explored(ground, steps, cell) }
  }

  claim if can_walk(ground, start, goal) { is_reached(steps, goal) }

  prove every walk: List<Cell> {
    if is_safe_walk(ground, walk) and walk.first() == start and walk.last() == goal {
      is_reached(steps, goal)
    }
  } by {
    prove every i in 0..walk.size { is_reached(steps, walk[i]) }
  }
}

// Returns none if there's no way there.
pub fn Distances.steps_to(self, cell: Cell) -> Size? {
  claim (result is not none) == @reaches(cell)

  @steps.at(cell)
}

// Returns every cell of a shortest walk, from the start to a goal that can be reached.
pub fn Distances.walk_to(self, ground: Grid<Ground>, goal: Cell) -> List<Cell> {
  require can_stand_on(ground, goal)
  proved require is_open(ground, goal)
  claim is_safe_walk(ground, result)
  claim result.first() == @start and result.last() == goal

  var here = goal, backward: List<Cell> = [goal]
  while here != @start {
    invariant is_safe_walk(ground, backward)
      and backward.first() == goal
      and backward.last() == here

    steps = @steps_to(here) else panic("the goal can be reached")
    here = open_neighbors(ground, here).first_where(neighbor => @steps_to(neighbor) == steps - 1)
      else panic("the search reached each cell from a neighbor")
    backward.push(here)
  }

  backward.reversed()
}

// A walk includes the cell that it starts on, which takes no step.
pub fn length_cm(walk: [Cell], cell_cm: CellSize) -> Int { (walk.size - 1) * cell_cm }

// Returns a shortest walk to each stop from the one before, or none if there's no way to one.
pub fn walks_through(ground: Grid<Ground>, start: Cell, stops: [Cell]) -> List<List<Cell>>? {
  claim if result is some(walks) {
    walks.size == stops.size and every i, walk in walks {
      is_safe_walk(ground, walk)
        and walk.first() == cell_before(start, stops, i)
        and walk.last() == stops[i]
    }
  }

  claim if result is none { is_cut_off(ground, start, stops) }

  var walks = List<List<Cell>>(), here = start
  for stop in stops {
    distances = try distances_from(ground, here, until: stop)
    if distances.steps_to(stop) is none { return none }
    walks.push(distances.walk_to(ground, stop))
    here = stop
  }

  walks
}

pub spec fn cell_before(start: Cell, stops: [Cell], index: Int) -> Cell {
  stops.get(index - 1) else start
}

pub spec fn is_cut_off(ground: Grid<Ground>, start: Cell, stops: [Cell]) -> Bool {
  not is_open(ground, start)
    or any i, stop in stops { not can_walk(ground, cell_before(start, stops, i), stop) }
}
