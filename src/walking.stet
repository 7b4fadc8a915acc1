// Where the technician can go, and the shortest way there.
import ./grid { Cell, Grid }
import ./layout { Ground }

// Each step is to an open cell that shares a side, so a walk can't cut a corner either.
pub spec fn is_safe_walk(ground: Grid<Ground>, walk: [Cell]) -> Bool {
  (every cell in walk { ground.rows.get(cell.y)?.get(cell.x) == :open })
    and every i in 1..walk.size {
      (walk[i].x - walk[i - 1].x).abs() + (walk[i].y - walk[i - 1].y).abs() == 1
    }
}

fn can_stand_on(ground: Grid<Ground>, cell: Cell) -> Bool {
  ground.has(cell) and ground.at(cell) is :open
}

fn open_neighbors(ground: Grid<Ground>, cell: Cell) -> List<Cell> {
  claim every other in result {
    can_stand_on(ground, other) and (other.x - cell.x).abs() + (other.y - cell.y).abs() == 1
  }

  ground.around(cell, 1).filter(other => {
    (other.x == cell.x) != (other.y == cell.y) and can_stand_on(ground, other)
  })
}

// The walking distances from one cell.
pub type Distances { pub readonly start: Cell, steps: Grid<Size?> }

// Returns none if the technician may not be on the starting cell.
pub fn distances_from(ground: Grid<Ground>, start: Cell) -> Distances? {
  claim (result is not none) == (ground.rows.get(start.y)?.get(start.x) == :open)
  claim if result is some(distances) { distances.start == start }

  if not can_stand_on(ground, start) { return none }
  var steps: Grid<Size?> = ground.map_cells(_ => none), queue = Deque<(Cell, Size)>()
  steps.set(start, 0)
  queue.push_back((start, 0))
  while queue.pop_front() is some((cell, count)) {
    for neighbor in open_neighbors(ground, cell) {
      if steps.at(neighbor) is not none { continue }
      steps.set(neighbor, count + 1)
      queue.push_back((neighbor, count + 1))
    }
  }

  Distances { start, steps }
}

// Returns none if there's no way there.
pub fn Distances.steps_to(self, cell: Cell) -> Size? { @steps.at(cell) }

// Returns every cell of a shortest walk, from the start to a goal that can be reached.
pub fn Distances.walk_to(self, ground: Grid<Ground>, goal: Cell) -> List<Cell> {
  require can_stand_on(ground, goal)
  claim is_safe_walk(ground, result)
  claim result.first() == @start and result.last() == goal

  var here = goal, backward: List<Cell> = [goal]
  while here != @start {
    invariant is_safe_walk(ground, backward)
      and backward.first() == goal
      and backward.last() == here

    steps = @steps_to(here) else panic("the goal can be reached")
    here = open_neighbors(ground, here).first_where(neighbor => @steps_to(neighbor) == steps - 1)
      else panic("the search reached each cell from a neighbor")
    backward.push(here)
  }

  backward.reversed()
}
