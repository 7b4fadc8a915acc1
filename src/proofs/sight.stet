// Why `obstacle_loss` looks at just the cells that the line touches.
part of radio

// The walk along the line has reached (x, y), and `lean` says how the line leaves that cell.
spec fn is_tracing(from: Cell, to: Cell, x: Int, y: Int, lean: Int) -> Bool {
  (width, height) = ((to.x - from.x).abs(), (to.y - from.y).abs())
  min(from.x, to.x) <= x <= max(from.x, to.x)
    and min(from.y, to.y) <= y <= max(from.y, to.y)
    and lean == width - height + offset(width, height, (x - from.x).abs(), (y - from.y).abs())
    and -2 * height <= lean <= 2 * width
}

// The walk has yet to reach this cell.
spec fn is_ahead(from: Cell, x: Int, y: Int, cell: Cell) -> Bool {
  (cell.x - from.x).abs() >= (x - from.x).abs()
    and (cell.y - from.y).abs() >= (y - from.y).abs()
    and (cell.x != x or cell.y != y)
}

proof fn ends_of_line(from: Cell, to: Cell) {
  claim every cell: Cell {
    if lies_across(from, to, cell) {
      is_ahead(from, from.x, from.y, cell) and not is_ahead(from, to.x, to.y, cell)
    }
  }
}

// The line isn't clear unless the cell at (x, y) is free.
spec fn has_to_be_free(ground: Grid<Ground>, from: Cell, to: Cell, x: Int, y: Int) -> Bool {
  if has_clear_line(ground, from, to) {
    ground.rows.get(y)?.get(x) is some(:open | :restricted)
  } else {
    true
  }
}

// One step of the walk stays on the line, looks only at cells that it touches, and skips none.
proof fn next_cells(ground: Grid<Ground>, from: Cell, to: Cell, x: Int, y: Int, lean: Int) {
  require is_tracing(from, to, x, y, lean) and (x != to.x or y != to.y)

  spec width = (to.x - from.x).abs()
  spec height = (to.y - from.y).abs()
  spec next_x = if lean >= 0 { x + (to.x - from.x).sign() } else { x }
  spec next_y = if lean <= 0 { y + (to.y - from.y).sign() } else { y }
  spec next_lean =
    lean - (if lean >= 0 { 2 * height } else { 0 }) + (if lean <= 0 { 2 * width } else { 0 })
  claim is_tracing(from, to, next_x, next_y, next_lean)
  claim (next_x == to.x and next_y == to.y) or has_to_be_free(ground, from, to, next_x, next_y)
  claim if lean == 0 {
    has_to_be_free(ground, from, to, next_x, y) and has_to_be_free(ground, from, to, x, next_y)
  }

  claim every cell: Cell {
    if lies_across(from, to, cell) and is_ahead(from, x, y, cell) {
      is_ahead(from, next_x, next_y, cell)
        or ((cell.x == x or cell.x == next_x) and (cell.y == y or cell.y == next_y))
    }
  }

  spec i = (x - from.x).abs()
  spec j = (y - from.y).abs()
  stays_in_box(width, height, i, j, lean)
  prove (next_x - from.x).abs() == (if lean >= 0 { i + 1 } else { i })
  prove (next_y - from.y).abs() == (if lean <= 0 { j + 1 } else { j })
  prove every cell: Cell {
    if lies_across(from, to, cell) and is_ahead(from, x, y, cell) {
      is_ahead(from, next_x, next_y, cell)
        or ((cell.x == x or cell.x == next_x) and (cell.y == y or cell.y == next_y))
    }
  } by {
    skips_nothing(width, height, i, j, lean, (cell.x - from.x).abs(), (cell.y - from.y).abs())
  }

  if next_x != to.x or next_y != to.y { prove lies_across(from, to, Cell { x: next_x, y: next_y }) }
  if lean == 0 {
    prove lies_across(from, to, Cell { x: next_x, y })
    prove lies_across(from, to, Cell { x, y: next_y })
  }
}

// The last two lemmas mirror the line so that it runs from (0, 0) to (width, height).
proof fn stays_in_box(width: Int, height: Int, i: Int, j: Int, lean: Int) {
  require 0 <= i <= width and 0 <= j <= height and (i < width or j < height)
  require lean == width - height + offset(width, height, i, j)
  claim if lean >= 0 { i < width }
  claim if lean <= 0 { j < height }
  claim offset(width, height, i + 1, j) == offset(width, height, i, j) - 2 * height
  claim offset(width, height, i, j + 1) == offset(width, height, i, j) + 2 * width
  claim offset(width, height, i + 1, j + 1) == offset(width, height, i, j) + 2 * width - 2 * height
}

// If the line leaves (i, j) by one side, it touches nothing more in the row or column that it left.
proof fn skips_nothing(width: Int, height: Int, i: Int, j: Int, lean: Int, a: Int, b: Int) {
  require 0 <= i <= a <= width and 0 <= j <= b <= height
  require lean == width - height + offset(width, height, i, j)
  require offset(width, height, a, b).abs() <= width + height
  claim if lean >= 0 and a == i { b == j or (lean == 0 and b == j + 1) }
  claim if lean <= 0 and b == j { a == i or (lean == 0 and a == i + 1) }
}
