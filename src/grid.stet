// Square cells, and a rectangle that holds a value for each.
import json { Json }

pub const max_side = 500

pub type Coordinate = Int where 0 <= it < max_side

// x counts columns from the left, and y counts rows from the top.
pub data Cell is Json { x: Coordinate, y: Coordinate }

// Distances are between the cells' centers, in cells. Squaring keeps them exact.
pub fn Cell.squared_distance(self, other: Cell) -> Int {
  claim result >= 0 and (result == 0) == (self == other)

  (@x - other.x) * (@x - other.x) + (@y - other.y) * (@y - other.y)
}

// Along rows and columns, if nothing is in the way.
pub spec fn Cell.steps_from(self, other: Cell) -> Int {
  (@x - other.x).abs() + (@y - other.y).abs()
}

// Whether it's in the rectangle that has these two cells at opposite corners.
pub spec fn Cell.is_in_box(self, a: Cell, b: Cell) -> Bool {
  min(a.x, b.x) <= @x <= max(a.x, b.x) and min(a.y, b.y) <= @y <= max(a.y, b.y)
}

pub data Grid<T> { rows: List<List<T>> }

pub fn Grid.height(self) -> Size { @rows.size }

pub fn Grid.width(self) -> Size { @rows.first()?.size else 0 }

pub spec fn Grid.is_rectangle(self, width: Int, height: Int) -> Bool {
  @rows.size == height and every row in @rows { row.size == width }
}

pub fn Grid.has(self, cell: Cell) -> Bool { cell.y < @rows.size and cell.x < @rows[cell.y].size }

pub fn Grid.at(self, cell: Cell) -> read T { @rows[cell.y][cell.x] }

pub fn Grid.set(edit self, cell: Cell, take value: T) { @rows[cell.y][cell.x] = value }

// Returns a grid of the same shape, with a new value for each cell.
pub fn Grid.map_cells<T, U>(self, value_at: fn(Cell) -> U) -> Grid<U> {
  claim result.is_rectangle(@width(), @height())

  Grid {
    rows: List.filled_by(@height(), y => List.filled_by(@width(), x => value_at(Cell { x, y }))),
  }
}

// The grid's cells that are at most `radius` columns and `radius` rows from the center.
pub fn Grid.around(self, center: Cell, radius: Size) -> List<Cell> {
  claim every cell: Cell { result.has(cell) == @has_in_square(center, radius, cell) }

  var cells = List<Cell>()
  for y in max(center.y - radius, 0)..min(center.y + radius + 1, @height()) {
    for x in max(center.x - radius, 0)..min(center.x + radius + 1, @rows[y].size) {
      invariant every cell: Cell {
        cells.has(cell)
          == (@has_in_square(center, radius, cell) and (cell.y < y or (cell.y == y and cell.x < x)))
      }

      cells.push(Cell { x, y })
    }
  }

  cells
}

pub spec fn Grid.has_in_square(self, center: Cell, radius: Int, cell: Cell) -> Bool {
  cell.y < @rows.size
    and cell.x < @rows[cell.y].size
    and center.x - radius <= cell.x <= center.x + radius
    and center.y - radius <= cell.y <= center.y + radius
}
