// Which places are nearer to a cell, and which lie between it and a failure. Distances here are
// straight lines, whatever stands in the way.
import ./grid { Cell }

// Whether `one` is nearer to the cell than `other` is.
pub fn is_nearer(cell: Cell, one: Cell, other: Cell) -> Bool {
  claim result == is_nearer_spec(cell, one, other)

  cell.squared_distance(one) < cell.squared_distance(other)
}

pub fn nearest_of(places: [Cell], cell: Cell) -> Cell? {
  claim (result is none) == places.is_empty()
  claim if result is some(nearest) {
    places.has(nearest) and every place in places { not is_nearer_spec(cell, place, nearest) }
  }

  places.min_by(place => place.squared_distance(cell))
}

// Whether a pass there shows that the failure's weak patch ends before it gets to the cell.
pub fn lies_between(cell: Cell, place: Cell, failed_at: Cell) -> Bool {
  claim result
    == (is_nearer_spec(cell, place, failed_at) and is_nearer_spec(failed_at, place, cell))

  gap = cell.squared_distance(failed_at)
  cell.squared_distance(place) < gap and place.squared_distance(failed_at) < gap
}

pub fn is_on_or_between(cell: Cell, place: Cell, failed_at: Cell) -> Bool {
  claim result == is_on_or_between_spec(cell, place, failed_at)

  place == failed_at or lies_between(cell, place, failed_at)
}

// Claims are written in these terms, which share nothing with the code above.
pub spec fn is_nearer_spec(cell: Cell, one: Cell, other: Cell) -> Bool {
  opaque
  (one.x - cell.x).power(2) + (one.y - cell.y).power(2)
    < (other.x - cell.x).power(2) + (other.y - cell.y).power(2)
}

pub spec fn is_on_or_between_spec(cell: Cell, place: Cell, failed_at: Cell) -> Bool {
  place == failed_at
    or (is_nearer_spec(cell, place, failed_at) and is_nearer_spec(failed_at, place, cell))
}

pub proof fn nearer_by_squares(cell: Cell, one: Cell, other: Cell) {
  claim is_nearer_spec(cell, one, other)
    == (one.squared_distance(cell) < other.squared_distance(cell))
}
