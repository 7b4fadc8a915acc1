// Why a cell that doesn't reopen sees the same readings as before.
part of plan

// Whatever could stand between the two cells is within the required distance, so it hasn't changed.
pub proof fn sight_is_kept(before: Plan, after: Plan, cell: Cell, other: Cell) {
  spec required_cm = after.layout.criteria.good_within_cm

  require before.is_followed_by(after)
  require after.opened_in(cell) is some(revision) and revision != after.revision
  require are_within(required_cm, after.layout.cell_cm, cell, other)

  claim radio.has_clear_line(after.layout.ground, cell, other)
    == radio.has_clear_line(before.layout.ground, cell, other)

  prove not is_near_a_change(before.layout, after.layout, cell)
  prove every place: Cell {
    if radio.lies_across(cell, other, place) {
      radio.is_free(after.layout.ground, place) == radio.is_free(before.layout.ground, place)
    }
  } by {
    box_is_within(
      required_cm,
      max(after.layout.criteria.reopen_within_cm, required_cm),
      after.layout.cell_cm,
      cell,
      other,
      place,
    )
  }
}

proof fn box_is_within(
  distance: Int,
  wider: Int,
  cell_cm: Int,
  cell: Cell,
  other: Cell,
  place: Cell,
) {
  require 0 <= distance <= wider and cell_cm > 0
  require are_within(distance, cell_cm, cell, other) and place.is_in_box(cell, other)
  claim are_within(wider, cell_cm, place, cell)

  square_grows(place.x - cell.x, cell.x - other.x, cell_cm)
  square_grows(place.y - cell.y, cell.y - other.y, cell_cm)
  square_grows(distance, wider, 1)
}

proof fn square_grows(small: Int, large: Int, scale: Int) {
  require small.abs() <= large.abs() and scale > 0
  claim (small * scale) * (small * scale) <= (large * scale) * (large * scale)
}
