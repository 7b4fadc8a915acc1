// The terms of the claims about revisions, which share nothing with the code that they judge.
part of plan

// What holds of any next revision: a cell either reopens, or is near no change. In that case only a
// longer required distance moves its opening, and never back.
pub spec fn Plan.is_followed_by(self, next: Plan) -> Bool {
  opaque
  next.revision == @revision + 1 and has_same_grid(@layout, next.layout) and every cell: Cell {
    next.opened_in(cell) == next.revision
      or ((next.opened_in(cell) == @opened_in(cell)
          or (lengthens_required_distance(self, next)
            and @opened_in(cell) is some(earlier)
            and next.opened_in(cell) is some(later)
            and later > earlier))
        and (@opened_in(cell) is none or not is_near_a_change(@layout, next.layout, cell)))
  }
}

pub spec fn Plan.opened_in(self, cell: Cell) -> Int? {
  (try (try @tiles.rows.get(cell.y)).get(cell.x)).opened_in
}

spec fn Plan.rebuilt_in(self, cell: Cell) -> Int {
  @tiles.rows.get(cell.y)?.get(cell.x)?.rebuilt_in else 1
}

// Whether a wall or shelving last changed within that distance of the cell in `revision`.
spec fn Plan.was_last_rebuilt_near(self, cell: Cell, distance: Int, revision: Int) -> Bool {
  (every place: Cell {
    if are_within(distance, @layout.cell_cm, place, cell) { @rebuilt_in(place) <= revision }
  })
    and (revision == 1 or any place: Cell {
      are_within(distance, @layout.cell_cm, place, cell) and @rebuilt_in(place) == revision
    })
}

spec fn lengthens_required_distance(before: Plan, after: Plan) -> Bool {
  after.layout.criteria.good_within_cm > before.layout.criteria.good_within_cm
}

spec fn has_same_grid(a: Layout, b: Layout) -> Bool {
  a.cell_cm == b.cell_cm
    and a.ground.width() == b.ground.width()
    and a.ground.height() == b.ground.height()
}

spec fn is_next_tile(before: Plan, after: Plan, cell: Cell, reopens: Bool) -> Bool {
  earlier = before.tiles.rows.get(cell.y)?.get(cell.x) else return false
  later = after.tiles.rows.get(cell.y)?.get(cell.x) else return false
  is_rebuilt = obstacle_at(before.layout, cell) != obstacle_at(after.layout, cell)
  if later.rebuilt_in != (if is_rebuilt { after.revision } else { earlier.rebuilt_in }) {
    return false
  }

  if reopens {
    return later.opened_in == after.revision and later.modeled_at_opening_dbm == later.modeled_dbm
  }

  if later.modeled_at_opening_dbm != earlier.modeled_at_opening_dbm { return false }
  if not lengthens_required_distance(before, after) { return later.opened_in == earlier.opened_in }
  any revision: Int {
    before.was_last_rebuilt_near(cell, after.layout.criteria.good_within_cm, revision)
      and later.opened_in == max(earlier.opened_in, revision)
  }
}

spec fn is_near_a_change(before: Layout, after: Layout, cell: Cell) -> Bool {
  opaque
  criteria = after.criteria
  any place: Cell {
    (obstacle_at(before, place) != obstacle_at(after, place)
        and are_within(
          max(criteria.reopen_within_cm, criteria.good_within_cm),
          after.cell_cm,
          place,
          cell,
        ))
      or (has_antenna_changed_at(before, after, place)
        and are_within(criteria.reopen_within_cm, after.cell_cm, place, cell))
  }
}

spec fn has_antenna_changed_at(before: Layout, after: Layout, place: Cell) -> Bool {
  has_antenna_that_other_lacks(before, after, place)
    or has_antenna_that_other_lacks(after, before, place)
}

spec fn obstacle_at(layout: Layout, place: Cell) -> Ground? {
  ground = layout.ground.rows.get(place.y)?.get(place.x)
  if ground is some(:wall | :shelving) { ground } else { none }
}

spec fn has_antenna_that_other_lacks(layout: Layout, other: Layout, place: Cell) -> Bool {
  any one in layout.antennas {
    one.at == place and every antenna in other.antennas {
      antenna.at != place or antenna.power_dbm != one.power_dbm
    }
  }
}
