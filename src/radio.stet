// What the layout alone says about the signal, before anything is measured.
part proofs/sight

import ./grid { Cell, Grid }
import ./layout { Antenna, Ground, Layout }

// A log-distance model, with usual figures for 3.5 GHz in an industrial hall.
const loss_at_one_meter_db = 43.0
const loss_per_decade_db = 28.0

// Less than any antenna gives, even with a wall at every step of the longest line.
const no_antenna_dbm = -100_000

// Adds up the losses of the obstacles on the straight line between two cells, leaving out the two
// cells themselves. A run of one material counts once, so that a wall's loss doesn't depend on the
// size of the cells. It stops early once the total reaches `enough`.
fn obstacle_loss(ground: Grid<Ground>, from: Cell, to: Cell, enough: Int) -> Int {
  claim result >= 0
  claim if enough > 0 { (result == 0) == has_clear_line(ground, from, to) }

  (width, height) = ((to.x - from.x).abs(), (to.y - from.y).abs())
  (step_x, step_y) = ((to.x - from.x).sign(), (to.y - from.y).sign())
  var x: Int = from.x, y: Int = from.y, total = 0, previous_loss = 0

  // Positive if the line leaves this cell for the next column, negative if for the next row, and 0
  // if it leaves through the corner.
  var lean = width - height
  proof ends_of_line(from, to)
  while (x != to.x or y != to.y) and total < enough {
    // The walk stays on the line, and has counted any obstacle that it has passed.
    invariant is_tracing(from, to, x, y, lean)
    invariant total >= 0 and (total > 0 or previous_loss == 0)
    invariant if total == 0 {
      every cell: Cell {
        if lies_across(from, to, cell) and not is_free(ground, cell) { is_ahead(from, x, y, cell) }
      }
    } else {
      not has_clear_line(ground, from, to)
    }

    proof next_cells(ground, from, to, x, y, lean)
    if lean == 0 {
      // Nothing slips between two obstacles that meet at a corner, so both sides count.
      corner_loss = max(ground.rows[y][x + step_x].loss_db, ground.rows[y + step_y][x].loss_db)
      if corner_loss != previous_loss { total += corner_loss }
      previous_loss = corner_loss
    }

    (changes_column, changes_row) = (lean >= 0, lean <= 0)
    if changes_column {
      x += step_x
      lean -= 2 * height
    }

    if changes_row {
      y += step_y
      lean += 2 * width
    }

    if x == to.x and y == to.y { break }

    loss = ground.rows[y][x].loss_db
    if loss != previous_loss { total += loss }
    previous_loss = loss
  }

  total
}

// Whether the straight line between two cells touches no wall or shelving.
pub fn is_in_sight(ground: Grid<Ground>, from: Cell, to: Cell) -> Bool {
  claim result == has_clear_line(ground, from, to)

  obstacle_loss(ground, from, to, enough: 1) == 0
}

pub spec fn has_clear_line(ground: Grid<Ground>, from: Cell, to: Cell) -> Bool {
  opaque
  every cell: Cell {
    if lies_across(from, to, cell) { is_free(ground, cell) }
  }
}

pub spec fn is_free(ground: Grid<Ground>, cell: Cell) -> Bool {
  ground.rows.get(cell.y)?.get(cell.x) is some(:open | :restricted)
}

// Whether the segment between two cells' centers touches a third cell's square, if only at a
// corner.
pub spec fn lies_across(from: Cell, to: Cell, cell: Cell) -> Bool {
  opaque
  (width, height) = ((to.x - from.x).abs(), (to.y - from.y).abs())
  cell != from
    and cell != to
    and cell.is_in_box(from, to)
    and offset(width, height, (cell.x - from.x).abs(), (cell.y - from.y).abs()).abs()
      <= width + height
}

// How far a point is to one side of the line from (0, 0) to (width, height), scaled so that a
// square's farthest corner is `width + height` from its center.
spec fn offset(width: Int, height: Int, x: Int, y: Int) -> Int { 2 * (width * y - height * x) }

fn unobstructed_dbm(layout: Layout, antenna: Antenna, cell: Cell) -> Int {
  meters = F64(antenna.at.squared_distance(cell)).sqrt() * F64(layout.cell_cm) / 100.0
  loss = loss_at_one_meter_db + loss_per_decade_db * max(meters, 1.0).log10()
  antenna.power_dbm - (loss.round().to_int() else panic("a floor's distances are finite"))
}

// The signal that's expected in a cell from whichever antenna serves it best. It isn't limited to
// what a reading can be, since that would hide a shift wherever the model is far too gloomy.
pub fn modeled_dbm(layout: Layout, cell: Cell) -> Int {
  var best = no_antenna_dbm
  for antenna in layout.antennas.sorted_by(antenna => antenna.at.squared_distance(cell)) {
    clear = unobstructed_dbm(layout, antenna, cell)
    best = max(best, clear - obstacle_loss(layout.ground, cell, antenna.at, enough: clear - best))
  }

  best
}
