// A layout over time. Each change makes a new revision, and reopens the cells that it affects.
// Readings are never touched: one counts for a cell only if it's from the revision in which that
// cell last reopened, or a later one.
import error
import server/store
import ./grid { Cell, Grid }
import ./layout { Antenna, Centimeters, Dbm, Layout }
import ./radio

// A cell reopens once its modeled signal has moved this far, which is double or half the power.
const noticeable_shift_db = 3

pub type Revision = Int where it >= 1

pub data Tile {
  modeled_dbm: Dbm,
  opened_in: Revision,

  // What was modeled when the cell last opened. Comparing with this, and not with the previous
  // revision, keeps many small moves from going unnoticed.
  modeled_at_opening_dbm: Dbm,
}

fn Tile.opened(revision: Revision, modeled_dbm: Dbm) -> Tile {
  Tile { modeled_dbm, opened_in: revision, modeled_at_opening_dbm: modeled_dbm }
}

pub type Plan {
  pub readonly revision: Revision,
  pub readonly layout: Layout,
  pub readonly tiles: Grid<Tile>,
}

pub Plan is Equal, store.Row

pub fn Plan.new(take layout: Layout) -> Plan {
  tiles = layout.ground.map_cells(cell => Tile.opened(1, radio.modeled_dbm(layout, cell)))
  Plan { revision: 1, layout, tiles }
}

// Returns the next revision, in which the cells near each change have reopened, and so have those
// whose modeled signal has shifted, as in the shadow of new shelving.
pub fn Plan.revised(self, take layout: Layout) -> Plan {
  error.check(
    layout.cell_cm == @layout.cell_cm
      and layout.ground.width() == @layout.ground.width()
      and layout.ground.height() == @layout.ground.height(),
    "a floor's grid and its cells keep their sizes",
    code: "bad_layout",
  )

  var is_near_change = layout.ground.map_cells(_ => false)
  for change in changed_cells(@layout, layout) {
    for cell in layout.cells_within(layout.criteria.reopen_within_cm, change) {
      is_near_change.set(cell, true)
    }
  }

  revision = @revision + 1
  tiles = @tiles.map_cells(cell => {
    (tile, modeled_dbm) = (@tiles.at(cell), radio.modeled_dbm(layout, cell))
    has_shifted = (modeled_dbm - tile.modeled_at_opening_dbm).abs() >= noticeable_shift_db
    if has_shifted or is_near_change.at(cell) { return Tile.opened(revision, modeled_dbm) }
    Tile { ..tile, modeled_dbm }
  })

  Plan { revision, layout, tiles }
}

// Where an obstacle or an antenna has come, gone or changed. A restriction doesn't affect the
// signal, and nor does an antenna's name.
fn changed_cells(before: Layout, after: Layout) -> List<Cell> {
  var cells = places_of_missing(before.antennas, after.antennas)
    + places_of_missing(after.antennas, before.antennas)
  for y, row in after.ground.rows {
    for x, ground in row {
      if ground.loss_db != before.ground.rows[y][x].loss_db { cells.push(Cell { x, y }) }
    }
  }

  cells
}

fn places_of_missing(antennas: [Antenna], others: [Antenna]) -> List<Cell> {
  antennas
    .filter(one => not others.any(other => other.at == one.at and other.power_dbm == one.power_dbm))
    .map(antenna => antenna.at)
}

// Returns the next revision, in which an area has reopened for a reason that the layout doesn't
// show, such as a repair.
pub fn Plan.with_area_reopened(self, center: Cell, radius: Centimeters) -> Plan {
  revision = @revision + 1
  tiles = @tiles.map_cells(cell => {
    tile = @tiles.at(cell)
    if @layout.is_within(radius, center, cell) {
      Tile.opened(revision, tile.modeled_dbm)
    } else {
      tile
    }
  })

  Plan { revision, layout: @layout, tiles }
}

// How many cells opened in this revision.
pub fn Plan.opened_cell_count(self) -> Int {
  @tiles.rows.sum(row => row.count(tile => tile.opened_in == @revision))
}
