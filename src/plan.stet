// A layout over time. Each change makes a new revision, and reopens the cells that it affects.
// Readings are never touched: one counts for a cell only if it's from the revision in which that
// cell last reopened, or a later one.
part specs/plan, proofs/unmoved

import error
import server/store
import ./grid { Cell, Grid }
import ./layout { Antenna, Centimeters, Dbm, Ground, Layout, are_within, no_signal }
import ./radio

// A cell reopens once its modeled signal has moved this far, which is double or half the power.
const noticeable_shift_db = 3

pub type Revision = Int where it >= 1

pub data Tile {
  modeled_dbm: Int,
  opened_in: Revision,

  // What was modeled when the cell last opened. Comparing with this, and not with the previous
  // revision, keeps many small moves from going unnoticed.
  modeled_at_opening_dbm: Int,

  // When a wall or shelving last came, went or changed on this very cell, or may have.
  rebuilt_in: Revision = 1,
}

pub Tile is store.Row {
  version = 2
  fn upgrade(take old: TileV1) -> Tile {
    // The old `rebuilt_in` is dropped on purpose. The earliest versions didn't save one, so it may
    // be just the default, and their floors can't be told from later ones.
    _ = old.rebuilt_in
    Tile {
      modeled_dbm: old.modeled_dbm,
      opened_in: old.opened_in,
      modeled_at_opening_dbm: old.modeled_at_opening_dbm,

      // Rebuilding a cell has always reopened it, so that was no later than its opening.
      rebuilt_in: old.opened_in,
    }
  }
}

data TileV1 {
  modeled_dbm: Int,
  opened_in: Revision,
  modeled_at_opening_dbm: Int,
  rebuilt_in: Revision = 1,
}

pub TileV1 is store.Row

fn Tile.new(modeled_dbm: Int) -> Tile {
  Tile { modeled_dbm, opened_in: 1, modeled_at_opening_dbm: modeled_dbm }
}

fn Tile.reopened(self, revision: Revision) -> Tile {
  Tile { ..self, opened_in: revision, modeled_at_opening_dbm: @modeled_dbm }
}

// The tile in the next revision, given what the new layout means for its cell.
fn Tile.revised(
  self,
  revision: Revision,
  modeled_dbm: Int,
  opening_due: Revision,
  is_rebuilt: Bool,
) -> Tile {
  tile = Tile { ..self, modeled_dbm }
  if is_rebuilt {
    return Tile { ..tile.reopened(revision), rebuilt_in: revision }
  }

  has_shifted = (modeled_dbm - @modeled_at_opening_dbm).abs() >= noticeable_shift_db
  if has_shifted or opening_due == revision { return tile.reopened(revision) }
  Tile { ..tile, opened_in: max(@opened_in, opening_due) }
}

// What a reading would show if the model were right.
pub fn Tile.expected_dbm(self) -> Dbm { @modeled_dbm.clamp(no_signal, 0) }

pub type Plan {
  pub readonly revision: Revision,
  pub readonly layout: Layout,
  pub readonly tiles: Grid<Tile>,
}
  // Each cell has a tile.
  claim @tiles.rows.size == @layout.ground.rows.size
    and every y, row in @tiles.rows { row.size == @layout.ground.rows[y].size }

  // A reading from the latest revision counts everywhere.
  claim every row in @tiles.rows {
    every tile in row { tile.rebuilt_in <= tile.opened_in <= @revision }
  }

pub Plan is Equal, store.Row

pub fn Plan.new(take layout: Layout) -> Plan {
  claim result.revision == 1 and result.layout == old layout
  claim every cell: Cell {
    if result.tiles.has(cell) {
      result.tiles.at(cell).modeled_at_opening_dbm == radio.modeled_dbm(old layout, cell)
    }
  }

  tiles = layout.ground.map_cells(cell => Tile(radio.modeled_dbm(layout, cell)))
  Plan { revision: 1, layout, tiles }
}

// Returns the next revision, in which the cells near each change have reopened, and so have those
// whose modeled signal has shifted, as in the shadow of new shelving.
pub fn Plan.revised(self, take layout: Layout) -> Plan {
  claim succeeds == has_same_grid(@layout, old layout)
  claim if succeeds { @is_followed_by(result) and result.layout == old layout }

  // Just those cells reopen in this revision.
  claim if succeeds {
    every cell: Cell {
      if @tiles.has(cell) {
        result.tiles.at(cell).modeled_dbm == radio.modeled_dbm(old layout, cell)
          and is_next_tile(
            self,
            result,
            cell,
            reopens: is_near_a_change(@layout, old layout, cell)
              or (result.tiles.at(cell).modeled_dbm - @tiles.at(cell).modeled_at_opening_dbm).abs()
                >= 3,
          )
      }
    }
  }

  check_same_grid(@layout, layout)
  (revision, due) = (@revision + 1, @openings_due(layout))
  tiles = @tiles.map_cells(cell => {
    @tiles.at(cell).revised(
      revision,
      modeled_dbm: radio.modeled_dbm(layout, cell),
      opening_due: due.at(cell),
      is_rebuilt: is_obstacle_changed(@layout.ground.at(cell), layout.ground.at(cell)),
    )
  })

  Plan { revision, layout, tiles }
}

fn check_same_grid(before: Layout, after: Layout) {
  claim succeeds == has_same_grid(before, after)

  error.check(
    after.cell_cm == before.cell_cm
      and after.ground.width() == before.ground.width()
      and after.ground.height() == before.ground.height(),
    "a floor's grid and its cells keep their sizes",
    code: "bad_layout",
  )
}

// For each cell, the revision as of which a new layout reopens it. That's the next revision near a
// change, and 1 if there's no need.
fn Plan.openings_due(self, layout: Layout) -> Grid<Revision> {
  spec required_cm = layout.criteria.good_within_cm
  proved require has_same_grid(@layout, layout)
  claim result.is_rectangle(@tiles.width(), @tiles.height())
  claim every cell: Cell {
    if result.has(cell) {
      if is_near_a_change(@layout, layout, cell) {
        result.at(cell) == @revision + 1
      } else if required_cm > @layout.criteria.good_within_cm {
        result.at(cell) <= @revision and @was_last_rebuilt_near(cell, required_cm, result.at(cell))
      } else {
        result.at(cell) == 1
      }
    }
  }

  // A longer required distance brings more cells near each earlier change. Those reopen as of the
  // change, so what has been measured since then still counts.
  (criteria, revision) = (layout.criteria, @revision + 1)
  var due: Grid<Revision> = if criteria.good_within_cm > @layout.criteria.good_within_cm {
    @last_rebuilt_within(criteria.good_within_cm)
  } else {
    @tiles.map_cells(_ => 1)
  }

  // An obstacle decides which readings are in sight of each cell within the required distance. If
  // those didn't all reopen, new shelving could hide a failure and so turn a weak cell good.
  around_obstacles_cm = max(criteria.reopen_within_cm, criteria.good_within_cm)
  raise_around(edit due, layout, changed_obstacles(@layout, layout), around_obstacles_cm, revision)
  raise_around(
    edit due,
    layout,
    changed_antennas(@layout, layout),
    criteria.reopen_within_cm,
    revision,
  )
  due
}

// For each cell, the last revision in which a wall or shelving changed within that distance.
fn Plan.last_rebuilt_within(self, distance: Centimeters) -> Grid<Revision> {
  claim result.is_rectangle(@tiles.width(), @tiles.height())
  claim every cell: Cell {
    if result.has(cell) {
      result.at(cell) <= @revision and @was_last_rebuilt_near(cell, distance, result.at(cell))
    }
  }

  var latest: Grid<Revision> = @tiles.map_cells(_ => 1)
  for y, row in @tiles.rows {
    for x, tile in row {
      invariant every cell: Cell {
        every place: Cell {
          if latest.has(cell)
              and are_within(distance, @layout.cell_cm, place, cell)
              and (place.y < y or (place.y == y and place.x < x)) {
            @rebuilt_in(place) <= latest.at(cell)
          }
        }
      }

      invariant every cell: Cell {
        if latest.has(cell) and latest.at(cell) > 1 {
          any place: Cell {
            are_within(distance, @layout.cell_cm, place, cell)
              and @rebuilt_in(place) == latest.at(cell)
          }
        }
      }

      if tile.rebuilt_in == 1 { continue }
      raise_to(edit latest, @layout.cells_within(distance, Cell { x, y }), tile.rebuilt_in)
    }
  }

  latest
}

fn raise_around(
  edit revisions: Grid<Revision>,
  layout: Layout,
  places: [Cell],
  distance: Centimeters,
  least: Revision,
) {
  proved require revisions.is_rectangle(layout.ground.width(), layout.ground.height())
  claim revisions.is_rectangle(layout.ground.width(), layout.ground.height())
  claim every cell: Cell {
    if revisions.has(cell) {
      is_near = any place in places { are_within(distance, layout.cell_cm, place, cell) }
      revisions.at(cell) == max((old revisions).at(cell), if is_near { least } else { 1 })
    }
  }

  for place in places {
    raise_to(edit revisions, layout.cells_within(distance, place), least)
  }
}

fn raise_to(edit revisions: Grid<Revision>, cells: [Cell], least: Revision) {
  claim revisions.rows.size == old revisions.rows.size
    and every y, row in revisions.rows { row.size == (old revisions).rows[y].size }
  claim every cell: Cell {
    if revisions.has(cell) {
      revisions.at(cell) == max((old revisions).at(cell), if cells.has(cell) { least } else { 1 })
    }
  }

  for raised in cells {
    if revisions.at(raised) < least { revisions.set(raised, least) }
  }
}

// Whether a wall or shelving has come, gone or turned into the other. A restriction isn't an
// obstacle, since it doesn't affect the signal.
fn is_obstacle_changed(before: Ground, after: Ground) -> Bool {
  before != after and (before.is_solid or after.is_solid)
}

fn changed_obstacles(before: Layout, after: Layout) -> List<Cell> {
  proved require has_same_grid(before, after)
  claim every place: Cell {
    result.has(place) == (obstacle_at(before, place) != obstacle_at(after, place))
  }

  var cells = List<Cell>()
  for y, row in after.ground.rows {
    for x, ground in row {
      invariant every place: Cell {
        cells.has(place)
          == (obstacle_at(before, place) != obstacle_at(after, place)
            and (place.y < y or (place.y == y and place.x < x)))
      }

      if is_obstacle_changed(before.ground.rows[y][x], ground) { cells.push(Cell { x, y }) }
    }
  }

  cells
}

// Where an antenna has come, gone or changed its power. Its name doesn't affect the signal.
fn changed_antennas(before: Layout, after: Layout) -> List<Cell> {
  claim every place: Cell {
    result.has(place) == has_antenna_changed_at(before, after, place)
  }

  places_of_missing(before.antennas, after.antennas)
    + places_of_missing(after.antennas, before.antennas)
}

fn places_of_missing(antennas: [Antenna], others: [Antenna]) -> List<Cell> {
  antennas
    .filter(one => not others.any(other => other.at == one.at and other.power_dbm == one.power_dbm))
    .map(antenna => antenna.at)
}

// A revision that has been worked out but not saved. It may only take the place of `before`.
pub type Draft { pub readonly before: Plan, pub readonly after: Plan }
  claim @before.is_followed_by(@after)

pub fn Draft.new(take before: Plan, take layout: Layout) -> Draft {
  after = before.revised(layout)
  Draft { before, after }
}

// Returns the next revision, in which an area has reopened for a reason that the layout doesn't
// show, such as a repair.
pub fn Plan.with_area_reopened(self, center: Cell, radius: Centimeters) -> Plan {
  claim @is_followed_by(result) and result.layout == @layout
  claim every cell: Cell {
    if @tiles.has(cell) {
      result.tiles.at(cell).modeled_dbm == @tiles.at(cell).modeled_dbm
        and is_next_tile(
          self,
          result,
          cell,
          reopens: are_within(radius, @layout.cell_cm, center, cell),
        )
    }
  }

  revision = @revision + 1
  tiles = @tiles.map_cells(cell => {
    tile = @tiles.at(cell)
    if @layout.is_within(radius, center, cell) { tile.reopened(revision) } else { tile }
  })

  Plan { revision, layout: @layout, tiles }
}

// Earlier layouts aren't kept, but a wall or shelving can only have come since that revision if the
// cell has reopened.
pub fn Plan.may_have_had_space_at(self, cell: Cell, revision: Revision) -> Bool {
  @layout.has_space_at(cell) or (@tiles.has(cell) and @tiles.at(cell).opened_in > revision)
}

// How many cells have reopened since an earlier revision of this plan.
pub fn Plan.count_reopened_since(self, before: Plan) -> Int {
  has_reopened =
    @tiles.map_cells(cell => @tiles.at(cell).opened_in > before.tiles.at(cell).opened_in)
  has_reopened.rows.sum(row => row.count(is_reopened => is_reopened))
}
