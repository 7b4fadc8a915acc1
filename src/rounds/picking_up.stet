// Gives the rest of a round that's held, with walks from wherever someone now stands.
import error
import json { Json }
import server/http { Request, SignedIn }
import ../access
import ../grid { Cell, Coordinate }
import ../layout { Layout }
import ../plan { Revision }
import ../state { database, Round }
import ../walking { cell_before, is_cut_off, is_safe_walk }

// Where someone stands. Any whole number is read, since a cell that's off the grid is only refused
// once the round has been found.
pub data Position is http.Query { x: Int, y: Int }

fn Position.cell(self) -> Cell? { Cell { x: try Coordinate.of(@x), y: try Coordinate.of(@y) } }

pub data RemainingStop is Json { at: Cell, walk_cm: Int, walk: List<Cell> }

pub data RestOfRound is Json {
  revision: Revision,
  stops: List<RemainingStop>,
  walk_cm: Int,
  held_until: Moment,
}

pub fn pick_up(
  caller: SignedIn<Text>,
  request: Request,
  id: Str,
  member_id: Str,
  position: Position,
) -> RestOfRound {
  claim if succeeds { access.viewer_for(floor_id: id) returned _ }

  now = Clock.now()
  database.read(request, state => {
    viewer = access.viewer_for(state, caller, id, :view)
    round = error.found(access.round_of(state, viewer, member_id, now))
    rest_of(round, access.current_plan(state, viewer).layout, position.cell() else fail bad_start())
  })
}

fn rest_of(round: Round, layout: Layout, from: Cell) -> RestOfRound {
  // It's the stored round, with no stop added, dropped or moved.
  claim if succeeds {
    (result.revision, result.held_until) == (round.revision, round.held_until)
      and result.stops.size == round.stops.size
      and every i, stop in result.stops { stop.at == round.stops[i] }
  }

  // The walks join up, and lead through no wall, shelving, restricted cell or blocked one.
  claim if succeeds {
    round.blocked is some(blocked) and every i, stop in result.stops {
      is_safe_walk(layout.ground, stop.walk)
        and stop.walk.first() == cell_before(from, round.stops, i)
        and stop.walk.last() == stop.at
        and every cell in stop.walk { not blocked.has(cell) }
    }
  }

  // A round whose blocked cells are known is refused only if there are no such walks.
  claim if fails and round.blocked is some(blocked) {
    is_cut_off(walking.with_blocked(layout.ground, blocked), from, round.stops)
  }

  ground = walking.with_blocked(layout.ground, round.blocked else [])
  walks = walking.walks_through(ground, from, round.stops) else fail bad_start()

  // Without its blocked cells, any of these walks might lead through one. They were still needed,
  // since a cell with no way to the stops gets its 400 before a round that's too old gets this 409.
  if round.blocked is none {
    fail error.conflict(
      "this round's blocked cells weren't saved, so take a new one",
      code: "round_too_old",
    )
  }

  stops = List.filled_by(walks.size, i => {
    RemainingStop {
      at: round.stops[i],
      walk_cm: walking.length_cm(walks[i], layout.cell_cm),
      walk: walks[i],
    }
  })

  RestOfRound {
    revision: round.revision,
    walk_cm: stops.sum(stop => stop.walk_cm),
    stops,
    held_until: round.held_until,
  }
}

fn bad_start() -> error.Error {
  error.bad_request(
    "a round has to be picked up on an open cell that isn't blocked, with a way to its stops",
    code: "bad_cell",
  )
}
