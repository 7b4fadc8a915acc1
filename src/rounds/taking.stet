// Plans a round for someone, and holds it if the floor hasn't changed in the meantime.
import error
import json { Json }
import server/http { Request, Response, SignedIn }
import server/slots
import ../access { Viewer }
import ../grid { Cell }
import ../itinerary { Outcome }
import ../next_spot { Spot }
import ../plan { Revision }
import ../state { database, Round, State, key_to_save }
import ./holding

pub type StopCount = Int where 1 <= it <= 200
pub type Minutes = Int where 1 <= it <= 720
pub type Blocked = List<Cell> where it.size <= 1_000, "can have at most 1,000 cells"

pub data Wanted is Json {
  from: Cell,
  max_stops: StopCount,
  minutes: Minutes,
  blocked: Blocked = [],
}

pub data TakenRound is Json {
  revision: Revision,
  outcome: Outcome,
  stops: List<Spot>,
  walk_cm: Int,
  held_until: Moment? = none,
}

// A round that has been planned but isn't held yet, and what it was planned around.
data Proposal { round: TakenRound, held_by_others: Set<Cell>, reading_count: Int }

// `key` is the request's idempotency key, which is saved with the round.
pub fn take_in_turn(
  caller: SignedIn<Text>,
  request: Request,
  id: Str,
  wanted: Wanted,
  key: Text?,
) -> Response {
  // Rounds that were planned at once would want the same spots, and all but one would have to start
  // again. So a floor's team takes turns, and nobody else may wait among them.
  _ = database.read(request, state => access.viewer_for(state, caller, id, :measure).role)
  answered = slots.run_when_free("rounds on {id}", () => 1, forever, () => {
    loop {
      if try_to_take(caller, request, id, wanted, key) is some(response) { return response }
    }
  })

  answered else fail error.unavailable("the floor's earlier rounds took too long", code: "busy")
}

// Returns none if the floor changed too much while the round was being planned.
fn try_to_take(
  caller: SignedIn<Text>,
  request: Request,
  id: Str,
  wanted: Wanted,
  key: Text?,
) -> Response? {
  // Planning takes too long to do while other writers wait.
  now = Clock.now()
  proposed = database.read(request, state => {
    propose(state, access.viewer_for(state, caller, id, :measure), caller.id, wanted, now)
  })

  // A bad cell is reported inside the write, so that a repeated request gets its first response.
  database.write(request, caller, (state, tx) => {
    viewer = access.writer_for(state, tx, id, :measure)
    proposal = proposed else fail error.bad_request(
      "a round has to begin on an open cell that isn't blocked, and its cells have to be on the grid",
      code: "bad_cell",
    )

    if proposal.is_outdated(state, viewer, tx.user_id, tx.now) {
      tx.rollback()  // This lets the request write again.
      fail error.conflict(code: "outdated")
    }

    held_until = tx.now + 1m * wanted.minutes
    round = proposal.round
    holding.hold(edit state, viewer, tx.user_id, tx.now, Round {
      revision: round.revision,
      held_until,
      stops: round.stops.map(stop => stop.at),
      blocked: wanted.blocked,
      key: key_to_save(key),
    })

    // A stop that was measured while the round was being planned is released at once.
    holding.release(edit state, viewer, proposal.reading_count, tx.now)
    http.json_of(200, TakenRound {
      ..round,
      held_until: if round.stops.is_empty() { none } else { held_until },
    })
  }) catch error.Error { code: "outdated", .. } {
    return none
  }
}

// Returns none if a cell is off the grid, or they may not be where they say they are.
fn propose(state: State, viewer: Viewer, member_id: Str, wanted: Wanted, now: Moment) -> Proposal? {
  evidence = access.evidence_at(state, viewer, now)
  layout = evidence.plan.layout
  if not wanted.blocked.all(cell => layout.ground.has(cell)) { return none }

  held = access.held_by_others(state, viewer, member_id, now)
  planned = try itinerary.plan_round(evidence, held, wanted.from, wanted.blocked, wanted.max_stops)
  stops = planned.stops.map(stop => Spot(stop, layout.cell_cm))
  round = TakenRound {
    revision: evidence.plan.revision,
    outcome: planned.outcome,
    walk_cm: stops.sum(stop => stop.walk_cm),
    stops,
  }

  Proposal { round, held_by_others: Set.of(held), reading_count: evidence.readings.size }
}

fn Proposal.is_outdated(self, state: State, viewer: Viewer, member_id: Str, now: Moment) -> Bool {
  access.current_plan(state, viewer).revision != @round.revision
    or access.held_by_others(state, viewer, member_id, now)
      .any(cell => not @held_by_others.has(cell))
}
