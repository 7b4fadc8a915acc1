// The routes for taking a round of spots, and for the rounds that are held.
import error
import json { Json }
import unicode
import server/http { Request, Response, SignedIn }
import server/private_rows { Private }
import server/slots
import server/verbs { Verbs }
import ./access { Viewer }
import ./grid { Cell, Coordinate }
import ./itinerary { Outcome }
import ./layout { Layout }
import ./next_spot { Spot }
import ./plan { Revision }
import ./state { database, Round, State, is_rest_of }
import ./walking { cell_before, is_cut_off, is_safe_walk }

pub fn add_routes(edit router: http.Router<Text>) {
  router.read("GET /floors/:id/rounds", list)
  router.write("DELETE /floors/:id/rounds/:member_id", remove)
  router.with(http.Options { slow: :finish }, group => {
    group.read("GET /floors/:id/rounds/:member_id", pick_up)
  })

  // A round can take seconds to plan, and may have to wait for others on its floor.
  router.with(http.Options { max_body: 500_000, cpu: 20s, time_limit: 5m }, group => {
    group.write("POST /floors/:id/rounds", take_round)
  })
}

type StopCount = Int where 1 <= it <= 200
type Minutes = Int where 1 <= it <= 720
type Blocked = List<Cell> where it.size <= 1_000, "can have at most 1,000 cells"

data Wanted is Json { from: Cell, max_stops: StopCount, minutes: Minutes, blocked: Blocked = [] }

data TakenRound is Json {
  revision: Revision,
  outcome: Outcome,
  stops: List<Spot>,
  walk_cm: Int,
  held_until: Moment? = none,
}

// A round that has been planned but isn't held yet, and what it was planned around.
data Proposal { round: TakenRound, held_by_others: Set<Cell>, reading_count: Int }

fn take_round(caller: SignedIn<Text>, request: Request, id: Str, wanted: Wanted) -> Response {
  // Rounds that were planned at once would want the same spots, and all but one would have to start
  // again. So a floor's team takes turns, and nobody else may wait among them.
  _ = database.read(request, state => access.viewer_for(state, caller, id, :measure).role)
  answered = slots.run_when_free("rounds on {id}", () => 1, forever, () => {
    loop {
      if try_to_take(caller, request, id, wanted) is some(response) { return response }
    }
  })

  response =
    answered else fail error.unavailable("the floor's earlier rounds took too long", code: "busy")
  if response.is_repeat { check_repeat(caller, request, id, response) }
  response
}

fn key_of(request: Request) -> Text { request.header("idempotency-key") else "" }

// A round's walks are only safe, and its stops only theirs, for as long as it's held.
fn check_repeat(caller: SignedIn<Text>, request: Request, id: Str, response: Response) {
  body = response.bytes()?.utf8() else panic("a round's reply is JSON")
  first = json.try_decode<TakenRound>(body) else panic("a round's reply can be read back")
  now = Clock.now()
  held = database.read(request, state => {
    access.round_of(state, access.viewer_for(state, caller, id, :measure), caller.id, now)
  })

  if not first.may_be_repeated(key_of(request), held) {
    fail error.conflict("that round has ended, so take a new one", code: "round_ended")
  }
}

// `held` is the round that its taker has now. A later one can have the same revision, time and
// stops, so the key tells them apart.
fn TakenRound.may_be_repeated(self, key: Str, held: Round?) -> Bool {
  if @stops.is_empty() { return true }
  round = held else return false
  round.revision == @revision
    and round.held_until == @held_until
    and (round.key is none or round.key == key)
}

// Returns none if the floor changed too much while the round was being planned.
fn try_to_take(caller: SignedIn<Text>, request: Request, id: Str, wanted: Wanted) -> Response? {
  // Planning takes too long to do while other writers wait.
  (now, key) = (Clock.now(), key_of(request))
  proposed = database.read(request, state => {
    propose(state, access.viewer_for(state, caller, id, :measure), caller.id, wanted, now)
  })

  // A bad cell is reported inside the write, so that a repeated request gets its first response.
  database.write(request, caller, (state, tx) => {
    viewer = access.writer_for(state, tx, id, :measure)
    proposal = proposed else fail error.bad_request(
      "a round has to begin on an open cell that isn't blocked, and its cells have to be on the grid",
      code: "bad_cell",
    )

    if proposal.is_outdated(state, viewer, tx.user_id, tx.now) {
      tx.rollback()  // This lets the request write again.
      fail error.conflict(code: "outdated")
    }

    held_until = tx.now + 1m * wanted.minutes
    round = proposal.round
    hold(edit state, viewer, tx.user_id, tx.now, Round {
      revision: round.revision,
      held_until,
      stops: round.stops.map(stop => stop.at),
      blocked: wanted.blocked,
      key,
    })

    // A stop that was measured while the round was being planned is released at once.
    release(edit state, viewer, proposal.reading_count, tx.now)
    http.json_of(200, TakenRound {
      ..round,
      held_until: if round.stops.is_empty() { none } else { held_until },
    })
  }) catch error.Error { code: "outdated", .. } {
    return none
  }
}

// Returns none if a cell is off the grid, or they may not be where they say they are.
fn propose(state: State, viewer: Viewer, member_id: Str, wanted: Wanted, now: Moment) -> Proposal? {
  evidence = access.evidence_at(state, viewer, now)
  layout = evidence.plan.layout
  if not wanted.blocked.all(cell => layout.ground.has(cell)) { return none }

  held = access.held_by_others(state, viewer, member_id, now)
  planned = try itinerary.plan_round(evidence, held, wanted.from, wanted.blocked, wanted.max_stops)
  stops = planned.stops.map(stop => Spot(stop, layout.cell_cm))
  round = TakenRound {
    revision: evidence.plan.revision,
    outcome: planned.outcome,
    walk_cm: stops.sum(stop => stop.walk_cm),
    stops,
  }

  Proposal { round, held_by_others: Set.of(held), reading_count: evidence.readings.size }
}

fn Proposal.is_outdated(self, state: State, viewer: Viewer, member_id: Str, now: Moment) -> Bool {
  access.current_plan(state, viewer).revision != @round.revision
    or access.held_by_others(state, viewer, member_id, now)
      .any(cell => not @held_by_others.has(cell))
}

// Replaces the member's round. Those that have run out go too, since their spots may be in this
// one.
fn hold(edit state: State, viewer: Viewer, member_id: Str, now: Moment, round: Round) {
  floor_id = viewer.floor_id()
  for holder in access.holders(state, viewer) {
    if access.round_of(state, viewer, holder, now) is none {
      state.rounds.remove((floor_id, holder))
    }
  }

  save(edit state, floor_id, member_id, round)
}

// Releases each stop that has a reading for its round's revision, among the floor's readings from
// that number on.
pub fn release(edit state: State, viewer: Viewer, first_reading: Int, now: Moment) {
  claim has_only_lost_stops(old state, state)

  floor_id = viewer.floor_id()
  measured = Set.of(
    state.readings.all().under(floor_id).from((floor_id, first_reading)).values().map(stored => {
      reading = access.reading(viewer, stored)
      (reading.at, reading.revision)
    })
  )

  for holder in access.holders(state, viewer) {
    round = access.round_of(state, viewer, holder, now) else continue
    stops = round.stops.filter(stop => not measured.has((stop, round.revision)))
    if stops.size < round.stops.size {
      save(edit state, floor_id, holder, Round { ..round, stops })
    }
  }
}

spec fn has_only_lost_stops(before: State, after: State) -> Bool {
  every key: (Text, Text) {
    if after.rounds.row(key) is some(later) {
      before.rounds.row(key) == later or is_rest_of(key.0, later, before.rounds.row(key))
    }
  }
}

// A round ends when it has no stop.
fn save(edit state: State, floor_id: Str, holder: Str, round: Round) {
  if round.stops.is_empty() {
    state.rounds.remove((floor_id, holder))
  } else {
    state.rounds.put((floor_id, holder), Private(floor_id, round))
  }
}

fn remove(caller: SignedIn<Text>, request: Request, id: Str, member_id: Str) -> Response {
  database.write(request, caller, (state, tx) => {
    viewer = access.writer_for(state, tx, id, access.to_end_round_of(member_id, tx))
    _ = error.found(access.round_of(state, viewer, member_id, tx.now))
    state.rounds.remove((viewer.floor_id(), member_id))
    http.empty(204)
  })
}

data HeldRound is Json { member_id: Text, name: Text, held_until: Moment, stops: List<Cell> }
data RoundList is Json { rounds: List<HeldRound> }

fn list(caller: SignedIn<Text>, request: Request, id: Str) -> RoundList {
  claim if succeeds { access.viewer_for(floor_id: id) returned _ }

  now = Clock.now()
  held = database.read(request, state => {
    viewer = access.viewer_for(state, caller, id, :view)
    access.holders(state, viewer)
      .filter_map(holder => (copy holder, try access.round_of(state, viewer, holder, now)))
  })

  accounts = database.members()
  rounds = held.map(((member_id, round)) => {
    member = accounts.get(member_id) else panic("accounts are never removed")
    HeldRound { member_id, name: member.name, held_until: round.held_until, stops: round.stops }
  })

  RoundList { rounds: rounds.sorted_by(round => unicode.name_key(round.name)) }
}

// Where someone stands. Any whole number is read, since a cell that's off the grid is only refused
// once the round has been found.
data Position is http.Query { x: Int, y: Int }

fn Position.cell(self) -> Cell? { Cell { x: try Coordinate.of(@x), y: try Coordinate.of(@y) } }

data RemainingStop is Json { at: Cell, walk_cm: Int, walk: List<Cell> }

data RestOfRound is Json {
  revision: Revision,
  stops: List<RemainingStop>,
  walk_cm: Int,
  held_until: Moment,
}

fn pick_up(
  caller: SignedIn<Text>,
  request: Request,
  id: Str,
  member_id: Str,
  position: Position,
) -> RestOfRound {
  claim if succeeds { access.viewer_for(floor_id: id) returned _ }

  now = Clock.now()
  database.read(request, state => {
    viewer = access.viewer_for(state, caller, id, :view)
    round = error.found(access.round_of(state, viewer, member_id, now))
    rest_of(round, access.current_plan(state, viewer).layout, position.cell() else fail bad_start())
  })
}

fn rest_of(round: Round, layout: Layout, from: Cell) -> RestOfRound {
  // It's the stored round, with no stop added, dropped or moved.
  claim if succeeds {
    (result.revision, result.held_until) == (round.revision, round.held_until)
      and result.stops.size == round.stops.size
      and every i, stop in result.stops { stop.at == round.stops[i] }
  }

  // The walks join up, and lead through no wall, shelving, restricted cell or blocked one.
  claim if succeeds {
    round.blocked is some(blocked) and every i, stop in result.stops {
      is_safe_walk(layout.ground, stop.walk)
        and stop.walk.first() == cell_before(from, round.stops, i)
        and stop.walk.last() == stop.at
        and every cell in stop.walk { not blocked.has(cell) }
    }
  }

  // A round whose blocked cells are known is refused only if there are no such walks.
  claim if fails and round.blocked is some(blocked) {
    is_cut_off(walking.with_blocked(layout.ground, blocked), from, round.stops)
  }

  ground = walking.with_blocked(layout.ground, round.blocked else [])
  walks = walking.walks_through(ground, from, round.stops) else fail bad_start()

  // Without its blocked cells, any of these walks might lead through one.
  if round.blocked is none {
    fail error.conflict(
      "this round's blocked cells weren't saved, so take a new one",
      code: "round_too_old",
    )
  }

  stops = List.filled_by(walks.size, i => {
    RemainingStop {
      at: round.stops[i],
      walk_cm: walking.length_cm(walks[i], layout.cell_cm),
      walk: walks[i],
    }
  })

  RestOfRound {
    revision: round.revision,
    walk_cm: stops.sum(stop => stop.walk_cm),
    stops,
    held_until: round.held_until,
  }
}

fn bad_start() -> error.Error {
  error.bad_request(
    "a round has to be picked up on an open cell that isn't blocked, with a way to its stops",
    code: "bad_cell",
  )
}
