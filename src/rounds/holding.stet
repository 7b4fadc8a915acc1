// Holds a round's stops for its taker, until they're measured or the round is deleted.
import error
import server/http { Request, Response, SignedIn }
import server/private_rows { Private }
import ../access { Viewer }
import ../state { database, Round, State, is_rest_of }

// Replaces the member's round. Those that have run out go too, since their spots may be in this
// one.
pub fn hold(edit state: State, viewer: Viewer, member_id: Str, now: Moment, round: Round) {
  floor_id = viewer.floor_id()
  for holder in access.holders(state, viewer) {
    if access.round_of(state, viewer, holder, now) is none {
      state.rounds.remove((floor_id, holder))
    }
  }

  save(edit state, floor_id, member_id, round)
}

// Releases each stop that has a reading for its round's revision, among the floor's readings from
// that number on.
pub fn release(edit state: State, viewer: Viewer, first_reading: Int, now: Moment) {
  claim has_only_lost_stops(old state, state)

  floor_id = viewer.floor_id()
  measured = Set.of(
    state.readings.all().under(floor_id).from((floor_id, first_reading)).values().map(stored => {
      reading = access.reading(viewer, stored)
      (reading.at, reading.revision)
    })
  )

  for holder in access.holders(state, viewer) {
    round = access.round_of(state, viewer, holder, now) else continue
    stops = round.stops.filter(stop => not measured.has((stop, round.revision)))
    if stops.size < round.stops.size {
      save(edit state, floor_id, holder, Round { ..round, stops })
    }
  }
}

spec fn has_only_lost_stops(before: State, after: State) -> Bool {
  every key: (Text, Text) {
    if after.rounds.row(key) is some(later) {
      before.rounds.row(key) == later or is_rest_of(key.0, later, before.rounds.row(key))
    }
  }
}

// A round ends when it has no stop.
fn save(edit state: State, floor_id: Str, holder: Str, round: Round) {
  if round.stops.is_empty() {
    state.rounds.remove((floor_id, holder))
  } else {
    state.rounds.put((floor_id, holder), Private(floor_id, round))
  }
}

pub fn remove(caller: SignedIn<Text>, request: Request, id: Str, member_id: Str) -> Response {
  database.write(request, caller, (state, tx) => {
    viewer = access.writer_for(state, tx, id, access.to_end_round_of(member_id, tx))
    _ = error.found(access.round_of(state, viewer, member_id, tx.now))
    state.rounds.remove((viewer.floor_id(), member_id))
    http.empty(204)
  })
}
