// Who may do what. Handlers look inside rows only through these functions.
import error
import server/http
import server/private_rows { Private, Reader }
import server/saved_state { Tx }
import ./evidence { Evidence, Reading }
import ./grid { Cell }
import ./plan { Plan }
import ./state { Floor, Role, Round, State }

pub type Action = view | measure | plan

table may(role: Role, action: Action) -> Bool {
  :planner    | _        => true
  :technician | :measure => true
  _           | :view    => true
  _           | _        => false
}

// Ending someone else's round takes a planner.
pub fn to_end_round_of(holder: Str, tx: Tx) -> Action {
  if holder == tx.user_id { :measure } else { :plan }
}

// Someone on a floor's team, whose role allows what they asked to do.
pub check Viewer { reader: Reader, pub readonly role: Role }

pub fn viewer_for(
  state: State,
  caller: http.SignedIn<Text>,
  floor_id: Str,
  action: Action,
) -> Viewer {
  claim if succeeds {
    admit(member_id: caller.id, floor_id: floor_id, action: action) returned _
  }

  claim if succeeds {
    result.reader.owner == floor_id and state.seats.row((floor_id, caller.id)) == result.role
  }

  admit(state, caller.id, floor_id, action)
}

// In a change, the member comes from `tx`, since that's who `State.rules` judges.
pub fn writer_for(state: State, tx: Tx, floor_id: Str, action: Action) -> Viewer {
  claim if succeeds {
    admit(member_id: tx.user_id, floor_id: floor_id, action: action) returned _
  }

  claim if succeeds {
    result.reader.owner == floor_id and state.seats.row((floor_id, tx.user_id)) == result.role
  }

  admit(state, tx.user_id, floor_id, action)
}

fn admit(state: State, member_id: Str, floor_id: Str, action: Action) -> Viewer {
  claim if succeeds {
    result.reader.owner == floor_id and state.seats.row((floor_id, member_id)) == result.role
  }

  // It lets in just the team: a planner for anything, a technician to view or measure, and a
  // manager to view.
  claim succeeds == match state.seats.row((floor_id, member_id)) {
    some(:planner) => true
    some(:technician) => action is not :plan
    some(:manager) => action is :view
    none => false
  }

  // An outsider gets the same 404 whether or not the floor exists.
  claim if state.seats.row((floor_id, member_id)) is none {
    fails refusal and identical(refusal, error.not_found())
  }

  role = state.role(floor_id, member_id) else fail error.not_found()
  if not may(role, action) {
    fail error.forbidden("your role doesn't allow that", code: "not_allowed")
  }

  Viewer { reader: private_rows.read_as(floor_id), role }
}

pub fn Viewer.floor_id(self) -> Str { @reader.owner }

pub fn floor(state: State, viewer: Viewer) -> Floor {
  stored = state.floors.get(viewer.floor_id()) else panic("every team has a floor")
  stored.read(viewer.reader) else panic("a floor owns its own row")
}

pub fn current_plan(state: State, viewer: Viewer) -> Plan {
  claim state.plans.row(viewer.reader.owner) == Private(viewer.reader.owner, result)

  stored = state.plans.get(viewer.floor_id()) else panic("every floor has a plan")
  stored.read(viewer.reader) else panic("a floor owns its plan")
}

pub fn reading(viewer: Viewer, stored: Private<Reading>) -> Reading {
  claim stored == Private(viewer.reader.owner, result)

  stored.read(viewer.reader) else panic("a floor owns its readings")
}

pub fn evidence_at(state: State, viewer: Viewer, now: Moment) -> Evidence {
  spec floor_id = viewer.reader.owner
  claim state.plans.row(floor_id) == Private(floor_id, result.plan) and result.now == now

  // It has every reading that's stored for the floor, and no others.
  claim every number: Int {
    if state.readings.row((floor_id, number)) is some(stored) {
      any loaded in result.readings { stored == Private(floor_id, loaded) }
    }
  }

  claim every loaded in result.readings {
    any number: Int {
      state.readings.row((floor_id, number)) == Private(floor_id, loaded)
    }
  }

  var readings = List<Reading>()
  for row in state.readings.all().under(viewer.floor_id()) {
    invariant every key: (Text, Int) {
      if _rest.rows_left().get(key) is some(stored) {
        key.0 == floor_id and state.readings.row(key) == stored
      }
    }

    invariant every number: Int {
      if state.readings.row((floor_id, number)) is some(stored) {
        _rest.rows_left().has((floor_id, number))
          or any loaded in readings { stored == Private(floor_id, loaded) }
      }
    }

    readings.push(reading(viewer, row.value()))
  }

  Evidence(current_plan(state, viewer), readings, now)
}

// The ids of those who have a round on the floor, even one that has run out.
pub fn holders(state: State, viewer: Viewer) -> List<Text> {
  claim every holder: Text {
    if state.rounds.row((viewer.reader.owner, holder)) is not none { result.has(holder) }
  }

  state.rounds.all().under(viewer.floor_id()).keys().map(key => key.1)
}

// Returns none if the member has no round on the floor, or it has run out.
pub fn round_of(state: State, viewer: Viewer, holder: Str, now: Moment) -> Round? {
  spec row = state.rounds.row((viewer.reader.owner, holder))
  claim if result is some(round) {
    row == Private(viewer.reader.owner, round) and now < round.held_until
  }

  claim if result is none and row is some(stored) {
    stored.read(viewer.reader) is some(round) and round.held_until <= now
  }

  stored = try state.rounds.get((viewer.floor_id(), holder))
  round = stored.read(viewer.reader) else panic("a floor owns its rounds")
  if now < round.held_until { round } else { none }
}

pub fn held_by_others(state: State, viewer: Viewer, member_id: Str, now: Moment) -> List<Cell> {
  claim every holder: Text {
    holder == member_id or has_all_held_by(result, state, viewer, holder, now)
  }

  var held = List<Cell>()
  everyone = holders(state, viewer)
  for done, holder in everyone {
    invariant every earlier in everyone[..done] {
      earlier == member_id or has_all_held_by(held, state, viewer, earlier, now)
    }

    if holder != member_id and round_of(state, viewer, holder, now) is some(round) {
      held.extend(round.stops)
    }
  }

  held
}

spec fn has_all_held_by(
  cells: [Cell],
  state: State,
  viewer: Viewer,
  holder: Str,
  now: Moment,
) -> Bool {
  stored = state.rounds.row((viewer.reader.owner, holder)) else return true
  round = stored.read(viewer.reader) else return true
  round.held_until <= now or every stop in round.stops { cells.has(stop) }
}
