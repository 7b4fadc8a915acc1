// These tests break each rule in `State.rules` on purpose. The routes never do, so nothing else
// would notice if a rule were weakened or removed.
import ./layout { Layout }
import ./samples

fn add_floor(edit state: State, id: Str, creator: Str) {
  state.floors.insert(id, Private(id, Floor { name: "Hall", created_by: creator }))
  state.seats.insert((id, creator), :planner)
}

// The hall's plan after that many revisions.
fn stored_plan(revision: Int) -> Private<Plan> {
  var plan = Plan(Layout(samples.hall(3)))
  for _ in 1..revision { plan = plan.with_area_reopened(samples.cell(0, 0), 0) }
  Private("hall", plan)
}

fn put_reading(edit state: State, number: Int, dbm: Int = -110) {
  reading = Reading { at: samples.cell(0, 0), dbm, revision: 1, recorded_at: Moment.epoch() }
  state.readings.put(("hall", number), Private("hall", reading))
}

// Returns whether the rules let `user_id` make this edit, where Ann has created the floor "hall".
// Tim is its technician, and Meg its manager. It's in revision 2, and has one reading.
fn is_allowed(user_id: Str, make_edit: fn(edit State)) -> Bool {
  is_allowed_after(_ => {}, user_id, make_edit)
}

fn is_allowed_after(prepare: fn(edit State), user_id: Str, make_edit: fn(edit State)) -> Bool {
  var before = State {}
  add_floor(edit before, "hall", "ann")
  before.seats.insert(("hall", "tim"), :technician)
  before.seats.insert(("hall", "meg"), :manager)
  before.plans.insert("hall", stored_plan(2))
  put_reading(edit before, 0)
  prepare(edit before)
  var after = copy before, tx = saved_state.fake_tx(user_id, Moment.epoch())
  make_edit(edit after)
  saved_state.run_rules(before, after, edit tx)
  tx.broken_rule is none
}

test "a member creates at most 100 floors" {
  expect is_allowed("ann", state => for i in 1..100 { add_floor(edit state, "{i}", "ann") })
  expect not is_allowed("ann", state => for i in 1..101 { add_floor(edit state, "{i}", "ann") })
}

test "only its planners change a floor, its plan or its team" {
  who = each("ann", "tim", "meg", "stranger")
  renamed = Private("hall", Floor { name: "Mine", created_by: "ann" })
  expect is_allowed(who, state => state.floors.put("hall", renamed)) == (who == "ann")
  expect is_allowed(who, state => state.plans.put("hall", stored_plan(3))) == (who == "ann")
  expect is_allowed(who, state => state.seats.put(("hall", "tim"), :planner)) == (who == "ann")
}

test "a floor keeps a planner" {
  expect not is_allowed("ann", state => state.seats.remove(("hall", "ann")))
  expect not is_allowed("ann", state => state.seats.put(("hall", "ann"), :manager))
}

fn add_managers(edit state: State, count: Int) {
  for i in 0..count { state.seats.insert(("hall", "{i}"), :manager) }
}

test "a team has at most 1,000 people" {
  expect is_allowed("ann", state => add_managers(edit state, 997))
  expect not is_allowed("ann", state => add_managers(edit state, 998))
}

test "only its planners and technicians record a floor's readings" {
  who = each("ann", "tim", "meg", "stranger")
  expect is_allowed(who, state => put_reading(edit state, 1)) == (who == "ann" or who == "tim")
}

test "a reading is never altered, and only removed with its floor" {
  expect not is_allowed("ann", state => put_reading(edit state, 0, dbm: -60))
  expect not is_allowed("ann", state => state.readings.remove(("hall", 0)))
  who = each("ann", "tim")
  expect is_allowed(who, state => state.remove_floor("hall")) == (who == "ann")
}

fn may_record(reading: Reading, owner: Str = "hall") -> Bool {
  is_allowed("tim", state => state.readings.insert(("hall", 1), Private(owner, reading)))
}

test "a reading is stamped with the time, and a revision that its floor has had" {
  reading = samples.reading(0, 0, -70, revision: each(1, 2))
  expect may_record(reading)
  expect not may_record(Reading { ..reading, revision: 3 })
  expect not may_record(Reading { ..reading, recorded_at: Moment.epoch() + each(1ms, -1ms) })
  expect not may_record(reading, owner: "another hall")
}

test "a plan is only replaced by its next revision, or removed with its floor" {
  expect is_allowed("ann", state => state.plans.put("hall", stored_plan(3)))
  expect not is_allowed("ann", state => state.plans.put("hall", stored_plan(each(1, 4))))
  same_revision = Plan(Layout(samples.hall(3))).with_area_reopened(samples.cell(2, 2), 0)
  expect not is_allowed("ann", state => state.plans.put("hall", Private("hall", same_revision)))
  expect not is_allowed("ann", state => state.plans.remove("hall"))
}

fn stored_round(
  columns: [Int],
  revision: Int = 2,
  lasts: Duration = 1h,
  floor_id: Str = "hall",
  blocked: List<Cell>? = [samples.cell(1, 1)],
  key: Str = "k",
) -> Private<Round> {
  stops = columns.map(x => samples.cell(x, 0))
  Private(floor_id, Round { revision, held_until: Moment.epoch() + lasts, stops, blocked, key })
}

// The same as `is_allowed`, while Tim holds the cells 0 and 1.
fn is_allowed_in_round(user_id: Str, make_edit: fn(edit State)) -> Bool {
  is_allowed_after(
    state => state.rounds.put(("hall", "tim"), stored_round([0, 1])),
    user_id,
    make_edit,
  )
}

test "only its holder takes a round, or adds to it" {
  who = each("ann", "tim")
  key = ("hall", "tim")
  more = each(stored_round([0, 2]), stored_round([0, 1], lasts: 2h))
  expect is_allowed(who, state => state.rounds.put(key, more)) == (who == "tim")
  expect is_allowed_in_round(who, state => state.rounds.put(key, more)) == (who == "tim")
  expect is_allowed_in_round(who, state => state.rounds.put(key, stored_round([1])))
}

test "releasing someone's stop leaves their blocked cells as they were" {
  rest = each(stored_round([1], blocked: []), stored_round([1], blocked: none))
  expect not is_allowed_in_round("ann", state => state.rounds.put(("hall", "tim"), rest))
}

test "releasing someone's stop leaves the key that their round was taken with" {
  rest = stored_round([1], key: each("other", ""))
  expect not is_allowed_in_round("ann", state => state.rounds.put(("hall", "tim"), rest))
}

test "only a floor's planners and technicians hold its rounds" {
  who = each("ann", "tim", "meg", "stranger")
  expect is_allowed(who, state => state.rounds.put(("hall", who), stored_round([0])))
    == (who == "ann" or who == "tim")
  expect is_allowed_in_round("ann", state => state.seats.put(("hall", "tim"), :planner))
  expect not is_allowed_in_round("ann", state => state.seats.put(("hall", "tim"), :manager))
  expect not is_allowed_in_round("ann", state => state.seats.remove(("hall", "tim")))
}

test "a round is for its floor's latest revision, and ends with it" {
  other = stored_round([0], revision: each(1, 3))
  expect not is_allowed("tim", state => state.rounds.put(("hall", "tim"), other))
  expect not is_allowed_in_round("tim", state => state.rounds.put(("hall", "tim"), other))
  expect not is_allowed_in_round("ann", state => state.plans.put("hall", stored_plan(3)))
}

test "a spot can't be in two rounds of one floor" {
  var state = State {}
  state.rounds.put(("hall", "tim"), stored_round([0, 1]))
  expect state.rounds.has_conflict(("hall", "ann"), stored_round([2, 1]))
  expect not state.rounds.has_conflict(("hall", "ann"), stored_round([2]))
  expect not state.rounds.has_conflict(("yard", "ann"), stored_round([1], floor_id: "yard"))
}

test "a floor has at most 100,000 readings" {
  set_time_limit(120s)
  expect is_allowed("tim", state => for i in 1..100_000 { put_reading(edit state, i) })
  expect not is_allowed("tim", state => for i in 1..100_001 { put_reading(edit state, i) })
}

test "removing a floor leaves none of its rows, and all of another's" {
  var state = State {}
  for id in ["hall", "hall 2"] {
    add_floor(edit state, id, "ann")
    state.plans.insert(id, Private(id, Plan(Layout(samples.hall(3)))))
    state.readings.insert((id, 0), Private(id, samples.reading(0, 0, -70)))
    state.rounds.insert((id, "ann"), stored_round([0], floor_id: id))
  }

  state.remove_floor("hall")
  expect state.floors.all().keys() == ["hall 2"] and state.plans.all().keys() == ["hall 2"]
  expect state.readings.all().keys() == [("hall 2", 0)]
  expect state.seats.all().keys() == [("hall 2", "ann")]
  expect state.rounds.all().keys() == [("hall 2", "ann")]
}
