// These tests break each rule in `State.rules` on purpose. The routes never do, so nothing else
// would notice if a rule were weakened or removed.

fn add_floor(edit state: State, id: Str, creator: Str) {
  state.floors.insert(id, Private(id, Floor { name: "Hall", created_by: creator }))
}

// Returns whether the rules let `user_id` make this edit, where Ann has created the floor "hall".
fn is_allowed(user_id: Str, make_edit: fn(edit State)) -> Bool {
  var before = State {}
  add_floor(edit before, "hall", "ann")
  var after = copy before, tx = saved_state.fake_tx(user_id, Moment.epoch())
  make_edit(edit after)
  saved_state.run_rules(before, after, edit tx)
  tx.broken_rule is none
}

test "a member creates at most 100 floors" {
  expect is_allowed("ann", state => for i in 1..100 { add_floor(edit state, "{i}", "ann") })
  expect not is_allowed("ann", state => for i in 1..101 { add_floor(edit state, "{i}", "ann") })
}
