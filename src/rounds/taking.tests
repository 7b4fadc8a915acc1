import ../samples { cell }

test "a first reply is repeated for its own round, and not for another that's just like it" {
  (stop, held_until) = (cell(4, 2), Moment.epoch() + 1h)
  spot = Spot { at: stop, reason: :unknown, estimate_dbm: -70, walk_cm: 0, walk: [stop] }
  first = TakenRound { revision: 1, outcome: :measure, stops: [spot], walk_cm: 0, held_until }
  round = Round { revision: 1, held_until, stops: [stop], key: "k" }
  expect first.may_be_repeated("k", round)
  expect not first.may_be_repeated("k", Round { ..round, key: each("other", "") })

  // A round whose key wasn't saved is known by its revision and its time.
  earlier = Round { ..round, key: none }
  expect first.may_be_repeated("k", earlier)
  expect not first.may_be_repeated("k", Round { ..earlier, revision: 2 })
  expect not first.may_be_repeated("k", Round { ..earlier, held_until: held_until + 1ms })
}
