import ./samples { cell, hall }

test "a round whose blocked cells weren't saved isn't given a walk that might cross one" {
  (layout, round) =
    (Layout(hall(5)), Round { revision: 1, held_until: Moment.epoch(), stops: [cell(4, 2)] })
  expect rest_of(round, layout, cell(0, 2)) fails error.Error {
    status: 409,
    code: "round_too_old",
    ..,
  }

  expect rest_of(round, layout, cell(5, 2)) fails error.Error { status: 400, .. }
  expect rest_of(Round { ..round, blocked: [] }, layout, cell(0, 2)).walk_cm == 400
}

test "a first reply is repeated for its own round, and not for another that's just like it" {
  (stop, held_until) = (cell(4, 2), Moment.epoch() + 1h)
  spot = Spot { at: stop, reason: :unknown, estimate_dbm: -70, walk_cm: 0, walk: [stop] }
  first = TakenRound { revision: 1, outcome: :measure, stops: [spot], walk_cm: 0, held_until }
  round = Round { revision: 1, held_until, stops: [stop], key: "k" }
  expect first.may_be_repeated("k", round)
  expect not first.may_be_repeated("k", Round { ..round, key: each("other", "") })

  // A round whose key wasn't saved is known by its revision and its time.
  earlier = Round { ..round, key: none }
  expect first.may_be_repeated("k", earlier)
  expect not first.may_be_repeated("k", Round { ..earlier, revision: 2 })
  expect not first.may_be_repeated("k", Round { ..earlier, held_until: held_until + 1ms })
}
