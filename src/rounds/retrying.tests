import ../next_spot { Spot }
import ../samples { cell }
import ../state { key_to_save }

test "a first reply is repeated for its own round, and not for another that's just like it" {
  (stop, held_until) = (cell(4, 2), Moment.epoch() + 1h)
  spot = Spot { at: stop, reason: :unknown, estimate_dbm: -70, walk_cm: 0, walk: [stop] }
  first = TakenRound { revision: 1, outcome: :measure, stops: [spot], walk_cm: 0, held_until }
  round = Round { revision: 1, held_until, stops: [stop], key: "k" }
  expect may_repeat(first, "k", round)
  expect not may_repeat(first, "k", Round { ..round, key: key_to_save(each(some("other"), none)) })

  // A round whose key wasn't saved is known by its revision and its time.
  earlier = Round { ..round, key: none }
  expect may_repeat(first, "k", earlier)
  expect not may_repeat(first, "k", Round { ..earlier, revision: 2 })
  expect not may_repeat(first, "k", Round { ..earlier, held_until: held_until + 1ms })
}
