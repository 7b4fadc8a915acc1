import ../samples { cell, hall }

test "a round whose blocked cells weren't saved isn't given a walk that might cross one" {
  (layout, round) =
    (Layout(hall(5)), Round { revision: 1, held_until: Moment.epoch(), stops: [cell(4, 2)] })
  expect rest_of(round, layout, cell(0, 2)) fails error.Error {
    status: 409,
    code: "round_too_old",
    ..,
  }

  expect rest_of(round, layout, cell(5, 2)) fails error.Error { status: 400, .. }
  expect rest_of(Round { ..round, blocked: [] }, layout, cell(0, 2)).walk_cm == 400
}
