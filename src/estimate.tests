import ./evidence { Reading }
import ./layout { Layout }
import ./plan { Plan }
import ./radio
import ./samples { cell, evidence_for, hall, reading }

fn modeled(x: Int) -> Int { radio.modeled_dbm(Layout(hall(40)), cell(x, 2)) }

fn estimate_at(x: Int, readings: [Reading]) -> Estimate {
  evidence = evidence_for(hall(40), readings)
  Estimator(evidence).at(cell(x, 2))
}

test "with no reading in range, the estimate is the model's" {
  expect estimate_at(20, []) == Estimate { dbm: modeled(20), spread_db: 8.0 }
  expect estimate_at(20, [reading(each(12, 28), 2, -130)]) == estimate_at(20, [])
}

test "with no antenna, the estimate falls from a reading to no signal" {
  evidence = evidence_for(samples.draw(["........."]), [reading(0, 0, -80)])
  expect [0, 4, 8].map(x => Estimator(evidence).at(cell(x, 0)).dbm) == [-80, -96, -160]
}

test "between two readings, the model's error passes from one to the other" {
  readings = [reading(23, 2, modeled(23) + 10), reading(16, 2, modeled(16) - 20)]
  errors = List.filled_by(8, i => estimate_at(16 + i, readings).dbm - modeled(16 + i))
  expect errors == [-20, -20, -18, -11, 2, 9, 10, 10]
}

test "the spread grows with the distance from the nearest reading" {
  spreads = [20, 21, 24, 28].map(x => estimate_at(x, [reading(20, 2, -80)]).spread_db)
  expect spreads == [0.0, 1.875, 4.5, 8.0]
  expect estimate_at(20, [reading(20, each(0, 4), -80)]).spread_db == 2.75
}

test "a failure keeps its value among stronger readings" {
  readings = List.filled_by(200, i => reading(i % 40, i / 40, -50)) + [reading(20, 2, -104)]
  expect estimate_at(20, readings).dbm == -104
}

test "a reopened cell falls back on the model" {
  plan = Plan(Layout(hall(40))).with_area_reopened(cell(20, 2), 0)
  evidence = Evidence(plan, [reading(20, 2, -130), reading(21, 2, -130)], Moment.epoch())
  expect Estimator(evidence).at(cell(20, 2)) == estimate_at(20, [])
}
