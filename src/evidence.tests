import ./layout { Drawing, Layout }
import ./samples { Index, cell, cell_at, evidence_for, hall, reading, route, statuses, with_symbol }

const strong = -60
const faint = -110

fn in_hall(readings: [Reading]) -> Text { statuses(evidence_for(hall(12), readings)) }

test "a pass makes cells good up to the required distance, and no further" {
  expect in_hall([]) == "????????????"
  expect in_hall([reading(5, 2, strong)]) == "??+++++++???"
  expect in_hall([reading(5, 0, strong)]) == "???+++++????"
}

test "a reading at the threshold passes, and one below it fails" {
  expect in_hall([reading(0, 2, -100), reading(11, 2, -101)]) == "++++????----"
}

test "a reading says nothing about the other side of a wall" {
  walled = with_symbol(hall(12), cell(5, 1), each("#", "S"))
  expect statuses(evidence_for(walled, [reading(5, 0, each(strong, faint))])) == "????????????"
}

test "stronger readings all around a failure, and on top of it, leave it weak" {
  var readings = List.filled_by(60, i => reading(i % 12, i / 12, strong))
  readings.insert(each(0, 60), reading(5, 2, -101))
  expect in_hall(readings) == "+++++-++++++"
}

test "between a failure and a pass nothing is good, and a tie goes to the failure" {
  expect in_hall([reading(3, 2, faint), reading(7, 2, strong)]) == "------?++++?"
  expect in_hall([reading(3, 2, faint), reading(4, 2, strong)]) == "----++++????"
  expect in_hall([reading(5, 1, faint), reading(5, 3, strong)]) == "???-----????"
}

test "a pass ages out, and a failure doesn't" {
  plan = Plan(Layout(hall(12)))
  readings = [reading(0, 2, strong), reading(11, 2, faint)]
  expect statuses(Evidence(plan, readings, Moment.epoch() + 24h - 1ms)) == "++++????----"
  expect statuses(Evidence(plan, readings, Moment.epoch() + each(24h, 1_000_000h, -1s)))
    == "????????----"
}

// The cells from x 4 to x 6 reopen in revision 2.
fn after_reopening(readings: [Reading]) -> Text {
  plan = Plan(Layout(hall(12))).with_area_reopened(cell(5, 2), 100)
  statuses(Evidence(plan, readings, Moment.epoch()))
}

test "an earlier reading counts neither for a reopened cell nor from one" {
  expect after_reopening([reading(3, 2, strong)]) == "++++????????"
  expect after_reopening([reading(3, 2, faint)]) == "----????????"
  expect after_reopening([reading(5, 2, each(strong, faint))]) == "????????????"
  expect after_reopening([reading(3, 2, strong, revision: 2), reading(3, 2, -90)]) == "+++++++?????"
}

test "when a pass reopens, the cells that it shielded from a failure are weak again" {
  readings = [reading(3, 2, faint), reading(4, 2, strong)]
  plan = Plan(Layout(hall(12))).with_area_reopened(cell(4, 2), 0)
  expect statuses(Evidence(plan, readings, Moment.epoch())) == "----?--?????"
}

test "a reopened failure is cleared only by a pass on its own cell" {
  failure = reading(5, 2, faint)
  beside = [reading(4, 2, strong, revision: 2), reading(6, 2, strong, revision: 2)]
  expect after_reopening([failure, beside[0], beside[1]]) == "?++++?++++??"
  expect after_reopening([failure, reading(5, 2, strong, revision: 2)]) == "??+++++++???"
  expect after_reopening([reading(5, 2, strong, revision: 2), failure]) == "??+++++++???"
}

// The planner asks for only 1 m around a change to reopen.
fn wide_hall(shelf: Cell?, required_m: Int = 6) -> Layout {
  var drawing = Drawing { ..hall(12), routes: [route([cell(0, 4), cell(11, 4)])] }
  drawing.criteria.good_within_cm = 100 * required_m
  drawing.criteria.reopen_within_cm = 100
  Layout(if shelf is some(at) { with_symbol(drawing, at, "S") } else { drawing })
}

fn status_at(at: Cell, plan: Plan, readings: [Reading]) -> Status {
  Evidence(plan, readings, Moment.epoch()).status(at)
}

test "new shelving that hides a failure doesn't make the cells behind it good" {
  readings = [reading(5, 0, faint), reading(0, 4, strong)]
  plan = Plan(wide_hall(shelf: none))
  expect status_at(cell(5, 4), plan, readings) is :weak
  expect status_at(cell(5, 4), plan.revised(wide_hall(shelf: cell(5, 2))), readings) is :unknown
}

test "a pass from behind shelving doesn't begin to count when the shelving goes" {
  readings = [reading(5, 0, strong)]
  plan = Plan(wide_hall(shelf: cell(5, 2)))
  expect status_at(cell(5, 4), plan, readings) is :unknown
  expect status_at(cell(5, 4), plan.revised(wide_hall(shelf: none)), readings) is :unknown
}

test "shelving that came while the required distance was shorter doesn't hide a failure" {
  readings = [reading(5, 0, faint), reading(0, 4, strong)]
  plan = Plan(wide_hall(shelf: none)).revised(wide_hall(shelf: cell(5, 2), required_m: 1))
  expect status_at(cell(5, 4), plan.revised(wide_hall(shelf: cell(5, 2))), readings) is :unknown
}

type Meters = Int where 0 <= it <= 6
type Moves = List<(Index<48>?, Meters)> where it.size <= 4

// The first 48 cells are those that are off the route.
test "statuses don't depend on whether the required distance was shorter as shelving moved" (
  moves: Moves,
  measured: List<(Index<48>, Bool, u8)>,
) {
  var steady = Plan(wide_hall(shelf: none)), varied = copy steady
  for (index, required_m) in moves {
    shelf = index.map(at => cell_at(at, width: 12))
    steady = steady.revised(wide_hall(shelf))
    varied = varied.revised(wide_hall(shelf, required_m))
  }

  varied = varied.revised(steady.layout)
  readings = measured.map(((index, passes, turn)) => {
    at = cell_at(index, width: 12)
    reading(at.x, at.y, if passes { strong } else { faint }, 1 + Int(turn) % steady.revision)
  })

  expect statuses(Evidence(varied, readings, Moment.epoch()))
    == statuses(Evidence(steady, readings, Moment.epoch()))
}
