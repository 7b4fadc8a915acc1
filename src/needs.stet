// Finds the cells on the routes that need a reading.
part specs/needs

import ./evidence { Evidence, Finding, Status, own_finding }
import ./grid { Cell }

// Why a cell needs a reading. An edge is where a weak stretch ends, and a recheck is a failure that
// has reopened.
pub type Reason = unknown | edge | recheck

// The cells on the routes that need a reading, and those of them at which a stretch ends.
pub data Needs { reasons: Map<Cell, Reason> = Map(), stretch_ends: Set<Cell> = Set() }

pub fn needs_of(evidence: Evidence) -> Needs {
  claim every cell, _ in result.reasons {
    is_on_a_route(evidence, cell) and not evidence.has_current_reading_at(cell)
  }

  claim every cell: Cell {
    if is_unknown_route_cell(evidence, cell) { result.reasons.has(cell) }
  }

  claim every route in evidence.plan.layout.routes { result.covers(evidence, route.cells()) }

  var needs = Needs {}
  for done, route in evidence.plan.layout.routes {
    invariant every earlier in evidence.plan.layout.routes[..done] {
      every cell: Cell {
        if earlier.passes(cell) and evidence.due_status(cell) is :unknown {
          needs.reasons.has(cell)
        }
      }
    }

    invariant every earlier in evidence.plan.layout.routes[..done] {
      needs.covers(evidence, earlier.cells())
    }

    cells = route.cells()
    needs.add_route(evidence, cells, cells.map(cell => evidence.status(cell)))
  }

  needs
}

pub fn Needs.add_route(edit self, evidence: Evidence, cells: [Cell], statuses: [Status]) {
  spec are_due = statuses.size == cells.size
    and every i, cell in cells { statuses[i] == evidence.due_status(cell) }
  claim if are_due { @covers(evidence, cells) }
  claim every cell: Cell {
    if (old self).reasons.has(cell) { @reasons.has(cell) }
  }

  claim every cell, _ in @reasons {
    (old self).reasons.has(cell) or (cells.has(cell) and not evidence.has_current_reading_at(cell))
  }

  for index, cell in cells {
    invariant every i in 0..index {
      if are_due
          and (evidence.due_status(cells[i]) is :unknown
            or (is_at_border(evidence, cells, i)
              and not evidence.has_current_reading_at(cells[i]))) {
        @reasons.has(cells[i])
      }
    }

    invariant every other: Cell {
      if (old self).reasons.has(other) { @reasons.has(other) }
    }

    invariant every other, _ in @reasons {
      (old self).reasons.has(other)
        or (cells.has(other) and not evidence.has_current_reading_at(other))
    }

    beside = statuses[max(index - 1, 0)..min(index + 2, cells.size)]
    proof own_finding(evidence, cell)
    prove if are_due and evidence.has_current_reading_at(cell) { statuses[index] is not :unknown }
    prove if are_due and is_at_border(evidence, cells, index) {
      beside.has(if statuses[index] is :weak { :good } else { :weak })
    } by {
      prove if index > 0 { beside[0] == statuses[index - 1] }
      prove if index + 1 < cells.size { beside[beside.size - 1] == statuses[index + 1] }
    }

    reason = reason_to_measure(evidence.findings.get(cell), statuses[index], beside) else continue

    // Where routes cross, a cell may be an edge on just one of them.
    if @reasons.get(cell) != :edge { @reasons[cell] = reason }
    if beside != [:unknown, :unknown, :unknown] { @stretch_ends.add(cell) }
  }
}

// `beside` has the statuses of the cell and its neighbors on the route.
fn reason_to_measure(own: Finding?, status: Status, beside: [Status]) -> Reason? {
  if own is some(finding) {
    return if finding.kind is :reopened_failure { :recheck } else { none }
  }

  // A weak stretch extends halfway from its last failure to the next pass. Measuring at that border
  // halves the gap, until the two are next to each other.
  if beside.has(if status is :weak { :good } else { :weak }) { return :edge }
  if status is :unknown { :unknown } else { none }
}
