// Which cells need a reading, for the claims.
part of needs

spec fn is_on_a_route(evidence: Evidence, cell: Cell) -> Bool {
  any route in evidence.plan.layout.routes { route.passes(cell) }
}

pub spec fn is_unknown_route_cell(evidence: Evidence, cell: Cell) -> Bool {
  is_on_a_route(evidence, cell) and evidence.due_status(cell) is :unknown
}

pub spec fn is_at_border(evidence: Evidence, cells: [Cell], index: Int) -> Bool {
  opaque
  any other in [index - 1, index + 1] {
    cells.get(index) is some(cell)
      and cells.get(other) is some(neighbor)
      and (evidence.due_status(cell), evidence.due_status(neighbor)) is (:good, :weak)
        | (:weak, :good)
  }
}

// It has each of these cells that is unknown or at a border, and hasn't been measured.
spec fn Needs.covers(self, evidence: Evidence, cells: [Cell]) -> Bool {
  every index, cell in cells {
    if evidence.due_status(cell) is :unknown
        or (is_at_border(evidence, cells, index) and not evidence.has_current_reading_at(cell)) {
      @reasons.has(cell)
    }
  }
}
