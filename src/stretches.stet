// Divides a route into good, weak and unknown stretches.
import ./evidence { Evidence, Status }
import ./grid { Cell }

// The route's cells from `start` up to, but not including, `end`.
pub data Stretch { status: Status, start: Size, end: Size }

pub fn divide(evidence: Evidence, cells: [Cell]) -> List<Stretch> {
  claim is_division(result, cells.size)
  claim every stretch in result {
    every i in stretch.start..stretch.end { evidence.due_status(cells[i]) == stretch.status }
  }

  var stretches = List<Stretch>()
  for index, cell in cells {
    status = evidence.status(cell)
    if stretches.last() is some(last) and last.status == status {
      stretches[stretches.size - 1].end = index + 1
    } else {
      stretches.push(Stretch { status, start: index, end: index + 1 })
    }
  }

  stretches
}

// The stretches cover that many cells with no gap or overlap, and each differs from the one before.
pub spec fn is_division(stretches: [Stretch], cell_count: Int) -> Bool {
  if stretches.size == 0 { return cell_count == 0 }
  stretches[0].start == 0
    and stretches[stretches.size - 1].end == cell_count
    and (every stretch in stretches { stretch.start < stretch.end <= cell_count })
    and every i in 1..stretches.size {
      stretches[i].start == stretches[i - 1].end and stretches[i].status != stretches[i - 1].status
    }
}
