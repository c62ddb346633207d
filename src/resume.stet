// Carries on with a scan that a fault ended, and adds the new pictures to its list.
import ./catalog { Catalog, Frame }
import ./listing { Incomplete, Listing }
import ./progress { Progress }
import ./rig { Machine }
import ./scan

// The list is still incomplete if the machine failed again.
pub data Outcome { list: Listing, steps_reversed: Int }

pub fn resume_scan(progress: Progress) -> Outcome {
  // Only the scan drives the machine, so its claims about the glass and the motor hold here too.
  claim never uses Machine except [scan.scan_reel]
  claim scan.scan_reel.calls.size == 1

  // The old rows and retired numbers stay as they are, and each picture gets the next number.
  claim keeps(progress.list, result.list.rows, result.list.highest)
  claim result.list.highest == progress.list.highest + Machine.capture.calls.size

  // A new row has the label of a picture that was taken, and none is taken on the way.
  claim every row in result.list.rows {
    progress.list.rows.has(row) or any call in Machine.capture.calls {
      call.args.number == row.number and call.args.position == row.position
    }
  }

  claim every call in Machine.capture.calls { call.args.position >= progress.from }

  // Whatever the scan found beyond the step is in the list.
  claim last scan.scan_reel(_) returned scanned and every frame in scanned.catalog.frames {
    frame.end <= progress.from or is_listed(frame, progress.list, result.list.rows)
  }

  // The list is incomplete just after a fault, and its step is never moved past unscanned film.
  claim last scan.scan_reel(_) returned scanned and match result.list.incomplete {
    none => scanned.fault is none
    some(now) => scanned.fault == now.fault
      and progress.from <= now.from <= max(progress.from, scanned.catalog.done)
  }

  scanned = scan.scan_reel(progress)
  done = scanned.catalog.done
  is_on_the_way = min(scanned.position, done) < progress.from
  from = if is_on_the_way { progress.from } else { done }
  incomplete = scanned.fault.map(fault => Incomplete { from, fault })
  added = new_rows(progress, scanned.catalog)
  list = continued_list(progress.list, added, incomplete)
  prove every at, row in added {
    call = Machine.capture.calls[at]
    list.rows.has(row) and call.args.number == row.number and call.args.position == row.position
  }

  prove every number in progress.list.highest + 1..=list.highest {
    list.rows.has(added[number - progress.list.highest - 1])
  }

  Outcome { list, steps_reversed: scanned.steps_reversed }
}

// Whether the old rows are still there, and the retired numbers are just the old ones.
spec fn keeps(before: Listing, rows: [Frame], highest: Int) -> Bool {
  (every row in before.rows { rows.has(row) })
    and (every row in rows { before.rows.has(row) or row.number > before.highest })
    and every number in before.highest + 1..=highest {
      any row in rows { row.number == number }
    }
}

// Whether the frame is a row, under some number, or else an old row has the same picture.
spec fn is_listed(frame: Frame, before: Listing, rows: [Frame]) -> Bool {
  (any row in rows { row == Frame { ..frame, number: row.number } })
    or any row in before.rows { row.position == frame.position }
}

// Returns the frames that needed pictures, with the numbers that those were given.
fn new_rows(progress: Progress, catalog: Catalog) -> List<Frame> {
  claim are_new_to(progress.list, result)
  claim result.map(row => row.position) == progress.new_positions(catalog.frames)
  claim every row in result { row.position >= progress.from }
  claim every frame in catalog.frames {
    frame.position < progress.from or is_listed(frame, progress.list, result)
  }

  var rows = catalog.frames.filter(frame => progress.needs_picture_at(frame.position))
  spec needed = rows
  prove every j in 0..needed.size {
    every i in 0..j { needed[i].position < needed[j].position }
  }

  for at in 0..rows.size { rows[at].number = progress.list.highest + at + 1 }

  rows
}

// Whether the rows are numbered on from the list's highest, and each has a position of its own.
spec fn are_new_to(list: Listing, added: [Frame]) -> Bool {
  every j, row in added {
    row.number == list.highest + j + 1
      and (every i in 0..j { added[i].position < row.position })
      and every other in list.rows { other.position != row.position }
  }
}

fn continued_list(list: Listing, added: [Frame], incomplete: Incomplete?) -> Listing {
  proved require are_new_to(list, added)
  claim result.highest == list.highest + added.size and result.incomplete == incomplete
  claim every row in result.rows { list.rows.has(row) or added.has(row) }
  claim (every row in list.rows { result.rows.has(row) })
    and every row in added { result.rows.has(row) }

  // The new rows stay last, unless an older version's retake has put a row beyond the step.
  var rows = list.rows + added
  rows.sort_by_int(row => row.position)
  Listing(rows, list.highest + added.size, incomplete)
}
