// Carries on with a scan that a fault ended, and adds the new pictures to its list.
import ./catalog { Frame }
import ./listing { Incomplete, Listing }
import ./progress { Progress }
import ./scan

// The list is still incomplete if the machine failed again.
pub data Outcome { list: Listing, steps_reversed: Int }

pub fn resume_scan(progress: Progress) -> Outcome {
  scanned = scan.scan_reel(progress)
  done = scanned.catalog.done
  is_on_the_way = min(scanned.position, done) < progress.from
  from = if is_on_the_way { progress.from } else { done }
  incomplete = scanned.fault.map(fault => Incomplete { from, fault })
  Outcome {
    list: continued_list(progress, scanned.catalog.frames, incomplete),
    steps_reversed: scanned.steps_reversed,
  }
}

fn continued_list(progress: Progress, frames: [Frame], incomplete: Incomplete?) -> Listing {
  var rows = copy progress.list.rows, highest = progress.list.highest
  for frame in frames {
    if not progress.needs_picture_at(frame.position) { continue }
    highest += 1
    rows.push(Frame { ..frame, number: highest })
  }

  // The new rows stay last, unless a retake has put a row beyond where the scan had got to.
  rows.sort_by_int(row => row.position)
  Listing(rows, highest, incomplete)
}
