import ./films { reel_of }
import ./lists { row }
import ./rig { Machine }
import ./runs { resumed }
import ./simulator { Simulator }

// A scan finds these at 299 to 441, 464 to 616 and 639 to 771.
const three_pages: Str =
  "negative 220 40 0; gap 300; page 140; gap 25; page 150; gap 25; page 130; gap 300"

// A scan covers these by slices that meet at 299, 359, 420, 481 and 542.
const overlapping: Str = "negative 220 40 0; gap 300; page 130; overlap 30; page 141; gap 300"

fn stuck_from(from: Int, rows: [Frame]) -> Listing {
  highest = rows.map(row => row.number).max() else 0
  Listing(rows, highest, Incomplete { from, fault: :glass_not_open })
}

test "a jam on the way leaves the step as it was, and a later one moves it on" {
  (gap, from) = each((0, 450), (9, 450), (10, 464), (25, 464))
  description =
    "gap 300; page 140; {"gap 1;".repeat(gap)} jam; {"gap 1;".repeat(25 - gap)} page 150"
  rows = [row(1, 299, 441, :page)]
  expect resumed(description, stuck_from(450, rows))
    == Listing(rows, 1, Incomplete { from, fault: :jammed })
}

test "nothing moves if the glass still won't open"
    with Machine = Simulator.new(reel_of(three_pages)) {
  list = stuck_from(441, [row(1, 299, 441, :page)])
  Machine.move_glass.answer_next(:closed)
  expect resume_scan(Progress(list, 1070)).list == list
  expect Machine.wind never called
}

test "a retaken page that only ends beyond the step changes nothing" {
  retaken = row(2, 300, 500, :retaken)
  expect resumed(three_pages, stuck_from(441, [retaken])).rows
    == [retaken, row(3, 464, 616, :page), row(4, 639, 771, :page)]
}

test "a row beyond the step keeps its place, and the page before it isn't passed over" {
  retaken = row(2, 642, 772, :retaken)
  expect resumed(three_pages, stuck_from(441, [retaken])).rows
    == [row(3, 464, 616, :page), row(4, 639, 771, :page), retaken]
}

test "no picture is taken at a position that a row already has" {
  retaken = row(2, 465, 615, :retaken)
  expect resumed(three_pages, stuck_from(441, [retaken])).rows == [retaken, row(3, 639, 771, :page)]
}

test "the rest of a stretch is doubtful after a retake, with a slice of one step where they touch" {
  retaken = row(3, 300, 420, :retaken)
  expect resumed(overlapping, stuck_from(420, [retaken])).rows == [
    retaken,
    row(4, 420, 421, :doubtful),
    row(5, 421, 481, :doubtful),
    row(6, 481, 542, :doubtful),
  ]
}

test "a slice of one step comes between the list's doubt and a page" {
  slice = row(1, 424, 464, :doubtful)
  expect resumed(three_pages, stuck_from(464, [slice])).rows[..3]
    == [slice, row(2, 464, 465, :doubtful), row(3, 465, 616, :page)]
}
