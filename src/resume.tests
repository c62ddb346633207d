import random
import ./draws { Fix, Steps, draw_fix, draw_trouble, text_of, troubled_pages }
import ./films { invented, reel_of }
import ./lists { row }
import ./rig { Machine }
import ./runs { resumed, retaken, scanned }
import ./simulator { Simulator }

// A scan finds these at 299 to 441, 464 to 616 and 639 to 771.
const three_pages: Str =
  "negative 220 40 0; gap 300; page 140; gap 25; page 150; gap 25; page 130; gap 300"

// A scan covers these by slices that meet at 299, 359, 420, 481 and 542.
const overlapping: Str = "negative 220 40 0; gap 300; page 130; overlap 30; page 141; gap 300"

fn stuck_from(from: Int, rows: [Frame]) -> Listing {
  highest = rows.map(row => row.number).max() else 0
  Listing(rows, highest, Incomplete { from, fault: :glass_not_open })
}

test "a jam on the way leaves the step as it was, and a later one moves it on" {
  (gap, from) = each((0, 450), (9, 450), (10, 464), (25, 464))
  description =
    "gap 300; page 140; {"gap 1;".repeat(gap)} jam; {"gap 1;".repeat(25 - gap)} page 150"
  rows = [row(1, 299, 441, :page)]
  expect resumed(description, stuck_from(450, rows))
    == Listing(rows, 1, Incomplete { from, fault: :jammed })
}

test "nothing moves if the glass still won't open"
    with Machine = Simulator.new(reel_of(three_pages)) {
  list = stuck_from(441, [row(1, 299, 441, :page)])
  Machine.move_glass.answer_next(:closed)
  expect resume_scan(Progress(list, 1070)).list == list
  expect Machine.wind never called
}

test "a retaken page that only ends beyond the step changes nothing" {
  kept = row(2, 300, 500, :retaken)
  expect resumed(three_pages, stuck_from(441, [kept])).rows
    == [kept, row(3, 464, 616, :page), row(4, 639, 771, :page)]
}

test "a row beyond the step keeps its place, and the page before it isn't passed over" {
  kept = row(2, 642, 772, :retaken)
  expect resumed(three_pages, stuck_from(441, [kept])).rows
    == [row(3, 464, 616, :page), row(4, 639, 771, :page), kept]
}

test "no picture is taken at a position that a row already has" {
  kept = row(2, 465, 615, :retaken)
  expect resumed(three_pages, stuck_from(441, [kept])).rows == [kept, row(3, 639, 771, :page)]
}

test "the rest of a stretch is doubtful after a retake, with a slice of one step where they touch" {
  kept = row(3, 300, 420, :retaken)
  expect resumed(overlapping, stuck_from(420, [kept])).rows
    == [kept, row(4, 420, 421, :doubtful), row(5, 421, 481, :doubtful), row(6, 481, 542, :doubtful)]
}

test "a slice of one step comes between the list's doubt and a page" {
  slice = row(1, 424, 464, :doubtful)
  expect resumed(three_pages, stuck_from(464, [slice])).rows[..3]
    == [slice, row(2, 464, 465, :doubtful), row(3, 465, 616, :page)]
}

// The remaining tests compare rounds of resumes with a scan that nothing interrupted.

test "however often it's resumed, a scan gives the list that it would have given" (seed: u32) {
  var rng = random.new(seed)
  description = "{invented(8, seed)}{troubled_pages}"
  var list = scanned(draw_trouble(description, edit rng).0)
  while list.incomplete is not none { list = resumed(draw_trouble(description, edit rng).0, list) }

  expect list == scanned(description)
}

test "a scan can be resumed after each of its pictures" (seed: u32) {
  description = "{invented(3, seed)}{troubled_pages}"
  sticking = "stuck-glass\n{description}"
  var list = scanned(sticking)
  while list.incomplete is not none { list = resumed(sticking, list) }

  expect list == scanned(description)
}

// Retakes as older versions did, which let a page lie beyond the `# incomplete` step.
fn retaken_anywhere(description: Str, list: Listing, fix: Fix) -> Listing? {
  (revised, _) = try retaken(description, Listing(list.rows, list.highest, none), text_of([fix]))
  Listing(revised.rows, revised.highest, list.incomplete)
}

// The drawn retakes often put a row beyond the step at which the scan is to be resumed.
test "whatever is retaken between resumes, no page is passed over or listed in part" (seed: u32) {
  var rng = random.new(seed)
  description = "{invented(2, seed)}{troubled_pages}"
  length = reel_of(description).length
  whole = scanned(description).rows
  sticking = "stuck-glass\n{description}"
  var list = scanned(sticking)
  while list.incomplete is some(incomplete) {
    from = incomplete.from
    var revised = copy list
    if not list.rows.is_empty() {
      var fix = draw_fix(list.rows.last_items(5), length, edit rng)
      if whole.first_where(row => row.start >= from + rng.below(200)) is some(later)
          and rng.chance(0.3) {
        fix.pages.push(Steps { start: later.start, end: later.end })
      }

      if retaken_anywhere(description, list, fix) is some(accepted) { revised = accepted }
    }

    list = resumed(sticking, revised)
    to = list.incomplete?.from else length
    for row in whole.filter(row => from <= row.position < to) {
      // In doubt, the slices may differ, but no step is more than half a slice from a picture.
      reach = if row.kind is :page { 0 } else { 32 }
      expect list.rows.any(other => (other.position - row.position).abs() <= reach)
    }

    for row in list.rows.filter(row => row.number > revised.highest and row.kind is :page) {
      expect whole.any(other => Frame { ..other, number: row.number } == row)
    }
  }
}
