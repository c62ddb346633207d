import ./listing { Incomplete }
import ./lists { row }

fn jammed_from(from: Int) -> Incomplete { Incomplete { from, fault: :jammed } }

fn refusal_of(list: Listing, reel_length: Int) -> Text {
  _ = Progress(list, reel_length) catch e { return "{e}" }
  "accepted"
}

test "a list has to be incomplete, from a step that's on the reel or at its end" {
  expect refusal_of(Listing([], 0, none), 100)
    == "the list has no incomplete line, so there's nothing to resume"
  expect refusal_of(Listing([], 0, jammed_from(each(0, 100))), 100) == "accepted"
  expect refusal_of(Listing([], 0, jammed_from(101)), 100)
    == "step 101 is past the reel's end, at 100"
}

test "a frame number has to be left for each step that's still to be scanned" {
  list = Listing([], Int.max_value() - 11, jammed_from(90))
  expect refusal_of(list, 100) == "accepted"
  expect refusal_of(list, 101) == "there may be too few frame numbers left"
}

test "pictures are needed from the step on, except where a row has one" {
  rows = [1, 5, 8].map(at => row(at, at, at + 1, :retaken))
  progress = Progress(Listing(rows, 8, jammed_from(4)), 100)
  position = each(0..10)
  expect progress.needs_picture_at(position) == (position is 4 | 6 | 7 | 9)
  expect Progress.at_start().needs_picture_at(0)
}
