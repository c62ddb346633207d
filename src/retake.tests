import ./films { reel_of }
import ./lists { row }
import ./rig { Polarity }
import ./simulator { Picture, Simulator }

// The list has one row, which any pages may replace.
fn revision_for(pages: Str, reel_length: Int) -> Revision {
  fixes = "replace 1 1; {pages}".replace(";", "\n")
  Revision(Listing([row(1, 0, 1, :doubtful)], 1, none), corrections.parse(fixes, reel_length))
}

fn retake(description: Str, pages: Str) -> (Outcome, List<Picture>) {
  film = reel_of(description)
  var machine = Simulator.new(film)
  outcome = with Machine = edit machine { retake_pages(revision_for(pages, film.length)) }
  expect outcome.steps_reversed == machine.steps_reversed
  (outcome, machine.pictures)
}

test "a page's film and lamp are judged on all of its own steps, and on no others" {
  (outcome, pictures) = retake(
    "negative 200 40 0; page 90; positive 121 20 0; page 260; negative 240 40 0; page 100",
    "page 0 256; page 300 349; page 360 361",
  )

  expect outcome.list.rows.map(row => (row.polarity, Int(row.lamp)))
    == [(Polarity.positive, 120), (Polarity.positive, 200), (Polarity.negative, 100)]
  expect pictures == [
    Picture { number: 2, position: 128, lamp: 120 },
    Picture { number: 3, position: 324, lamp: 200 },
    Picture { number: 4, position: 360, lamp: 100 },
  ]
}

test "a wide page is metered whole, though it starts before the narrow one that's taken first" {
  start = 4000 + 50 * each(0..4)
  (outcome, _) = retake(
    "gap {start}; negative 240 40 0; gap 3; negative 100 40 0; gap 900",
    "page {start} {start + 256}; page {start + 127} {start + 128}",
  )

  expect outcome.list.rows.map(row => Int(row.lamp)) == [240, 100]
}

test "a distant page is reached in bounded moves, and a slip on the way doesn't reverse the film" {
  start = each(3570..3600) + 2 * long_move
  var machine = Simulator.new(reel_of("splice 26; splice 24 4992; splice 24 9009; gap 20000"))
  with Machine = edit machine {
    outcome = retake_pages(revision_for("page {start} {start + 1}", 20_000))
    expect outcome.list.rows.map(row => row.position) == [start]
    expect Machine.wind.calls.all(call => 0 < call.args.steps <= long_move + view_width)
  }
}

test "a splice on the way to a page makes the film reverse by its overrun" {
  (outcome, _) = retake("gap 40; splice 2 49; page 100; gap 40", "page 40 140")
  expect outcome.steps_reversed == 6 and outcome.list.rows[0].position == 90
}

test "after a fault, the group keeps its row, and its pictures are retired" {
  (description, fault) =
    each(("gap 100; jam; gap 100", Fault.jammed), ("stuck-glass; gap 200", Fault.glass_not_open))
  (outcome, pictures) = retake(description, "page 0 100; page 100 200")
  expect outcome.fault == fault and pictures.size == 1
  expect outcome.list.rows.map(row => row.number) == [1]
  expect outcome.list.retired() == [Span { start: 2, end: 3 }]
}

test "a picture counts even if the glass sticks after it" {
  (outcome, _) = retake("stuck-glass; gap 200", "page 0 100")
  expect outcome.fault == :glass_not_open and outcome.list.rows.map(row => row.number) == [2]
}

test "no number is used if the glass won't close" with Machine = Simulator.new(reel_of("gap 200")) {
  open_glass()
  Machine.move_glass.answer_next(:open)
  Machine.move_glass.answer_next(:open)
  outcome = retake_pages(revision_for("page 0 100", 200))
  expect outcome.fault == :glass_not_shut and outcome.list.highest == 1
}

test "nothing moves if the glass won't open at the start"
    with Machine = Simulator.new(reel_of("gap 200")) {
  Machine.move_glass.answer_next(:closed)
  expect retake_pages(revision_for("page 0 100", 200)).fault == :glass_not_open
  expect Machine.wind never called
}
