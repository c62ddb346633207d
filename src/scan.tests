// Tests how a scan drives the machine. judging.tests has the tests of what it makes of the film.
import ./films { invented, readings_of, reel_of }
import ./listing { Incomplete, Listing }
import ./runs { checked_scan }
import ./simulator { Simulator }

fn positions(outcome: Outcome) -> List<Int> { outcome.catalog.frames.map(frame => frame.position) }

// Winding the film.

test "each page is stopped under the camera, without reversing" {
  outcome = checked_scan("page 100; gap 10; page 180; gap 9000; page 140; gap 5; page 90; gap 700")
  expect positions(outcome) == [50, 200, 9360, 9480]
  expect outcome.steps_reversed == 0 and outcome.fault is none
  expect outcome.catalog.done == 10_225
}

test "an empty or blank reel has no frames" {
  outcome = checked_scan(each("", "gap 1", "gap 640", "gap 5000"))
  expect positions(outcome).is_empty() and outcome.fault is none
}

test "overlapping pages are covered and flagged" {
  outcome = checked_scan("gap 10; page 140; overlap 30; page 140; gap 20; page 100; gap 10")
  expect positions(outcome) == [40, 103, 166, 229, 330]
  expect outcome.catalog.doubtful_stretches()
    == [catalog.Stretch { start: 9, end: 261, first: 1, last: 4 }]
}

test "a splice on the way to a frame makes the film reverse once, by its overrun" {
  var machine = Simulator.new(reel_of("gap 40; splice 2 49; page 100; gap 40"))
  with Machine = edit machine {
    expect positions(scan_reel()) == [90]
    expect Machine.wind.calls.map(call => call.args.steps).filter(steps => steps < 0) == [-6]
  }
}

type Spacing = Int where 1 <= it <= 40

test "however close the splices are, each move back only takes back an overrun" (
  spacings: List<Spacing>,
  seed: u32,
) {
  var splices = "", at = 0
  for spacing in spacings.repeat(20) {
    at += spacing
    splices.add("splice 2 {at};")
  }

  expect checked_scan("{splices} {invented(8, seed)}").fault is none
}

// Marks of any size, in any order, make reels that `invent` never would.
table Line | word: Str {
  page     | "page"
  gap      | "gap"
  splice   | "splice"
  fog      | "fog"
  gutter   | "gutter"
}

test "any reel is scanned to its end" (lines: List<(Line, u8)>, noise: u8) {
  description =
    "positive 230 20 {noise};" + lines.map(((line, n)) => "{line.word} {Int(n) + 1};").join("")
  outcome = checked_scan(description)
  expect outcome.fault is none and outcome.catalog.done == reel_of(description).length
}

// The lamp.

test "the polarity and the lamp follow the film across a splice" {
  outcome = checked_scan(
    "negative 200 40 0; page 150; gap 30; splice 20; gap 10; positive 121 20 0; gap 30; page 150"
  )
  expect outcome.catalog.frames.map(frame => (frame.polarity, Int(frame.lamp)))
    == [(Polarity.negative, 120), (Polarity.positive, 200)]
}

test "in doubt, the lamp is set for the whole picture and not just the slice" {
  description = "positive 100 20; page 300; positive 250 20; page 300; positive 120 20; page 300"
  readings = readings_of(description)
  frames = checked_scan(description).catalog.frames
  expect frames.size > 10
  for frame in frames {
    view = readings[max(frame.position - 128, 0)..min(frame.position + 128, readings.size)]
    peak = view.filter_map(reading => reading.max()).max() else panic("a view isn't empty")
    expect frame.kind is :doubtful and frame.lamp == 24_000 / Int(peak)
  }
}

// Faults, and going on after one.

test "a fault stops the scan, and keeps the frames so far" {
  jammed = checked_scan("page 100; gap 20; jam; page 100")
  expect positions(jammed) == [50] and jammed.fault == :jammed

  stuck = checked_scan("page 100; gap 20; stuck-glass; page 100; gap 20; page 100")
  expect positions(stuck) == [50, 170] and stuck.fault == :glass_not_open
}

test "nothing moves if the glass won't open at the start"
    with Machine = Simulator.new(reel_of("page 100")) {
  Machine.move_glass.answer_next(:closed)
  expect scan_reel().fault == :glass_not_open
  expect Machine.wind never called
}

// Returns the number and position of each picture that's taken from this step on.
fn pictures_from(from: Int, description: Str) -> List<(Int, Int)> {
  film = reel_of(description)
  earlier = Progress(Listing([], 7, Incomplete { from, fault: :jammed }), film.length)
  var machine = Simulator.new(film)
  outcome = with Machine = edit machine { scan_reel(earlier) }
  expect outcome.fault is none and machine.steps_reversed == 0
  machine.pictures.map(picture => (picture.number, picture.position))
}

test "a resumed scan stops at no frame on the way, and numbers the rest on from the highest" {
  // Stopping at the first page would take back this splice's overrun.
  description = "gap 40; splice 2 49; page 100; gap 40; page 100; gap 40; page 100; gap 40"
  expect pictures_from(each(141, 160, 179), description) == [(8, 230), (9, 370)]
  expect pictures_from(each(421, 460), description).is_empty()
}

test "a scan that's resumed in doubt goes on in doubt, though the rest is as wide as a page" {
  description = "gap 10; page 140; overlap 30; page 140; gap 20; page 100; gap 10"
  expect pictures_from(135, description) == [(8, 166), (9, 229), (10, 330)]
}

test "a scan that's resumed inside a page covers the rest of it" {
  expect pictures_from(100, "gap 10; page 178; gap 20") == [(8, 122), (9, 166)]
}
