import ./films { reel_of }
import ./simulator { Picture, Simulator }

// Scans a reel, and checks that the catalog agrees with what the machine did.
fn scan(description: Str) -> Outcome {
  var machine = Simulator.new(reel_of(description))
  outcome = with rig.Machine = edit machine { scan_reel() }
  expect outcome.steps_reversed == machine.steps_reversed
  expect machine.pictures == outcome.catalog.frames.map(frame => Picture {
    number: frame.number,
    position: frame.position,
    lamp: frame.lamp,
  })

  outcome
}

fn positions(outcome: Outcome) -> List<Int> { outcome.catalog.frames.map(frame => frame.position) }

test "each page is stopped under the camera, without reversing" {
  outcome = scan("page 100; gap 10; page 180; gap 9000; page 140; gap 5; page 90; gap 700")
  expect positions(outcome) == [50, 200, 9360, 9480]
  expect outcome.steps_reversed == 0 and outcome.fault is none
  expect outcome.catalog.done == 10_225
}

test "an empty or blank reel has no frames" {
  outcome = scan(each("", "gap 1", "gap 640", "gap 5000"))
  expect positions(outcome).is_empty() and outcome.fault is none
}

test "the polarity and the lamp follow the film across a splice" {
  outcome = scan(
    "negative 200 40 0; page 150; gap 30; splice 20; gap 10; positive 121 20 0; gap 30; page 150"
  )
  expect outcome.catalog.frames.map(frame => (frame.polarity, Int(frame.lamp)))
    == [(Polarity.negative, 120), (Polarity.positive, 200)]
}

test "overlapping pages are covered and flagged" {
  outcome = scan("gap 10; page 140; overlap 30; page 140; gap 20; page 100; gap 10")
  expect positions(outcome) == [40, 103, 166, 229, 330]
  expect outcome.catalog.doubtful_stretches()
    == [catalog.Stretch { start: 9, end: 261, first: 1, last: 4 }]
}

test "a fault stops the scan, and keeps the frames so far" {
  jammed = scan("page 100; gap 20; jam; page 100")
  expect positions(jammed) == [50] and jammed.fault == :jammed

  stuck = scan("page 100; gap 20; stuck-glass; page 100; gap 20; page 100")
  expect positions(stuck) == [50, 170] and stuck.fault == :glass_not_open
}

test "nothing moves if the glass won't open at the start"
    with rig.Machine = Simulator.new(reel_of("page 100")) {
  rig.Machine.move_glass.answer_next(:closed)
  expect scan_reel().fault == :glass_not_open
  expect rig.Machine.wind never called
}
