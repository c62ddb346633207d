import sim
import tasks
import ./films { readings_of, reel_of }

fn opened(description: Str) -> Simulator {
  var machine = Simulator.new(reel_of(description))
  _ = machine.move_glass(:open)
  machine
}

test "each position is read once, however the film is wound" {
  var machine = opened("gap 30; page 150; gap 20"), readings = List<Reading>()
  for (steps, total) in [(50, 50), (-20, 50), (30, 60), (900, 200)] {
    _ = machine.wind(steps)
    machine.read_sensors(edit readings)
    expect readings.size == total
  }

  expect readings == readings_of("gap 30; page 150; gap 20")
  expect machine.steps_reversed == 20
}

test "a splice makes the motor slip, the first time that it goes through" {
  (description, stop) = each(("splice 24; gap 900", 106), ("splice 26; gap 900", 94))
  var machine = opened(description)
  expect machine.wind(sensor_lead) == 0
  expect machine.wind(100) == stop
  expect machine.wind(-stop) == 0
  expect machine.wind(100) == 100
}

test "the film stops at a jam" {
  var machine = opened("gap 50; jam; gap 50")
  expect machine.wind(1000) == 50 and machine.wind(10) == 50
}

test "a stuck glass stays closed after the capture" {
  var machine = opened("stuck-glass; gap 50")
  _ = machine.wind(sensor_lead)
  machine.set_lamp(100)
  expect machine.move_glass(:closed) == :closed
  machine.capture(1, 0)
  expect machine.move_glass(:open) == :closed
  expect machine.pictures == [Picture { number: 1, position: 0, lamp: 100 }]
}

test "winding with the glass closed is caught" {
  sim.allow_panics(1)
  expect tasks.isolated(() => {
    var machine = Simulator.new(reel_of("gap 50"))
    machine.wind(1)
  }) fails tasks.StopReport { .. }
}
