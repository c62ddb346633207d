import ./films { readings_of, reel_of }

test "a negative's paper is dense, on clear film" {
  readings = readings_of("negative 220 40 0; gap 10; page 100")
  expect readings[5] == [220; 8]
  expect readings[11] == [220, 41, 41, 41, 41, 41, 41, 220]
  expect readings[20][1..7].all(level => 41 < level < 220)
}

test "a positive's paper is clear, on dense film" {
  readings = readings_of("positive 220 40 0; gap 10; page 100")
  expect readings[5] == [40; 8]
  expect readings[11] == [40, 219, 219, 219, 219, 219, 219, 40]
}

test "an edge is blurred over two steps" {
  readings = readings_of("positive 201 0 0; gap 10; page 100")
  expect readings[8..12].map(reading => reading[3]) == [0, 50, 150, 200]
}

test "tape dims the film, and its joint is opaque" {
  readings = readings_of("negative 200 40 0; splice 20 10; gap 40")
  expect [5, 13, 20, 27, 35].map(at => readings[at][0]) == [200, 125, 4, 125, 200]
}

test "fog exposes the rims too, and a gutter has no print" {
  readings = readings_of("positive 255 0 0; fog 10 20; gutter 30 10; page 100")
  expect readings[15] == [0, 254, 254, 254, 254, 254, 254, 0]
  expect readings[25] == [207, 254, 254, 254, 254, 254, 254, 207]
}

test "noise takes every value in its range" {
  readings = readings_of("negative 200 40 2; gap 100")
  expect Set.of(readings.map(reading => reading[2])) == Set.of([u8(198), 199, 200, 201, 202])
}

test "readings don't depend on how many are taken at a time" (first: u8) {
  description = "gap 9; splice 30 80; page 120; overlap 15; positive; fog 40; page 150"
  var optics = Optics.new(reel_of(description)), readings = List<Reading>()
  optics.read(first, edit readings)
  optics.read(264 - Int(first), edit readings)
  expect readings == readings_of(description)
}
