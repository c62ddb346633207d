import ./columns { classify }

// Returns the index of each reading at which a haze is reported, and how far back it goes.
fn reports(pictures: [u8]) -> List<(Int, Int)> {
  var haze = Haze.new(), found = List<(Int, Int)>()
  for at, level in pictures {
    reading: Reading = [100, level, level, level, level, level, level, 100]
    hazy = haze.note(reading, classify(reading).look)
    if hazy > 0 { found.push((at, hazy)) }
  }

  found
}

fn run(count: Size, level: u8) -> List<u8> { List.filled(count, level) }

test "a haze is reported from its first reading to its last, on either side of the rims" {
  expect reports(run(50, 100) + run(21, each(97, 103)) + run(200, 100)) == [(69, 20), (70, 1)]
}

test "the faintest haze is reported no further back than the longest delay" {
  expect reports(run(135, 101)) == [(134, 128)]
}

test "noise that goes both ways isn't a haze" {
  expect reports(List.filled_by(1000, at => if at % 2 == 0 { u8(93) } else { u8(107) })).is_empty()
}

test "a firm picture ends a haze, and a faint one adds a little to it" {
  expect reports(run(19, 103) + run(1, 200) + run(19, 103)).is_empty()
  expect reports(run(10, 103) + run(17, 120)) == [(26, 27)]
  expect reports(run(20, 103) + run(5, 100) + run(1, 120)) == [(19, 20)]
}
