fn lamp_at(peaks: [u8]) -> Int {
  lamp_for(peaks.map(peak => Column {
    look: :print,
    contrast: 50,
    peak,
    spread: 40,
    noise: 0,
    rim: 0,
  }))
}

test "denser film gets more light, up to all that the lamp has" {
  expect lamp_at([255]) == 94
  expect lamp_at([100, 240, 7]) == 100
  expect lamp_at([60, 120]) == 200
  expect lamp_at([31]) == 774
  expect lamp_at([29]) == 800 and lamp_at([0]) == 800
}
