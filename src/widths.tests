fn after(pages: [Int]) -> Widths {
  var widths = Widths {}
  for _ in 0..10 {
    for width in pages { widths.learn(width) }
  }

  widths
}

test "a width is odd only on a reel whose pages have been alike" {
  expect after([]).oddness(80) == 0
  expect after([168, 172]).oddness(165) == 0
  expect after([168, 172]).oddness(85) == most_cost
  expect after([90, 190, 120, 170]).oddness(85) == 0
}
