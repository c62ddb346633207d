test "frames are numbered in order, and centered on their film" {
  var catalog = Catalog.new()
  catalog.pass_over(50)
  catalog.add(:page, 141, :negative, 100)
  catalog.add(:doubtful, 1, :negative, 100)
  catalog.add(:doubtful, 1, :negative, 100)
  expect catalog.frames.map(frame => (frame.number, frame.position, frame.start, frame.end))
    == [(1, 120, 50, 191), (2, 191, 191, 192), (3, 192, 192, 193)]
}

test "a page or blank film ends a doubtful stretch" {
  var catalog = Catalog.new()
  catalog.add(:doubtful, 60, :positive, 100)
  catalog.add(:doubtful, 1, :positive, 100)
  catalog.add(:page, 139, :positive, 100)
  catalog.add(:doubtful, 1, :positive, 100)
  catalog.pass_over(99)
  catalog.add(:doubtful, 20, :positive, 100)
  expect catalog.doubtful_stretches() == [
    Stretch { start: 0, end: 61, first: 1, last: 2 },
    Stretch { start: 200, end: 201, first: 4, last: 4 },
    Stretch { start: 300, end: 320, first: 5, last: 5 },
  ]
}
