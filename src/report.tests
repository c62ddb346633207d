import ./lists { printed, row }

test "retired numbers come after the doubtful stretches, and a retaken row counts as a page" {
  rows = [row(7, 0, 100, :retaken), row(2, 100, 200, :page), row(3, 300, 340, :doubtful)]
  expect printed(Listing(rows, 9, Incomplete { from: 400, fault: :jammed }), 1) == """
    frame\tposition\tstart\tend\tfilm\tlamp\tkind
    7\t50\t0\t100\tnegative\t109\tretaken
    2\t150\t100\t200\tnegative\t109\tpage
    3\t320\t300\t340\tnegative\t109\tdoubtful
    # doubtful from 300 to 340: frame 3
    # retired: frame 1
    # retired: frames 4 to 6
    # retired: frames 8 to 9
    # 2 pages, 1 doubtful stretch, 1 step reversed
    # incomplete from 400: the film is jammed

    """
}

test "a list with no pictures has nothing retired" {
  expect printed(Listing([], 0, none), 0).lines()[1..]
    == ["# 0 pages, 0 doubtful stretches, 0 steps reversed"]
}
