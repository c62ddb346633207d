import ./lists { row, sample_list }

// Takes corrections that have semicolons between their lines.
fn refusal_of(fixes: Str, list: Listing = sample_list()) -> Text {
  groups = corrections.parse(fixes.replace(";", "\n"), 2000)
  _ = vet(list, groups) catch e { return "{e}" }
  "accepted"
}

test refusal_of {
  "replace 6 6; page 500 601"                          => "line 1: frame 6 isn't a row"
  "replace 6 6; page 500 600; page 0 100"              => "line 1: frame 6 isn't a row"
  "replace 8 9; page 500 600"                          => "line 1: frame 9 isn't a row"
  "replace 10 10; blank 0 1"                           => "line 1: frame 10 isn't a row"
  "replace 0 0; blank 0 1"                             => "line 1: frame 0 isn't a row"
  "replace 5 8; blank 0 999"                           => "line 1: frame 8 is above frame 5 in the list"
  "replace 1 2; blank 0 999"                           => "line 1: the group has only part of a doubtful stretch"
  "replace 3 4; blank 0 999"                           => "line 1: the group has only part of a doubtful stretch"
  "replace 5 5; blank 0 999"                           => "accepted"
  "replace 4 8; blank 0 999; replace 1 4; blank 0 999" => "line 1: frame 4 is also in the group at line 3"
}

test "a new position has to be strictly between the rows on either side" {
  (page, reason) = each(
    ("290 291", "line 3: position 290 isn't after that of frame 3"),
    ("291 292", "accepted"),
    ("549 550", "accepted"),
    ("550 551", "line 3: position 550 isn't before that of frame 8"),
  )

  // It makes no difference if those rows are to be replaced too.
  others = each("", "replace 2 3; blank 0 999; replace 8 8; blank 0 999")
  expect refusal_of("replace 4 4; blank 0 999; page {page}; {others}") == reason
}

test "new positions differ, and keep their groups' order" {
  expect refusal_of("replace 1 1; page 0 100; page 1 99")
    == "line 3: position 50 isn't after that of the page at line 2"

  (start, reason) = each(
    (449, "line 2: position 449 isn't after that of the page at line 6"),
    (450, "line 2: position 450 isn't after that of the page at line 6"),
    (451, "accepted"),
  )

  later = "replace 8 8; page {start} {start + 1}; blank 0 999"
  expect refusal_of("{later}; replace 4 4; blank 0 999; page 400 500") == reason
}

test "74 steps of a group's rows can't be left out" {
  (fixes, reason) = each(
    ("replace 1 1; page 0 27", "accepted"),
    ("replace 1 1; page 0 26", "line 1: no page or blank covers the 74 steps from 26"),
    ("replace 2 4; page 200 280; blank 353 420", "accepted"),
    (
      "replace 2 4; page 200 280; blank 354 420",
      "line 1: no page or blank covers the 74 steps from 280",
    ),
    ("replace 5 7; blank 0 1", "accepted"),  // The film between two rows belongs to neither.
    (
      "replace 1 1; blank 0 999; replace 4 4; blank 0 1",
      "line 3: no page or blank covers the 100 steps from 320",
    ),
  )

  expect refusal_of(fixes) == reason
}

test "a row that divides a stretch can't be dropped while a group retakes just one side of it" {
  rows = [row(1, 200, 260, :doubtful), row(3, 210, 310, :retaken), row(2, 260, 320, :doubtful)]
  joined = "line 1: dropping frame 3 would join the group to more of its doubtful stretch, so put that frame in the group"
  (fixes, reason) = each(
    ("replace 1 1; page 200 300; replace 3 3; blank 0 999", joined),
    ("replace 2 2; page 230 330; replace 3 3; blank 0 999", joined),
    ("replace 1 1; page 200 300", "accepted"),
    ("replace 1 3; page 200 300", "accepted"),
    ("replace 3 3; blank 0 999", "accepted"),
    ("replace 1 1; blank 0 999; replace 3 3; blank 0 999", "accepted"),
    ("replace 1 1; page 200 300; replace 3 3; page 220 320", "accepted"),
  )

  expect refusal_of(fixes, Listing(rows, 3, none)) == reason
}

test "the frame numbers can't overflow" {
  list = Listing([row(1, 0, 100, :page)], Int.max_value() - 2, none)
  expect refusal_of("replace 1 1; page 0 50", list) == "accepted"
  expect refusal_of("replace 1 1; page 0 50; page 50 100", list)
    == "line 3: there's no frame number left for this page"
}

test "of several faults, the one that's refused doesn't depend on where its line is" {
  rows = [
    row(1, 0, 100, :page),
    row(2, 200, 300, :page),
    row(3, 400, 460, :doubtful),
    row(9, 410, 510, :retaken),
    row(4, 460, 520, :doubtful),
    row(8, 600, 700, :retaken),
    row(5, 800, 900, :page),
  ]

  // Each fault is refused before those above it, though its lines come after theirs.
  faults = [
    ("replace 1 1; blank 0 1", "no page or blank covers"),
    ("replace 2 2; page 0 1", "isn't after that of frame 1"),
    ("replace 3 3; page 400 460; replace 9 9; blank 0 999", "would join the group"),
    ("replace 6 6; page 600 700; replace 8 8; blank 0 999", "which is done"),
    ("replace 5 5; blank 0 999; replace 5 5; blank 0 999", "is also in the group"),
    ("replace 7 5; blank 0 999", "isn't a row"),
  ]

  last = each(0..faults.size)
  fixes = faults[..last + 1].map(fault => fault.0).join(";")
  expect refusal_of(fixes, Listing(rows, 9, none)).contains(faults[last].1)
}

test "a group's rows are checked in the file's order, and its pages in the film's" {
  expect refusal_of("replace 3 4; blank 0 999; replace 6 1; blank 0 999")
    == "line 1: the group has only part of a doubtful stretch"

  list = Listing(sample_list().rows, 9, Incomplete { from: 600, fault: :jammed })
  expect refusal_of("replace 4 4; page 700 701; page 0 1", list)
    == "line 3: position 0 isn't after that of frame 3"
  expect refusal_of("replace 4 4; page 700 701", list).ends_with("so resume first")
}
