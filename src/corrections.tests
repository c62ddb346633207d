fn refusal_of(text: [u8]) -> Text {
  _ = parse(text, 1000) catch e { return "{e}" }
  "accepted"
}

test "groups are read, with comments and empty lines as in a reel" {
  text = "# fixes\nreplace 9 2\r\n\n  page 744\t1000 # wide\nblank 0 5000\npage 0 1\nreplace 3 3\nblank 1 2"
  expect parse(text, 1000) == [
    Group {
      first: 9,
      last: 2,
      line: 2,
      pages: [
        Page { steps: Span { start: 744, end: 1000 }, line: 4 },
        Page { steps: Span { start: 0, end: 1 }, line: 6 },
      ],
      blanks: [Span { start: 0, end: 5000 }],
    },
    Group { first: 3, last: 3, line: 7, blanks: [Span { start: 1, end: 2 }] },
  ]
}

test "there may be no groups, and a comment needn't be UTF-8" {
  expect parse("", 1000).is_empty() and parse(['#', 0xff], 1000).is_empty()
}

test "a reel may be longer than any one of its lines can say" {
  expect parse("replace 1 1\npage 5000000000 5000000100", 6_000_000_000)[0].pages[0].position()
    == 5_000_000_050
}

test "a wrong line is refused, with its number" {
  (text, reason) = each(
    ("gap 1 2", "expected replace, page or blank"),
    ("page 1", "expected two whole numbers"),
    ("blank 1 2 3", "expected two whole numbers"),
    ("page -1 2", "expected two whole numbers"),
    ("replace 1 x", "expected two whole numbers"),
    ("blank 1 99999999999999999999", "expected two whole numbers"),
    ("page 5 5", "the start has to be below the end"),
    ("blank 6 5", "the start has to be below the end"),
    ("page 0 257", "a page can be at most 256 steps wide"),
    ("page 900 1001", "the page goes past the reel's end, at 1000"),
    ("replace 2 2", "a page or a blank has to follow this line"),
    ("replace 2 2\nreplace 3 3\nblank 0 1", "a page or a blank has to follow this line"),
  )

  expect refusal_of("replace 1 1\nblank 0 1\n{text}") == "line 3: {reason}"
}

test "a page or a blank needs a group" {
  expect refusal_of(each("page 1 2", "blank 1 2"))
    == "line 1: a page or a blank has to follow a replace line"
}
