test "pages and gaps follow one another, and an overlap steps back" {
  reel = parse("gap 10\npage 100  # the front page\r\n\noverlap 20\npage 90\ngap 5")
  expect reel.length == 185
  expect reel.features
    == [Feature { mark: :page, start: 10, end: 110 }, Feature { mark: :page, start: 90, end: 180 }]
}

test "an overlay takes up no film, and features are sorted by their starts" {
  reel = parse("splice 30 50\nfog 7\npositive 200 10\npage 100\njam")
  expect reel.length == 100
  expect reel.features == [
    Feature { mark: :fog, start: 0, end: 7 },
    Feature {
      mark: :stock(Stock { polarity: :positive, clear: 200, dense: 10 }),
      start: 0,
      end: 0,
    },
    Feature { mark: :page, start: 0, end: 100 },
    Feature { mark: :splice, start: 50, end: 80 },
    Feature { mark: :jam, start: 100, end: 100 },
  ]
}

test "a page that lies wholly on another doesn't shorten the reel" {
  expect parse("page 100\noverlap 90\npage 10").length == 100
}

fn refusal_of(description: [u8]) -> Text {
  _ = parse(description) catch e { return "{e}" }
  "accepted"
}

test "a wrong line is refused, with its number" {
  (line, problem) = each(
    ("leaf 3", Problem.unknown_word),
    ("page", Problem.wrong_count),
    ("page 1 2", Problem.wrong_count),
    ("fog", Problem.wrong_count),
    ("fog 1 2 3", Problem.wrong_count),
    ("jam 1", Problem.wrong_count),
    ("negative 200", Problem.wrong_count),
    ("page -1", Problem.bad_number),
    ("gap 4294967296", Problem.bad_number),
    ("splice 0", Problem.no_width),
    ("positive 256 0", Problem.bad_level),
    ("positive 90 90", Problem.dense_above_clear),
    ("overlap 100", Problem.bad_overlap),
  )

  expect refusal_of("page 100\n{line}") == "line 2: {problem.message}"
}

expect refusal_of("page 9\ngap 9\noverlap 1") == "line 3: {Problem.bad_overlap.message}"
expect refusal_of([0xff]) == "line 1: {Problem.not_utf8.message}"

test "damaged input is read or refused" (position: u8, byte: u8) {
  var input = copy "negative 200 30 2\nsplice 9 4\npage 99\noverlap 9\ngap 12\njam\n".bytes
  input[Int(position) % input.size] = byte
  reel = parse(input) catch _ { return }
  expect reel.features.map(feature => feature.start).is_sorted()
}
