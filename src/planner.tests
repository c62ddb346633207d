import ./films { columns_of, sketch }

// Plans a whole reel, and sums it up with a word for each page and each run of doubt or blank film.
// A page's word is its width, to the nearest 10.
fn plan(description: Str) -> Text {
  columns = columns_of(description)
  var planner = Planner.new(), at = 0, words = List<Text>()
  while at < columns.size {
    (length, word) = match planner.next(columns[at..].first_items(sensor_lead)) {
      :blank(length) => (Int(length), "-")
      :page(width, :negative) => (Int(width), "{(width + 5) / 10 * 10}")
      :page(width, :positive) => (Int(width), "+{(width + 5) / 10 * 10}")
      :doubt(length) => (Int(length), "?")
    }

    if not (word is "-" | "?" and words.last() == word) { words.push(word) }
    at += length
  }

  words.join(" ")
}

test "pages are found however they vary and are spaced" {
  expect plan("gap 900; page 80; gap 3; page 190; gap 2000; page 130; gap 9; page 130")
    == "- 80 - 190 - 130 - 130"
}

test "a run of touching pages may be longer than the lookahead" {
  expect plan("page 150; page 130; page 160; page 140; page 150; page 170; page 150; gap 20")
    == "150 130 160 140 150 170 150 -"
}

test "after pages of all widths, two narrow ones that touch aren't taken for one" {
  varied = "page 190; gap 9; page 100; gap 9; page 180; gap 9; page 110; gap 9; page 190; gap 9;"
  verdicts = plan("gap {each(10..40)}; {varied} page 90; page 90; gap 9")
  expect verdicts.ends_with("190 - 90 90 -") or verdicts.ends_with("190 - ? -")
}

test "a splice or a gutter doesn't split a page" {
  mark = each("splice 30 50", "gutter 7 60")
  expect plan("page 170; gap 10; {mark}; page 170; gap 10") == "170 - 170 -"
}

test "a gutter with room for a page on each side reads like a seam, so both are doubtful" {
  picture = each("gutter 7 80; page 170", "page 83; page 87", "page 83; gap 1; page 86")
  expect plan("page 170; gap 10; {picture}; gap 10") == "170 - ? -"
}

test "a joint with room for a page on each side may hide a seam, so it's doubtful" {
  picture = each("page 170", "page 85; page 85")
  expect plan("page 170; gap 10; splice 30 70; {picture}; gap 10") == "170 - ? -"
}

test "a page that's too narrow to be two is found, even with a joint in its middle" {
  expect plan("gap 10; splice 30 60; page 150; gap 10") == "- 150 -"
}

test "what could be two narrow pages isn't joined, on a hint from the widths" {
  band = each("____", "....", "~~~~", "_.._")
  middle = each(73, 74, 90, 106, 107)
  var planner = Planner { widths: Widths { usual: 180, variation: 0 } }
  verdict = planner.next(sketch("#".repeat(middle - 2) + band + "#".repeat(178 - middle)))
  expect verdict == if 74 <= middle <= 106 { :doubt(180) } else { :page(180, :positive) }
}

test "the polarity may change at a splice" {
  expect plan("page 140; gap 10; splice 20; gap 10; positive; gap 20; page 120; gap 10; page 120")
    == "140 - +120 - +120"
}

test "overlapping pages, a wide page, a scrap and fog are doubtful, and their neighbors aren't" {
  trouble = each(
    "page 140; overlap 30; page 140",
    "page 142; overlap 46; splice 30 52; page 140",
    "page 3000",
    "page 30",
    "fog 450; page 140; gap 10; page 140; gap 10; page 140",
  )

  expect plan("page 140; gap 10; {trouble}; gap 10; page 140") == "140 - ? - 140"
}

test "the end of a long picture isn't taken for a page" {
  expect plan("page {20 * each(30..=50)}; gap 50") == "? -"
}

test "any columns get a verdict that fits in them" (runs: List<(Column, u8)>) {
  var columns = List<Column>()
  for (column, count) in runs { columns.grow_by(count, column) }
  var planner = Planner.new(), at = 0
  while at < columns.size {
    at += match planner.next(columns[at..].first_items(sensor_lead)) {
      :blank(length) | :doubt(length) => Int(length)
      :page(width, _) => Int(width)
    }
  }

  expect at == columns.size
}
