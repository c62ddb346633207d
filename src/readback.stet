// Reads a position list back. It's refused unless its lines agree with one another, since a list
// that has lost a row could get a number used twice.
//
// Beyond that, it's taken on trust. The `# incomplete` step may be anywhere, even inside a page's
// row, and a list that has lost that line looks finished.
import ./catalog { Frame, Kind }
import ./drive { Fault }
import ./listing { Incomplete, Listing }
import ./refusal { Refusal }
import ./report
import ./rig { Lamp, Polarity, view_width }
import ./spans { Span }

// The frame numbers that a line accounts for, as a row or as retired.
data Entry { numbers: Span, line: Int }

type Contents {
  rows: List<Frame> = [],
  entries: List<Entry> = [],
  steps_reversed: Int? = none,
  incomplete: Incomplete? = none,
}
  claim every j in 0..@rows.size {
    every i in 0..j { @rows[i].position < @rows[j].position }
  }
  claim every row in @rows {
    any entry in @entries { entry.numbers.start == row.number }
  }
  claim if @entries.all_distinct(entry => entry.numbers.start) {
    @rows.all_distinct(row => row.number)
  }

pub fn parse(bytes: [u8]) -> Listing {
  text = bytes.utf8_lossy()
  lines = text.lines()
  var contents = Contents {}
  for index in 1..lines.size { contents.read_line(lines[index], index + 1) }

  steps_reversed = contents.steps_reversed else fail Refusal {
    line: none,
    reason: "the list has no summary, so it may have been cut short",
  }

  highest = highest_number(contents.entries)
  list = Listing(contents.rows, highest, contents.incomplete)
  check_form(lines, list, steps_reversed)
  list
}

// Takes only what doesn't follow from the other lines, and leaves the rest to `check_form`.
fn Contents.read_line(edit self, text: Str, line: Int) {
  malformed = Refusal { line, reason: "this isn't a line that scan or retake prints" }
  words = text.words().list()
  match words {
    ["#", "doubtful", ..] => {}
    ["#", "retired:", "frame", only] => {
      @entries.push(Entry { numbers: parse_numbers(only, only) else fail malformed, line })
    }
    ["#", "retired:", "frames", first, "to", last] => {
      @entries.push(Entry { numbers: parse_numbers(first, last) else fail malformed, line })
    }
    ["#", "incomplete", "from", from, ..] => {
      @incomplete = parse_incomplete(from, text) else fail malformed
    }
    ["#", _, _, _, "doubtful", _, steps, _, "reversed"] => {
      @steps_reversed = steps.replace(",", "").parse_digits(10) else fail malformed
    }
    else => @add_row(parse_row(words) else fail malformed, line)
  }
}

fn Contents.add_row(edit self, row: Frame, line: Int) {
  if @rows.last() is some(above) and above.position >= row.position {
    fail Refusal { line, reason: "the position isn't beyond that of the row above" }
  }

  @rows.push(row)
  @entries.push(Entry { numbers: Span { start: row.number, end: row.number + 1 }, line })
}

fn parse_row(words: [Str]) -> Frame? {
  [number, position, start, end, film, lamp, kind] = words else return none
  row = Frame {
    number: (try parse_numbers(number, number)).start,
    position: try position.parse_digits(10),
    start: try start.parse_digits(10),
    end: try end.parse_digits(10),
    polarity: try Polarity.from_name(film),
    lamp: try Lamp.of(try lamp.parse_digits(10)),
    kind: try Kind.from_name(kind),
  }

  width = row.end - row.start
  if 1 <= width <= view_width and row.position == row.start + width / 2 { row } else { none }
}

fn parse_numbers(first: Str, last: Str) -> Span? {
  start = try first.parse_digits(10)
  end = try (try last.parse_digits(10)).checked_add(1)
  if 1 <= start < end { Span { start, end } } else { none }
}

fn parse_incomplete(from: Str, text: Str) -> Incomplete? {
  Incomplete {
    from: try from.trim_suffix(":").parse_digits(10),
    fault: try Fault.all.first_where(fault => text.ends_with(fault.message)),
  }
}

// Fails unless the entries have each number once, from 1 up to the highest.
fn highest_number(take entries: List<Entry>) -> Int {
  claim if succeeds { (old entries).all_distinct(entry => entry.numbers.start) }
  claim if succeeds {
    result >= 0 and every entry in old entries { 1 <= entry.numbers.start <= result }
  }

  entries.sort_by_int(entry => entry.numbers.start)
  var next = 1
  for at, entry in entries {
    invariant next >= 1 and every done in entries[..at] { 1 <= done.numbers.start < next }
    invariant entries[..at].all_distinct(done => done.numbers.start)

    number = entry.numbers.start
    if number < next {
      fail Refusal { line: entry.line, reason: "frame {number} is listed twice" }
    }

    if number > next {
      fail Refusal { line: none, reason: "frame {next} is missing" }
    }

    next = entry.numbers.end
  }

  next - 1
}

// Fails unless printing the list gives these lines again.
fn check_form(lines: [Str], list: Listing, steps_reversed: Int) {
  var count = 0
  report.write_listing(list, steps_reversed, printed => {
    expected = printed.trim_end()
    if lines.get(count)?.bytes != expected {
      fail Refusal { line: count + 1, reason: "expected {expected.utf8_lossy()}" }
    }

    count += 1
  })

  if count < lines.size {
    fail Refusal { line: count + 1, reason: "expected the end of the list" }
  }
}
