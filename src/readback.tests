import ./films { invented, reel_of }
import ./lists { printed_scan }
import ./rig { Machine }
import ./scan
import ./simulator { Simulator }

const sample: Str = """
  frame\tposition\tstart\tend\tfilm\tlamp\tkind
  7\t50\t0\t100\tnegative\t109\tretaken
  2\t150\t100\t200\tpositive\t800\tpage
  3\t320\t300\t340\tnegative\t109\tdoubtful
  4\t360\t340\t381\tnegative\t109\tdoubtful
  # doubtful from 300 to 381: frames 3 to 4
  # retired: frame 1
  # retired: frames 5 to 6
  # retired: frames 8 to 9
  # 2 pages, 1 doubtful stretch, 4 steps reversed
  # incomplete from 400: the glass won't open

  """

fn refusal_of(text: Str) -> Text {
  _ = parse(text) catch e { return "{e}" }
  "accepted"
}

test "a list is read, with either line end or no last one" {
  list = parse(each(copy sample, sample.replace("\n", "\r\n"), copy sample.trim_end()))
  expect list.rows.map(row => row.number) == [7, 2, 3, 4] and list.highest == 9
  expect list.rows[1] == Frame {
    number: 2,
    position: 150,
    start: 100,
    end: 200,
    kind: :page,
    polarity: :positive,
    lamp: 800,
  }

  expect list.incomplete == Incomplete { from: 400, fault: :glass_not_open }
}

test "whatever a scan prints is read back" (pages: u8, seed: u32) {
  ending = each("", "jam; page 100", "stuck-glass; page 100")
  film = reel_of("{invented(pages % 12, seed)}{ending}")
  outcome = with Machine = Simulator.new(film) { scan.scan_reel() }
  list = parse(printed_scan(outcome))
  expect list.rows == outcome.catalog.frames and list.highest == list.rows.size
  expect list.incomplete?.fault == outcome.fault
}

test "the summary's counts have commas, as a scan prints them" {
  expect refusal_of(sample.replace("4 steps", "1,204 steps")) == "accepted"
}

test "a long run of retired numbers takes no room" {
  expect parse(sample.replace("8 to 9", "8 to 9000000000000000000")).highest
    == 9_000_000_000_000_000_000
}

test "a malformed line is refused" {
  (from, to, line) = each(
    ("\t109\tretaken", "\t109", 2),
    ("retaken", "taken", 2),
    ("7\t50", "0\t50", 2),
    ("50\t0\t100", "51\t0\t100", 2),
    ("50\t0\t100", "0\t0\t0", 2),
    ("50\t0\t100", "128\t0\t257", 2),
    ("positive", "sepia", 3),
    ("800", "801", 3),
    ("# retired: frame 1", "", 7),
    ("5 to 6", "6 to 5", 8),
    ("8 to 9", "8 to 9223372036854775807", 9),
    ("4 steps", "-4 steps", 10),
    ("won't open", "won't o", 11),
  )

  expect refusal_of(sample.replace(from, to))
    == "line {line}: this isn't a line that scan or retake prints"
}

test "a list that doesn't add up is refused" {
  summary = "# 2 pages, 1 doubtful stretch, 4 steps reversed"
  (from, to, reason) = each(
    (summary, "# doubtful", "the list has no summary, so it may have been cut short"),
    ("150\t100\t200", "50\t0\t101", "line 3: the position isn't beyond that of the row above"),
    ("2\t150", "7\t150", "frame 2 is missing"),
    ("# retired: frame 1\n", "", "frame 1 is missing"),
    ("7\t50", "2\t50", "line 3: frame 2 is listed twice"),
    ("5 to 6", "4 to 6", "line 8: frame 4 is listed twice"),
    ("5 to 6", "5 to 7", "line 2: frame 7 is listed twice"),
    ("3 to 4", "3 to 5", `line 6: expected "# doubtful from 300 to 381: frames 3 to 4"`),
    ("2 pages", "3 pages", `line 10: expected "# 2 pages, 1 doubtful stretch, 4 steps reversed"`),
    ("open\n", "open\n# doubtful\n", "line 12: expected the end of the list"),
  )

  expect refusal_of(sample.replace(from, to)) == reason
}

test "a list needs its header" {
  expect refusal_of(sample.replace("lamp", "light")).starts_with("line 1: expected")
  expect refusal_of("") == "the list has no summary, so it may have been cut short"
}
