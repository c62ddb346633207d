// Reads the description of a simulated reel. Only the simulator looks at it: the finder has to work
// out where the pages are from the sensors.
import ./refusal { Refusal }
import ./rig { Polarity }

// A kind of film: how bright its clearest and densest parts are, and how far a reading may stray.
// These are on the sensors' scale, where 0 is black.
pub data Stock { polarity: Polarity, clear: u8 = 220, dense: u8 = 40, noise: u8 = 3 }

pub type Mark =
  | page
  | splice        // tape, with an opaque joint in its middle
  | fog           // stray light, which leaves the picture faint
  | gutter        // a band of unprinted paper inside a page
  | stock(Stock)  // the film from here on
  | jam           // the film can't be wound past this point
  | stuck_glass   // the glass won't open after the first capture from here on

// A mark on the steps from `start` up to, but not including, `end`.
pub data Feature { mark: Mark, start: Int, end: Int }

pub fn Feature.middle(self) -> Int { (@start + @end) / 2 }

// The features are in order of their starts.
pub type Reel { pub readonly features: List<Feature>, pub readonly length: Int }

table Problem       | message: LogLine {
  not_utf8          | "the line isn't UTF-8"
  unknown_word      | "expected page, gap, overlap, splice, fog, gutter, positive, negative, jam or stuck-glass"
  bad_number        | "expected a whole number from 0 to 4,294,967,295"
  wrong_count       | "too many or too few numbers"
  no_width          | "a width has to be at least 1"
  bad_level         | "a brightness or noise level has to be from 0 to 255"
  dense_above_clear | "the clear level has to be above the dense level"
  bad_overlap       | "an overlap has to follow a page that's wider than it"
}

// `cursor` is where the next page or gap goes, and `page_behind` is the width of the page that ends
// there, if there is one.
type Layout { features: List<Feature> = [], cursor: Int = 0, length: Int = 0, page_behind: Int = 0 }

pub fn parse(description: [u8]) -> Reel {
  var layout = Layout {}, number = 0
  for line in description.split('\n') {
    number += 1
    layout.read_line(line) catch problem { fail Refusal { line: number, reason: problem.message } }
  }

  layout.features.sort_by_int(feature => feature.start)
  Reel { length: layout.length, features: take layout.features }
}

fn Layout.read_line(edit self, line: [u8]) {
  (content, _) = line.cut('#')
  text = content.utf8() else fail Problem.not_utf8
  words = text.words().list()
  word = words.first() else return
  var numbers = List<u32>()
  for digits in words[1..] {
    numbers.push(parse_number(digits) else fail Problem.bad_number)
  }

  match word {
    "page" => @add_page(only_width(numbers))
    "gap" => @advance(only_width(numbers))
    "overlap" => @overlap(only_width(numbers))
    "splice" => @add_overlay(:splice, numbers)
    "fog" => @add_overlay(:fog, numbers)
    "gutter" => @add_overlay(:gutter, numbers)
    "positive" => @add_point(:stock(parse_stock(:positive, numbers)))
    "negative" => @add_point(:stock(parse_stock(:negative, numbers)))
    "jam" | "stuck-glass" if not numbers.is_empty() => fail Problem.wrong_count
    "jam" => @add_point(:jam)
    "stuck-glass" => @add_point(:stuck_glass)
    else => fail Problem.unknown_word
  }
}

fn parse_number(digits: Str) -> u32? { u32.of(try digits.parse_digits(10)) }

fn only_width(numbers: [u32]) -> Int {
  [width] = numbers else fail Problem.wrong_count
  if width == 0 { fail Problem.no_width }
  width
}

fn level(number: u32) -> u8 { u8.of(number) else fail Problem.bad_level }

fn parse_stock(polarity: Polarity, numbers: [u32]) -> Stock {
  stock = match numbers {
    [] => Stock { polarity }
    [clear, dense] => Stock { polarity, clear: level(clear), dense: level(dense) }
    [clear, dense, noise] => Stock {
      polarity,
      clear: level(clear),
      dense: level(dense),
      noise: level(noise),
    }
    else => fail Problem.wrong_count
  }

  if stock.clear <= stock.dense { fail Problem.dense_above_clear }
  stock
}

fn Layout.advance(edit self, width: Int) {
  @cursor += width
  @length = max(@length, @cursor)
  @page_behind = 0
}

fn Layout.add_page(edit self, width: Int) {
  @features.push(Feature { mark: :page, start: @cursor, end: @cursor + width })
  @advance(width)
  @page_behind = width
}

fn Layout.overlap(edit self, width: Int) {
  if width >= @page_behind { fail Problem.bad_overlap }
  @cursor -= width
  @page_behind = 0
}

// An overlay takes up no film. It lies on whatever the later lines put there.
fn Layout.add_overlay(edit self, mark: Mark, numbers: [u32]) {
  width = only_width(numbers.first_items(1))
  start = match numbers {
    [_] => @cursor
    [_, offset] => @cursor + offset
    else => fail Problem.wrong_count
  }

  @features.push(Feature { mark, start, end: start + width })
}

fn Layout.add_point(edit self, mark: Mark) {
  @features.push(Feature { mark, start: @cursor, end: @cursor })
}
