// Reads the linguist's corrections: which rows to replace, and what's really on the film there.
import ./refusal { Refusal }
import ./rig { view_width }
import ./spans { Span }

// A true page, which fits in one picture. `line` is its line in the file.
pub data Page { steps: Span, line: Int } where 0 <= steps.start and steps.width() <= view_width

// Where the film stops for the page's picture.
pub fn Page.position(self) -> Int { @steps.middle() }

// `first` and `last` are the numbers of frames, and `line` is the `replace` line.
pub data Group { first: Int, last: Int, line: Int, pages: List<Page> = [], blanks: List<Span> = [] }

pub fn parse(corrections: [u8], reel_length: Int) -> List<Group> {
  var groups = List<Group>(), line = 0
  for text in corrections.split('\n') {
    line += 1
    (content, _) = text.cut('#')
    words = content.words().list()
    word = words.first() else continue
    if word == "replace" {
      check_last_group(groups)
      (first, last) = two_numbers(words[1..], line)
      groups.push(Group { first, last, line })
    } else if word == "page" or word == "blank" {
      edit group = groups.last()
        else fail Refusal { line, reason: "a page or a blank has to follow a replace line" }
      steps = parse_steps(words[1..], line)
      if word == "page" {
        group.pages.push(page_at(steps, reel_length, line))
      } else {
        group.blanks.push(steps)
      }
    } else {
      fail Refusal { line, reason: "expected replace, page or blank" }
    }
  }

  check_last_group(groups)
  groups
}

fn check_last_group(groups: [Group]) {
  if groups.last() is some(group) and group.pages.is_empty() and group.blanks.is_empty() {
    fail Refusal { line: group.line, reason: "a page or a blank has to follow this line" }
  }
}

fn two_numbers(words: [[u8]], line: Int) -> (Int, Int) {
  if words is [a, b] and a.parse_digits(10) is some(first) and b.parse_digits(10) is some(second) {
    return (first, second)
  }

  fail Refusal { line, reason: "expected two whole numbers" }
}

fn parse_steps(words: [[u8]], line: Int) -> Span {
  (start, end) = two_numbers(words, line)
  if start >= end {
    fail Refusal { line, reason: "the start has to be below the end" }
  }

  Span { start, end }
}

fn page_at(steps: Span, reel_length: Int, line: Int) -> Page {
  if steps.width() > view_width {
    fail Refusal { line, reason: "a page can be at most {view_width} steps wide" }
  }

  if steps.end > reel_length {
    fail Refusal { line, reason: "the page goes past the reel's end, at {reel_length}" }
  }

  Page { steps, line }
}
