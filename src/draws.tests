// Helpers for tests that draw corrections and faults at random.
import random
import ./catalog { Frame }
import ./films { reel_of }

pub data Steps { start: Int, end: Int }
pub data Fix { first: Int, last: Int, pages: List<Steps>, blanks: List<Steps> }

// Where the machine fails, if it does.
pub data Trouble { jam: Int?, sticks_from: Int? }

// The tests keep their own copy of this rule, so that a slip in the program's can't pass them.
pub fn are_touching_slices(above: Frame, below: Frame) -> Bool {
  above.kind is :doubtful and below.kind is :doubtful and above.end == below.start
}

// A fault may come in the middle of any of these: overlaps, a foldout, fog and pages that touch.
pub const troubled_pages: Str = """
  page 130
  overlap 30
  page 140
  page 150
  page 300
  gap 20
  fog 200
  page 140
  gap 30
  page 100
  """

// Draws a group that's often right, and otherwise wrong by a little.
pub fn draw_fix(rows: [Frame], reel_length: Int, edit rng: random.Rng) -> Fix {
  var top = rng.below(rows.size)
  var bottom = min(top + rng.below(2), rows.size - 1)
  if rng.chance(0.9) {
    while top > 0 and are_touching_slices(rows[top - 1], rows[top]) { top -= 1 }
    while bottom + 1 < rows.size and are_touching_slices(rows[bottom], rows[bottom + 1]) {
      bottom += 1
    }
  }

  var fix = Fix { first: rows[top].number, last: rows[bottom].number, pages: [], blanks: [] }
  if rng.chance(0.05) { fix.last = rng.between(0, 30) }
  (from, to) = (rows[top].start, max(rows[top].end, rows[bottom].end))
  for _ in 0..rng.below(4) {
    start = min(rng.between(max(from - 90, 0), to - 1), reel_length - 1)
    fix.pages.push(Steps { start, end: min(start + rng.between(1, 256), reel_length) })
  }

  if fix.pages.is_empty() or rng.chance(0.8) {
    fix.blanks.push(Steps { start: from, end: max(to - rng.below(80), from + 1) })
  }

  fix
}

pub fn text_of(fixes: [Fix]) -> Text {
  var text = ""
  for fix in fixes {
    text.add("replace {fix.first} {fix.last}\n")
    for page in fix.pages { text.add("page {page.start} {page.end}\n") }
    for blank in fix.blanks { text.add("blank {blank.start} {blank.end}\n") }
  }

  text
}

// Puts a jam or a stuck glass between two lines of the description, or else nothing.
pub fn draw_trouble(description: Str, edit rng: random.Rng) -> (Text, Trouble) {
  lines = description.lines()
  cut = rng.below(lines.size)
  word = if lines[cut].starts_with("overlap") {
    ""
  } else {
    ["", "jam", "stuck-glass"][rng.below(3)]
  }

  faulty = "{lines[..cut].join("\n")}\n{word}\n{lines[cut..].join("\n")}"
  features = reel_of(faulty).features
  (
    faulty,
    Trouble {
      jam: features.first_where(feature => feature.mark is :jam)?.start,
      sticks_from: features.first_where(feature => feature.mark is :stuck_glass)?.start,
    },
  )
}
