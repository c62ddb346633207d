// Compares rounds of retakes with a slow model that's written from the ticket's words alone, and
// rounds of resumes with a scan that nothing interrupted.
import random
import ./catalog { Frame }
import ./corrections
import ./films { invented, readings_of, reel_of }
import ./listing { Listing }
import ./lists { pictures_of, printed }
import ./readback
import ./retake
import ./revision { Revision }
import ./rig { Machine, Reading }
import ./runs { resumed, scanned }
import ./simulator { Picture, Simulator }

data Steps { start: Int, end: Int }
data Fix { first: Int, last: Int, pages: List<Steps>, blanks: List<Steps> }

// `step` is the one on the list's `# incomplete` line.
data Model { rows: List<Frame>, retired: List<Int>, step: Int? }

// Where the machine fails, if it does.
data Trouble { jam: Int?, sticks_from: Int? }

fn Steps.position(self) -> Int { (@start + @end) / 2 }

fn Model.index_of(self, number: Int) -> Int? { @rows.find_where(row => row.number == number) }

fn Model.is_done(self, fix: Fix) -> Bool {
  @retired.has(fix.first) and @retired.has(fix.last) and fix.pages.all(page => {
    @rows.any(row => row.kind is :retaken and row.start == page.start and row.end == page.end)
  })
}

fn Model.rows_of(self, fix: Fix) -> List<Frame> {
  top = @index_of(fix.first) else return []
  bottom = @index_of(fix.last) else return []
  if top <= bottom { copy @rows[top..bottom + 1] } else { [] }
}

fn Model.accepts(self, fixes: [Fix]) -> Bool {
  if @rows.any(row => fixes.count(fix => @rows_of(fix).has(row)) > 1) { return false }
  for fix in fixes {
    own = @rows_of(fix)
    [top, ..] = own else return false
    if forgets_a_page(own, fix) { return false }
    for row in @rows.filter(row => not own.has(row)) {
      if own.any(mine => are_touching_slices(row, mine) or are_touching_slices(mine, row)) {
        return false
      }

      for page in fix.pages {
        if row.position == page.position() { return false }
        if (row.position < page.position()) != (row.position < top.position) { return false }
      }
    }

    for page in fix.pages {
      if @step is some(step) and page.position() >= step { return false }
      if fix.pages.count(other => other.position() == page.position()) > 1 { return false }
      for earlier in fixes.filter(
        other => @rows_of(other).any(row => row.position < top.position)
      ) {
        if earlier.pages.any(other => other.position() >= page.position()) { return false }
      }
    }
  }

  true
}

fn Model.undoes_a_group(self, fixes: [Fix]) -> Bool {
  finished = fixes.filter(fix => @is_done(fix)).flat_map(fix => fix.pages)
  fixes.any(fix => @rows_of(fix).any(row => {
    page = Steps { start: row.start, end: row.end }
    finished.has(page) and not fix.pages.has(page)
  }))
}

fn are_touching_slices(above: Frame, below: Frame) -> Bool {
  above.kind is :doubtful and below.kind is :doubtful and above.end == below.start
}

fn forgets_a_page(rows: [Frame], fix: Fix) -> Bool {
  covers = fix.pages + fix.blanks
  var run = 0
  for at in (rows.map(row => row.start).min() else 0)..(rows.map(row => row.end).max() else 0) {
    is_left_out = rows.any(row => row.start <= at < row.end)
      and not covers.any(cover => cover.start <= at < cover.end)
    run = if is_left_out { run + 1 } else { 0 }
    if run == 74 { return true }
  }

  false
}

fn frame_for(page: Steps, number: Int, readings: [Reading]) -> Frame {
  own = readings[page.start..page.end]
  peak = own.filter_map(reading => reading.max()).max() else panic("a page isn't empty")
  contrast =
    own.sum(seen => (seen[1..7].sum(level => Int(level)) - 3 * (Int(seen[0]) + seen[7])) / 6)
  Frame {
    number,
    position: page.position(),
    start: page.start,
    end: page.end,
    kind: :retaken,
    polarity: if contrast > 0 { :positive } else { :negative },
    lamp: if peak <= 30 { 800 } else { 24_000 / Int(peak) },
  }
}

// Returns the pictures that are taken.
fn Model.retake(edit self, fixes: [Fix], readings: [Reading], trouble: Trouble) -> List<Frame> {
  var taken = List<Frame>()
  for page in fixes.flat_map(fix => fix.pages).sorted_by(page => page.position()) {
    if trouble.jam is some(jam) and page.position() > jam { break }
    taken.push(frame_for(page, @rows.size + @retired.size + taken.size + 1, readings))
    if trouble.sticks_from is some(from) and page.position() >= from { break }
  }

  before = copy self
  for fix in fixes {
    pictures = taken.filter(frame => fix.pages.any(page => page.position() == frame.position))
    leaving = if pictures.size == fix.pages.size { before.rows_of(fix) } else { copy pictures }
    @rows.extend(pictures)
    @rows.retain(row => not leaving.has(row))
    @retired.extend(leaving.map(row => row.number))
  }

  @rows.sort_by(row => row.position)
  @retired.sort()
  taken
}

// Draws a group that's often right, and otherwise wrong by a little.
fn draw_fix(rows: [Frame], reel_length: Int, edit rng: random.Rng) -> Fix {
  var top = rng.below(rows.size)
  var bottom = min(top + rng.below(2), rows.size - 1)
  if rng.chance(0.9) {
    while top > 0 and are_touching_slices(rows[top - 1], rows[top]) { top -= 1 }
    while bottom + 1 < rows.size and are_touching_slices(rows[bottom], rows[bottom + 1]) {
      bottom += 1
    }
  }

  var fix = Fix { first: rows[top].number, last: rows[bottom].number, pages: [], blanks: [] }
  if rng.chance(0.05) { fix.last = rng.between(0, 30) }
  (from, to) = (rows[top].start, max(rows[top].end, rows[bottom].end))
  for _ in 0..rng.below(4) {
    start = min(rng.between(max(from - 90, 0), to - 1), reel_length - 1)
    fix.pages.push(Steps { start, end: min(start + rng.between(1, 256), reel_length) })
  }

  if fix.pages.is_empty() or rng.chance(0.8) {
    fix.blanks.push(Steps { start: from, end: max(to - rng.below(80), from + 1) })
  }

  fix
}

fn text_of(fixes: [Fix]) -> Text {
  var text = ""
  for fix in fixes {
    text.add("replace {fix.first} {fix.last}\n")
    for page in fix.pages { text.add("page {page.start} {page.end}\n") }
    for blank in fix.blanks { text.add("blank {blank.start} {blank.end}\n") }
  }

  text
}

// Puts a jam or a stuck glass between two lines of the description, or else nothing.
fn draw_trouble(description: Str, edit rng: random.Rng) -> (Text, Trouble) {
  lines = description.lines()
  cut = rng.below(lines.size)
  word = if lines[cut].starts_with("overlap") {
    ""
  } else {
    ["", "jam", "stuck-glass"][rng.below(3)]
  }

  faulty = "{lines[..cut].join("\n")}\n{word}\n{lines[cut..].join("\n")}"
  features = reel_of(faulty).features
  (
    faulty,
    Trouble {
      jam: features.first_where(feature => feature.mark is :jam)?.start,
      sticks_from: features.first_where(feature => feature.mark is :stuck_glass)?.start,
    },
  )
}

// Returns none for a refusal. The new list comes back by way of its printed form.
fn run(description: Str, list: Listing, fixes: [Fix]) -> (Listing, List<Picture>)? {
  film = reel_of(description)
  revision = Revision(list, corrections.parse(text_of(fixes), film.length)) catch _ { return none }
  var machine = Simulator.new(film)
  outcome = with Machine = edit machine { retake.retake_pages(revision) }
  (readback.parse(printed(outcome.list, outcome.steps_reversed)), machine.pictures)
}

test "retakes agree with the model, and can always be run again" (seed: u32) {
  var rng = random.new(seed)
  description = "{invented(5, seed)}page 130\noverlap 30\npage 140\ngap 20\npage 100"
  readings = readings_of(description)
  var list =
    scanned(if rng.chance(0.5) { description } else { draw_trouble(description, edit rng).0 })
  var model = Model { rows: list.rows, retired: [], step: list.incomplete?.from }
  var fixes = List<Fix>(), is_rerun = false
  for _ in 0..12 {
    if model.rows.is_empty() { break }
    if not is_rerun {
      kept = fixes.filter(fix => model.is_done(fix) and rng.chance(0.7))
      fixes =
        kept + List.filled_by(rng.between(1, 3), _ => draw_fix(model.rows, readings.size, edit rng))
    }

    pending = fixes.filter(fix => not model.is_done(fix))
    (faulty, trouble) = draw_trouble(description, edit rng)
    result = run(faulty, list, fixes)
    expect (result is not none) == (model.accepts(pending) and not model.undoes_a_group(fixes))
    (revised, pictures) = result else {
      expect not is_rerun
      continue
    }

    taken = model.retake(pending, readings, trouble)
    expect pictures == pictures_of(taken)
    expect revised.rows == model.rows
    expect revised.retired().flat_map(span => List.filled_by(span.width(), i => span.start + i))
      == model.retired
    list = revised
    is_rerun = rng.chance(0.6)
  }
}

// A fault may come in the middle of any of these: overlaps, a foldout, fog and pages that touch.
const troubled_pages: Str = """
  page 130
  overlap 30
  page 140
  page 150
  page 300
  gap 20
  fog 200
  page 140
  gap 30
  page 100
  """

// Puts retaken rows among the slices of some stretches, as an older version's list may have.
fn with_stretches_divided(list: Listing, edit rng: random.Rng) -> Listing {
  var rows = List<Frame>(), highest = list.highest
  for row in list.rows {
    if rows.last() is some(above) and are_touching_slices(above, row) and rng.chance(0.2) {
      position = above.position + 1
      highest += 1
      rows.push(Frame {
        ..row,
        number: highest,
        position,
        start: position - 50,
        end: position + 50,
        kind: :retaken,
      })
    }

    rows.push(row)
  }

  Listing(rows, highest, list.incomplete)
}

fn revise(list: Listing, fixes: [Fix], reel_length: Int) -> Revision? {
  Revision(list, corrections.parse(text_of(fixes), reel_length)) catch _ { return none }
}

test "corrections that were accepted are accepted again, wherever a fault comes" (seed: u32) {
  var rng = random.new(seed)
  description = "gap 100\n{troubled_pages}"
  readings = readings_of(description)
  var list = with_stretches_divided(scanned(description), edit rng), kept = List<Fix>()
  for _ in 0..30 {
    if list.rows.is_empty() { break }
    fixes =
      kept + List.filled_by(rng.between(1, 2), _ => draw_fix(list.rows, readings.size, edit rng))
    revision = revise(list, fixes, readings.size) else continue
    pictures = List.filled_by(revision.pages.size, at => {
      steps = revision.pages[at].steps
      frame_for(Steps { start: steps.start, end: steps.end }, list.highest + at + 1, readings)
    })

    for count in 0..=pictures.size {
      expect revise(revision.revised_list(pictures[..count]), fixes, readings.size) is not none
    }

    list = revision.revised_list(pictures[..rng.between(0, pictures.size)])
    kept = if rng.chance(0.8) { fixes } else { [] }
  }
}

test "however often it's resumed, a scan gives the list that it would have given" (seed: u32) {
  var rng = random.new(seed)
  description = "{invented(8, seed)}{troubled_pages}"
  var list = scanned(draw_trouble(description, edit rng).0)
  while list.incomplete is not none { list = resumed(draw_trouble(description, edit rng).0, list) }

  expect list == scanned(description)
}

test "a scan can be resumed after each of its pictures" (seed: u32) {
  description = "{invented(3, seed)}{troubled_pages}"
  sticking = "stuck-glass\n{description}"
  var list = scanned(sticking)
  while list.incomplete is not none { list = resumed(sticking, list) }

  expect list == scanned(description)
}

// Retakes as older versions did, which let a page lie beyond the `# incomplete` step.
fn retaken_anywhere(description: Str, list: Listing, fix: Fix) -> Listing? {
  (retaken, _) = try run(description, Listing(list.rows, list.highest, none), [fix])
  Listing(retaken.rows, retaken.highest, list.incomplete)
}

// The drawn retakes often put a row beyond the step at which the scan is to be resumed.
test "whatever is retaken between resumes, no page is passed over or listed in part" (seed: u32) {
  var rng = random.new(seed)
  description = "{invented(2, seed)}{troubled_pages}"
  length = reel_of(description).length
  whole = scanned(description).rows
  sticking = "stuck-glass\n{description}"
  var list = scanned(sticking)
  while list.incomplete is some(incomplete) {
    from = incomplete.from
    var revised = copy list
    if not list.rows.is_empty() {
      var fix = draw_fix(list.rows.last_items(5), length, edit rng)
      if whole.first_where(row => row.start >= from + rng.below(200)) is some(later)
          and rng.chance(0.3) {
        fix.pages.push(Steps { start: later.start, end: later.end })
      }

      if retaken_anywhere(description, list, fix) is some(retaken) { revised = retaken }
    }

    list = resumed(sticking, revised)
    to = list.incomplete?.from else length
    for row in whole.filter(row => from <= row.position < to) {
      // In doubt, the slices may differ, but no step is more than half a slice from a picture.
      reach = if row.kind is :page { 0 } else { 32 }
      expect list.rows.any(other => (other.position - row.position).abs() <= reach)
    }

    for row in list.rows.filter(row => row.number > revised.highest and row.kind is :page) {
      expect whole.any(other => Frame { ..other, number: row.number } == row)
    }
  }
}
