// Compares rounds of retakes with a slow model, which follows README.md's rules and uses none of
// the program's logic.
import random
import ./catalog { Frame }
import ./draws {
  Fix, Steps, Trouble, are_touching_slices, draw_fix, draw_trouble, text_of, troubled_pages,
}
import ./films { invented, readings_of }
import ./listing { Listing }
import ./lists { pictures_of }
import ./rig { Reading }
import ./runs { retaken, revision_of, scanned }

// `step` is the one on the list's `# incomplete` line.
data Model { rows: List<Frame>, retired: List<Int>, step: Int? }

fn Steps.position(self) -> Int { (@start + @end) / 2 }

fn Model.index_of(self, number: Int) -> Int? { @rows.find_where(row => row.number == number) }

fn Model.is_done(self, fix: Fix) -> Bool {
  @retired.has(fix.first) and @retired.has(fix.last) and fix.pages.all(page => {
    @rows.any(row => row.kind is :retaken and row.start == page.start and row.end == page.end)
  })
}

fn Model.rows_of(self, fix: Fix) -> List<Frame> {
  top = @index_of(fix.first) else return []
  bottom = @index_of(fix.last) else return []
  if top <= bottom { copy @rows[top..bottom + 1] } else { [] }
}

fn Model.accepts(self, fixes: [Fix]) -> Bool {
  if @rows.any(row => fixes.count(fix => @rows_of(fix).has(row)) > 1) { return false }
  for fix in fixes {
    own = @rows_of(fix)
    [top, ..] = own else return false
    if forgets_a_page(own, fix) { return false }
    for row in @rows.filter(row => not own.has(row)) {
      if own.any(mine => are_touching_slices(row, mine) or are_touching_slices(mine, row)) {
        return false
      }

      for page in fix.pages {
        if row.position == page.position() { return false }
        if (row.position < page.position()) != (row.position < top.position) { return false }
      }
    }

    for page in fix.pages {
      if @step is some(step) and page.position() >= step { return false }
      if fix.pages.count(other => other.position() == page.position()) > 1 { return false }
      for earlier in fixes.filter(
        other => @rows_of(other).any(row => row.position < top.position)
      ) {
        if earlier.pages.any(other => other.position() >= page.position()) { return false }
      }
    }
  }

  true
}

fn Model.undoes_a_group(self, fixes: [Fix]) -> Bool {
  finished = fixes.filter(fix => @is_done(fix)).flat_map(fix => fix.pages)
  fixes.any(fix => @rows_of(fix).any(row => {
    page = Steps { start: row.start, end: row.end }
    finished.has(page) and not fix.pages.has(page)
  }))
}

fn forgets_a_page(rows: [Frame], fix: Fix) -> Bool {
  covers = fix.pages + fix.blanks
  var run = 0
  for at in (rows.map(row => row.start).min() else 0)..(rows.map(row => row.end).max() else 0) {
    is_left_out = rows.any(row => row.start <= at < row.end)
      and not covers.any(cover => cover.start <= at < cover.end)
    run = if is_left_out { run + 1 } else { 0 }
    if run == 74 { return true }
  }

  false
}

fn frame_for(page: Steps, number: Int, readings: [Reading]) -> Frame {
  own = readings[page.start..page.end]
  peak = own.filter_map(reading => reading.max()).max() else panic("a page isn't empty")
  contrast =
    own.sum(seen => (seen[1..7].sum(level => Int(level)) - 3 * (Int(seen[0]) + seen[7])) / 6)
  Frame {
    number,
    position: page.position(),
    start: page.start,
    end: page.end,
    kind: :retaken,
    polarity: if contrast > 0 { :positive } else { :negative },
    lamp: if peak <= 30 { 800 } else { 24_000 / Int(peak) },
  }
}

// Returns the pictures that are taken.
fn Model.retake(edit self, fixes: [Fix], readings: [Reading], trouble: Trouble) -> List<Frame> {
  var taken = List<Frame>()
  for page in fixes.flat_map(fix => fix.pages).sorted_by(page => page.position()) {
    if trouble.jam is some(jam) and page.position() > jam { break }
    taken.push(frame_for(page, @rows.size + @retired.size + taken.size + 1, readings))
    if trouble.sticks_from is some(from) and page.position() >= from { break }
  }

  before = copy self
  for fix in fixes {
    pictures = taken.filter(frame => fix.pages.any(page => page.position() == frame.position))
    leaving = if pictures.size == fix.pages.size { before.rows_of(fix) } else { copy pictures }
    @rows.extend(pictures)
    @rows.retain(row => not leaving.has(row))
    @retired.extend(leaving.map(row => row.number))
  }

  @rows.sort_by(row => row.position)
  @retired.sort()
  taken
}

test "retakes agree with the model, and can always be run again" (seed: u32) {
  var rng = random.new(seed)
  description = "{invented(5, seed)}page 130\noverlap 30\npage 140\ngap 20\npage 100"
  readings = readings_of(description)
  var list =
    scanned(if rng.chance(0.5) { description } else { draw_trouble(description, edit rng).0 })
  var model = Model { rows: list.rows, retired: [], step: list.incomplete?.from }
  var fixes = List<Fix>(), is_rerun = false
  for _ in 0..12 {
    if model.rows.is_empty() { break }
    if not is_rerun {
      kept = fixes.filter(fix => model.is_done(fix) and rng.chance(0.7))
      fixes =
        kept + List.filled_by(rng.between(1, 3), _ => draw_fix(model.rows, readings.size, edit rng))
    }

    pending = fixes.filter(fix => not model.is_done(fix))
    (faulty, trouble) = draw_trouble(description, edit rng)
    result = retaken(faulty, list, text_of(fixes))
    expect (result is not none) == (model.accepts(pending) and not model.undoes_a_group(fixes))
    (revised, pictures) = result else {
      expect not is_rerun
      continue
    }

    taken = model.retake(pending, readings, trouble)
    expect pictures == pictures_of(taken)
    expect revised.rows == model.rows
    expect revised.retired().flat_map(span => List.filled_by(span.width(), i => span.start + i))
      == model.retired
    list = revised
    is_rerun = rng.chance(0.6)
  }
}

// Puts retaken rows among the slices of some stretches, as an older version's list may have.
fn with_stretches_divided(list: Listing, edit rng: random.Rng) -> Listing {
  var rows = List<Frame>(), highest = list.highest
  for row in list.rows {
    if rows.last() is some(above) and are_touching_slices(above, row) and rng.chance(0.2) {
      position = above.position + 1
      highest += 1
      rows.push(Frame {
        ..row,
        number: highest,
        position,
        start: position - 50,
        end: position + 50,
        kind: :retaken,
      })
    }

    rows.push(row)
  }

  Listing(rows, highest, list.incomplete)
}

test "corrections that were accepted are accepted again, wherever a fault comes" (seed: u32) {
  var rng = random.new(seed)
  description = "gap 100\n{troubled_pages}"
  readings = readings_of(description)
  var list = with_stretches_divided(scanned(description), edit rng), kept = List<Fix>()
  for _ in 0..30 {
    if list.rows.is_empty() { break }
    fixes =
      kept + List.filled_by(rng.between(1, 2), _ => draw_fix(list.rows, readings.size, edit rng))
    revision = revision_of(list, text_of(fixes), readings.size) else continue
    pictures = List.filled_by(revision.pages.size, at => {
      steps = revision.pages[at].steps
      frame_for(Steps { start: steps.start, end: steps.end }, list.highest + at + 1, readings)
    })

    for count in 0..=pictures.size {
      after_fault = revision.revised_list(pictures[..count])
      expect revision_of(after_fault, text_of(fixes), readings.size) is not none
    }

    list = revision.revised_list(pictures[..rng.between(0, pictures.size)])
    kept = if rng.chance(0.8) { fixes } else { [] }
  }
}
