// Checks the corrections against the list, and revises the list by the pictures that were taken.
import ./catalog { Frame, shows }
import ./corrections { Group, Page }
import ./listing { Incomplete, Listing, is_sound }
import ./refusal { Refusal }
import ./rig { narrowest_page, width_error }
import ./spans { Span, gaps }

// A scan lists a page as narrow as this, so this much film can't be left out by accident.
const forgotten_width = narrowest_page - width_error

// A group that isn't done yet, with the indexes of its rows in the list.
data Located { rows: Span, group: Group }

// The list's rows at the indexes `rows` make way for the pages from `first_page` up to `end_page`.
data Replacement { rows: Span, first_page: Int, end_page: Int }

// `pages` has all that are to be captured. They and the replacements are in film order.
pub type Revision {
  pub readonly list: Listing,
  pub readonly pages: List<Page> = [],
  replacements: List<Replacement> = [],
}
  claim every j in 0..@pages.size {
    every i in 0..j { @pages[i].position() < @pages[j].position() }
  }
  claim if @list.incomplete is some(incomplete) {
    every page in @pages { page.position() < incomplete.from }
  }
  claim every each in @replacements { each.fits_in(@list.rows, @pages) }
  claim every j in 0..@replacements.size {
    every i in 0..j {
      @replacements[i].rows.end <= @replacements[j].rows.start
        and @replacements[i].end_page <= @replacements[j].first_page
    }
  }

// Whether its rows and pages exist, and the pages are between the rows on either side.
spec fn Replacement.fits_in(self, rows: [Frame], pages: [Page]) -> Bool {
  0 <= @rows.start
    and @rows.end <= rows.size
    and 0 <= @first_page <= @end_page <= pages.size
    and every at in @first_page..@end_page { is_between(pages[at], rows, @rows) }
}

spec fn is_between(page: Page, rows: [Frame], own: Span) -> Bool {
  (if 0 < own.start <= rows.size { rows[own.start - 1].position < page.position() })
    and if 0 <= own.end < rows.size { page.position() < rows[own.end].position }
}

// Whether the replacement has the rows from the group's first frame to its last, and all its pages.
spec fn Replacement.stands_for(self, group: Group, rows: [Frame], pages: [Page]) -> Bool {
  are_rows_of(group, rows, @rows)
    and 0 <= @first_page <= @end_page <= pages.size
    and every page in group.pages {
      any at in @first_page..@end_page { pages[at] == page }
    }
}

spec fn are_rows_of(group: Group, rows: [Frame], own: Span) -> Bool {
  0 <= own.start
    and own.end <= rows.size
    and rows[own.start].number == group.first
    and rows[own.end - 1].number == group.last
}

// Whether the frames are of the first pages, in order, and are numbered on from `highest`.
pub spec fn are_pictures_of(taken: [Frame], pages: [Page], highest: Int) -> Bool {
  taken.size <= pages.size
    and every at, frame in taken { is_picture_of(frame, pages[at], highest + at + 1) }
}

pub spec fn is_picture_of(frame: Frame, page: Page, number: Int) -> Bool {
  frame.number == number
    and frame.position == page.position()
    and frame.start == page.steps.start
    and frame.end == page.steps.end
    and frame.kind is :retaken
}

// Whether each row is still in `now`, or else every page of its group is whole in a new picture.
// That leaves out a page that the group doesn't give, even if only those rows showed it whole.
pub spec fn Revision.loses_no_page(self, now: [Frame]) -> Bool {
  every index, row in @list.rows {
    now.has(row) or any each in @replacements {
      each.rows.has(index) and every at in each.first_page..each.end_page {
        is_retaken(@pages[at], now, @list.highest)
      }
    }
  }
}

spec fn is_retaken(page: Page, rows: [Frame], highest: Int) -> Bool {
  any row in rows {
    row.number > highest and shows(row, page.steps.start, page.steps.end)
  }
}

pub fn Revision.new(take list: Listing, groups: [Group]) -> Revision {
  claim if succeeds { result.list == old list }
  claim if succeeds {
    every each in result.replacements {
      any group in groups { each.stands_for(group, result.list.rows, result.pages) }
    }
  }

  pending = locate(list, groups)
  var revision = Revision { list }
  for at, each in pending {
    invariant revision.list == old list and revision.replacements.size == at

    revision.add(each.rows, each.group.pages)
  }

  for each in pending {
    check_covered(revision.list.rows[each.rows.start..each.rows.end], each.group)
  }

  revision
}

// `taken` has a frame for each of the first pages, and for all of them unless the machine failed.
pub fn Revision.revised_list(self, taken: [Frame]) -> Listing {
  proved require are_pictures_of(taken, @pages, @list.highest)
  claim result.highest == @list.highest + taken.size
  claim every row in result.rows { @list.rows.has(row) or taken.has(row) }
  claim @loses_no_page(result.rows)

  var rows = List<Frame>(), next = 0
  for done, replacement in @replacements {
    invariant is_sound(rows, @list.highest + taken.size)

    // The rows so far come before all the old rows and all the pictures that are still to be added.
    invariant every row in rows {
      every i in next..@list.rows.size { comes_before(row, @list.rows[i]) }
    }

    invariant every row in rows {
      every later in @replacements[done..] {
        every at in later.first_page..min(later.end_page, taken.size) {
          comes_before(row, taken[at])
        }
      }
    }

    if not replacement.is_finished(taken.size) { continue }
    rows.extend(@list.rows[next..replacement.rows.start])
    if replacement.first_page < replacement.end_page {
      rows.extend(taken[replacement.first_page..replacement.end_page])
    }

    next = replacement.rows.end
  }

  rows.extend(@list.rows[next..])
  Listing(rows, @list.highest + taken.size, @list.incomplete)
}

spec fn comes_before(first: Frame, second: Frame) -> Bool {
  first.position < second.position and first.number != second.number
}

fn Replacement.is_finished(self, pictures: Int) -> Bool {
  @end_page <= pictures or @first_page == @end_page
}

// Returns the groups that aren't done, in the list's order.
fn locate(list: Listing, groups: [Group]) -> List<Located> {
  claim if succeeds {
    are_apart(result) and every each in result {
      groups.has(each.group) and are_rows_of(each.group, list.rows, each.rows)
    }
  }

  var indexes = Map<Int, Int>(), retaken = Set<Span>()
  for index, row in list.rows {
    invariant every number, at in indexes { 0 <= at < index and list.rows[at].number == number }

    indexes[row.number] = index
    if row.kind is :retaken { retaken.add(row.steps()) }
  }

  var pending = List<Located>(), done_pages = Map<Span, Int>()
  for group in groups {
    // The list doesn't say which group retired a frame, so one may only look done.
    is_done = [group.first, group.last].all(n => 1 <= n <= list.highest and not indexes.has(n))
      and group.pages.all(page => retaken.has(page.steps))
    if is_done {
      for page in group.pages { done_pages[page.steps] = group.line }
    } else {
      pending.push(Located { rows: rows_of(group, list.rows, indexes), group })
    }
  }

  pending.sort_by_int(each => each.rows.start)
  check_apart(pending)
  for each in pending {
    check_undoes_none(list.rows[each.rows.start..each.rows.end], each.group, done_pages)
  }

  check_joins_none(list.rows, pending)
  pending
}

// `indexes` says where each number is in `rows`.
fn rows_of(group: Group, rows: [Frame], indexes: Map<Int, Int>) -> Span {
  line = group.line
  top = indexes.get(group.first)
    else fail Refusal { line, reason: "frame {group.first} isn't a row" }
  bottom = indexes.get(group.last)
    else fail Refusal { line, reason: "frame {group.last} isn't a row" }
  if bottom < top {
    fail Refusal { line, reason: "frame {group.last} is above frame {group.first} in the list" }
  }

  if is_inside_a_stretch(rows, top) or is_inside_a_stretch(rows, bottom + 1) {
    fail Refusal { line, reason: "the group has only part of a doubtful stretch" }
  }

  Span { start: top, end: bottom + 1 }
}

// Whether the row at this index and the one above it are slices of one doubtful stretch.
fn is_inside_a_stretch(rows: [Frame], index: Int) -> Bool {
  above = rows.get(index - 1) else return false
  below = rows.get(index) else return false
  are_one_stretch(above, below)
}

fn are_one_stretch(above: Frame, below: Frame) -> Bool {
  above.kind is :doubtful and below.kind is :doubtful and above.end == below.start
}

spec fn are_apart(pending: [Located]) -> Bool {
  every j in 0..pending.size {
    every i in 0..j { pending[i].rows.end <= pending[j].rows.start }
  }
}

fn check_apart(pending: [Located]) {
  claim if succeeds { are_apart(pending) }

  for i in 1..pending.size {
    if pending[i].rows.start < pending[i - 1].rows.end {
      group = pending[i].group
      fail Refusal {
        line: group.line,
        reason: "frame {group.first} is also in the group at line {pending[i - 1].group.line}",
      }
    }
  }
}

// A group is done only while its pages are rows, so the file would be refused on the new list if
// one had left. `done_pages` has the line of each such page's group.
fn check_undoes_none(rows: [Frame], group: Group, done_pages: Map<Span, Int>) {
  own = Set.of(group.pages.map(page => page.steps))
  for row in rows {
    steps = row.steps()
    if done_pages.get(steps) is some(done) and not own.has(steps) {
      fail Refusal {
        line: group.line,
        reason: "frame {row.number} is a page of the group at line {done}, which is done, so delete that group",
      }
    }
  }
}

// An older version's list may have a retaken row inside a stretch. A group with no pages drops its
// rows whatever the fault, which could leave an unfinished group with only part of that stretch.
fn check_joins_none(rows: [Frame], pending: [Located]) {
  if pending.is_empty() { return }
  dropped = pending.filter(each => each.group.pages.is_empty()).map(each => each.rows)
  kept = gaps(dropped, Span { start: 0, end: rows.size })
  for at in 1..kept.size {
    (above, below) = (kept[at - 1], kept[at])
    if not are_one_stretch(rows[above.end - 1], rows[below.start]) { continue }
    beside = pending.first_where(
      each => each.rows.end == above.end or each.rows.start == below.start
    ) else continue
    fail Refusal {
      line: beside.group.line,
      reason: "dropping frame {rows[above.end].number} would join the group to more of its doubtful stretch, so put that frame in the group",
    }
  }
}

// The rows on either side count even if another group replaces them, since a fault may keep them.
fn Revision.add(edit self, rows: Span, take pages: List<Page>) {
  proved require 0 <= rows.start and rows.end <= @list.rows.size
  proved require every each in @replacements { each.rows.end <= rows.start }
  claim @list == old @list and (old @pages).is_prefix_of(@pages)
  claim if succeeds {
    @replacements
        == old @replacements
          + [Replacement { rows, first_page: (old @pages).size, end_page: @pages.size }]
      and every page in old pages {
        any at in (old @pages).size..@pages.size { @pages[at] == page }
      }
  }

  pages.sort_by_int(page => page.position())
  first_page = @pages.size
  for page in pages {
    if @list.incomplete is some(incomplete) { check_scanned(page, incomplete) }
    check_between(page, @list.rows.get(rows.start - 1), @list.rows.get(rows.end))
    if @pages.last() is some(earlier) { check_beyond(page, earlier) }
    if @list.highest + @pages.size == Int.max_value() - 1 {
      fail Refusal { line: page.line, reason: "there's no frame number left for this page" }
    }

    @pages.push(page)
  }

  @replacements.push(Replacement { rows, first_page, end_page: @pages.size })
}

// A resume takes every page from the step on, whatever has been retaken there.
fn check_scanned(page: Page, incomplete: Incomplete) {
  if page.position() >= incomplete.from {
    fail Refusal {
      line: page.line,
      reason: "position {page.position()} isn't before step {incomplete.from}, where the list is incomplete, so resume first",
    }
  }
}

fn check_between(page: Page, above: Frame?, below: Frame?) {
  line = page.line
  position = page.position()
  if above is some(row) and position <= row.position {
    fail Refusal { line, reason: "position {position} isn't after that of frame {row.number}" }
  }

  if below is some(row) and position >= row.position {
    fail Refusal { line, reason: "position {position} isn't before that of frame {row.number}" }
  }
}

fn check_beyond(page: Page, earlier: Page) {
  if page.position() <= earlier.position() {
    fail Refusal {
      line: page.line,
      reason: "position {page.position()} isn't after that of the page at line {earlier.line}",
    }
  }
}

fn check_covered(rows: [Frame], group: Group) {
  listed = rows.map(row => row.steps())
  all_film = Span { start: 0, end: Int.max_value() }
  accounted_for = gaps(listed, all_film) + group.blanks + group.pages.map(page => page.steps)
  if gaps(accounted_for, all_film).first_where(run => run.width() >= forgotten_width) is some(run) {
    fail Refusal {
      line: group.line,
      reason: "no page or blank covers the {run.width()} steps from {run.start}",
    }
  }
}
