// Checks the corrections against the list, and revises the list by the pictures that were taken.
import ./catalog { Frame }
import ./corrections { Group, Page }
import ./listing { Listing }
import ./refusal { Refusal }
import ./rig { narrowest_page, width_error }
import ./spans { Span, gaps }

// A scan lists a page as narrow as this, so this much film can't be left out by accident.
const forgotten_width = narrowest_page - width_error

// A group that isn't done yet, with the indexes of its rows in the list.
data Located { rows: Span, group: Group }

// The list's rows at the indexes `rows` make way for the pages from `first_page` up to `end_page`.
data Replacement { rows: Span, first_page: Int, end_page: Int }

// `pages` has all that are to be captured. They and the replacements are in film order.
pub type Revision {
  pub readonly list: Listing,
  pub readonly pages: List<Page> = [],
  replacements: List<Replacement> = [],
}

pub fn Revision.new(take list: Listing, groups: [Group]) -> Revision {
  pending = locate(list, groups)
  var revision = Revision { list }
  for each in pending { revision.add(each.rows, each.group.pages) }
  for each in pending {
    check_covered(revision.list.rows[each.rows.start..each.rows.end], each.group)
  }

  revision
}

// `taken` has a frame for each of the first pages, and for all of them unless the machine failed.
pub fn Revision.revised_list(self, taken: [Frame]) -> Listing {
  var rows = List<Frame>(), next = 0
  for replacement in @replacements {
    if not replacement.is_finished(taken.size) { continue }
    rows.extend(@list.rows[next..replacement.rows.start])
    for at in replacement.first_page..replacement.end_page { rows.push(taken[at]) }
    next = replacement.rows.end
  }

  rows.extend(@list.rows[next..])
  Listing(rows, @list.highest + taken.size, @list.incomplete)
}

fn Replacement.is_finished(self, pictures: Int) -> Bool {
  @end_page <= pictures or @first_page == @end_page
}

// Returns the groups that aren't done, in the list's order.
fn locate(list: Listing, groups: [Group]) -> List<Located> {
  var indexes = Map<Int, Int>(), retaken = Set<Span>()
  for index, row in list.rows {
    indexes[row.number] = index
    if row.kind is :retaken { retaken.add(Span { start: row.start, end: row.end }) }
  }

  var pending = List<Located>()
  for group in groups {
    is_done = [group.first, group.last].all(n => 1 <= n <= list.highest and not indexes.has(n))
      and group.pages.all(page => retaken.has(page.steps))
    if not is_done {
      pending.push(Located { rows: rows_of(group, list.rows, indexes), group })
    }
  }

  pending.sort_by_int(each => each.rows.start)
  check_apart(pending)
  pending
}

// `indexes` says where each number is in `rows`.
fn rows_of(group: Group, rows: [Frame], indexes: Map<Int, Int>) -> Span {
  line = group.line
  top = indexes.get(group.first)
    else fail Refusal { line, reason: "frame {group.first} isn't a row" }
  bottom = indexes.get(group.last)
    else fail Refusal { line, reason: "frame {group.last} isn't a row" }
  if bottom < top {
    fail Refusal { line, reason: "frame {group.last} is above frame {group.first} in the list" }
  }

  if is_inside_a_stretch(rows, top) or is_inside_a_stretch(rows, bottom + 1) {
    fail Refusal { line, reason: "the group has only part of a doubtful stretch" }
  }

  Span { start: top, end: bottom + 1 }
}

// Whether the row at this index and the one above it are slices of one doubtful stretch.
fn is_inside_a_stretch(rows: [Frame], index: Int) -> Bool {
  above = rows.get(index - 1) else return false
  below = rows.get(index) else return false
  above.kind is :doubtful and below.kind is :doubtful and above.end == below.start
}

fn check_apart(pending: [Located]) {
  for i in 1..pending.size {
    if pending[i].rows.start < pending[i - 1].rows.end {
      group = pending[i].group
      fail Refusal {
        line: group.line,
        reason: "frame {group.first} is also in the group at line {pending[i - 1].group.line}",
      }
    }
  }
}

// The rows on either side count even if another group replaces them, since a fault may keep them.
fn Revision.add(edit self, rows: Span, take pages: List<Page>) {
  pages.sort_by_int(page => page.position())
  first_page = @pages.size
  for page in pages {
    check_between(page, @list.rows.get(rows.start - 1), @list.rows.get(rows.end))
    if @pages.last() is some(earlier) { check_beyond(page, earlier) }
    if @list.highest + @pages.size == Int.max_value() - 1 {
      fail Refusal { line: page.line, reason: "there's no frame number left for this page" }
    }

    @pages.push(page)
  }

  @replacements.push(Replacement { rows, first_page, end_page: @pages.size })
}

fn check_between(page: Page, above: Frame?, below: Frame?) {
  line = page.line
  position = page.position()
  if above is some(row) and position <= row.position {
    fail Refusal { line, reason: "position {position} isn't after that of frame {row.number}" }
  }

  if below is some(row) and position >= row.position {
    fail Refusal { line, reason: "position {position} isn't before that of frame {row.number}" }
  }
}

fn check_beyond(page: Page, earlier: Page) {
  if page.position() <= earlier.position() {
    fail Refusal {
      line: page.line,
      reason: "position {page.position()} isn't after that of the page at line {earlier.line}",
    }
  }
}

fn check_covered(rows: [Frame], group: Group) {
  listed = rows.map(row => Span { start: row.start, end: row.end })
  all_film = Span { start: 0, end: Int.max_value() }
  accounted_for = gaps(listed, all_film) + group.blanks + group.pages.map(page => page.steps)
  if gaps(accounted_for, all_film).first_where(run => run.width() >= forgotten_width) is some(run) {
    fail Refusal {
      line: group.line,
      reason: "no page or blank covers the {run.width()} steps from {run.start}",
    }
  }
}
