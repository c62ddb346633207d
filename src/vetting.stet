// Checks the corrections against the list, and refuses any that can't be carried out safely.
import ./catalog { Frame }
import ./corrections { Group, Page }
import ./listing { Incomplete, Listing }
import ./refusal { Refusal }
import ./rig { narrowest_measured }
import ./spans { Span, gaps }

// A scan lists a page as narrow as this, so this much film can't be left out by accident.
const forgotten_width = narrowest_measured

// A group that isn't done yet, with the indexes of its rows in the list, and its pages in film
// order.
pub data Pending { group: read Group, rows: Span, pages: List<Page> }

// Returns the groups that aren't done, in the list's order. The refusals are tried in the order
// that they're written here, and only the first is reported.
pub fn vet(list: Listing, groups: [Group]) -> List<Pending> {
  claim if succeeds { are_apart(result) and are_in_place(result, list) }
  claim if succeeds {
    every each in result {
      any group in groups { each.stands_for(group, list.rows) }
    }
  }

  index = RowIndex(list)
  var pending = List<Pending>(), done_pages = Map<Span, Int>()
  for group in groups {
    if index.is_done(group) {
      for page in group.pages { done_pages[page.steps] = group.line }
      continue
    }

    rows = index.rows_of(group)  // This refuses a FIRST and LAST that don't give any.
    refuse_part_of_a_stretch(group, rows, list.rows)
    pending.push(Pending { group, rows, pages: group.pages.sorted_by(page => page.position()) })
  }

  pending.sort_by_int(each => each.rows.start)
  refuse_a_row_in_two_groups(pending)
  for each in pending { refuse_undoing_a_group(each, list.rows, done_pages) }
  refuse_joining_a_stretch(pending, list.rows)
  refuse_misplaced_pages(pending, list)
  for each in pending { refuse_forgotten_film(each, list.rows) }
  pending
}

// Whether it has the rows from the group's first frame to its last, and all of the group's pages.
pub spec fn Pending.stands_for(self, group: Group, rows: [Frame]) -> Bool {
  are_rows_of(group, rows, @rows) and every page in group.pages { @pages.has(page) }
}

pub spec fn are_rows_of(group: Group, rows: [Frame], own: Span) -> Bool {
  0 <= own.start
    and own.end <= rows.size
    and rows[own.start].number == group.first
    and rows[own.end - 1].number == group.last
}

pub spec fn are_apart(pending: [Pending]) -> Bool {
  every j in 0..pending.size {
    every i in 0..j { pending[i].rows.end <= pending[j].rows.start }
  }
}

// Whether each page has a place in the list, and is beyond all the pages before it.
pub spec fn are_in_place(pending: [Pending], list: Listing) -> Bool {
  every j, each in pending {
    are_in_place_after(pending[..j], each.pages, each.rows, list)
  }
}

spec fn are_in_place_after(earlier: [Pending], pages: [Page], own: Span, list: Listing) -> Bool {
  every at, page in pages {
    has_place(page, list, own) and are_before(page.position(), earlier, pages[..at])
  }
}

spec fn has_place(page: Page, list: Listing, own: Span) -> Bool {
  is_between(page, list.rows, own)
    and if list.incomplete is some(incomplete) { page.position() < incomplete.from }
}

pub spec fn is_between(page: Page, rows: [Frame], own: Span) -> Bool {
  (if 0 < own.start <= rows.size { rows[own.start - 1].position < page.position() })
    and if 0 <= own.end < rows.size { page.position() < rows[own.end].position }
}

// Whether these groups' pages, and the other pages, are all before the position.
spec fn are_before(position: Int, groups: [Pending], others: [Page]) -> Bool {
  (every page in others { page.position() < position }) and every each in groups {
    every page in each.pages { page.position() < position }
  }
}

// `by_number` says where each frame is among the list's rows, and `retaken` has the steps of each
// retaken row.
type RowIndex { by_number: Map<Int, Int>, retaken: Set<Span>, highest: Int }

fn RowIndex.new(list: Listing) -> RowIndex {
  claim every number, at in result.by_number {
    0 <= at < list.rows.size and list.rows[at].number == number
  }

  var by_number = Map<Int, Int>(), retaken = Set<Span>()
  for index, row in list.rows {
    by_number[row.number] = index
    if row.kind is :retaken { retaken.add(row.steps()) }
  }

  RowIndex { by_number, retaken, highest: list.highest }
}

fn RowIndex.is_retired(self, number: Int) -> Bool {
  1 <= number <= @highest and not @by_number.has(number)
}

// The list doesn't say which group retired a frame. So a group that was never carried out counts
// too, if others have retired its first and last frames and retaken its pages.
fn RowIndex.is_done(self, group: Group) -> Bool {
  @is_retired(group.first)
    and @is_retired(group.last)
    and group.pages.all(page => @retaken.has(page.steps))
}

fn RowIndex.rows_of(self, group: Group) -> Span {
  line = group.line
  top = @by_number.get(group.first)
    else fail Refusal { line, reason: "frame {group.first} isn't a row" }
  bottom = @by_number.get(group.last)
    else fail Refusal { line, reason: "frame {group.last} isn't a row" }
  if bottom < top {
    fail Refusal { line, reason: "frame {group.last} is above frame {group.first} in the list" }
  }

  Span { start: top, end: bottom + 1 }
}

fn refuse_part_of_a_stretch(group: Group, own: Span, rows: [Frame]) {
  if is_inside_a_stretch(rows, own.start) or is_inside_a_stretch(rows, own.end) {
    fail Refusal { line: group.line, reason: "the group has only part of a doubtful stretch" }
  }
}

// Whether the row at this index and the one above it are slices of one stretch of film.
fn is_inside_a_stretch(rows: [Frame], index: Int) -> Bool {
  above = rows.get(index - 1) else return false
  below = rows.get(index) else return false
  are_touching_slices(above, below)
}

// A page may lie across any two such slices, so a group has to have both. Their numbers needn't be
// consecutive, as they must be for `catalog.stretches_in` to put them on one `# doubtful` line.
fn are_touching_slices(above: Frame, below: Frame) -> Bool {
  above.kind is :doubtful and below.kind is :doubtful and above.end == below.start
}

fn refuse_a_row_in_two_groups(pending: [Pending]) {
  claim if succeeds { are_apart(pending) }

  for i in 1..pending.size {
    if pending[i].rows.start < pending[i - 1].rows.end {
      group = pending[i].group
      fail Refusal {
        line: group.line,
        reason: "frame {group.first} is also in the group at line {pending[i - 1].group.line}",
      }
    }
  }
}

// A group is done only while its pages are rows, so the file would be refused on the new list if
// one had left. `done_pages` has the line of each such page's group.
fn refuse_undoing_a_group(each: Pending, rows: [Frame], done_pages: Map<Span, Int>) {
  own = Set.of(each.pages.map(page => page.steps))
  for row in rows[each.rows.start..each.rows.end] {
    if done_pages.get(row.steps()) is some(done) and not own.has(row.steps()) {
      fail Refusal {
        line: each.group.line,
        reason: "frame {row.number} is a page of the group at line {done}, which is done, so delete that group",
      }
    }
  }
}

// An older version's list may have a retaken row inside a stretch. A group with no pages drops its
// rows whatever the fault, which could leave an unfinished group with only part of that stretch.
fn refuse_joining_a_stretch(pending: [Pending], rows: [Frame]) {
  if pending.is_empty() { return }
  dropped = pending.filter(each => each.pages.is_empty()).map(each => each.rows)
  kept = gaps(dropped, Span { start: 0, end: rows.size })
  for at in 1..kept.size {
    (above, below) = (kept[at - 1], kept[at])
    if not are_touching_slices(rows[above.end - 1], rows[below.start]) { continue }
    beside = pending.first_where(
      each => each.rows.end == above.end or each.rows.start == below.start
    ) else continue
    fail Refusal {
      line: beside.group.line,
      reason: "dropping frame {rows[above.end].number} would join the group to more of its doubtful stretch, so put that frame in the group",
    }
  }
}

// Each page has to get a place and a number in the new list. They're checked in film order.
fn refuse_misplaced_pages(pending: [Pending], list: Listing) {
  claim if succeeds { are_in_place(pending, list) }

  var previous: Page? = none, highest = list.highest
  for j, each in pending {
    for at, page in each.pages {
      invariant are_in_place_after(pending[..j], each.pages[..at], each.rows, list)

      // No page so far is beyond the previous one, so it's enough to compare with that.
      invariant are_before((previous?.position() else -1) + 1, pending[..j], each.pages[..at])

      if list.incomplete is some(incomplete) { refuse_a_page_from_the_step_on(page, incomplete) }
      refuse_a_page_past_its_neighbors(page, each.rows, list.rows)
      if previous is some(earlier) { refuse_a_page_out_of_order(page, earlier) }
      if highest == Int.max_value() - 1 {
        fail Refusal { line: page.line, reason: "there's no frame number left for this page" }
      }

      previous = page
      highest += 1
    }
  }
}

// A resume takes every page from the step on, whatever has been retaken there.
fn refuse_a_page_from_the_step_on(page: Page, incomplete: Incomplete) {
  if page.position() >= incomplete.from {
    fail Refusal {
      line: page.line,
      reason: "position {page.position()} isn't before step {incomplete.from}, where the list is incomplete, so resume first",
    }
  }
}

// The rows on either side count even if another group replaces them, since a fault may keep them.
fn refuse_a_page_past_its_neighbors(page: Page, own: Span, rows: [Frame]) {
  line = page.line
  position = page.position()
  if rows.get(own.start - 1) is some(above) and position <= above.position {
    fail Refusal { line, reason: "position {position} isn't after that of frame {above.number}" }
  }

  if rows.get(own.end) is some(below) and position >= below.position {
    fail Refusal { line, reason: "position {position} isn't before that of frame {below.number}" }
  }
}

fn refuse_a_page_out_of_order(page: Page, earlier: Page) {
  if page.position() <= earlier.position() {
    fail Refusal {
      line: page.line,
      reason: "position {page.position()} isn't after that of the page at line {earlier.line}",
    }
  }
}

// This looks only at the group's own rows. It misses the part of a page that another row has.
fn refuse_forgotten_film(each: Pending, rows: [Frame]) {
  listed = rows[each.rows.start..each.rows.end].map(row => row.steps())
  all_film = Span { start: 0, end: Int.max_value() }
  accounted_for = gaps(listed, all_film) + each.group.blanks + each.pages.map(page => page.steps)
  if gaps(accounted_for, all_film).first_where(run => run.width() >= forgotten_width) is some(run) {
    fail Refusal {
      line: each.group.line,
      reason: "no page or blank covers the {run.width()} steps from {run.start}",
    }
  }
}
