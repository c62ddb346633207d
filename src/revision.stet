// Says which pages a retake has to capture, and revises the list by the pictures that were taken.
import ./catalog { Frame, shows }
import ./corrections { Group, Page }
import ./listing { Listing, is_sound }
import ./spans { Span }
import ./vetting { are_rows_of, is_between, vet }

// The list's rows at the indexes `rows` make way for the pages from `first_page` up to `end_page`.
data Replacement { rows: Span, first_page: Int, end_page: Int }

// `pages` has all that are to be captured. They and the replacements are in film order.
pub type Revision {
  pub readonly list: Listing,
  pub readonly pages: List<Page>,
  replacements: List<Replacement>,
}
  claim every j in 0..@pages.size {
    every i in 0..j { @pages[i].position() < @pages[j].position() }
  }
  claim if @list.incomplete is some(incomplete) {
    every page in @pages { page.position() < incomplete.from }
  }
  claim every each in @replacements { each.fits_in(@list.rows, @pages) }
  claim every j in 0..@replacements.size {
    every i in 0..j {
      @replacements[i].rows.end <= @replacements[j].rows.start
        and @replacements[i].end_page <= @replacements[j].first_page
    }
  }

// Whether its rows and pages exist, and the pages are between the rows on either side.
spec fn Replacement.fits_in(self, rows: [Frame], pages: [Page]) -> Bool {
  0 <= @rows.start
    and @rows.end <= rows.size
    and 0 <= @first_page <= @end_page <= pages.size
    and every at in @first_page..@end_page { is_between(pages[at], rows, @rows) }
}

// Whether the replacement has the rows from the group's first frame to its last, and all its pages.
spec fn Replacement.stands_for(self, group: Group, rows: [Frame], pages: [Page]) -> Bool {
  are_rows_of(group, rows, @rows)
    and 0 <= @first_page <= @end_page <= pages.size
    and every page in group.pages {
      any at in @first_page..@end_page { pages[at] == page }
    }
}

// Whether the frames are of the first pages, in order, and are numbered on from `highest`.
pub spec fn are_pictures_of(taken: [Frame], pages: [Page], highest: Int) -> Bool {
  taken.size <= pages.size
    and every at, frame in taken { is_picture_of(frame, pages[at], highest + at + 1) }
}

pub spec fn is_picture_of(frame: Frame, page: Page, number: Int) -> Bool {
  frame.number == number
    and frame.position == page.position()
    and frame.start == page.steps.start
    and frame.end == page.steps.end
    and frame.kind is :retaken
}

// Whether each row is still in `now`, or else every page of its group is whole in a new picture.
// That leaves out a page that the group doesn't give, even if only those rows showed it whole.
pub spec fn Revision.loses_no_page(self, now: [Frame]) -> Bool {
  every index, row in @list.rows {
    now.has(row) or any each in @replacements {
      each.rows.has(index) and every at in each.first_page..each.end_page {
        is_retaken(@pages[at], now, @list.highest)
      }
    }
  }
}

spec fn is_retaken(page: Page, rows: [Frame], highest: Int) -> Bool {
  any row in rows {
    row.number > highest and shows(row, page.steps.start, page.steps.end)
  }
}

// Fails if `vet` refuses the corrections.
pub fn Revision.new(take list: Listing, groups: [Group]) -> Revision {
  claim if succeeds { result.list == old list }
  claim if succeeds {
    every each in result.replacements {
      any group in groups { each.stands_for(group, result.list.rows, result.pages) }
    }
  }

  pending = vet(list, groups)
  var pages = List<Page>(), replacements = List<Replacement>()
  for done, each in pending {
    // The pages so far come before all those that are still to be added.
    invariant every page in pages {
      every later in pending[done..] {
        every other in later.pages { page.position() < other.position() }
      }
    }

    invariant replacements.size == done and every at, replacement in replacements {
      replacement.rows == pending[at].rows
        and 0 <= replacement.first_page <= replacement.end_page <= pages.size
        and pages[replacement.first_page..replacement.end_page] == pending[at].pages
    }

    first_page = pages.size
    pages.extend(each.pages)
    replacements.push(Replacement { rows: each.rows, first_page, end_page: pages.size })
  }

  Revision { list, pages, replacements }
}

// `taken` has a frame for each of the first pages, and for all of them unless the machine failed.
pub fn Revision.revised_list(self, taken: [Frame]) -> Listing {
  proved require are_pictures_of(taken, @pages, @list.highest)
  claim result.highest == @list.highest + taken.size
  claim every row in result.rows { @list.rows.has(row) or taken.has(row) }
  claim @loses_no_page(result.rows)

  var rows = List<Frame>(), next = 0
  for done, replacement in @replacements {
    invariant is_sound(rows, @list.highest + taken.size)

    // The rows so far come before all the old rows and all the pictures that are still to be added.
    invariant every row in rows {
      every i in next..@list.rows.size { comes_before(row, @list.rows[i]) }
    }

    invariant every row in rows {
      every later in @replacements[done..] {
        every at in later.first_page..min(later.end_page, taken.size) {
          comes_before(row, taken[at])
        }
      }
    }

    if not replacement.is_finished(taken.size) { continue }
    rows.extend(@list.rows[next..replacement.rows.start])
    if replacement.first_page < replacement.end_page {
      rows.extend(taken[replacement.first_page..replacement.end_page])
    }

    next = replacement.rows.end
  }

  rows.extend(@list.rows[next..])
  Listing(rows, @list.highest + taken.size, @list.incomplete)
}

spec fn comes_before(first: Frame, second: Frame) -> Bool {
  first.position < second.position and first.number != second.number
}

fn Replacement.is_finished(self, pictures: Int) -> Bool {
  @end_page <= pictures or @first_page == @end_page
}
