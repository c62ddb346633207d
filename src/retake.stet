// Winds a reel forward once, and captures the pages that the corrections give.
import ./catalog { Frame }
import ./columns { polarity_of }
import ./corrections { Page }
import ./drive { Drive, Fault, open_glass }
import ./exposure { lamp_for }
import ./listing { Listing }
import ./revision { Revision }
import ./rig { view_width }
import ./spans { Span }
import ./track { Track }

// A distant page is reached by moves of this length, so that the readings on the way don't pile up.
const long_move = 4096

// After a fault, the list has the groups that were finished before it.
pub data Outcome { list: Listing, steps_reversed: Int, fault: Fault? }

type Run { drive: Drive, track: Track, taken: List<Frame> = [] }

pub fn retake_pages(revision: Revision) -> Outcome {
  var run = Run { drive: Drive.new(), track: Track.new() }
  var fault: Fault? = none
  run.capture_all(revision.pages, revision.list.highest) catch e { fault = e }
  Outcome {
    list: revision.revised_list(run.taken),
    steps_reversed: run.drive.steps_reversed,
    fault,
  }
}

// The pictures are numbered on from `highest`.
fn Run.capture_all(edit self, pages: [Page], highest: Int) {
  open_glass()
  for at, page in pages {
    @wind_to_page(page)
    @capture(page, highest + at + 1)
  }
}

fn Run.wind_to_page(edit self, page: Page) {
  // Pages may overlap, but none that's still to come starts behind this one's picture.
  view_start = page.position() - view_width / 2
  while @drive.position + long_move < view_start {
    @drive.reach(@drive.position + long_move)
    @read_sensors(view_start)
  }

  @drive.stop_at(page.position())
  @read_sensors(view_start)
}

fn Run.read_sensors(edit self, keep_from: Int) {
  @track.read_sensors()
  @track.forget_before(min(keep_from, @track.end()))
}

fn Run.capture(edit self, page: Page, number: Int) {
  Span { start, end } = page.steps
  if @track.end() < end { panic("the sensors have passed a page without reading it") }
  columns = @track.between(start, end)
  lamp = lamp_for(columns)
  @drive.photograph(number, lamp)
  @taken.push(Frame {
    number,
    position: @drive.position,
    start,
    end,
    kind: :retaken,
    polarity: polarity_of(columns),
    lamp,
  })

  open_glass()
}
