// Winds a reel forward once, and captures the pages that the corrections give.
import ./catalog { Frame }
import ./columns { polarity_of }
import ./corrections { Page }
import ./drive { Drive, Fault, follows_encoder, follows_targets, open_glass }
import ./exposure { lamp_for }
import ./listing { Listing }
import ./revision { Revision, are_pictures_of, is_picture_of }
import ./rig { Machine, threaded_position, view_width }
import ./spans { Span }
import ./track { Track }

// A distant page is reached by moves of this length, so that the readings on the way don't pile up.
const long_move = 4096

// After a fault, the list has the groups that were finished before it.
pub data Outcome { list: Listing, steps_reversed: Int, fault: Fault? }

type Run { drive: Drive, track: Track, taken: List<Frame> = [] }

// These claims hold whatever the machine answers, and so on any reel and after any slip or fault.
pub fn retake_pages(revision: Revision) -> Outcome {
  // The film never moves unless the glass has said that it's open.
  claim before Machine.wind(_) { last Machine.move_glass(_) returned :open }

  // A picture is taken with the glass closed, and labeled with the encoder's latest position.
  claim before Machine.capture(_, _) { last Machine.move_glass(_) returned :closed }
  claim before Machine.capture(_, position) { last Machine.wind(_) returned at and at == position }

  // The film reverses only to take back an overrun, for the same reasons as in a scan.
  claim never uses Machine.wind except [Drive.wind_to]
  claim before Drive.wind_to(drive, _) { follows_encoder(threaded_position, drive.position) }
  claim before Drive.wind_to(_, target) {
    Drive.wind_to never called or (last Drive.wind_to(_, earlier) returned _ and earlier <= target)
  }

  // The pages are captured in order, once each, and with no fault that's all of them.
  claim has_captured(revision.pages, revision.list.highest, Machine.capture.calls.size)
  claim if result.fault is none { Machine.capture.calls.size == revision.pages.size }

  // The film from an incomplete list's step on is left to the resume, which would take it again.
  claim if revision.list.incomplete is some(incomplete) {
    every call in Machine.capture.calls { call.args.position < incomplete.from }
  }

  // The list has a number for each picture. So, by its own claims, each is there exactly once.
  claim result.list.highest == revision.list.highest + Machine.capture.calls.size

  // A row is either unchanged, or has the label of a picture that was taken.
  claim every row in result.list.rows {
    revision.list.rows.has(row) or any call in Machine.capture.calls {
      call.args.number == row.number and call.args.position == row.position
    }
  }

  claim revision.loses_no_page(result.list.rows)

  var run = Run { drive: Drive.new(), track: Track.new() }
  var fault: Fault? = none
  run.capture_all(revision.pages, revision.list.highest) catch e { fault = e }
  Outcome {
    list: revision.revised_list(run.taken),
    steps_reversed: run.drive.steps_reversed,
    fault,
  }
}

// Whether the pictures so far are of the first `count` pages, and are numbered on from `highest`.
spec fn has_captured(pages: [Page], highest: Int, count: Int) -> Bool {
  Machine.capture.calls.size == count <= pages.size and every at, call in Machine.capture.calls {
    call.args.number == highest + at + 1 and call.args.position == pages[at].position()
  }
}

// Whether the film can go on to this position, and the track still has all that's in view there.
spec fn Run.can_reach(self, position: Int) -> Bool {
  @drive.target <= min(@drive.position, position)
    and @track.first <= max(position - view_width / 2, 0)
}

// Whether the change from `before` is just what the machine has been told, and has answered.
spec fn follows_machine(before: Drive, now: Drive) -> Bool {
  follows_encoder(before.position, now.position) and follows_targets(before.target, now.target)
}

// The pictures are numbered on from `highest`.
fn Run.capture_all(edit self, pages: [Page], highest: Int) {
  proved require @taken.is_empty() and @can_reach(0)
  proved require every j in 0..pages.size {
    every i in 0..j { pages[i].position() < pages[j].position() }
  }

  claim are_pictures_of(@taken, pages, highest)
  claim has_captured(pages, highest, @taken.size)
  claim if succeeds { @taken.size == pages.size }

  open_glass()
  for at, page in pages {
    invariant @taken.size == at and are_pictures_of(@taken, pages, highest)
    invariant has_captured(pages, highest, at) and follows_machine(old @drive, @drive)
    invariant @can_reach(if at == 0 { 0 } else { pages[at - 1].position() })

    @wind_to_page(page)
    @capture(page, highest + at + 1)
  }
}

fn Run.wind_to_page(edit self, page: Page) {
  proved require @can_reach(page.position())
  claim follows_machine(old @drive, @drive) and @taken == old @taken
  claim if succeeds {
    @can_reach(page.position()) and @drive.position == page.position()
  }

  // Pages may overlap, but none that's still to come starts behind this one's picture.
  view_start = page.position() - view_width / 2
  while @drive.position + long_move < view_start {
    invariant @can_reach(page.position()) and follows_machine(old @drive, @drive)

    @drive.reach(@drive.position + long_move)
    @read_sensors(view_start)
  }

  @drive.stop_at(page.position())
  @read_sensors(view_start)
}

fn Run.read_sensors(edit self, keep_from: Int) {
  @track.read_sensors()
  @track.forget_before(min(keep_from, @track.end()))
}

fn Run.capture(edit self, page: Page, number: Int) {
  proved require @can_reach(page.position()) and @drive.position == page.position()
  claim @drive == old @drive and @track.first == old @track.first

  // The picture is recorded just if it was taken, even if the glass then sticks.
  claim Machine.capture.calls.size == @taken.size - (old @taken).size
  claim (fails and @taken == old @taken)
    or (@taken.last() is some(frame)
      and @taken == old @taken + [frame]
      and is_picture_of(frame, page, number))

  Span { start, end } = page.steps
  if @track.end() < end { panic("the sensors have passed a page without reading it") }
  columns = @track.between(start, end)
  lamp = lamp_for(columns)
  @drive.photograph(number, lamp)
  @taken.push(Frame {
    number,
    position: @drive.position,
    start,
    end,
    kind: :retaken,
    polarity: polarity_of(columns),
    lamp,
  })

  open_glass()
}
