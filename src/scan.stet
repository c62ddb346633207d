// Runs a reel through the machine, and captures what's on it.
//
// A verdict depends on the film before it, and a fault may have come in the middle of one. So a
// resumed scan judges the film from the reel's start again, as it winds past, and just leaves out
// the pictures that earlier runs took.
import ./catalog { Catalog, Frame, Kind, needs_edge_slice }
import ./columns { polarity_between }
import ./coverage { misses_nothing }
import ./drive { Drive, Fault, follows_encoder, follows_targets, open_glass }
import ./exposure { lamp_for }
import ./planner { Planner }
import ./progress { Progress }
import ./rig {
  Machine, Polarity, Reading, overlap_stride, sensor_lead, threaded_position, view_width,
}
import ./track { Track }

// After a fault, the catalog has the frames that were captured before it. `position` is where the
// film stopped, and `seen` has every reading that the sensors gave, in order.
pub data Outcome {
  catalog: Catalog,
  position: Int,
  steps_reversed: Int,
  fault: Fault?,
  seen: ProofOnly<List<Reading>>,
}

// `highest` is the number of the latest picture.
type Run {
  progress: read Progress,
  drive: Drive,
  track: Track,
  planner: Planner,
  catalog: Catalog,
  highest: Int,
}

// These claims hold whatever the machine answers, and so on any reel and after any slip or fault.
pub fn scan_reel(progress: Progress = Progress.at_start()) -> Outcome {
  // The film never moves unless the glass has said that it's open.
  claim before Machine.wind(_) { last Machine.move_glass(_) returned :open }

  // A picture is taken with the glass closed, and labeled with the encoder's latest position.
  claim before Machine.capture(_, _) { last Machine.move_glass(_) returned :closed }
  claim before Machine.capture(_, position) { last Machine.wind(_) returned at and at == position }

  // The film reverses only to take back an overrun. Every move is worked out from the encoder's
  // latest position by `wind_to`, whose targets never decrease.
  claim never uses Machine.wind except [Drive.wind_to]
  claim before Drive.wind_to(drive, _) { follows_encoder(threaded_position, drive.position) }
  claim before Drive.wind_to(_, target) {
    Drive.wind_to never called or (last Drive.wind_to(_, earlier) returned _ and earlier <= target)
  }

  // Every reading goes into the track, whose own claims keep it at its position.
  claim never uses Machine.read_sensors except [Track.read_sensors]

  // No page is passed over, as far as the scan got.
  claim misses_nothing(result.catalog.frames, result.seen, result.catalog.done)

  // With no fault, that's the whole reel: the sensors had given no reading beyond it, though they
  // were read with the film wound a full lookahead further.
  claim if result.fault is none {
    result.catalog.done == result.seen.size and has_read_sensors_from(result.catalog.done)
  }

  // A new scan's list has exactly the pictures that were taken. So, by the catalog's own claims,
  // their positions strictly increase, and no number is used twice.
  claim if progress.is_at_start() {
    result.catalog.frames.map(frame => (frame.number, frame.position))
      == Machine.capture.calls.map(call => (call.args.number, call.args.position))
  }

  // Any scan takes just the pictures that are still needed, and numbers them on from the highest.
  claim lists_every_capture(progress, [], result.catalog.frames)
  claim are_numbered_after(progress.list.highest)

  // A frame is wholly the earlier runs' or wholly this one's, so no film is lost between them.
  claim is_cut_at(result.catalog.frames, progress.from)

  // Film is passed over only if it was judged blank, and a capture is flagged unless it was judged
  // to be that whole page.
  claim before Catalog.pass_over(_, length) {
    last Planner.next(_, _) returned verdict and verdict is :blank(blank) and blank == length
  }

  claim before Catalog.add(_, kind, width, _, _) {
    kind is :doubtful
      or (last Planner.next(_, _) returned verdict and verdict is :page(page, _) and page == width)
  }

  var run = Run {
    progress,
    drive: Drive.new(),
    track: Track.new(),
    planner: Planner.new(),
    catalog: Catalog.new(),
    highest: progress.list.highest,
  }

  var fault: Fault? = none
  run.capture_all() catch e { fault = e }
  prove if progress.is_at_start() {
    progress.new_positions(run.catalog.frames) == run.catalog.frames.map(frame => frame.position)
  } by {
    filter_all(run.catalog.frames, frame => progress.needs_picture_at(frame.position))
  }

  Outcome {
    position: run.drive.position,
    steps_reversed: run.drive.steps_reversed,
    catalog: take run.catalog,
    fault,
    seen: proof_only(run.track.seen),
  }
}

// Whether the frames that need pictures are those of `before`, and then one for each that was
// taken.
spec fn lists_every_capture(progress: Progress, before: [Frame], now: [Frame]) -> Bool {
  progress.new_positions(now)
    == progress.new_positions(before) + Machine.capture.calls.map(call => call.args.position)
}

spec fn is_cut_at(frames: [Frame], step: Int) -> Bool {
  every frame in frames { frame.end <= step or step <= frame.start }
}

spec fn are_numbered_after(highest: Int) -> Bool {
  every at, call in Machine.capture.calls { call.args.number == highest + at + 1 }
}

// Whether the change from `before` records just the pictures that were taken.
spec fn Run.records_captures(self, before: Run) -> Bool {
  @progress == before.progress
    and lists_every_capture(@progress, before.catalog.frames, @catalog.frames)
    and is_cut_at(@catalog.frames, @progress.from)
    and are_numbered_after(before.highest)
    and @highest == before.highest + Machine.capture.calls.size
}

// Whether the sensors have been read since the film last moved, with the camera here or beyond.
spec fn has_read_sensors_from(position: Int) -> Bool {
  (last Machine.wind(_) returned at and at >= position)
    and after Machine.wind(_) returned _ { Machine.read_sensors called }
}

// What holds between one verdict or slice and the next.
spec fn Run.is_in_order(self) -> Bool {
  done = @catalog.done

  // The film is at or past its last target, and nothing still to be captured is before that.
  is_on_course = @drive.target <= min(@drive.position, done)

  // The track reaches from the back of the camera's view to the film that's still to come.
  is_in_track = 0 <= done <= @track.seen.size and @track.first <= max(done - view_width / 2, 0)
  is_on_course
    and is_in_track
    and is_cut_at(@catalog.frames, @progress.from)
    and misses_nothing(@catalog.frames, @track.seen, done)
}

// Whether the change from `before` is just what the machine has been told, and has answered.
spec fn Run.follows_machine(self, before: Run) -> Bool {
  follows_encoder(before.drive.position, @drive.position)
    and follows_targets(before.drive.target, @drive.target)
    and @records_captures(before)
}

fn Run.capture_all(edit self) {
  proved require @is_in_order() and @drive.position < 0
  claim @records_captures(old self)
  claim misses_nothing(@catalog.frames, @track.seen, @catalog.done)
  claim if succeeds {
    @catalog.done == @track.seen.size and has_read_sensors_from(@catalog.done)
  }

  open_glass()
  loop {
    invariant @is_in_order() and @follows_machine(old self)

    // No frame that's still to come is centered before `done`. So the camera can wait there, which
    // gives the longest lookahead that needs no reversing.
    done = @catalog.done
    @drive.reach(done)
    @read_sensors()
    @track.forget_before(done - view_width / 2)
    ahead = @track.between(done, done + sensor_lead)
    if ahead.is_empty() { return }

    match @planner.next(ahead) {
      :blank(length) => {
        proof coverage.after_passing_over(@catalog.frames, @track.seen, done, ahead, length)
        @catalog.pass_over(length)
      }
      :page(_, _) if @needs_edge_slice(:page) => @cover(1)  // The rest is judged again.
      :page(width, _) if done < @progress.from < done + width => @cover(width)
      :page(width, polarity) => @capture_page(width, polarity)
      :doubt(length) => @cover(length)
    }
  }
}

// Asks the list as well as the catalog, since a retake may have changed the list's last row.
fn Run.needs_edge_slice(self, kind: Kind) -> Bool {
  @catalog.needs_edge_slice(kind) or needs_edge_slice(@progress.list.rows, @catalog.done, kind)
}

fn Run.read_sensors(edit self) {
  proved require misses_nothing(@catalog.frames, @track.seen, @catalog.done)
  claim misses_nothing(@catalog.frames, @track.seen, @catalog.done)
  claim @track.first == old @track.first and @track.seen.size >= (old @track.seen).size

  @track.read_sensors()
  proof coverage.after_reading(@catalog.frames, old @track.seen, @catalog.done, @track.seen)
}

fn Run.capture_page(edit self, width: rig.PageWidth, polarity: Polarity) {
  proved require @is_in_order() and @catalog.done + width <= @track.seen.size
  proved require not @catalog.needs_edge_slice(:page)
  proved require not (@catalog.done < @progress.from < @catalog.done + width)
  claim @follows_machine(old self) and misses_nothing(@catalog.frames, @track.seen, @catalog.done)
  claim if succeeds { @is_in_order() }

  position = @catalog.next_position(width)
  if @progress.needs_picture_at(position) { @drive.stop_at(position) }

  // The page's edges blur into the film beside it, so if that's brighter, the lamp is set too low.
  lamp = lamp_for(@track.between(@catalog.done, @catalog.done + width))
  @capture(:page, width, polarity, lamp)
}

// Captures doubtful film in even slices, each narrow enough for the pictures to overlap.
fn Run.cover(edit self, length: planner.Length) {
  proved require @is_in_order() and @catalog.done + length <= @track.seen.size
  claim @follows_machine(old self) and misses_nothing(@catalog.frames, @track.seen, @catalog.done)
  claim if succeeds {
    @is_in_order() and @catalog.done == old @catalog.done + length
  }

  var left: Int = length
  while left > 0 {
    invariant @is_in_order() and @follows_machine(old self)
    invariant left >= 0 and @catalog.done + left == old @catalog.done + length <= @track.seen.size

    var width = if @needs_edge_slice(:doubtful) { 1 } else { left / left.ceil_div(overlap_stride) }

    // The new frames take up just where the earlier runs left off.
    if @catalog.done < @progress.from { width = min(width, @progress.from - @catalog.done) }
    position = @catalog.next_position(width)
    if @progress.needs_picture_at(position) { @drive.stop_at(position) }

    // A page may be anywhere in the picture, so all of it is metered.
    @read_sensors()
    view_start = max(position - view_width / 2, 0)
    view = @track.between(view_start, position + view_width / 2)
    offset = @catalog.done - view_start
    @capture(:doubtful, width, polarity_between(view, offset, offset + width), lamp_for(view))
    left -= width
  }
}

fn Run.capture(edit self, kind: Kind, width: Size, polarity: Polarity, lamp: rig.Lamp) {
  proved require catalog.fits(kind, width) and @catalog.done + width <= @track.seen.size
  proved require is_cut_at(@catalog.frames, @progress.from)
  proved require not (@catalog.done < @progress.from < @catalog.done + width)
  proved require not @catalog.needs_edge_slice(kind) or (kind is :doubtful and width == 1)
  proved require if @progress.needs_picture_at(@catalog.done + width / 2) {
    @drive.position == @catalog.done + width / 2
  }

  proved require misses_nothing(@catalog.frames, @track.seen, @catalog.done)
  claim misses_nothing(@catalog.frames, @track.seen, @catalog.done)
  claim @records_captures(old self)
  claim if succeeds { @catalog.done == old @catalog.done + width }

  is_needed = @progress.needs_picture_at(@catalog.next_position(width))
  if is_needed {
    @drive.photograph(@highest + 1, lamp)
    @highest += 1
  }

  @catalog.add(kind, width, polarity, lamp)
  proof coverage.after_capturing(
    old @catalog.frames,
    @track.seen,
    @catalog.frames[@catalog.frames.size - 1],
  )
  if is_needed { open_glass() }
}
