// The record of what has been captured. It accounts for the film in order, a stretch at a time,
// from the reel's start. So in a resumed scan, it also has the frames that needed no new picture.
import ./rig { Lamp, Polarity, overlap_stride, view_width, widest_page }
import ./spans { Span }

pub type Kind = page | doubtful | retaken

// A capture at `position`, which stands for the film from `start` up to `end`. That's a whole page,
// or else one slice of a doubtful stretch.
pub data Frame {
  number: Int,
  position: Int,
  start: Int,
  end: Int,
  kind: Kind,
  polarity: Polarity,
  lamp: Lamp,
}

pub fn Frame.steps(self) -> Span { Span { start: @start, end: @end } }

// What one `# doubtful` line names. The frames numbered from `first` to `last` cover it.
pub data Stretch { start: Int, end: Int, first: Int, last: Int }

// All the film before `done` has been captured or passed over.
pub type Catalog { pub readonly frames: List<Frame> = [], pub readonly done: Int = 0 }
  claim every i, frame in @frames { frame.number == i + 1 and frame.position < @done }
  claim every j in 0..@frames.size {
    every i in 0..j { @frames[i].position < @frames[j].position }
  }
  claim @done >= 0 and every frame in @frames { frame.start >= 0 and is_centered(frame) }
  claim every i in 1..@frames.size { meet_safely(@frames[i - 1], @frames[i]) }

spec fn is_centered(frame: Frame) -> Bool {
  width = frame.end - frame.start
  fits(frame.kind, width) and frame.position == frame.start + width / 2
}

// Where doubt touches a page, the boundary may be false. So the slice there is a single step, and
// its picture shows 128 steps of a page before it, or 127 of one after it.
spec fn meet_safely(first: Frame, second: Frame) -> Bool {
  if first.end == second.start and first.kind != second.kind {
    if first.kind is :doubtful {
      first.end - first.start == 1
    } else {
      second.end - second.start == 1
    }
  }
}

pub spec fn fits(kind: Kind, width: Int) -> Bool {
  match kind {
    :page => 74 <= width <= 198
    :doubtful => 1 <= width <= overlap_stride
    :retaken => false  // A scan makes none.
  }
}

// Whether all the film from `start` up to `end` is in the frame's picture.
pub spec fn shows(frame: Frame, start: Int, end: Int) -> Bool {
  frame.position - view_width / 2 <= start and end <= frame.position + view_width / 2
}

pub fn Catalog.new() -> Catalog { Catalog {} }

pub fn Catalog.pass_over(edit self, length: Size) {
  claim @frames == old @frames and @done == old @done + length

  @done += length
}

// Where to stop to capture the next `width` steps.
pub fn Catalog.next_position(self, width: Size) -> Int { @done + width / 2 }

// Whether a slice of one step has to come between these frames and one of this kind that starts at
// `start`. It does where doubt touches a page, unless the last frame is that slice.
pub fn needs_edge_slice(frames: [Frame], start: Int, kind: Kind) -> Bool {
  last = frames.last() else return false
  last.end == start
    and (last.kind is :doubtful) != (kind is :doubtful)
    and (last.kind is not :doubtful or last.end - last.start > 1)
}

// The same, for the catalog's next frame.
pub fn Catalog.needs_edge_slice(self, kind: Kind) -> Bool { needs_edge_slice(@frames, @done, kind) }

pub fn Catalog.add(edit self, kind: Kind, width: Size, polarity: Polarity, lamp: Lamp) {
  proved require fits(kind, width)
  proved require not @needs_edge_slice(kind) or (kind is :doubtful and width == 1)

  // The frame takes up where the film was left, so none is skipped.
  claim @done == old @done + width
  claim @frames.last() is some(frame)
    and frame.kind == kind
    and frame.start == old @done
    and frame.end == @done

  @frames.push(Frame {
    number: @frames.size + 1,
    position: @next_position(width),
    start: @done,
    end: @done + width,
    kind,
    polarity,
    lamp,
  })

  @done += width
}

pub fn Catalog.doubtful_stretches(self) -> List<Stretch> {
  // Every doubtful frame is reported.
  claim every frame in @frames {
    if frame.kind is :doubtful {
      any stretch in result { stretch.first <= frame.number <= stretch.last }
    }
  }

  claim every stretch in result { is_covered(stretch, @frames) }

  stretches_in(@frames)
}

// Joins the doubtful frames that touch and have consecutive numbers, since a line names a range of
// numbers. So doubtful film whose scan was resumed after a retake gives two stretches here, though
// `vetting` goes by the film alone, and takes it as one.
pub fn stretches_in(frames: [Frame]) -> List<Stretch> {
  claim if is_numbered(frames) {
    every frame in frames {
      if frame.kind is :doubtful {
        any stretch in result { stretch.first <= frame.number <= stretch.last }
      }
    }
  }

  claim if is_numbered(frames) {
    every stretch in result { is_covered(stretch, frames) }
  }

  var stretches = List<Stretch>()
  for frame in frames {
    if frame.kind is not :doubtful { continue }
    if edit stretches.last() is some(open)
        and open.last == frame.number - 1
        and open.end == frame.start {
      open.end = frame.end
      open.last = frame.number
    } else {
      stretches.push(Stretch {
        start: frame.start,
        end: frame.end,
        first: frame.number,
        last: frame.number,
      })
    }
  }

  stretches
}

spec fn is_numbered(frames: [Frame]) -> Bool {
  every i, frame in frames { frame.number == i + 1 }
}

// Whether the stretch's frames are doubtful, and stand for all of it with nothing left between
// them.
spec fn is_covered(stretch: Stretch, frames: [Frame]) -> Bool {
  1 <= stretch.first <= stretch.last <= frames.size
    and frames[stretch.first - 1].start == stretch.start
    and frames[stretch.last - 1].end == stretch.end
    and (every i in stretch.first - 1..stretch.last { frames[i].kind is :doubtful })
    and (every i in stretch.first..stretch.last { frames[i - 1].end == frames[i].start })
}

pub proof fn a_page_is_whole_in_its_picture(catalog: Catalog) {
  claim every frame in catalog.frames { shows(frame, frame.start, frame.end) }
}

// The harm that doubt mustn't do: wherever a page really lies, the linguist gets it in one piece.
// It may stick out of the stretch by up to 96 steps, as any page whose middle is in it does.
pub proof fn no_page_in_doubt_is_cut(catalog: Catalog, stretch: Stretch, start: Int, width: Int) {
  require is_covered(stretch, catalog.frames)
  require 1 <= width <= widest_page, stretch.start - 96 <= start, start + width <= stretch.end + 96
  claim any frame in catalog.frames {
    frame.kind is :doubtful and shows(frame, start, start + width)
  }

  nearest = max(stretch.start, min(start + width / 2, stretch.end - 1))
  slice = catalog.frames[slice_at(catalog.frames, stretch.first - 1, stretch.last, nearest)]
  prove slice.kind is :doubtful and shows(slice, start, start + width)
}

// A page may stick out further, if a false boundary has cut a piece off it that's listed as a page.
// `start` and `end` are its real edges, and the listed piece has the outer one to within a step.
pub proof fn no_page_running_into_doubt_is_cut(catalog: Catalog, at: Int, start: Int, end: Int) {
  require 1 <= at < catalog.frames.size, end - start <= widest_page

  spec first = catalog.frames[at - 1]
  spec second = catalog.frames[at]
  claim if first.end == second.start and first.kind != second.kind {
    has_outer_edge = if first.kind is :page {
      (start - first.start).abs() <= 1
    } else {
      (end - second.end).abs() <= 1
    }

    if has_outer_edge { shows(first, start, end) or shows(second, start, end) }
  }
}

// Returns the index of the frame that stands for this position, among some that leave no film out.
spec fn slice_at(frames: [Frame], from: Int, to: Int, position: Int) -> Int {
  require 0 <= from < to <= frames.size
  require frames[from].start <= position < frames[to - 1].end
  require every i in from + 1..to { frames[i - 1].end == frames[i].start }
  claim from <= result < to and frames[result].start <= position < frames[result].end

  if position < frames[from].end { from } else { slice_at(frames, from + 1, to, position) }
}

pub proof fn captures_in_doubt_overlap(catalog: Catalog, stretch: Stretch) {
  require is_covered(stretch, catalog.frames)
  claim every i in stretch.first..stretch.last {
    catalog.frames[i].position - catalog.frames[i - 1].position <= view_width - widest_page
  }
}
