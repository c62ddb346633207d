// Writes the position list: a table with tabs between its fields, and then the doubtful stretches,
// the retired numbers and a summary, on lines that begin with #. `add` gets one line at a time.
import ./catalog { Frame, Stretch, stretches_in }
import ./listing { Incomplete, Listing }
import ./scan { Outcome }
import ./spans { Span }

pub fn write_scan<E>(outcome: Outcome, add: fn([u8]) fails E) {
  catalog = outcome.catalog
  write_rows(catalog.frames, add)
  write_notes(catalog.frames, catalog.doubtful_stretches(), [], outcome.steps_reversed, add)
  if outcome.fault is some(fault) {
    write_incomplete(Incomplete { from: catalog.done, fault }, add)
  }
}

pub fn write_listing<E>(list: Listing, steps_reversed: Int, add: fn([u8]) fails E) {
  write_rows(list.rows, add)
  write_notes(list.rows, stretches_in(list.rows), list.retired(), steps_reversed, add)
  if list.incomplete is some(incomplete) { write_incomplete(incomplete, add) }
}

fn write_rows<E>(frames: [Frame], add: fn([u8]) fails E) {
  add("frame\tposition\tstart\tend\tfilm\tlamp\tkind\n")
  var line = ""
  for frame in frames {
    line.clear()
    line.add("{frame.number}\t{frame.position}\t{frame.start}\t{frame.end}\t")
    line.add("{frame.polarity.name}\t{frame.lamp}\t{frame.kind.name}\n")
    add(line)
  }
}

fn write_notes<E>(
  frames: [Frame],
  stretches: [Stretch],
  retired: [Span],
  steps_reversed: Int,
  add: fn([u8]) fails E,
) {
  for stretch in stretches {
    numbers = frame_numbers(stretch.first, stretch.last)
    add("# doubtful from {stretch.start} to {stretch.end}: {numbers}\n")
  }

  for run in retired { add("# retired: {frame_numbers(run.start, run.end - 1)}\n") }

  pages = frames.count(frame => frame.kind is :page | :retaken).with_noun("page", "pages")
  doubts = stretches.size.with_noun("doubtful stretch", "doubtful stretches")
  reversed = steps_reversed.with_noun("step", "steps")
  add("# {pages}, {doubts}, {reversed} reversed\n")
}

fn frame_numbers(first: Int, last: Int) -> Text {
  if first == last { "frame {first}" } else { "frames {first} to {last}" }
}

fn write_incomplete<E>(incomplete: Incomplete, add: fn([u8]) fails E) {
  add("# incomplete from {incomplete.from}: {incomplete.fault.message}\n")
}
