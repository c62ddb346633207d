// Writes the position list: a table with tabs between its fields, and then the doubtful stretches
// and a summary, on lines that begin with #.
import io
import ./scan { Outcome }

pub fn write(outcome: Outcome, add: fn([u8]) fails io.Error) {
  frames = outcome.catalog.frames
  add("frame\tposition\tstart\tend\tfilm\tlamp\tkind\n")
  var line = ""
  for frame in frames {
    line.clear()
    line.add("{frame.number}\t{frame.position}\t{frame.start}\t{frame.end}\t")
    line.add("{frame.polarity.name}\t{frame.lamp}\t{frame.kind.name}\n")
    add(line)
  }

  stretches = outcome.catalog.doubtful_stretches()
  for stretch in stretches {
    numbers = if stretch.first == stretch.last {
      "frame {stretch.first}"
    } else {
      "frames {stretch.first} to {stretch.last}"
    }

    add("# doubtful from {stretch.start} to {stretch.end}: {numbers}\n")
  }

  pages = frames.count(frame => frame.kind is :page).with_noun("page", "pages")
  doubts = stretches.size.with_noun("doubtful stretch", "doubtful stretches")
  reversed = outcome.steps_reversed.with_noun("step", "steps")
  add("# {pages}, {doubts}, {reversed} reversed\n")
  if outcome.fault is some(fault) {
    add("# incomplete from {outcome.catalog.done}: {fault.message}\n")
  }
}
