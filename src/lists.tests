// Helpers for tests that need a position list.
import ./catalog { Frame, Kind }
import ./films { written_by }
import ./listing { Listing }
import ./report
import ./scan
import ./simulator { Picture }

pub fn row(number: Int, start: Int, end: Int, kind: Kind) -> Frame {
  Frame { number, position: (start + end) / 2, start, end, kind, polarity: :negative, lamp: 109 }
}

// Returns what the camera should have recorded for these frames.
pub fn pictures_of(frames: [Frame]) -> List<Picture> {
  frames.map(frame => Picture { number: frame.number, position: frame.position, lamp: frame.lamp })
}

pub fn printed(list: Listing, steps_reversed: Int) -> Text {
  written_by(add => report.write_listing(list, steps_reversed, add))
}

pub fn printed_scan(outcome: scan.Outcome) -> Text {
  written_by(add => report.write_scan(outcome, add))
}
