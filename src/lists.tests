// Helpers for tests that need a position list.
import ./catalog { Frame, Kind }
import ./films { written_by }
import ./listing { Listing }
import ./report
import ./scan
import ./simulator { Picture }

pub fn row(number: Int, start: Int, end: Int, kind: Kind) -> Frame {
  Frame { number, position: (start + end) / 2, start, end, kind, polarity: :negative, lamp: 109 }
}

// Frames 6 and 9 are retired. The positions are 50, 230, 290, 370, 550, 720 and 790.
pub fn sample_list() -> Listing {
  rows = [
    row(1, 0, 100, :page),
    row(2, 200, 260, :doubtful),
    row(3, 260, 320, :doubtful),
    row(4, 320, 420, :page),
    row(8, 500, 600, :retaken),
    row(5, 700, 740, :doubtful),
    row(7, 770, 810, :doubtful),
  ]

  Listing(rows, 9, none)
}

// Returns what the camera should have recorded for these frames.
pub fn pictures_of(frames: [Frame]) -> List<Picture> {
  frames.map(frame => Picture { number: frame.number, position: frame.position, lamp: frame.lamp })
}

pub fn printed(list: Listing, steps_reversed: Int) -> Text {
  written_by(add => report.write_listing(list, steps_reversed, add))
}

pub fn printed_scan(outcome: scan.Outcome) -> Text {
  written_by(add => report.write_scan(outcome, add))
}
