// What earlier runs have done on a reel, and so which pictures a scan still has to take.
import ./catalog { Frame }
import ./listing { Listing }
import ./refusal { Refusal }

// The scan that made `list` is trusted to have dealt with all the film before `from`.
pub type Progress { pub readonly list: Listing, pub readonly from: Int }

pub fn Progress.at_start() -> Progress { Progress { list: Listing([], 0, none), from: 0 } }

pub spec fn Progress.is_at_start(self) -> Bool { @from == 0 and @list.highest == 0 }

pub fn Progress.new(take list: Listing, reel_length: Int) -> Progress {
  claim if succeeds {
    result.list == old list and result.list.incomplete?.from == result.from
  }

  from = list.incomplete?.from else fail Refusal {
    line: none,
    reason: "the list has no incomplete line, so there's nothing to resume",
  }

  if from > reel_length {
    fail Refusal { line: none, reason: "step {from} is past the reel's end, at {reel_length}" }
  }

  // It's too late to refuse once the film has moved, and there may be a frame for every step.
  if reel_length - from >= Int.max_value() - list.highest {
    fail Refusal { line: none, reason: "there may be too few frame numbers left" }
  }

  Progress { list, from }
}

// An older version's retake may have put rows beyond `from`. The picture at such a row's position
// has been taken already, and a list can't have two rows at one position.
pub fn Progress.needs_picture_at(self, position: Int) -> Bool {
  claim result == (position >= @from and every row in @list.rows { row.position != position })

  rows = @list.rows
  position >= @from
    and rows.get(rows.partition_point(row => row.position < position))?.position != position
}

pub spec fn Progress.new_positions(self, frames: [Frame]) -> [Int] {
  frames.filter(frame => @needs_picture_at(frame.position)).map(frame => frame.position)
}
