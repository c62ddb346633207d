// Says what it means for a scan to have passed over no page, in terms of the sensors' own readings.
// It's only for proofs.
import ./catalog { Frame }
import ./columns { Column, has_picture_at, shows_nothing }
import ./rig { Reading }
import ./track { stand_for }

// Whether each step before `done` is in a frame, or else showed the sensors at most a speck.
pub spec fn misses_nothing(frames: [Frame], seen: [Reading], done: Int) -> Bool {
  opaque
  done <= seen.size and every at in 0..done { is_in_a_frame(frames, at) or is_blank_at(seen, at) }
}

spec fn is_in_a_frame(frames: [Frame], at: Int) -> Bool {
  any frame in frames { frame.start <= at < frame.end }
}

// Whether one of the three readings from here on showed nothing.
spec fn is_blank_at(seen: [Reading], at: Int) -> Bool {
  shows_nothing_at(seen, at) or shows_nothing_at(seen, at + 1) or shows_nothing_at(seen, at + 2)
}

spec fn shows_nothing_at(seen: [Reading], at: Int) -> Bool {
  0 <= at < seen.size and shows_nothing(seen[at])
}

pub proof fn after_reading(frames: [Frame], seen: [Reading], done: Int, now: [Reading]) {
  require misses_nothing(frames, seen, done), seen.is_prefix_of(now)
  claim misses_nothing(frames, now, done)
}

pub proof fn after_capturing(frames: [Frame], seen: [Reading], frame: Frame) {
  require misses_nothing(frames, seen, frame.start), frame.end <= seen.size
  claim misses_nothing(frames + [frame], seen, frame.end)
}

// `ahead` is what the planner was handed, and it called the first `length` of them blank.
pub proof fn after_passing_over(
  frames: [Frame],
  seen: [Reading],
  done: Int,
  ahead: [Column],
  length: Int,
) {
  require misses_nothing(frames, seen, done), 0 <= done, done + ahead.size <= seen.size
  require stand_for(ahead, seen[done..done + ahead.size])
  require 1 <= length <= ahead.size and ahead[length - 1].look is :empty
  require every at in 0..length { not has_picture_at(ahead, at) }
  claim misses_nothing(frames, seen, done + length)
}
