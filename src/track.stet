// The columns that the sensors have seen, from just behind the camera onward.
import ./columns { Column, classify }
import ./haze { Haze }
import ./rig { Machine, Reading }

// Old columns are dropped this many at a time, so that the rest seldom have to be moved.
const batch = 4096

// `first` is the position of the first column. `readings` is only kept for its memory. `seen` has
// every reading so far, so its indexes are positions.
pub type Track {
  pub readonly first: Int = 0,
  columns: List<Column> = [],
  haze: Haze = Haze.new(),
  readings: List<Reading> = [],
  pub readonly seen: ProofOnly<List<Reading>> = proof_only([]),
}
  claim 0 <= @first <= @seen.size and stand_for(@columns, @seen[@first..])

// Whether each column is what its reading shows, apart from any haze.
pub spec fn stand_for(columns: [Column], readings: [Reading]) -> Bool {
  columns.size == readings.size
    and every i, column in columns { is_same_or_hazy(classify(readings[i]), column) }
}

spec fn is_same_or_hazy(plain: Column, column: Column) -> Bool {
  column == plain or (plain.look is :empty and column == Column { ..plain, look: :faint })
}

pub fn Track.new() -> Track { Track {} }

pub simd fn Track.read_sensors(edit self) {
  // All that the sensors gave is kept, in order, and nothing else.
  claim before Machine.read_sensors(given) { given.is_empty() }
  claim Machine.read_sensors.calls.size == 1
  claim every Machine.read_sensors(given) returned _ { @seen == old @seen + given }
  claim @first == old @first

  @readings.clear()
  Machine.read_sensors(edit @readings)
  @seen = proof_only(@seen + @readings)
  for at, reading in @readings {
    invariant stand_for(@columns, @seen[@first..(old @seen).size + at])

    column = classify(reading)
    @columns.push(column)
    hazy = @haze.note(reading, column.look)
    if hazy > 0 { mark_faint(edit @columns, hazy) }
  }
}

fn mark_faint(edit columns: [Column], count: Size) {
  claim columns.size == (old columns).size
  claim every i, column in columns { is_same_or_hazy((old columns)[i], column) }

  for at in max(columns.size - count, 0)..columns.size {
    if columns[at].look is :empty { columns[at].look = :faint }
  }
}

// The first position that the sensors haven't read.
pub fn Track.end(self) -> Int { @first + @columns.size }

// Leaves out the positions that are beyond either end of the reel.
pub fn Track.between(self, start: Int, end: Int) -> [Column] {
  proved require @first <= max(start, 0) <= min(end, @seen.size)
  claim stand_for(result, @seen[max(start, 0)..min(end, @seen.size)])
  claim never panics

  @columns[max(start, 0) - @first..min(end - @first, @columns.size)]
}

pub fn Track.forget_before(edit self, position: Int) {
  proved require position <= @seen.size
  claim @seen == old @seen and @first <= max(position, old @first)
  claim never panics

  if position <= @first or position - @first < batch { return }
  @columns.remove_range(0, position - @first)
  @first = position
}
