// The columns that the sensors have seen, from just behind the camera onward.
import ./columns { Column, classify }
import ./haze { Haze }
import ./rig { Machine, Reading }

// Old columns are dropped this many at a time, so that the rest seldom have to be moved.
const batch = 4096

// `first` is the position of the first column. `readings` is only kept for its memory.
pub type Track {
  first: Int = 0,
  columns: List<Column> = [],
  haze: Haze = Haze.new(),
  readings: List<Reading> = [],
}

pub fn Track.new() -> Track { Track {} }

pub simd fn Track.read_sensors(edit self) {
  @readings.clear()
  Machine.read_sensors(edit @readings)
  for reading in @readings {
    column = classify(reading)
    @columns.push(column)
    hazy = @haze.note(reading, column.look)
    if hazy > 0 { mark_faint(edit @columns[max(@columns.size - hazy, 0)..]) }
  }
}

fn mark_faint(edit columns: [Column]) {
  for edit column in columns {
    if column.look is :empty { column.look = :faint }
  }
}

// Leaves out the positions that are beyond either end of the reel.
pub fn Track.between(self, start: Int, end: Int) -> [Column] {
  @columns[max(start, 0) - @first..min(end - @first, @columns.size)]
}

pub fn Track.forget_before(edit self, position: Int) {
  if position - @first < batch { return }
  @columns.remove_range(0, position - @first)
  @first = position
}
