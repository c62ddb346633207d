// Interprets the sensors' readings. A column is the film at one position.
//
// Each reading is compared with its own rims and not with a fixed level, so a splice's tape or a
// change of film stock needs no calibration.
import ./rig { Polarity, Reading, narrowest_page, sensor_count }

// A picture has to differ from the rims by this much to be told from noise, and by `firm_contrast`
// for its boundaries to be trusted.
const visible_contrast = 8
const firm_contrast = 24

// A mark this narrow, with `speck_clearance` empty columns after it, is dust or noise.
pub const widest_speck = 2
const speck_clearance = 3

// Noise is averaged over this many more columns on either side, since one or two say little.
const noise_margin = 16

pub type Look =
  | empty  // like the rims
  | faint  // there's something, but too little to judge
  | paper  // an even picture, as in a page's margin
  | print  // an uneven picture

// `contrast` is how much brighter the picture is than the rims, and `peak` is the highest reading.
// `spread` is how far the picture's readings differ, and `noise` is how far the rims' do. `rim` is
// what one of the rims reads.
pub data Column { look: Look, contrast: i16, peak: u8, spread: u8, noise: u8, rim: u8 }

// Whether the picture's six sensors average less than 8 levels from the two on the rims.
pub spec fn shows_nothing(reading: Reading) -> Bool {
  picture = Int(reading[1]) + reading[2] + reading[3] + reading[4] + reading[5] + reading[6]
  rims = Int(reading[0]) + reading[7]
  -8 * 6 < picture - 3 * rims < 8 * 6
}

pub inline fn classify(reading: Reading) -> Column {
  claim every level in reading { level <= result.peak }
  claim reading.has(result.peak)
  claim (result.look is :empty) == shows_nothing(reading)

  var low = reading[1], high = reading[1]
  for k in 1..sensor_count - 1 {
    low = min(low, reading[k])
    high = max(high, reading[k])
  }

  contrast = summed_contrast(reading) / (sensor_count - 2)
  Column {
    look: look_of(contrast.abs(), Int(high) - low),
    contrast: i16(contrast),
    peak: max(high, max(reading[0], reading[sensor_count - 1])),
    spread: high - low,
    noise: rim_noise(reading[0], reading[sensor_count - 1]),
    rim: reading[0],
  }
}

// Both rims get the same light, so only noise sets them apart. A saturated one hides half of it.
inline fn rim_noise(first: u8, second: u8) -> u8 {
  low = min(first, second)
  high = max(first, second)
  if low == 0 or high == 255 { (high - low).saturating_mul(2) } else { high - low }
}

// Returns how far apart noise alone could put two readings on this film. That's somewhat further
// than the rims have happened to show.
pub fn noise_range(columns: [Column]) -> Int {
  shown = Int(columns.max_by(column => column.noise)?.noise else 0)
  shown + shown / 4
}

// Adds up how much brighter than the rims each of the picture's sensors is.
pub inline fn summed_contrast(reading: Reading) -> Int {
  var total = 0
  for k in 1..sensor_count - 1 { total += reading[k] }
  total - (Int(reading[0]) + reading[sensor_count - 1]) * (sensor_count - 2) / 2
}

inline fn look_of(absolute_contrast: Int, spread: Int) -> Look {
  if absolute_contrast < visible_contrast { return :empty }
  if absolute_contrast < firm_contrast { return :faint }
  if spread <= 7 + absolute_contrast / 32 { :paper } else { :print }
}

// Paper is lighter than its surroundings, so it's brighter than the rims only on a positive.
pub fn polarity_of(columns: [Column]) -> Polarity {
  if total_contrast(columns) > 0 { :positive } else { :negative }
}

fn total_contrast(columns: [Column]) -> Int { columns.sum(column => Int(column.contrast)) }

// Decides the polarity of the columns from `start` up to `end`. It looks only as far beyond them as
// it takes to see more than noise, since a bolder page on another kind of film may be near.
pub fn polarity_between(columns: [Column], start: Int, end: Int) -> Polarity {
  for reach in 0..columns.size by 8 {
    near = around(columns, start, end, reach)

    // Noise adds up as the square root of the number of columns, and seldom gets this far.
    sample = around(columns, start, end, reach + noise_margin)
    by_chance = 3 * sample.sum(column => Int(column.noise)) * near.size.isqrt() / sample.size
    if total_contrast(near).abs() > by_chance { return polarity_of(near) }
  }

  polarity_of(columns)
}

fn around(columns: [Column], start: Int, end: Int, reach: Int) -> [Column] {
  columns[max(start - reach, 0)..min(end + reach, columns.size)]
}

// Decides the polarity of the picture that these columns start with. It looks no further than the
// narrowest page, since the next one may come after a splice, on another kind of film.
pub fn leading_polarity(columns: [Column]) -> Polarity {
  polarity_of(columns.first_items(narrowest_page))
}

// Whether the column holds something that can't be trusted as part of a page of this polarity.
pub inline fn Column.is_murky(self, polarity: Polarity) -> Bool {
  @look is not :empty and (@look is :faint or (@contrast > 0) != (polarity is :positive))
}

// Whether something wider than a speck starts at this column.
pub spec fn has_picture_at(columns: [Column], at: Int) -> Bool {
  0 <= at
    and at + 2 < columns.size
    and columns[at].look is not :empty
    and columns[at + 1].look is not :empty
    and columns[at + 2].look is not :empty
}

// Returns how many of the first columns are blank film, which may have specks on it.
pub fn blank_length(columns: [Column]) -> Size {
  claim result <= columns.size
  claim every at in 0..result { not has_picture_at(columns, at) }

  // It never takes in the start of a picture that goes on beyond the columns.
  claim result == 0 or columns[result - 1].look is :empty

  var at: Size = 0
  while at < columns.size and (columns[at].look is :empty or is_speck(columns[at..])) { at += 1 }
  at
}

fn is_speck(columns: [Column]) -> Bool {
  for width in 1..=widest_speck {
    after = columns.slice(width, width + speck_clearance) else return false
    if after.all(column => column.look is :empty) { return true }
  }

  false
}
