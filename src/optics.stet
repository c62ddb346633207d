// Works out what the sensors see as a simulated reel passes them. It makes the film up as it goes,
// so a long reel takes no more memory than its description.
import ./reel { Feature, Stock }
import ./rig { Reading, sensor_count }

// A page's print is set in columns this wide, which include a thin unprinted gutter.
const column_width = 24
const column_gutter = 2

const joint_width = 6

// The exposure of unprinted paper. Film that holds no page has 0.
const paper = 255

// One value for each sensor, with room to multiply two levels.
type Row = [u16; sensor_count]

// A sensor is three steps wide, so `behind` and `here` keep the sharp image at the two positions
// before `front`. `active` has the features that cover `front`.
pub type Optics {
  upcoming: Deque<Feature>,
  active: List<Feature> = [],
  stock: Stock = Stock { polarity: :negative },
  next_change: Int = 0,
  front: Int = 0,
  behind: Row = [0; sensor_count],
  here: Row = [0; sensor_count],
}

pub fn Optics.new(film: reel.Reel) -> Optics {
  var optics = Optics { upcoming: Deque<Feature>() }
  for feature in film.features { optics.upcoming.push_back(feature) }
  first = optics.next_sharp_row()
  optics.behind = first
  optics.here = first
  optics
}

// Appends the readings at the next `count` positions.
pub simd fn Optics.read(edit self, count: Size, edit readings: List<Reading>) {
  claim readings.size == (old readings).size + count

  for _ in 0..count {
    noise = random_row(@front, :noise)
    amplitude = u16(@stock.noise)
    ahead = @next_sharp_row()
    var reading: Reading = [0; sensor_count]
    for k in 0..sensor_count {
      blurred = (Int(@behind[k]) + 2 * Int(@here[k]) + Int(ahead[k])) / 4
      stray = ((Int(noise[k]) * (2 * amplitude + 1)) >> 8) - amplitude
      reading[k] = u8((blurred + stray).clamp(0, 255))  // A sensor saturates.
    }

    readings.push(reading)
    @behind = @here
    @here = ahead
  }
}

inline fn Optics.next_sharp_row(edit self) -> Row {
  if @front >= @next_change { @update_features() }
  row = sharp_row(@active, @stock, @front)
  @front += 1
  row
}

fn Optics.update_features(edit self) {
  front = @front
  while @upcoming.first() is some(feature) and feature.start <= front {
    if feature.mark is :stock(stock) { @stock = stock }
    @active.push(feature)
    _ = @upcoming.pop_front()
  }

  @active.retain(feature => feature.end > front)
  @next_change = @upcoming.first()?.start else Int.max_value()
  for feature in @active { @next_change = min(@next_change, feature.end) }
}

// Returns the light that gets through the film at a position that these features cover.
inline fn sharp_row(features: [Feature], stock: Stock, position: Int) -> Row {
  var ink: Row = [0; sensor_count]
  var has_page = false, has_gutter = false, has_fog = false, has_tape = false
  for feature in features {
    match feature.mark {
      :page => {
        // Where pages overlap, the print of both shows.
        has_page = true
        print = ink_row(feature, position)
        for k in 0..sensor_count { ink[k] = max(ink[k], print[k]) }
      }
      :splice => {
        joint = feature.middle() - joint_width / 2
        if joint <= position < joint + joint_width { return [4; sensor_count] }
        has_tape = true
      }
      :fog => has_fog = true
      :gutter => has_gutter = true
      :stock(_) | :jam | :stuck_glass => {}
    }
  }

  range = u16(stock.clear - stock.dense)
  var light: Row = [0; sensor_count]
  for k in 0..sensor_count {
    is_picture = has_page and 0 < k < sensor_count - 1
    image: u16 = if not is_picture { 0 } else if has_gutter { paper } else { paper - ink[k] }
    exposure = if has_fog { paper - (paper - image) * 3 / 16 } else { image }
    change = (range * exposure) >> 8
    through = if stock.polarity is :positive { stock.dense + change } else { stock.clear - change }
    light[k] = if has_tape { through * 5 / 8 } else { through }
  }

  light
}

// Returns how much ink each sensor sees at a position on a page, up to 205. The margins are 3 to 6
// steps wide, and each column has lighter and darker parts, as text and headlines do.
inline fn ink_row(page: Feature, position: Int) -> Row {
  margins = random_row(page.start, :margins)
  offset = position - page.start - (3 + margins[0] % 4)
  is_margin = offset < 0 or page.end - position <= 3 + margins[1] % 4
  var ink: Row = [0; sensor_count]
  if is_margin or offset % column_width >= column_width - column_gutter { return ink }

  column = random_row(position - offset % column_width, :column)
  grain = random_row(position, :grain)
  for k in 0..sensor_count { ink[k] = 30 + u16(column[k]) * 7 / 16 + u16(grain[k]) / 4 }
  ink
}

type Purpose = noise | margins | column | grain

// Returns numbers from 0 to 255 that look random, but depend only on the arguments (SplitMix64).
inline fn random_row(position: Int, purpose: Purpose) -> [u8; sensor_count] {
  var bits = ((u64(position) << 2) + u64(Int(purpose)) + 1) *% 0x9e37_79b9_7f4a_7c15
  bits = (bits ^ (bits >> 30)) *% 0xbf58_476d_1ce4_e5b9
  bits = (bits ^ (bits >> 27)) *% 0x94d0_49bb_1331_11eb
  (bits ^ (bits >> 31)).le_bytes()
}
