// Finds a picture that's too faint for any one reading to show, as under fog on thin film.
//
// Noise goes either way, but a picture stays on one side of the rims. So each side has a running
// sum of the contrast, less an allowance for noise, which starts again at 0 (a CUSUM test).
import ./columns { Look, summed_contrast }
import ./rig { Reading }

// These are in sixths of a level. With noise of 4 levels, blank film gets that far about once in
// four million steps.
const allowance = 4
const enough = 270

// A faint picture makes a haze beside it likelier. It counts for little, or the blurred edge of the
// next page would join a haze across the gap between them.
const faint_weight = 12

// A haze is found no more than this many steps after it starts.
pub const longest_delay = 128

pub type Delay = Int where 0 <= it <= longest_delay

// `steps` counts the columns since `sum` was last 0 or `enough`.
type Evidence { sum: Int = 0, steps: Delay = 0 }

pub type Haze { brighter: Evidence = Evidence {}, darker: Evidence = Evidence {} }

pub fn Haze.new() -> Haze { Haze {} }

// Takes the next reading, and returns how many of the latest ones have turned out to be hazy.
pub inline fn Haze.note(edit self, reading: Reading, look: Look) -> Delay {
  if look is :paper | :print {
    self = Haze {}
    return 0
  }

  var contrast = summed_contrast(reading)
  if look is :faint { contrast = contrast.sign() * faint_weight }
  max(@brighter.add(contrast - allowance), @darker.add(-contrast - allowance))
}

inline fn Evidence.add(edit self, amount: Int) -> Delay {
  steps = min(@steps + 1, longest_delay)
  @sum = (@sum + amount).clamp(0, enough)
  @steps = if 0 < @sum < enough { steps } else { 0 }
  if @sum == enough { steps } else { 0 }
}
