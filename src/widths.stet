// Learns how wide the recent pages have been, as a hint for boundaries that are hard to see.
import ./rig { widest_measured }

// An odd width is a hint and no more, so its cost is capped.
const steps_per_cost = 3
const most_cost = 20

// Both are moving averages. `variation` is how far a page tends to be from the usual width.
pub data Widths { usual: Int? = none, variation: Int = 20 }

pub fn Widths.learn(edit self, width: Int) {
  usual = @usual else width
  @variation = (7 * @variation + (width - usual).abs() + 4) / 8
  @usual = (3 * usual + width + 2) / 4
}

// Returns what a layout pays for a page of this width. On a reel whose pages vary a lot, no width
// is odd.
pub fn Widths.oddness(self, width: Int) -> Int {
  usual = @usual else return 0
  (((width - usual).abs() - 2 * @variation) / steps_per_cost).clamp(0, most_cost)
}

pub fn Widths.is_very_odd(self, width: Int) -> Bool { @oddness(width) == most_cost }

// Whether two of the recent pages together could be taken for one.
pub fn Widths.are_narrow(self) -> Bool { @usual is some(usual) and 2 * usual <= widest_measured }
