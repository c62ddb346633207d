import ./films { columns_of, reel_of }
import ./rig { sensor_lead }
import ./simulator { Simulator }

const film: Str = "gap 50; page 9000; gap 20; page 150"

test "the columns are those of their positions, however the film is read and forgotten" (
  moves: List<(u8, u8)>,
) with Machine = Simulator.new(reel_of(film)) {
  all = columns_of(film)
  var track = Track.new(), sensed = 0, kept_from = 0
  _ = Machine.move_glass(:open)
  for (steps, behind) in moves {
    sensed = min(Machine.wind(10 * Int(steps)) + sensor_lead, all.size)
    track.read_sensors()
    kept_from = max(kept_from, sensed - behind)
    track.forget_before(kept_from)
    expect track.between(kept_from, sensed + 5) == all[kept_from..sensed]
  }
}

test "old columns are dropped a batch at a time" with Machine = Simulator.new(reel_of(film)) {
  var track = Track.new()
  _ = Machine.move_glass(:open)
  _ = Machine.wind(5000)
  track.read_sensors()
  expect track.between(-128, 100) == columns_of(film)[..100]

  track.forget_before(4095)
  expect track.columns.size == 5000
  track.forget_before(4096)
  expect track.between(4096, 4200) == columns_of(film)[4096..4200] and track.columns.size == 904
}
