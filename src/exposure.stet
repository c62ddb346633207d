// Sets the lamp for a frame.
import ./columns { Column }
import ./rig { Lamp, brightest_lamp }

// The camera records a reading times the lamp's percentage, and saturates at 255. This leaves room
// for highlights that fall between the sensors.
const highlight = 240

pub fn lamp_for(columns: [Column]) -> Lamp {
  // Nothing that the sensors saw is burned out.
  claim every column in columns { Int(column.peak) * result <= 240 * 100 }

  // The lamp couldn't be any brighter.
  claim result == brightest_lamp
    or any column in columns { Int(column.peak) * (result + 1) > 240 * 100 }

  peak = Int(columns.max_by(column => column.peak)?.peak else 0)
  if peak * brightest_lamp <= highlight * 100 { brightest_lamp } else { highlight * 100 / peak }
}
