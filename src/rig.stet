// What the finder knows about the machine that it drives.
//
// Distances are in motor steps of 0.2 mm. A position counts steps from the start of the reel.

// The sensors lie in a row across the film. The first and the last look at its rims, where no page
// reaches, and the rest look at the picture.
pub const sensor_count = 8

// What the sensors saw at one position, from 0 for black to 255.
pub type Reading = [u8; sensor_count]

pub type Polarity = positive | negative

// How wide a page really is.
pub const narrowest_page = 80
pub const widest_page = 192

// How far blur and uneven margins can put a measured width from the true one.
const width_error = 6

// Only a picture that's measured to be this wide is taken for a page.
pub const narrowest_measured = narrowest_page - width_error
pub const widest_measured = widest_page + width_error
pub type PageWidth = Int where narrowest_measured <= it <= widest_measured

// The sensors are this far ahead of the middle of the camera's view, so this is the lookahead.
pub const sensor_lead = 640

// The camera sees this many steps, half on either side of its position.
pub const view_width = 256

// Captures this far apart show every page whole, wherever its boundaries are.
pub const overlap_stride = view_width - widest_page

// The film is threaded with its start at the sensors.
pub const threaded_position = -sensor_lead

// The motor may end a move this far short or long when a splice goes through its rollers.
pub const worst_slip = 6

// The camera's lamp, as a percentage of the sensors' own light.
pub const brightest_lamp = 800
pub type Lamp = Int where 1 <= it <= brightest_lamp

pub type Glass = open | closed

pub port Machine {
  // Winds the film, backward if `steps` is negative. Returns the position that's then under the
  // camera, which an encoder measures on the film itself.
  wind(steps: Int) -> Int

  // Appends a reading for each position that has passed the sensors for the first time, in order.
  // There are none beyond the end of the reel.
  read_sensors(edit readings: List<Reading>)

  // Returns where the glass is afterward.
  move_glass(to: Glass) -> Glass

  set_lamp(lamp: Lamp)

  // Takes a picture, and labels it.
  capture(number: Int, position: Int)
}
