// What the finder knows about the machine that it drives.
//
// Distances are in motor steps of 0.2 mm. A position counts steps from the start of the reel.

// The sensors lie in a row across the film. The first and the last look at its rims, where no page
// reaches, and the rest look at the picture.
pub const sensor_count = 8

// What the sensors saw at one position, from 0 for black to 255.
pub type Reading = [u8; sensor_count]

pub type Polarity = positive | negative

// Only a picture of this width is taken for a page.
pub const narrowest_page = 80
pub const widest_page = 192

// The sensors are this far ahead of the middle of the camera's view, so this is the lookahead.
pub const sensor_lead = 640

// The camera sees this many steps, half on either side of its position.
pub const view_width = 256

// Captures this far apart show every page whole, wherever its boundaries are.
pub const overlap_stride = view_width - widest_page
