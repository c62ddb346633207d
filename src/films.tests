// Helpers for tests that need some film.
import ./optics { Optics }
import ./reel
import ./rig { Reading }

// Reads a description that has semicolons between its lines.
pub fn reel_of(description: Str) -> reel.Reel { reel.parse(description.replace(";", "\n")) }

pub fn readings_of(description: Str) -> List<Reading> {
  film = reel_of(description)
  var optics = Optics.new(film), readings = List<Reading>()
  optics.read(film.length, edit readings)
  readings
}
