// Helpers for tests that need some film.
import ./columns { Column, classify }
import ./invent
import ./optics { Optics }
import ./reel
import ./rig { Reading }

// Reads a description that has semicolons between its lines.
pub fn reel_of(description: Str) -> reel.Reel { reel.parse(description.replace(";", "\n")) }

// Collects all that `write` passes to the function that it's given.
pub fn written_by(write: fn(fn([u8]))) -> Text {
  var bytes = List<u8>()
  write(piece => bytes.extend(piece))
  bytes.utf8_lossy()
}

pub fn invented(pages: u32, seed: u32) -> Text {
  written_by(add => invent.describe_reel(pages, seed, add))
}

pub fn readings_of(description: Str) -> List<Reading> {
  film = reel_of(description)
  var optics = Optics.new(film), readings = List<Reading>()
  optics.read(film.length, edit readings)
  readings
}

pub fn columns_of(description: Str) -> List<Column> {
  readings_of(description).map(reading => classify(reading))
}

// Makes columns of a positive from a sketch: `.` is empty, `~` faint, `_` paper and `#` print.
pub fn sketch(looks: Str) -> List<Column> {
  looks.bytes.map(letter => match letter {
    '.' => Column { look: :empty, contrast: 0, peak: 40, spread: 0, noise: 0, rim: 40 }
    '~' => Column { look: :faint, contrast: 15, peak: 60, spread: 10, noise: 0, rim: 40 }
    '_' => Column { look: :paper, contrast: 180, peak: 220, spread: 0, noise: 0, rim: 40 }
    '#' => Column { look: :print, contrast: 100, peak: 180, spread: 80, noise: 0, rim: 40 }
    else => panic("a sketch has only four letters")
  })
}
