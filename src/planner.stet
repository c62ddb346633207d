// Decides what the next stretch of film is: blank, a page or doubtful.
import ./boundaries { Lookahead, Piece }
import ./breaks { certain_gap_width, find_breaks, may_be_two_pages }
import ./columns { Column, blank_length, has_picture_at, leading_polarity }
import ./haze
import ./rig { PageWidth, Polarity, overlap_stride, sensor_lead }
import ./widths { Widths }

pub type Length = Int where 1 <= it <= sensor_lead

pub type Verdict = blank(Length) | page(PageWidth, Polarity) | doubt(Length)

// What the film before the lookahead ended with. A page can't begin after an `unfinished_doubt`,
// since that stopped in the middle of a picture.
type Behind = clear | doubt | unfinished_doubt

pub type Planner { behind: Behind = :clear, widths: Widths = Widths {} }

pub fn Planner.new() -> Planner { Planner {} }

// `ahead` starts where the last verdict ended. It's shorter than `sensor_lead` only if the film
// ends there.
pub fn Planner.next(edit self, ahead: [Column]) -> Verdict {
  require 0 < ahead.size <= sensor_lead

  // Nothing wider than a speck is called blank.
  claim if result is :blank(length) {
    every at in 0..length { not has_picture_at(ahead, at) }
  }

  claim if result is :blank(length) { length <= ahead.size and ahead[length - 1].look is :empty }

  // A verdict is only about film that has been seen.
  claim if result is :page(width, _) { width <= ahead.size }
  claim if result is :doubt(length) { length <= ahead.size }

  // The farthest columns may still turn out to be hazy, so they aren't passed over yet.
  blank = blank_length(ahead.first_items(sensor_lead - haze.longest_delay))

  // Film that looks blank between two doubtful pieces may be a part of a page that's too faint to
  // see, so if it's short, it joins them. Occasionally it doesn't: what follows is judged again
  // once the blank film is passed over, and a page may turn out to be doubtful when more is in
  // sight.
  may_join = @behind is not :clear and blank < min(overlap_stride, ahead.size)
  if blank == 0 or may_join {
    picture = ahead[blank..]
    polarity = leading_polarity(picture)
    breaks = find_breaks(picture, polarity)
    last = breaks.size - 1

    // The picture has ended only if the film has, or there's a certain gap after it.
    is_open = ahead.size == sensor_lead and breaks[last].start + certain_gap_width > picture.size
    starts_midway = @behind is :unfinished_doubt
    lookahead = Lookahead { breaks, is_open, widths: @widths, starts_midway }
    match doubt_a_hidden_seam(lookahead.first_piece(), lookahead, picture) {
      :doubt(end) if is_open and end == last => {
        // Stop well short, since a break at the very end of the lookahead wouldn't have been found.
        @behind = :unfinished_doubt
        return :doubt(sensor_lead / 2)
      }
      :doubt(end) => {
        @behind = :doubt
        return :doubt(blank + lookahead.breaks[end].start)
      }
      :page(end) if blank == 0 => {
        width = lookahead.breaks[end].start
        @behind = :clear
        @widths.learn(width)
        return :page(width, polarity)
      }
      :page(_) => {}  // The blank film before it comes first.
    }
  }

  @behind = :clear
  :blank(blank)
}

// Turns a page into a doubtful piece if it could be two narrow ones whose seam isn't a break. The
// recent widths can't rule that out, since narrow pages may come at any time.
fn doubt_a_hidden_seam(piece: Piece, lookahead: Lookahead, picture: [Column]) -> Piece {
  if piece is :page(end) and may_be_two_pages(picture[..lookahead.breaks[end].start]) {
    return lookahead.doubt_through(end)
  }

  piece
}
