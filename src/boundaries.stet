// Chooses which breaks are page boundaries, by dynamic programming.
//
// A layout divides the lookahead into pages and doubtful pieces, each from one break to a later
// one. It costs more the less likely it is. Only the first piece of the cheapest layout is acted
// on, and the rest is worked out again when more film has been seen. Costs can mislead, so a piece
// never ends at a boundary that the film could do without.
import ./breaks { Break, certain, firm, most_murky_columns }
import ./rig { narrowest_measured, widest_measured }
import ./widths { Widths }

// Passing over a break costs its strength, and cutting at it costs what it lacks of
// `free_cut_strength`. So the two are even at a strength of 4, where gutters and seams look alike.
const cost_per_strength = 3
const free_cut_strength = 8

// Giving up costs this, and 1 more for each step.
const doubt_base_cost = 40

// The boundary is unclear if a layout that puts it elsewhere costs less than this much more.
const safe_lead = 13
const same_boundary_steps = 12

// `is_open` says that the last picture may go on beyond the last break, and `starts_midway` that
// the first one began before the first break.
pub data Lookahead {
  breaks: List<Break>,
  is_open: Bool,
  widths: Widths,
  starts_midway: Bool = false,
}

// Each case has the index of the break at which the piece ends.
pub type Piece = page(Size) | doubt(Size)

fn Piece.end(self) -> Size {
  match self {
    :page(end) | :doubt(end) => end
  }
}

// A way to begin a layout, with the cost of the cheapest whole layout that begins so.
data Choice { piece: Piece, cost: Int }

pub fn Lookahead.first_piece(self) -> Piece {
  // The picture's start has gone by in doubt, so the rest of it can't be a page.
  if @starts_midway { return @doubt_through(1) }

  rest = @least_costs()
  var choices = List<Choice>()
  @each_choice(0, rest, choice => choices.push(choice))
  best = choices.min_by(choice => choice.cost) else panic("a layout can always start in doubt")
  :page(end) = best.piece else return @doubt_through(1)

  // A page is listed only if no layout that's nearly as cheap disagrees, and the film can't do
  // without its boundary. Otherwise the doubt takes in all the places where that might be.
  var is_clear = not @is_disputed(best.piece), farthest = end
  for rival in choices {
    if rival.cost < best.cost + safe_lead and not @is_page_ending_near(rival.piece, end) {
      is_clear = false
      farthest = max(farthest, rival.piece.end())
    }
  }

  if is_clear { best.piece } else { @doubt_through(farthest) }
}

fn Lookahead.is_page_ending_near(self, piece: Piece, at: Size) -> Bool {
  piece is :page(end) and (@breaks[end].start - @breaks[at].start).abs() <= same_boundary_steps
}

// Returns a doubtful piece that goes at least as far as this break, and ends where a page can
// safely begin.
pub fn Lookahead.doubt_through(self, at: Size) -> Piece {
  var end = @firm_break_from(at)
  while @is_disputed(:doubt(end)) { end = @firm_break_from(end + 1) }
  :doubt(end)
}

// Whether the film would also read as pages, up to some firm break, with no boundary where this
// first piece ends. Only widths and certain breaks can rule that out. A gutter may be stronger than
// the real boundary, and a page that's too murky to list is still a page.
fn Lookahead.is_disputed(self, piece: Piece) -> Bool {
  at = piece.end()
  if @breaks[at].strength >= certain { return false }

  starts = @reached_by_pages([0])
  var ends = List<Size>()
  for to in at + 1..@breaks.size {
    if starts.any(from => from < at and @would_cut(piece, from, to)) { ends.push(to) }
  }

  @reached_by_pages(ends).any(end => @breaks[end].strength >= firm)
}

// Returns these breaks, and all that a run of pages could reach from one of them.
fn Lookahead.reached_by_pages(self, take reached: List<Size>) -> List<Size> {
  for to in 1..@breaks.size {
    if reached.any(from => from < to and @could_be_page(from, to)) { reached.push_unique(to) }
  }

  reached
}

// Whether there could be a page between two breaks, which the piece's end would cut.
fn Lookahead.would_cut(self, piece: Piece, from: Size, to: Size) -> Bool {
  at = piece.end()
  (start, cut, end) = (@breaks[from].end, @breaks[at].start, @breaks[to].start)
  is_at_an_edge = min(cut - start, end - cut) <= same_boundary_steps
  if is_at_an_edge or not @could_be_page(from, to) { return false }

  // Two narrow pages that touch read like a wide one with a gutter. The cut is risked in two
  // places, or whole runs of undamaged pages would be flagged. One is among narrow pages, and the
  // other is where doubt about earlier film takes in the first half, so its pictures show both.
  is_among_narrow = @widths.are_narrow() and @widths.is_very_odd(end - start)
  is_half_flagged = piece is :doubt(_)
    and (from > 0 or @starts_midway)
    and @could_be_page(from, at)
    and @could_be_page(at, to)
  not is_among_narrow and not is_half_flagged
}

// How the film between two breaks would do as one page. If it's `out_of_reach`, so is the film up
// to any later break.
type Fit = too_narrow | page | out_of_reach

// A page has a page's width, unless a part of it is out of sight, and no certain break inside it.
inline fn Lookahead.fit(self, from: Size, to: Size) -> Fit {
  width = @breaks[to].start - @breaks[from].end
  if width > widest_measured { return :out_of_reach }

  is_partly_seen = (@starts_midway and from == 0) or @is_open_at(to)
  if width < narrowest_measured and not is_partly_seen { return :too_narrow }
  if @breaks[from + 1..to].any(inner => inner.strength >= certain) { :out_of_reach } else { :page }
}

fn Lookahead.could_be_page(self, from: Size, to: Size) -> Bool { @fit(from, to) is :page }

// Whether the picture may go on beyond this break.
fn Lookahead.is_open_at(self, at: Size) -> Bool { @is_open and at == @breaks.size - 1 }

// Returns the first firm break at or after this one. The last break is always firm.
fn Lookahead.firm_break_from(self, first: Size) -> Size {
  var at = first
  while @breaks[at].strength < firm { at += 1 }
  at
}

// Returns the least cost of laying out the film after each break, or none where there's no way to.
fn Lookahead.least_costs(self) -> List<Int?> {
  var costs = List<Int?>.filled(@breaks.size, none)
  costs[costs.size - 1] = 0
  for from in reverse 0..costs.size - 1 {
    var least: Int? = none
    @each_choice(from, costs, choice => least = min(choice.cost, least else choice.cost))
    costs[from] = least
  }

  costs
}

// Offers each piece that can begin at a break. `rest` needs the least costs from all later breaks.
inline fn Lookahead.each_choice(self, from: Size, rest: [Int?], offer: fn(Choice)) {
  first = @breaks[from]
  var passed_over = 0
  for to in from + 1..@breaks.size {
    last = @breaks[to]
    fit = @fit(from, to)
    if fit is :out_of_reach or last.murky_before - first.murky_before > most_murky_columns { break }

    if fit is :page and rest[to] is some(later) {
      oddness = if @is_open_at(to) { 0 } else { @widths.oddness(last.start - first.end) }
      weakness = max(free_cut_strength - last.strength, 0)
      cost = oddness + cost_per_strength * (passed_over + weakness) + later
      offer(Choice { piece: :page(to), cost })
    }

    passed_over += last.strength
  }

  if first.strength >= firm {
    to = @firm_break_from(from + 1)
    later = rest[to] else panic("a layout can always go on from a firm break")
    offer(Choice {
      piece: :doubt(to),
      cost: doubt_base_cost + @breaks[to].start - first.end + later,
    })
  }
}
