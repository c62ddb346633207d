// Chooses which breaks are page boundaries, by dynamic programming.
//
// A layout divides the lookahead into pages and doubtful pieces, each from one break to a later
// one. It costs more the less likely it is. Only the first piece of the cheapest layout is acted
// on, and the rest is worked out again when more film has been seen.
import ./breaks { Break, certain, firm, most_murky_columns }
import ./rig { narrowest_page, widest_page, width_error }
import ./widths { Widths }

// Passing over a break costs its strength, and cutting at it costs what it lacks of
// `free_cut_strength`. So the two are even at a strength of 4, where gutters and seams look alike.
const cost_per_strength = 3
const free_cut_strength = 8

// Giving up costs this, and 1 more for each step.
const doubt_base_cost = 40

// The boundary is unclear if a layout that puts it elsewhere costs less than this much more.
const safe_lead = 13
const same_boundary_steps = 12

// `is_open` says that the last picture may go on beyond the last break.
pub data Lookahead { breaks: List<Break>, is_open: Bool, widths: Widths }

// Each case has the index of the break at which the piece ends.
pub type Piece = page(Size) | doubt(Size)

// A way to begin a layout, with the cost of the cheapest whole layout that begins so.
data Choice { piece: Piece, cost: Int }

pub fn Lookahead.first_piece(self) -> Piece {
  rest = @least_costs()
  var choices = List<Choice>()
  @each_choice(0, rest, choice => choices.push(choice))
  best = choices.min_by(choice => choice.cost) else panic("a layout can always start in doubt")
  :page(end) = best.piece else return best.piece

  var is_clear = true, farthest = end
  for rival in choices {
    is_plausible = rival.cost < best.cost + safe_lead or @may_be_split(end, rival.piece)
    if not is_plausible { continue }
    match rival.piece {
      :page(other) if (@breaks[other].start - @breaks[end].start).abs() <= same_boundary_steps => {}
      :page(other) | :doubt(other) => {
        is_clear = false
        farthest = max(farthest, other)
      }
    }
  }

  if is_clear { best.piece } else { :doubt(@firm_break_from(farthest)) }
}

// Whether a page that ends at this break could be just a part of the rival's page. Cutting a page
// in two at a gutter loses text, and a wide gutter makes as strong a break as a seam does. The cut
// is only risked among narrow pages, since every two of them that touch would otherwise be flagged.
fn Lookahead.may_be_split(self, end: Size, rival: Piece) -> Bool {
  :page(other) = rival else return false
  other > end and not (@widths.are_narrow() and @widths.is_very_odd(@breaks[other].start))
}

// Returns the first firm break at or after this one. The last break is always firm.
pub fn Lookahead.firm_break_from(self, first: Size) -> Size {
  var at = first
  while @breaks[at].strength < firm { at += 1 }
  at
}

// Returns the least cost of laying out the film after each break, or none where there's no way to.
fn Lookahead.least_costs(self) -> List<Int?> {
  var costs = List<Int?>.filled(@breaks.size, none)
  costs[costs.size - 1] = 0
  for from in reverse 0..costs.size - 1 {
    var least: Int? = none
    @each_choice(from, costs, choice => least = min(choice.cost, least else choice.cost))
    costs[from] = least
  }

  costs
}

// Offers each piece that can begin at a break. `rest` needs the least costs from all later breaks.
inline fn Lookahead.each_choice(self, from: Size, rest: [Int?], offer: fn(Choice)) {
  first = @breaks[from]
  var passed_over = 0
  for to in from + 1..@breaks.size {
    last = @breaks[to]
    width = last.start - first.end
    murky = last.murky_before - first.murky_before
    if width > widest_page + width_error or murky > most_murky_columns { break }

    is_unfinished = @is_open and to == @breaks.size - 1
    if rest[to] is some(later) and (is_unfinished or width >= narrowest_page - width_error) {
      oddness = if is_unfinished { 0 } else { @widths.oddness(width) }
      weakness = max(free_cut_strength - last.strength, 0)
      cost = oddness + cost_per_strength * (passed_over + weakness) + later
      offer(Choice { piece: :page(to), cost })
    }

    if last.strength >= certain { break }
    passed_over += last.strength
  }

  if first.strength >= firm {
    to = @firm_break_from(from + 1)
    later = rest[to] else panic("a layout can always go on from a firm break")
    offer(Choice {
      piece: :doubt(to),
      cost: doubt_base_cost + @breaks[to].start - first.end + later,
    })
  }
}
