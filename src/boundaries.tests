import random

// Makes a lookahead from the position and strength of each seam, and the picture's whole length.
fn seams(inner: [(Size, Size)], length: Size, usual_width: Int? = none) -> Lookahead {
  var breaks = List<Break>()
  for (at, strength) in [(Size(0), Size(certain))] + inner + [(length, Size(certain))] {
    breaks.push(Break { start: at, end: at, strength, murky_before: 0 })
  }

  Lookahead { breaks, is_open: false, widths: Widths { usual: usual_width, variation: 0 } }
}

test "a picture by itself is a page, unless it's too narrow or too wide" {
  expect seams([], each(80, 192)).first_piece() == :page(1)
  expect seams([], each(60, 210)).first_piece() == :doubt(1)
}

test "a murky picture is doubtful" {
  var lookahead = seams([], 140)
  lookahead.breaks[1].murky_before = 9
  expect lookahead.first_piece() == :doubt(1)
}

test "film further on decides between a gutter and a seam" {
  // The first two breaks are alike, but only one of them leaves room for a whole second page.
  expect seams([(90, 6), (150, 6), (200, 20)], 300).first_piece() == :page(1)
  expect seams([(90, 6), (150, 6), (320, 20)], 420).first_piece() == :page(2)
}

test "a boundary that could be in either of two places is doubtful, unless widths are known" {
  expect seams([(100, 6), (150, 6)], 250).first_piece() == :doubt(3)
  expect seams([(90, 6)], 180).first_piece() == :doubt(2)
  expect seams([(90, 6)], 180, usual_width: 90).first_piece() == :page(1)
}

test "what could be one wide page is only split at a certain break, or among narrow pages" {
  strength = each(7, firm, certain - 1)
  expect seams([(86, strength)], 172, usual_width: each(100, 120)).first_piece() == :doubt(2)
  expect seams([(86, strength)], 172, usual_width: 99).first_piece() == :page(1)
  expect seams([(86, certain)], 172, usual_width: 120).first_piece() == :page(1)
}

test "doubt goes on past a gutter, to where the two readings meet again" {
  expect seams([(110, 6), (165, 15), (220, 6), (330, firm)], 480).first_piece() == :doubt(4)
}

test "of three narrow pages that touch, the last isn't flagged if its seam is firm" {
  expect seams([(90, firm), (180, firm)], 270).first_piece() == :doubt(2)
}

test "doubt that began before the lookahead doesn't end at what may be a gutter" {
  (seam, end) = each((70, 3), (110, 1))
  var lookahead = seams([(30, 15), (seam, 6)], seam + 110)
  lookahead.starts_midway = true
  expect lookahead.doubt_through(1) == :doubt(end) and lookahead.first_piece() == :doubt(end)
}

test "only a firm break can part a page from a doubtful piece" {
  expect seams([(120, firm)], 400).first_piece() == :page(1)
  expect seams([(120, firm - 1)], 400).first_piece() == :doubt(2)
}

test "a picture that runs out of the lookahead may be the start of a page" {
  var lookahead = seams([(180, 5)], 220)
  expect lookahead.first_piece() == :doubt(2)
  lookahead.is_open = true
  expect lookahead.first_piece() == :page(1)
}

// The plain version tries every layout. Its numbers are written out, so that it shares nothing with
// the code.
fn every_cost(lookahead: Lookahead, from: Int) -> List<Int> {
  breaks = lookahead.breaks
  if from == breaks.size - 1 { return [0] }

  var costs = List<Int>()
  for to in from + 1..breaks.size {
    inside = breaks[from + 1..to].map(passed => Int(passed.strength))
    width = breaks[to].start - breaks[from].end
    is_unfinished = lookahead.is_open and to == breaks.size - 1
    is_page = (width >= 74 or is_unfinished)
      and width <= 198
      and inside.all(s => s < 16)
      and breaks[to].murky_before - breaks[from].murky_before <= 8
    is_doubt = breaks[from].strength >= 9 and breaks[to].strength >= 9 and inside.all(s => s < 9)

    var page = 3 * inside.sum() + 3 * max(8 - breaks[to].strength, 0)
    if lookahead.widths.usual is some(usual) and not is_unfinished {
      page += (((width - usual).abs() - 2 * lookahead.widths.variation) / 3).clamp(0, 20)
    }

    if is_page {
      costs.append(every_cost(lookahead, to).map(later => page + later))
    }

    if is_doubt {
      costs.append(every_cost(lookahead, to).map(later => 40 + width + later))
    }
  }

  costs
}

fn draw_lookahead(edit rng: random.Rng) -> Lookahead {
  var lookahead = seams([], 0)
  lookahead.breaks.truncate(1)
  var end: Size = 0, murky: Size = 0
  for left in reverse 0..rng.between(1, 10) {
    start = end + rng.between(1, 130)
    end = start + rng.below(2) * rng.below(20)
    murky += rng.below(2) * rng.below(7)
    strength = if left == 0 { certain } else { rng.between(3, 18) }
    lookahead.breaks.push(Break { start, end, strength, murky_before: murky })
  }

  lookahead
}

test "the least cost is the least of all layouts" (seed: u32, is_open: Bool, usual: u8?) {
  var rng = random.new(seed), lookahead = draw_lookahead(edit rng)
  lookahead.is_open = is_open
  lookahead.widths = Widths { usual: usual.map(width => Int(width)), variation: rng.below(30) }
  for from, cost in lookahead.least_costs() { expect cost == every_cost(lookahead, from).min() }
}

// Returns every way to read the film from a break to its end as pages, by the breaks at which they
// end. It goes by the widths and the certain breaks alone.
fn every_reading(lookahead: Lookahead, from: Int) -> List<List<Int>> {
  breaks = lookahead.breaks
  if from == breaks.size - 1 { return [[]] }

  var readings = List<List<Int>>()
  for to in from + 1..breaks.size {
    width = breaks[to].start - breaks[from].end
    if width <= 198 and (width >= 74 or (lookahead.is_open and to == breaks.size - 1)) {
      readings.append(every_reading(lookahead, to).map(rest => [to] + rest))
    }

    if breaks[to].strength >= 16 { break }
  }

  readings
}

type NotNarrow = Int where 100 <= it <= 192

test "a page is listed only if every reading of the film ends a page there" (
  seed: u32,
  is_open: Bool,
  usual: NotNarrow?,
) {
  var rng = random.new(seed)
  for _ in 0..100 {
    var lookahead = draw_lookahead(edit rng)
    lookahead.is_open = is_open
    lookahead.widths = Widths { usual: usual.map(width => Int(width)), variation: rng.below(30) }
    :page(end) = lookahead.first_piece() else continue
    edge = lookahead.breaks[end]
    for reading in every_reading(lookahead, 0) {
      expect reading.any(at => {
        edge.start - 12 <= lookahead.breaks[at].end
          and lookahead.breaks[at].start <= edge.start + 12
      })
    }
  }
}
