// Finds the places where one page might end and the next begin. Some are false, such as a gutter,
// and the planner chooses among them.
import ./columns { Column, Look, blank_length, noise_range }
import ./rig { Polarity, narrowest_measured, narrowest_page }

// A seam is the unprinted band that the margins of two touching pages make. A narrower one is just
// the gutter between two columns of print, and a wider one doesn't say where the boundary is. Even
// a gutter of 3 steps can pass for a seam, and so cut a foldout.
const narrowest_seam = 4
const widest_seam = 20

const narrowest_margin = 2
const widest_margin = 6

// This much of a page takes in a margin and one of the thin gutters between its columns of print.
const sample_width = 30

// So few columns may not show all of the noise.
const rim_allowance = 2

// Noise seldom averages this much over this many steps.
const hazy_contrast = 3
const narrowest_haze = 4

// A picture with more than this is doubtful.
pub const most_murky_columns = 8

// A break's strength says how likely it is to be a boundary. A firm break is believed by itself,
// while a weaker one needs a page on both sides. No page reaches across a certain one, which only a
// gap can be.
pub const firm = 9
pub const certain = 16

// Each step of a gap adds 1 to its strength, so one that's this wide needs no help from margins.
const firm_gap_width = firm
pub const certain_gap_width = certain

// A page before the break would end at `start`, and a page after it would begin at `end`.
// `murky_before` counts the murky columns before it, apart from those in gaps.
pub data Break { start: Size, end: Size, strength: Size, murky_before: Size }

// The columns have to start with a picture. The first break is at their start, and the last one
// reaches their end.
pub fn find_breaks(columns: [Column], polarity: Polarity) -> List<Break> {
  claim every each in result { each.start <= columns.size }

  var breaks: List<Break> = [Break { start: 0, end: 0, strength: certain, murky_before: 0 }]
  var at: Size = 0, murky: Size = 0
  while at < columns.size {
    match columns[at].look {
      :print => {
        murky += Int(columns[at].is_murky(polarity))
        at += 1
      }
      :empty => {
        end = at + blank_length(columns[at..])
        if end == columns.size { break }
        strength = gap_strength(columns, at, end)
        if is_hazy(columns[at..end]) {
          // However narrow it is, it may hide a boundary, so it counts as enough to raise doubt.
          murky += max(end - at, most_murky_columns + 1)
        } else if strength > 0 {
          breaks.push(Break { start: at, end, strength, murky_before: murky })
        }

        at = end
      }
      :paper | :faint => {
        width = run_length(columns[at..], look => look is :paper | :faint)
        strength = seam_strength(columns, at, at + width)
        middle = at + width / 2
        murky += columns[at..middle].count(column => column.is_murky(polarity))
        if strength >= narrowest_seam {
          breaks.push(Break { start: middle, end: middle, strength, murky_before: murky })
        }

        at += width
        murky += columns[middle..at].count(column => column.is_murky(polarity))
      }
    }
  }

  breaks.push(Break { start: at, end: columns.size, strength: certain, murky_before: murky })
  breaks
}

// Whether what looks like one page could be two narrow ones. Their seam needn't be a break, since a
// joint, fog or noise can hide it, but it would leave a band with no print that's plain to see.
pub fn may_be_two_pages(page: [Column]) -> Bool {
  // The two would be measured together, so only one width can come out short.
  if page.size < narrowest_page + narrowest_measured { return false }

  side = narrowest_measured - narrowest_seam / 2
  noise = noise_range(page)
  var band = 0
  for column in page[side..page.size - side] {
    band = if column.look is :print and column.spread > noise { 0 } else { band + 1 }
    if band == narrowest_seam { return true }
  }

  false
}

fn run_length(columns: [Column], belongs: fn(Look) -> Bool) -> Size {
  columns.find_where(column => not belongs(column.look)) else columns.size
}

// Margins count for more than width, since they're what tells a narrow gap from a splice's joint.
// Where print runs right up to either side of a narrow band, that's no sign of a boundary at all.
fn gap_strength(columns: [Column], start: Size, end: Size) -> Size {
  before = paper_count(columns[..start].last_items(widest_margin))
  after = paper_count(columns[end..].first_items(widest_margin))
  width = end - start
  if width < firm_gap_width and min(before, after) < narrowest_margin { return 0 }

  // False margins do no harm where the width alone makes the gap certain.
  strength = width + 2 * (before + after)
  if width >= certain_gap_width or is_plain_gap(columns, start, end) { return strength }

  // Margins that may be false can make a break, but not a firm one.
  max(width, min(strength, firm - 1))
}

// Whether a blank band is bare film between two margins, and not a joint or fog lying on a page.
// Neither sign is enough by itself. A gutter passes for margins, and the rims of a dense positive
// are as dark as a joint.
fn is_plain_gap(columns: [Column], start: Size, end: Size) -> Bool {
  before = columns[..start].last_items(sample_width)
  after = columns[end..].first_items(sample_width)
  last_margin = before.last_items(widest_margin)
  next_margin = after.first_items(widest_margin)
  if not (is_bare_paper(last_margin, before) and is_bare_paper(next_margin, after)) { return false }

  // A joint or fog lies across the rims too. It blurs into the near edges of the margins.
  first = Int(last_margin[last_margin.size / 2].rim)
  second = Int(next_margin[next_margin.size / 2].rim)
  noise = max(noise_range(before), noise_range(after)) + rim_allowance
  columns[start..end].all(
    column => min(first, second) - noise <= column.rim <= max(first, second) + noise
  )
}

// Evenly inked print looks like paper, most of all on thin film or under tape, but the page's
// gutters then stand out from it.
fn is_bare_paper(margin: [Column], page: [Column]) -> Bool {
  8 * highest_contrast(margin) >= 7 * highest_contrast(page)
}

// A narrow band of fog is over before it adds up to a haze, but it mustn't be taken for a gap.
fn is_hazy(band: [Column]) -> Bool {
  contrast = band.sum(column => if column.look is :empty { Int(column.contrast) } else { 0 })
  contrast.abs() >= hazy_contrast * max(band.size, narrowest_haze)
}

fn seam_strength(columns: [Column], start: Size, end: Size) -> Size {
  is_between_print = 0 < start
    and end < columns.size
    and columns[start - 1].look is :print
    and columns[end].look is :print
  if not is_between_print or not (narrowest_seam <= end - start <= widest_seam) { return 0 }

  // Evenly inked print looks like paper too, but it doesn't stand out from the print beside it.
  before = mean_contrast(columns[..start].last_items(widest_margin))
  after = mean_contrast(columns[end..].first_items(widest_margin))
  print = max(before, after)
  band = columns[start..end]

  // On thin film it may be half of the band, so only what's nearer the brightest paper counts.
  brightest = band.max_by(column => absolute_contrast(column)) else return 0
  least = max((absolute_contrast(brightest) + print) / 2, print + print / 8 + 1)

  // What lies between the margins needn't stand out: a hairline gap blurs to the level of print.
  first = band.find_where(column => absolute_contrast(column) >= least) else return 0
  last = band.find_last_where(column => absolute_contrast(column) >= least) else return 0
  if last + 1 - first < narrowest_seam { return 0 }

  // However wide it is, it may be a gutter.
  min(paper_count(band), certain - 1)
}

// How far the picture is from the rims, whatever the polarity.
fn absolute_contrast(column: Column) -> Int { Int(column.contrast).abs() }

fn mean_contrast(columns: [Column]) -> Int {
  columns.sum(column => absolute_contrast(column)) / columns.size
}

fn highest_contrast(columns: [Column]) -> Int {
  var highest = 0
  for column in columns { highest = max(highest, absolute_contrast(column)) }
  highest
}

fn paper_count(columns: [Column]) -> Size { columns.count(column => column.look is :paper) }
