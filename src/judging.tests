// Compares whole scans with the reels' descriptions, which the finder never sees. scan.tests has
// the tests of driving the machine.
import random
import ./catalog { Frame }
import ./films { invented, reel_of }
import ./rig { Polarity }
import ./runs { checked_scan }

fn frames_of(description: Str) -> List<Frame> { checked_scan(description).catalog.frames }

data Page { start: Int, end: Int, polarity: Polarity }

fn pages_in(description: Str) -> List<Page> {
  var pages = List<Page>(), polarity = Polarity.negative
  for feature in reel_of(description).features {
    if feature.mark is :stock(stock) { polarity = stock.polarity }
    if feature.mark is :page {
      pages.push(Page { start: feature.start, end: feature.end, polarity })
    }
  }

  pages
}

fn Page.is_whole_in(self, frames: [Frame]) -> Bool {
  frames.any(frame => frame.position - 128 <= @start and @end <= frame.position + 128)
}

// Whether the page has a frame to itself, with each edge right to within `error` steps.
fn Page.is_found_in(self, frames: [Frame], error: Int) -> Bool {
  frames.any(
    frame => frame.kind is :page
      and frame.polarity == @polarity
      and (frame.start - @start).abs() <= error
      and (frame.end - @end).abs() <= error
  )
}

fn Page.is_flagged_in(self, frames: [Frame]) -> Bool {
  frames.any(frame => frame.kind is :doubtful and frame.start <= (@start + @end) / 2 < frame.end)
}

// Each page is whole in a picture, and is flagged unless its edges are right to within `error`.
fn expect_no_page_cut(description: Str, error: Int) {
  frames = frames_of(description)
  for page in pages_in(description) {
    expect page.is_whole_in(frames)
    expect page.is_found_in(frames, error) or page.is_flagged_in(frames)
  }
}

// A seam is cut in its middle, and may be 20 steps wide, so an edge there may be 8 steps out.
const seam_error = 8

fn spaced(width: Int, gap: Int) -> Text {
  if gap > 0 { "page {width}; gap {gap};" } else { "page {width};" }
}

// Draws some film with this many levels between clear and dense, and light noise.
fn draw_stock(range: Int, edit rng: random.Rng) -> Text {
  dense = rng.between(0, 50)
  "{Polarity.all[rng.below(2)].name} {dense + range} {dense} {rng.between(0, 4)};"
}

type PageWidth = Int where 80 <= it <= 192
type LightNoise = Int where 0 <= it <= 4

// Undamaged pages.

test "undamaged pages with gaps between them are all found" (
  layout: List<(PageWidth, u8)>,
  polarity: Polarity,
) {
  description =
    "{polarity.name};" + layout.map(((width, gap)) => "page {width}; gap {Int(gap) + 8};").join("")
  frames = frames_of(description)
  expect frames.size == layout.size
  expect pages_in(description).all(page => page.is_found_in(frames, 1))
}

test "undamaged pages are found or flagged, and whole in a picture, even if they touch" (
  layout: List<(PageWidth, u8?)>,
) {
  description = layout.map(((width, gap)) => spaced(width, gap else 0)).join("")
  expect_no_page_cut(description, seam_error)
}

// Each reel has 500 pages. Those that are flagged are narrow and close, and could be one wide page.
test "undamaged reels of ordinary film get no more flags than they need" {
  (widest, narrowest_gap, widest_gap, found) =
    each((192, 0, 0, 412), (192, 0, 8, 484), (99, 0, 3, 472), (99, 4, 4, 500), (110, 4, 16, 498))
  var rng = random.new(1), description = ""
  for _ in 0..10 {
    levels = "{rng.between(180, 250)} {rng.between(0, 50)} {rng.between(0, 4)}"
    description.add("gap 40; {Polarity.all[rng.below(2)].name} {levels}; gap 40;")
    for _ in 0..50 {
      description.add(spaced(rng.between(80, widest), rng.between(narrowest_gap, widest_gap)))
    }
  }

  expect frames_of(description).count(frame => frame.kind is :page) == found
}

// Narrow pages, and seams that are hard to see.

// Two of these can be taken for one page.
type NarrowWidth = Int where 80 <= it <= 99
type Hairline = Int where 0 <= it <= 4

test "narrow pages that nearly touch are found or flagged, whatever came before them" (
  usual: PageWidth,
  pairs: List<(NarrowWidth, Hairline, NarrowWidth, u8)>,
) {
  var description = ""
  for (left, hairline, right, gap) in pairs {
    description.add(spaced(usual, 10).repeat(3) + spaced(left, hairline) + spaced(right, gap))
  }

  expect_no_page_cut(description, seam_error)
}

test "two narrow pages with a hairline gap between them aren't listed as one" {
  description = "gap {each(30..60)}; page 88; gap 1; page 84; gap 50"
  expect_no_page_cut(description, 3)
}

test "two pages aren't listed as one when a splice or noise hides their seam" {
  description = each(
    "gap 50; splice 30 75; page 90; page 90; gap 50",
    "negative 220 40 10; gap 50; page 90; page 90; gap 50",
    "negative 220 40 5; {"page 88; gap 2; page 80; gap 30;".repeat(10)}",
  )

  expect_no_page_cut(description, seam_error)
}

table Overlay | word: Str {
  splice      | "splice"
  fog         | "fog"
  gutter      | "gutter"
}

type OverlayWidth = Int where 1 <= it <= 60
type Range = Int where 24 <= it <= 215
type Noise = Int where 0 <= it <= 15
type Shift = Int where -12 <= it <= 12

test "on any film, whatever lies on their seam, no two pages are listed as one" (
  polarity: Polarity,
  range: Range,
  noise: Noise,
  pairs: List<(NarrowWidth, Hairline, NarrowWidth, (Overlay, OverlayWidth, Shift)?)>,
) {
  var description = "{polarity.name} {40 + range} 40 {noise};"
  for (left, hairline, right, damage) in pairs {
    if damage is some((overlay, width, shift)) {
      description.add("{overlay.word} {width} {left + shift - width / 2};")
    }

    description.add(spaced(left, hairline) + spaced(right, 30))
  }

  middles = pages_in(description).map(page => (page.start + page.end) / 2)
  for frame in frames_of(description) {
    if frame.kind is :page {
      expect middles.count(middle => frame.start <= middle < frame.end) <= 1
    }
  }
}

// Splices.

test "a splice doesn't cut a page" {
  description = each(
    "negative 130 40 2; gap 124; splice 22 85; page 183; gap 300",
    "negative 110 40 2; gap 136; splice 57 89; page 192; gap 300",
    "positive; gap 11940; splice 56 66; page 190; gap 300",
    "gap 300; gutter 20 80; splice 20 80; page 180; gap 300",
  )

  expect_no_page_cut(description, 1)
}

test "a joint beside a thin gutter doesn't cut a page" {
  description = invented(40, 14_557_617)
  frames = frames_of(description)
  page =
    pages_in(description).first_where(each => each.start == 2620) else panic("it has that page")
  expect page.is_found_in(frames, 3)
}

// Where print looks like paper is a matter of chance, so the reel has many pages, and the film
// changes between them. A joint near an edge may hide that edge, so none is within 30 steps of one.
test "on any film, a page with a splice across it is whole, and found or flagged" (seed: u32) {
  var rng = random.new(seed), description = ""
  for _ in 0..200 {
    range = if rng.chance(0.8) { rng.between(48, 120) } else { rng.between(120, 205) }
    width = rng.between(100, 192)
    tape = rng.between(2, 60)
    description.add("gap 40; {draw_stock(range, edit rng)} gap 40;")
    description.add("splice {tape} {rng.between(30, width - 30) - tape / 2}; page {width};")
  }

  expect_no_page_cut(description, 1)
}

// Gutters.

test "a wide gutter in the middle of a wide page doesn't cut it" {
  description = each(
    "gap 50; gutter 12 85; page 186; gap 50",
    "gap 50; gutter 18 82; page 186; gap 50",
    "{spaced(110, 10).repeat(12)} gutter 6 92; page 190; gap 50",
  )

  frames = frames_of(description)
  expect pages_in(description).all(page => page.is_whole_in(frames))
}

test "a gutter doesn't cut a page between narrow gaps" {
  expect_no_page_cut(
    "gap 300; page 135; gap 2; page 108; gap 2; gutter 20 46; page 107; gap 2; page 113; gap 300",
    1,
  )
}

test "a page is whole in a picture even if a gutter leaves only a part of it in doubt" {
  gutter = 90 + 4 * each(0..=10)
  description = each(
    "gutter 12 {gutter}; page 192; overlap 30; page 180; gap 20",
    "page 180; overlap 30; gutter 12 {180 - gutter}; page 192; gap 20",
  )

  frames = frames_of(description)
  expect frames.count(frame => frame.kind is :page) == 1
  expect pages_in(description).all(page => page.is_whole_in(frames))
}

// README.md's limits leave out reels of narrower pages.
type UsualWidth = Int where 100 <= it <= 192
type GutterWidth = Int where 1 <= it <= 30

test "a page between gaps is whole, and found or flagged, wherever its gutter is" (
  usual: UsualWidth,
  layout: List<(PageWidth, GutterWidth, u8)>,
) {
  var description = ""
  for (width, gutter, offset) in layout {
    description.add(spaced(usual, 10).repeat(12))
    description.add("gutter {gutter} {Int(offset) % width}; {spaced(width, 30)}")
  }

  expect_no_page_cut(description, 1)
}

// README.md's limits leave out a gutter that hides an edge, and a page that could be two.
test "however close the pages are, one with a gutter is whole, and found or flagged" (seed: u32) {
  var rng = random.new(seed), description = ""
  for number in 0..100 {
    width = rng.between(100, 140)
    gutter = rng.between(1, 30)
    if number % 5 == 2 {
      description.add("gutter {gutter} {rng.between(15, width - gutter - 15)};")
    }

    description.add(spaced(width, rng.between(0, 5)))
  }

  expect_no_page_cut(description, seam_error)
}

test "with gaps of 7 steps, a page with any gutter gets its true edges or a flag" (seed: u32) {
  var rng = random.new(seed), description = ""
  for _ in 0..100 {
    width = rng.between(100, 192)
    description.add("gutter {rng.between(1, 30)} {rng.below(width)}; {spaced(width, 7)}")
  }

  expect_no_page_cut(description, 1)
}

// Thin film and fog.

test "film that's too thin or noisy to judge is covered, and not skipped" {
  stock = each("positive 70 30 2", "negative 220 40 14", "negative 220 40 60")
  description = "{stock}; {"page 150; gap 12; page 110; page 170; gap 90;".repeat(20)}"
  frames = frames_of(description)
  expect pages_in(description).all(page => page.is_whole_in(frames))
}

test "thin film doesn't cut an undamaged page" {
  description = each(
    "negative 123 72 4; gap 3618; page 192; gap 300",
    "positive 102 48 3; gap 7683; page 182; gap 300",
  )

  expect_no_page_cut(description, 1)
}

test "on thin film, neither evenly inked print nor a narrow band of fog cuts a page" {
  description = each(
    "negative 94 40 3; gap 19080; page 178; gap 8; page 80",
    "negative 90 40 2; gap {each(10..30)}; fog 11 88; page 182; gap 26",
  )

  expect_no_page_cut(description, 3)
}

// A gutter stands in for the false seams that thin film makes by chance, which are too rare to
// draw.
test "on thin film, a wide page with a break in it is whole, and found or flagged" (seed: u32) {
  var rng = random.new(seed), description = ""
  for _ in 0..100 {
    description.add("gap 40; {draw_stock(rng.between(45, 65), edit rng)} gap 40;")
    description.add(
      "gutter {rng.between(4, 20)} {rng.between(60, 110)}; page {rng.between(150, 192)};"
    )
  }

  expect_no_page_cut(description, 1)
}

test "pages under fog on thin film are flagged" {
  description = "negative 80 40 2; gap 300; page 140; gap 10; fog 300; page 140; gap 10; page 140; gap 10; page 140; gap 300"
  frames = frames_of(description)
  expect pages_in(description).all(page => page.is_flagged_in(frames) and page.is_whole_in(frames))
}

test "a hazy page is covered from its start, wherever the lookahead ends" {
  start = 900 + 8 * each(0..80)
  description = "positive 64 40 2; gap {start}; fog 140; page 140; gap 300"
  [stretch] =
    checked_scan(description).catalog.doubtful_stretches() else panic("expected one stretch")
  expect stretch.start <= start + 12 and stretch.end >= start + 140 - 12
}

test "a short haze is seen if it goes on from a faint picture" {
  fog = each("fog 45", "fog 45 35")
  description = "positive 64 40 4; gap {each(100..140)}; {fog}; page 80; gap 100"
  frames = frames_of(description)
  expect pages_in(description).all(page => page.is_flagged_in(frames))
}

test "blank film isn't taken for a haze, even under fog or tape" {
  stock = "{each("negative", "positive")} {each(80, 220)} 40 {each(0, 4)}"
  expect frames_of("{stock}; fog 3000 500; splice 60 4000; gap 20000").is_empty()
}

// Under fog, a picture on the thinnest of these differs from the rims by only 2 or 3 levels.
type ThinRange = Int where 24 <= it <= 120

test "on thin film, with or without fog, no page is passed over" (
  polarity: Polarity,
  range: ThinRange,
  noise: LightNoise,
  layout: List<(u8, (u8, u8)?, PageWidth)>,
) {
  var description = "{polarity.name} {40 + range} 40 {noise};"
  for (gap, fog, width) in layout {
    description.add("gap {3 * Int(gap) + 8};")
    if fog is some((length, offset)) { description.add("fog {2 * Int(length) + 1} {offset};") }
    description.add("page {width};")
  }

  frames = frames_of(description)
  for page in pages_in(description) {
    middle = (page.start + page.end) / 2
    expect frames.any(frame => frame.start <= middle < frame.end)
    expect page.is_whole_in(frames)
  }
}

// Polarity.

test "a fogged page after a splice isn't given the polarity of the page before" {
  outcome = checked_scan(
    "negative; page 140; gap 10; splice 20; gap 10; positive; gap 10; fog 140; page 140"
  )
  expect outcome.catalog.frames.map(frame => frame.polarity)
    == [:negative, :positive, :positive, :positive]
}

test "a faint scrap beside a joint keeps its own polarity" {
  description = "negative; gap {each(2365, 2749)}; page 77; gap 11; splice 40; gap 20; positive 88 40 4; gap 4; fog 37; page 37"
  expect frames_of(description).last()?.polarity == :positive
}

type FairRange = Int where 48 <= it <= 215
type PictureWidth = Int where 30 <= it <= 400

test "every frame on a page has that page's polarity, whatever film is spliced beside it" (
  lengths: List<(Polarity, FairRange, LightNoise, PictureWidth, Bool, u8)>,
) {
  var description = ""
  for (polarity, range, noise, width, is_fogged, gap) in lengths {
    description.add("{polarity.name} {40 + range} 40 {noise}; gap 4;")
    if is_fogged { description.add("fog {width};") }
    description.add("page {width}; gap {4 + gap / 4}; splice 40; gap 20;")
  }

  frames = frames_of(description)
  for page in pages_in(description) {
    for frame in frames {
      if page.start - 1 <= frame.start and frame.end <= page.end + 1 {
        expect frame.polarity == page.polarity
      }
    }
  }
}

// Invented reels, which have all of those.

test "on a damaged reel, no page is passed over, and none that's flagged is cut" (seed: u32) {
  description = invented(40, seed)
  outcome = checked_scan(description)
  frames = outcome.catalog.frames
  expect outcome.fault is none
  joints =
    reel_of(description).features.filter(each => each.mark is :splice).map(each => each.middle())
  for page in pages_in(description) {
    // The sensors see nothing through a joint, so if one hides the page's middle, look just past
    // it.
    middle = (page.start + page.end) / 2
    spot = joints.first_where(joint => joint - 3 <= middle < joint + 3).map(joint => joint + 3)
      else middle
    expect frames.any(frame => frame.start <= spot < frame.end)
    if page.is_flagged_in(frames) and page.end - page.start <= 192 {
      expect page.is_whole_in(frames)
    }
  }
}

// About 5% of an invented reel's pages are fogged, overlapped or too wide, and so should be
// flagged. So should those that touch, if a gutter gives them another reading.
test "on ten damaged reels, nearly every page is found or flagged, and none is cut" {
  var found = 0, flagged = 0, reversed = 0
  for seed in 1..=10 {
    description = invented(500, u32(seed))
    outcome = checked_scan(description)
    frames = outcome.catalog.frames
    reversed += outcome.steps_reversed
    for page in pages_in(description) {
      found += Int(page.is_found_in(frames, seam_error))
      flagged += Int(page.is_flagged_in(frames))
      expect page.end - page.start > 192 or page.is_whole_in(frames)
    }
  }

  expect found >= 4625 and found + flagged >= 4975
  expect reversed <= 50
}
