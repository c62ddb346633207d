import ./films { columns_of, sketch }

// Returns the start, end and strength of each break between the first and the last.
fn inner_breaks(columns: [Column]) -> List<(Int, Int, Int)> {
  breaks = find_breaks(columns, :positive)
  breaks[1..breaks.size - 1].map(each => (Int(each.start), Int(each.end), Int(each.strength)))
}

test "a gap is stronger with margins beside it" {
  expect inner_breaks(sketch("######....######")).is_empty()
  expect inner_breaks(sketch("######.........######")) == [(6, 15, 9)]
  expect inner_breaks(sketch("#####_....___###")).is_empty()  // a joint beside a thin gutter
  expect inner_breaks(sketch("###___....___###")) == [(6, 10, 16)]
}

test "a narrow band isn't firm if its margins are only evenly inked print" {
  var columns = sketch("#__###___....___######")
  expect inner_breaks(columns) == [(9, 13, 16)]
  for at in 6..9 { columns[at].contrast = 150 }
  expect inner_breaks(columns) == [(9, 13, firm - 1)]
}

test "a band that darkens or lightens the rims is only as strong as it's wide, or else weak" {
  (width, strength) = each((4, firm - 1), (12, 12), (16, 28))
  var columns = sketch("###___{".".repeat(width)}___###")
  columns[7].rim = each(4, 80)
  expect inner_breaks(columns) == [(6, 6 + width, strength)]
}

test "a gap is still certain if the film changes in it" {
  columns = columns_of("positive 220 50; page 90; gap 4; positive 200 10; gap 4; page 90")
  [(_, _, strength)] = inner_breaks(columns) else panic("expected one break")
  expect strength >= certain
}

test "a speck doesn't split a gap" {
  expect inner_breaks(sketch("###....#....###")) == [(3, 12, 9)]
}

test "a seam is cut in its middle" {
  expect inner_breaks(sketch("####________####")) == [(8, 8, 8)]
}

test "a seam is never certain, since it may be a gutter" {
  expect inner_breaks(sketch("####{"_".repeat(20)}####")) == [(14, 14, certain - 1)]
}

test "a seam is found even if a hairline gap in it reads like the print" {
  var columns = sketch("######______######")
  for at in 7..10 { columns[at].contrast = 100 }
  expect inner_breaks(columns) == [(9, 9, 6)]
}

test "a thin gutter, a wide unprinted band and a band of fog aren't seams" {
  expect inner_breaks(sketch("###__###{"_".repeat(21)}###~~~~~~~~###")).is_empty()
}

test "evenly inked print isn't a seam" {
  // These are places where the simulator happens to ink a column evenly.
  for (start, width) in [(403_456, 181), (831_741, 167)] {
    expect inner_breaks(columns_of("positive; gap {start}; page {width}")[start..]).is_empty()
  }
}

test "a band that keeps to one side of the rims is fog, and not a gap" {
  var columns = sketch("###___....___###")
  for at in 6..10 { columns[at].contrast = 3 }
  expect inner_breaks(columns).is_empty()
  expect find_breaks(columns, :positive).last()?.murky_before == 9

  columns[6].contrast = 2
  expect inner_breaks(columns) == [(6, 10, 16)]
}

test "the last break is the blank film at the end, if there's any" {
  expect find_breaks(sketch("#~~#"), :positive).last()
    == Break { start: 4, end: 4, strength: certain, murky_before: 2 }
  expect find_breaks(sketch("####.."), :negative).last()
    == Break { start: 4, end: 6, strength: certain, murky_before: 4 }
}

test "on film, a gap is certain, a seam is found and a joint is no break" {
  columns = columns_of("positive; page 120; gap 4; page 120; splice 30 50; page 130")
  [gap, seam] = inner_breaks(columns) else panic("expected two breaks")
  expect gap.0 == 121 and gap.1 == 123 and gap.2 >= certain
  expect 242 <= seam.0 <= 246
}

test "breaks are in order, with some picture between them" (looks: List<Look>) {
  columns = sketch("###")
    + looks.map(look => Column { look, contrast: 50, peak: 90, spread: 0, noise: 0, rim: 40 })
  breaks = find_breaks(columns, :positive)
  for i in 1..breaks.size { expect breaks[i - 1].end < breaks[i].start <= breaks[i].end }
  expect breaks.last()?.end == columns.size
}
