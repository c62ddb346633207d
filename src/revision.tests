import ./lists { row, sample_list }

// Takes corrections that have semicolons between their lines.
fn revise(fixes: Str) -> Revision {
  Revision(sample_list(), corrections.parse(fixes.replace(";", "\n"), 2000))
}

test "the pages are put in order of position, whatever the order of the lines" {
  revision = revise("replace 8 5; page 500 756; page 590 610; replace 1 1; page 0 100")
  expect revision.pages.map(page => page.position()) == [50, 600, 628]
}

test "a group is skipped if both its frames are retired and each page is a retaken row" {
  done = each("replace 6 9; page 500 600", "replace 9 6; blank 0 1", "replace 6 6; blank 0 1")
  expect revise(done).replacements.is_empty()
}

test "a group replaces its rows once it has all its pictures, and at once if it needs none" {
  fixes =
    "replace 1 1; page 0 100; replace 4 8; page 320 420; page 500 600; replace 7 7; blank 0 999"
  taken = [row(10, 0, 100, :retaken), row(11, 320, 420, :retaken), row(12, 500, 600, :retaken)]
  count = each(0..=3)
  numbers: List<List<Int>> = [
    [1, 2, 3, 4, 8, 5],
    [10, 2, 3, 4, 8, 5],
    [10, 2, 3, 4, 8, 5],
    [10, 2, 3, 11, 12, 5],
  ]
  list = revise(fixes).revised_list(taken[..count])
  expect list.rows.map(frame => frame.number) == numbers[count]
  expect list.highest == 9 + count
}
