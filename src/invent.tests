import ./films { invented }
import ./reel

test "an invented reel can be read, and has the pages that were asked for" (pages: u8, seed: u32) {
  expect reel.parse(invented(pages, seed)).features.count(each => each.mark is :page) == pages
}

expect invented(20, 1) == invented(20, 1) and invented(20, 1) != invented(20, 2)

test "a long reel has every kind of trouble" {
  word = each("positive", "negative", "splice", "fog", "gutter", "overlap")
  expect invented(2000, 1).contains(word)
}
