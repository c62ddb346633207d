import ./films { columns_of, sketch }

test "a reading is judged against its rims" {
  expect classify([200, 203, 198, 200, 199, 202, 197, 201]).look == :empty
  expect classify([200, 190, 180, 185, 185, 190, 180, 200]).look == :faint
  expect classify([200, 41, 39, 40, 43, 38, 39, 200])
    == Column { look: :paper, contrast: -160, peak: 200, spread: 5, noise: 0, rim: 200 }
  expect classify([40, 100, 180, 140, 120, 160, 140, 40])
    == Column { look: :print, contrast: 100, peak: 180, spread: 80, noise: 0, rim: 40 }
}

test "the noise's range is judged from the rims, even if they're saturated" {
  expect noise_range(columns_of("negative 220 40 0; page 150")) == 0
  stock = each("negative 220 40", "negative 255 40", "positive 220 0")
  expect 16 <= noise_range(columns_of("{stock} 8; page 150")) <= 20
}

test "a leader is empty, whether it's clear, black or taped" {
  description = each("negative; gap 300", "positive; gap 300", "splice 40 9; gap 300")
  expect blank_length(columns_of(description)) == 300
}

test "the polarity is that of the first page" {
  levels = each("220 40", "255 0", "120 20", "250 150 8")
  marks = each("", "fog 90", "splice 60 10")
  negative = "negative {levels}; {marks}; page 80; positive; page 190; page 190"
  positive = "positive {levels}; {marks}; page 80; negative; page 190; page 190"
  expect leading_polarity(columns_of(negative)) == :negative
  expect leading_polarity(columns_of(positive)) == :positive
}

test "blank film takes the polarity of the nearest picture, however noisy it is" {
  noise = each(0, 3, 14)
  columns = columns_of("positive 220 40 {noise}; page 30; gap 100; negative; gap 50; page 80")
  start = each(32..64)
  expect polarity_between(columns, start, start + each(1, 32)) == :positive
}

test "faint film and the other polarity are murky" {
  expect sketch(".~_#").map(column => column.is_murky(:positive)) == [false, true, false, false]
  expect sketch(".~_#").map(column => column.is_murky(:negative)) == [false, true, true, true]
}

test "blank film may have specks on it, but nothing wider or closer together" {
  expect blank_length(sketch("")) == 0
  expect blank_length(sketch("...##...~....###...")) == 13
  expect blank_length(sketch("..~~.~~.~~.~~...")) == 2
  expect blank_length(sketch("....#")) == 4  // It may be the start of a page.
}
