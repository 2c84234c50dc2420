import ./samples { places }

test "moving part of a row splits it, and moving it back joins it" {
  rows = samples.rows("1-20")
  split_up = moved(rows, Span { first: 6, last: 10 }, 1)
  expect places(split_up) == "1-5 loose, 6-10 P1, 11-20 loose"
  expect moved(split_up, Span { first: 1, last: 20 }, none) == rows
}

test "a move takes cartons from wherever they are, and passes over gaps" {
  rows = moved(samples.rows("1-10, 13-20"), Span { first: 1, last: 10 }, 1)
  expect places(moved(rows, Span { first: 9, last: 14 }, 2))
    == "1-8 P1, 9-10 P2, 13-14 P2, 15-20 loose"
}

test "several ranges can be moved at once, in any order, and can overlap" {
  ranges = spans.parse(each("2-4, 8-9", "8-9, 2-4", "9, 3-4, 2-3, 8, 9"))
  expect places(all_moved(samples.rows("1-10"), ranges, 1))
    == "1 loose, 2-4 P1, 5-7 loose, 8-9 P1, 10 loose"
}

test "cartons that differ stay in rows of their own" {
  rows = samples.rows("1-5") + samples.rows("6-10", gross: "11kg")
  expect places(moved(rows, Span { first: 1, last: 10 }, 1)) == "1-5 P1, 6-10 P1"
}

test "both cartons with a duplicated number are moved" {
  expect places(moved(samples.rows("1-5, 5"), Span { first: 5, last: 5 }, 1))
    == "1-4 loose, 5 P1, 5 P1"
}
