import ./samples

test "a mixed carton is counted and weighed under none of its products" {
  rows = samples.rows("1-10", "MUG 24")
    + samples.rows("11-13", "MUG 6, LID 12, COSY 1", gross: "7 kg")
    + samples.rows("14", "LID 12, MUG 6", gross: "5 kg")
  found = by_group(rows)
  expect found.size == 2 and found.get(:only("MUG")) == Packages { count: 10, weight: 100_000 }
  expect found.get(:mixed) == Packages { count: 4, weight: 26_000 }
}

test "a carton that names a product twice is still one carton, and isn't mixed" {
  var rows = samples.rows("1-3", "MUG 6, LID 12")
  rows[0].carton.contents[1].product = "MUG"
  expect by_group(rows).has(:only("MUG"))
  expect by_group(rows).values() == [Packages { count: 3, weight: 30_000 }]
}
