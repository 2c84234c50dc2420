import ./samples

test "a mixed carton counts for each of its products, and is weighed with the first" {
  rows = samples.rows("1-10", "MUG 24")
    + samples.rows("11-13", "MUG 6, LID 12, COSY 1", gross: "7 kg")
    + samples.rows("14", "LID 12, MUG 6", gross: "5 kg")
  expect by_product(rows) == Map.of_pairs([
    ("MUG", Packages { count: 14, weight: 121_000 }),
    ("LID", Packages { count: 4, weight: 5_000 }),
    ("COSY", Packages { count: 3, weight: 0 }),
  ])
}

test "a carton that names a product twice is still one carton" {
  var rows = samples.rows("1-3", "MUG 6, LID 12")
  rows[0].carton.contents[1].product = "MUG"
  expect by_product(rows).values() == [Packages { count: 3, weight: 30_000 }]
}
