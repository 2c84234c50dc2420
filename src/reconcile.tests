import ./samples

test "a product is added up over its invoice lines, and over plain and mixed cartons" {
  lines = samples.invoice_lines("MUG 200, LID 120, MUG 100")
  rows = samples.rows("1-10", "MUG 24") + samples.rows("11-20", "MUG 6, LID 12")
  expect tally(lines, rows)["MUG"] == Tally { invoiced: 300, packed: 300 }
  expect quantities_match(lines, rows)
}

test "one product's surplus doesn't make up for another's shortage" {
  expect not quantities_match(
    samples.invoice_lines("MUG 10, LID 10"),
    samples.rows("1", "MUG 11, LID 9"),
  )
}

test "a product on only one side is a mismatch" {
  expect not quantities_match(samples.invoice_lines("MUG 1, LID 1"), samples.rows("1", "MUG 1"))
  expect not quantities_match(samples.invoice_lines("MUG 1"), samples.rows("1", "MUG 1, LID 1"))
}
