import ./samples

fn messages(shipment: Shipment) -> List<Text> {
  Review.of(shipment).findings.map(finding => finding.message)
}

test "each kind of mismatch is named, with errors before warnings" {
  shipment = samples.shipment(
    "MUG 1200, LID 10, POT 5",
    samples.rows("1-10, 10, 14", "MUG 24, LID 1, JUG 1"),
  )

  expect messages(shipment) == [
    "Duplicate: carton 10 is listed more than once.",
    "MUG is 912 short: 288 packed, 1,200 invoiced.",
    "LID is 2 over: 12 packed, 10 invoiced.",
    "POT is 5 short: 0 packed, 5 invoiced.",
    "JUG is not invoiced: 12 packed, 0 invoiced.",
    "Gap: cartons 11-13 are not listed.",
  ]
}

test "a list that matches has no findings, but an empty one does" {
  expect messages(samples.shipment("MUG 240", samples.rows("1-10"))) == []

  expect messages(Shipment.new()) == ["No cartons are listed yet."]
}
