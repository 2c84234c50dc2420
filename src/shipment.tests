import ./samples

test "removing a pallet leaves its cartons loose" {
  var shipment = samples.shipment("MUG 1", samples.rows("1-9"))
  _ = shipment.put_pallet(samples.pallet(1))
  shipment.move([Span { first: 3, last: 4 }], 1)
  shipment.remove_pallet(1)
  expect shipment.rows == samples.rows("1-9") and shipment.pallets.is_empty()
}
