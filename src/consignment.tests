import ./samples
import ./spans { Span }

fn weight_and_volume(shipment: Shipment) -> (Grams, i128) {
  pieces = pieces_of(shipment)
  (freight.total_weight(pieces), freight.total_volume(pieces))
}

test "a mixed carton's weight is counted once, loose or on a pallet" {
  var shipment = samples.shipment("MUG 1", samples.rows("1-9", "MUG 6, LID 12, POT 1"))
  expect weight_and_volume(shipment) == (90_000, 270_000)

  _ = shipment.put_pallet(samples.pallet(1))
  shipment.move([Span { first: 1, last: 9 }], 1)
  expect weight_and_volume(shipment) == (110_000, 480_000)
}

test "an empty pallet isn't shipped" {
  var shipment = samples.shipment("MUG 1", samples.rows("1-9"))
  _ = shipment.put_pallet(samples.pallet(1))
  expect weight_and_volume(shipment) == (90_000, 270_000)
}

test "the volume is the loose cartons', and each loaded pallet's as measured or estimated" {
  var shipment = samples.shipment("MUG 1", samples.rows("1-20"))
  measured = units.parse_dimensions("120x100x70cm")
  _ = shipment.put_pallet(samples.pallet(1))
  for number in 2..=3 {
    _ = shipment.put_pallet(Pallet { ..samples.pallet(number), measured })
  }

  shipment.move([Span { first: 1, last: 9 }], 1)
  shipment.move([Span { first: 12, last: 20 }], 2)
  expect weight_and_volume(shipment) == (240_000, 480_000 + 840_000 + 2 * 30_000)
}
