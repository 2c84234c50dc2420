import ./samples

fn messages(shipment: Shipment) -> List<Text> {
  Review.of(shipment).findings.map(finding => finding.message)
}

test "each kind of mismatch is named, with errors before warnings" {
  shipment = samples.shipment(
    "MUG 1200, LID 10, POT 5",
    samples.rows("1-10, 10, 14", "MUG 24, LID 1, JUG 1"),
  )

  expect messages(shipment) == [
    "Duplicate: carton 10 is listed more than once.",
    "MUG is 912 short: 288 packed, 1,200 invoiced.",
    "LID is 2 over: 12 packed, 10 invoiced.",
    "POT is 5 short: 0 packed, 5 invoiced.",
    "JUG is not invoiced: 12 packed, 0 invoiced.",
    "Gap: cartons 11-13 are not listed.",
  ]
}

test "a list that matches has no findings, but an empty one does" {
  expect messages(samples.shipment("MUG 240", samples.rows("1-10"))) == []

  expect messages(Shipment.new()) == ["No cartons are listed yet."]
}

type Millimeters = Int where 2 <= it <= 2_000
type Few = Int where 1 <= it <= 5

fn size_text(sides: [Int]) -> Text { "{sides[0]}x{sides[1]}x{sides[2]} mm" }

fn is_too_small(measured: [Int], base: [Int], carton: [Int], count: Int) -> Bool {
  var whole = samples.shipment("MUG 1", samples.rows("1-{count}", size: size_text(carton)))
  _ = whole.put_pallet(Pallet {
    ..samples.pallet(1),
    base: units.parse_dimensions(size_text(base)),
    measured: units.parse_dimensions(size_text(measured)),
  })

  whole.move([whole.rows[0].numbers], 1)
  messages(whole).any(message => message.starts_with("P1's loaded size is too small"))
}

test "a full pallet's true size isn't flagged, and one that's a millimeter less on any side is" (
  carton: [Millimeters; 3],
  counts: [Few; 3],
  deck: Millimeters,
) {
  (length, width) = (carton[0] * counts[0], carton[1] * counts[1])
  height = deck + carton[2] * counts[2]
  (base, count) = ([length, width, deck], counts[0] * counts[1] * counts[2])

  // The cartons may have been laid on their sides, and the pallet measured from either edge.
  for first in 0..3 {
    typed = List.filled_by(3, at => Int(carton[(first + at) % 3]))
    expect not is_too_small([length, width, height], base, typed, count)
    expect not is_too_small([width, length, height], base, typed, count)
    expect is_too_small([length - 1, width, height], base, typed, count)
    expect is_too_small([length, width - 1, height], base, typed, count)
    expect is_too_small([length, width, height - 1], base, typed, count)
  }
}

test "a size is flagged if a carton sticks out of it, whatever its volume" (side: Millimeters) {
  base: [Int; 3] = [side, side, 150]
  for long in 0..3 {
    rod = List.filled_by(3, at => if at == long { side + 1 } else { 1 })
    expect is_too_small([side, side, side + 150], base, rod, 1)
    expect not is_too_small([side + 1, side, side + 150], base, rod, 1)
  }
}
