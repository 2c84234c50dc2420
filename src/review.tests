import ./samples

fn messages(shipment: Shipment) -> List<Text> {
  Review.of(shipment).findings.map(finding => finding.message)
}

test "each kind of mismatch is named, with errors before warnings" {
  shipment = samples.shipment(
    "MUG 1200, LID 10, POT 5",
    samples.rows("1-10, 10, 14", "MUG 24, LID 1, JUG 1"),
  )

  expect messages(shipment) == [
    "Duplicate: carton 10 is listed more than once.",
    "MUG is 912 short: 288 packed, 1,200 invoiced.",
    "LID is 2 over: 12 packed, 10 invoiced.",
    "POT is 5 short: 0 packed, 5 invoiced.",
    "JUG is not invoiced: 12 packed, 0 invoiced.",
    "Gap: cartons 11-13 are not listed.",
  ]
}

test "a list that matches has no findings, but an empty one does" {
  expect messages(samples.shipment("MUG 240", samples.rows("1-10"))) == []

  expect messages(Shipment.new()) == ["No cartons are listed yet."]
}

type Millimeters = Int where 2 <= it <= 2_000
type Few = Int where 1 <= it <= 5

fn size_text(sides: [Int]) -> Text { "{sides[0]}x{sides[1]}x{sides[2]} mm" }

fn is_too_small(measured: [Int], base: [Int], carton: [Int], count: Int) -> Bool {
  var whole = samples.shipment("MUG 1", samples.rows("1-{count}", size: size_text(carton)))
  _ = whole.put_pallet(Pallet {
    ..samples.pallet(1),
    base: units.parse_dimensions(size_text(base)),
    measured: units.parse_dimensions(size_text(measured)),
  })

  whole.move([whole.rows[0].numbers], 1)
  messages(whole).any(message => message.starts_with("P1's loaded size is too small"))
}

test "a full pallet's true size isn't flagged, and one that's a millimeter less on any side is" (
  carton: [Millimeters; 3],
  counts: [Few; 3],
  deck: Millimeters,
) {
  (length, width) = (carton[0] * counts[0], carton[1] * counts[1])
  height = deck + carton[2] * counts[2]
  (base, count) = ([length, width, deck], counts[0] * counts[1] * counts[2])

  // The cartons may have been laid on their sides, and the pallet measured from either edge.
  for first in 0..3 {
    typed = List.filled_by(3, at => Int(carton[(first + at) % 3]))
    expect not is_too_small([length, width, height], base, typed, count)
    expect not is_too_small([width, length, height], base, typed, count)
    expect is_too_small([length - 1, width, height], base, typed, count)
    expect is_too_small([length, width - 1, height], base, typed, count)
    expect is_too_small([length, width, height - 1], base, typed, count)
  }
}

test "a size is flagged if a carton sticks out of it, whatever its volume" (side: Millimeters) {
  base: [Int; 3] = [side, side, 150]
  for long in 0..3 {
    rod = List.filled_by(3, at => if at == long { side + 1 } else { 1 })
    expect is_too_small([side, side, side + 150], base, rod, 1)
    expect not is_too_small([side + 1, side, side + 150], base, rod, 1)
  }
}

// These all have one volume.
const shapes: List<Text> = ["40x30x25cm", "40x25x30cm", "60x20x25cm"]

type UpToTwo = Int where 0 <= it <= 2

// How many cartons of each shape are on a pallet, and which of two answers its fields have.
data Loading {
  counts: [UpToTwo; 3],
  is_narrow: Bool,
  is_heavy: Bool,
  is_split: Bool,
  is_tall: Bool?,
}

fn Loading.shipment(self) -> Shipment {
  var whole = Shipment.new()
  weight = if @is_heavy { "30kg" } else { "20kg" }
  _ = whole.put_pallet(Pallet {
    number: 1,
    base: units.parse_dimensions(if @is_narrow { "120x80x15cm" } else { "120x100x15cm" }),
    tare: units.parse_weight(weight),
    measured: @is_tall.map(
      is_tall => units.parse_dimensions(if is_tall { "2x1x2m" } else { "2x1x1m" })
    ),
  })

  for at, count in @counts {
    if count == 0 { continue }
    numbers = if @is_split and count == 2 { "1, 2" } else { "1-{count}" }
    for row in samples.rows(numbers, size: shapes[at], gross: weight) {
      _ = whole.add_row(Row { ..row, pallet: 1 })
    }
  }

  whole.confirm_size(0)
  whole
}

test "she's reminded and warned exactly when a measured size is kept, and the boxes inside it have changed" (
  before: Loading,
  other: Loading,
) {
  for counts in [
    before.counts,
    other.counts,
    [before.counts[1], before.counts[2], before.counts[0]],
  ] {
    after = Loading { ..other, counts }
    is_kept = before.is_tall is not none and after.is_tall == before.is_tall
    has_changed = (after.counts, after.is_narrow) != (before.counts, before.is_narrow)
    is_stale = is_kept and has_changed and counts.any(count => count > 0)
    was = before.shipment()
    var now = after.shipment()
    if is_kept {
      _ = now.put_pallet(Pallet { ..now.pallets[0], measured_with: was.pallets[0].measured_with })
    }

    expect effect(was, now).contains("Update the loaded size of P1.") == is_stale
    expect messages(now).has("P1's load has changed since it was measured.") == is_stale

    // The reminder comes once, and not when the old load is back.
    expect not effect(now, now).contains("Update") and not effect(now, was).contains("Update")
  }
}
