import ./cartons { Row }
import ./review { Review }
import ./samples
import ./units

// These all have one volume.
const shapes: List<Text> = ["40x30x25cm", "40x25x30cm", "60x20x25cm"]

type UpToTwo = Int where 0 <= it <= 2

// How many cartons of each shape are on a pallet, and which of two answers its fields have.
data Loading {
  counts: [UpToTwo; 3],
  is_narrow: Bool,
  is_heavy: Bool,
  is_split: Bool,
  is_tall: Bool?,
}

fn Loading.shipment(self) -> Shipment {
  var whole = Shipment.new()
  weight = if @is_heavy { "30kg" } else { "20kg" }
  _ = whole.put_pallet(Pallet {
    number: 1,
    base: units.parse_dimensions(if @is_narrow { "120x80x15cm" } else { "120x100x15cm" }),
    tare: units.parse_weight(weight),
    measured: @is_tall.map(
      is_tall => units.parse_dimensions(if is_tall { "2x1x2m" } else { "2x1x1m" })
    ),
  })

  for at, count in @counts {
    if count == 0 { continue }
    numbers = if @is_split and count == 2 { "1, 2" } else { "1-{count}" }
    for row in samples.rows(numbers, size: shapes[at], gross: weight) {
      _ = whole.add_row(Row { ..row, pallet: 1 })
    }
  }

  whole.confirm_size(0)
  whole
}

test "she's reminded and warned exactly when a measured size is kept, and the boxes inside it have changed" (
  before: Loading,
  other: Loading,
) {
  for counts in [
    before.counts,
    other.counts,
    [before.counts[1], before.counts[2], before.counts[0]],
  ] {
    after = Loading { ..other, counts }
    is_kept = before.is_tall is not none and after.is_tall == before.is_tall
    has_changed = (after.counts, after.is_narrow) != (before.counts, before.is_narrow)
    is_stale = is_kept and has_changed and counts.any(count => count > 0)
    was = before.shipment()
    var now = after.shipment()
    if is_kept {
      _ = now.put_pallet(Pallet { ..now.pallets[0], measured_with: was.pallets[0].measured_with })
    }

    expect effect(was, now).contains("Update the loaded size of P1.") == is_stale
    messages = Review.of(now).findings.map(finding => finding.message)
    expect messages.has("P1's load has changed since it was measured.") == is_stale

    // The reminder comes once, and not when the old load is back.
    expect not effect(now, now).contains("Update") and not effect(now, was).contains("Update")
  }
}
