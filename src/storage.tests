import ./pallets { Pallet }
import ./review { Review }
import ./samples
import ./spans { Span }

const example: [u8] = embed "../examples/tableware/shipment.json"

// A final list with cartons 1-40 on a measured pallet, as the program used to save it.
const without_loads: [u8] = embed "../test/saved/without-loads.json"

fn sample() -> Shipment {
  var whole =
    samples.shipment("MUG 240", samples.rows("1-10", size: "16in x 30 x 25cm", gross: "22.5lb"))
  whole.carrier = samples.airline()
  _ = whole.put_pallet(samples.pallet(7))
  whole.move([Span { first: 1, last: 5 }], 7)
  whole
}

fn final_file() -> Text { encode(PackingList.final(sample()) else panic("it matches")) }

test "a final list reads back as it was" {
  list = decode(final_file())
  expect list.is_final and list.shipment == sample()
}

test "any draft reads back as it was, except that a size with no load is confirmed" (
  whole: Shipment,
) {
  var expected = copy whole
  for pallet in whole.pallets {
    if pallet.measured is none or pallet.measured_with is not none { continue }
    _ = expected.put_pallet(Pallet {
      ..pallet,
      measured_with: pallet.shape(whole.rows_at(pallet.number)),
    })
  }

  expect decode(encode(PackingList.draft(whole))) == PackingList.draft(expected)
  expect decode(encode(PackingList.draft(expected))) == PackingList.draft(expected)
}

test "a list from before loads were saved opens with its measured size confirmed" {
  list = decode(without_loads)
  expect list.is_final and Review.of(list.shipment).findings.is_empty()

  var changed = copy list.shipment
  changed.move([Span { first: 6, last: 40 }], none)
  expect Review.of(decode(encode(PackingList.draft(changed))).shipment).findings
      .map(finding => finding.message)
    == ["P1's load has changed since it was measured."]
}

test "editing the file can't make a list final that doesn't match" {
  expect decode(final_file().replace("240", "241")) fails NotReady {}
}

test "a file that breaks a rule is refused" {
  (from, to) = each(
    (`"pallet": 7`, `"pallet": 8`),
    (`"first": 6`, `"first": 11`),
    ("22.500", "0"),
    ("22.500", "999999"),
    (`"MUG"`, `"mug"`),
    (`"is_final"`, `"later": 1, "is_final"`),
  )
  expect decode(final_file().replace(from, to)) fails json.Error { .. }
}

test "the README's example has the faults that it says" {
  expect Review.of(decode(example).shipment).findings.map(finding => finding.message) == [
    "Duplicate: carton 50 is listed more than once.",
    "COSY-04 is 50 short: 350 packed, 400 invoiced.",
    "Gap: carton 60 is not listed.",
  ]
}

test "terms from before there were limits open with none" {
  expect decode(example).shipment.carrier is some(carrier) and carrier.limits.is_empty()
}
