import ./freight { Carrier }
import ./limits { Limits }
import ./samples { places }

// A pallet takes 45 of the usual cartons.
fn limited(rows: [Row]) -> Shipment {
  var whole = samples.shipment("MUG 1", rows)
  whole.carrier = Carrier {
    ..samples.airline(),
    limits: Limits { height: units.parse_length("160cm") },
  }

  whole
}

fn load(edit whole: Shipment, numbers: Str, pallet: PalletNumber) {
  _ = whole.put_pallet(samples.pallet(pallet))
  whole.move(spans.parse(numbers), pallet)
}

fn built(whole: Shipment, numbers: Str) -> Build {
  usual = samples.pallet(1)
  build(whole, spans.parse(numbers), usual.base, usual.tare)
}

test "cartons are loaded in order of number, however they were typed, and their rows are joined" {
  typed = each("3-60", "50-60, 3-55", "60, 4-59, 3, 3")
  expect places(built(limited(samples.rows("1-20, 21-70")), typed).shipment.rows)
    == "1-2 loose, 3-47 P1, 48-60 P2, 61-70 loose"
}

test "a carton that's left out stays on its pallet, which stays too" {
  var whole = limited(samples.rows("1-4, 6-9") + samples.rows("5", size: "130x40x30cm"))
  load(edit whole, "4-6", 2)
  load(edit whole, "7-9", 8)
  after = built(whole, "1-9")
  expect places(after.shipment.rows) == "1-4 P3, 5 P2, 6-9 P3"
    and cartons.describe_numbers(after.left_out) == "5"
  expect after.shipment.pallets == [samples.pallet(2), samples.pallet(3)] and after.loads.size == 1
}

test "a duplicate stops a build only if it's chosen, even if it would be left out" {
  whole = limited(samples.rows("1-10") + samples.rows("5-6", size: "130x40x30cm"))
  expect built(whole, "6-10") fails Refusal {
    message: "Put the duplicate right first: carton 6 is listed more than once.",
  }

  expect places(built(whole, "1-4, 7-10").shipment.rows) == "1-4 P1, 5-6 loose, 5-6 loose, 7-10 P1"
}

test "the numbers can reach 9,999, and those of the pallets that go are free again" {
  var whole = limited(samples.rows("1-47"))
  load(edit whole, "47", 9_998)
  expect places(built(whole, "1-45").shipment.rows) == "1-45 P9999, 46 loose, 47 P9998"
  expect built(whole, "1-46") fails Refusal {
    message: "That's too many pallets: their numbers would pass 9,999.",
  }

  expect places(built(whole, "1-47").shipment.rows) == "1-45 P1, 46-47 P2"
}
