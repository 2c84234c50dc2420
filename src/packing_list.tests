import ./review { Review }
import ./samples

fn can_be_final(invoiced: Str, numbers: Str) -> Bool {
  PackingList.final(samples.shipment(invoiced, samples.rows(numbers))) is not none
}

test "one piece too many or too few keeps a list from being final" {
  expect can_be_final("MUG 240", "1-10")
  expect not can_be_final(each("MUG 239", "MUG 241", "MUG 240, LID 1", "LID 240"), "1-10")
}

test "so does a duplicate, even if the quantities match, but a gap doesn't" {
  expect not can_be_final("MUG 240", "1-9, 9")
  expect can_be_final("MUG 240", "1-9, 11")
}

test "an empty list can't be final" { expect PackingList.final(Shipment.new()) is none }

type Few = Int where 1 <= it <= 3

test "the screen shows an error exactly when a list can't be final" (
  invoiced: Few,
  rows: List<(Few, Few)>,
) {
  var whole = samples.shipment("MUG {invoiced}", [])
  for (number, quantity) in rows.first_items(3) {
    _ = whole.add_row(samples.rows("{number}", "MUG {quantity}")[0])
  }

  expect (Review.of(whole).count(:error) == 0) == (PackingList.final(whole) is not none)
}
