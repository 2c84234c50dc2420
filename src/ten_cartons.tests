// Worked examples at the screen, which all start from one small shipment.
import ./export
import ./fill
import ./helpers { Desk, escape }

// Ten loose cartons of 40x30x25 cm and 4 kg, which match the invoice.
fn ten_cartons() -> Desk {
  var desk = Desk.new()
  keys = fill.add_invoice_line("A", "10") + fill.add_cartons("1-10") + fill.usual_carrier()
  expect desk.press(keys).contains("Chargeable 50 kg at 5.00 a kg = SGD 250.00")
  desk
}

test "a notice gives no difference between two currencies" {
  var desk = ten_cartons()
  _ = desk.press(fill.carrier(rate: "4", currency: "usd"))
  expect desk.app.notice == "Freight: 50 kg, USD 200.00."
  _ = desk.press("u")
  expect desk.app.notice == "Undone. Freight: 50 kg, SGD 250.00."
}

test "a carton is moved to L and back to p1" {
  var desk = ten_cartons()
  _ = desk.press(fill.add_pallet("1-10"))
  expect desk.press(fill.move_cartons("10", to: "L")).lines().has("Loose cartons: 10")
  expect desk.app.notice == "Freight: 130 → 85 kg, SGD 425.00 (-225.00)."
  expect desk.press(fill.move_cartons("10", to: "p1")).lines().has("Loose cartons: none")
  expect desk.app.notice == "Freight: 85 → 130 kg, SGD 650.00 (+225.00)."
}

test "Enter edits a row as e does" {
  var desk = ten_cartons()
  expect desk.press("2{each("\r", "e")}").contains("Edit cartons 1-10")
  expect not desk.press(escape).contains("Edit cartons") and desk.app.form is none
}

test "on the checks' tab there's nothing to add, edit or delete" {
  var desk = ten_cartons()
  screen = desk.press("4")
  before = copy desk.app.list
  expect desk.press(each("a", "e", "d", "\r")) == screen
  expect desk.app.form is none and desk.app.list == before
}

test "a measured pallet's load has changed only once a side rounds to another 0.1 mm" {
  freight = "Chargeable 140 kg at 5.00 a kg = SGD 700.00"
  var desk = ten_cartons()
  expect desk.press(fill.add_pallet("1-10", measured: "120x100x70 cm")).contains(freight)
  expect desk.press(fill.edit_cartons(size: "400x300x250.049 mm")).contains(freight)
  expect desk.findings() == []
  expect desk.press(fill.edit_cartons(size: "400x300x250.05 mm")).contains(freight)
  expect desk.findings() == ["P1's load has changed since it was measured."]
}

test "a build that changes nothing is reported, but isn't a change to undo" {
  var desk = ten_cartons()
  _ = desk.press(fill.carrier(max_height: "160 cm") + fill.build_pallets("1-10").repeat(2))
  expect desk.app.notice == "Built P1. Freight stays at 130 kg, SGD 650.00."
  expect desk.press("u").lines().has("Loose cartons: 1-10")
  expect desk.app.list.shipment.pallets.is_empty()
  expect desk.app.notice == "Undone. Freight: 130 → 50 kg, SGD 250.00 (-400.00)."
}

test "cartons that overhang both ways are charged for all the space that they take" {
  var desk = ten_cartons()
  screen = desk.press(fill.edit_cartons(size: "105x130x20 cm") + fill.add_pallet("1-10"))
  expect screen.contains(" 130x105x215 estimated") and screen.contains("By volume 489.125 kg")
  expect screen.contains("Chargeable 489.5 kg at 5.00 a kg = SGD 2,447.50")
}

test "only a product's first description is exported" {
  var desk = ten_cartons()
  _ = desk.press(fill.add_invoice_line("A", "5", description: "Red mug"))
  _ = desk.press(fill.add_invoice_line("A", "5", description: "Blue mug"))
  expect export.to_csv(desk.app.list.value).lines().has("A,Red mug,20,10,10,40.000")
}
