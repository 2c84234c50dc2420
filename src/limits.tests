import ./fill
import ./helpers { Desk, escape }

fn Desk.limits(self) -> Limits? { @app.list.shipment.carrier?.limits }

test "the carrier's form ends with the limits, which start empty and can be cleared" {
  var desk = Desk.new()
  _ = desk.press(fill.usual_carrier())
  expect desk.limits() == Limits {}

  _ = desk.press(fill.limits("63IN", "1000 kgs"))
  screen = desk.press("c")
  expect screen.contains("Pallet height 63 in") and screen.contains("Pallet weight 1000 kg")
  expect screen.contains("The carrier's terms") and screen.contains("Esc cancel")

  _ = desk.press(escape)
  _ = desk.press(fill.carrier(max_height: ""))
  expect desk.limits() == Limits { weight: units.parse_weight("1000 kg") }
}

test "a limit needs its unit, and has the bounds of any side or weight" {
  (height, weight, field, reason) = each(
    ("160", "", "max_height", "Follow the number with mm"),
    ("", "160", "max_weight", "Follow the number with g"),
    ("20.001 m", "", "max_height", "from 1 mm to 20 m"),
    ("", "50001 kg", "max_weight", "from 1 g to 50,000 kg"),
  )

  var desk = Desk.new()
  _ = desk.press(fill.usual_carrier())
  expect desk.press(fill.limits(height, weight)).contains(reason)
  expect desk.session.focused_name() == field and desk.limits() == Limits {}
}

const too_high = "P1 is over the height limit of 160 cm."
const too_heavy = "P1 is over the weight limit of 1000 kg."

test "a pallet that's over both limits has both warnings, and costs the same" {
  var desk = Desk.with_limits(240)
  screen = desk.press(fill.add_pallet("1-240"))
  expect screen.contains("120x100x690 estimated") and desk.findings() == [too_high, too_heavy]
  expect screen.contains("! {too_high}\n! {too_heavy}")
  expect screen.contains("Chargeable 2,708 kg at 5.00 a kg = SGD 13,540.00")
  expect desk.press(fill.limits("", "")).contains("Freight stays at 2,708 kg, SGD 13,540.00.")
  expect desk.findings() == []
}

test "a weight is compared as it was typed, and not as it's printed" {
  var desk = Desk.with_limits(100, "10x10x10 in", "20 lb")
  expect desk.press(fill.add_pallet("1-100", "48x40x5.5 in", "40 lb")).contains(" 925.344 ")
  (limit, is_over) =
    each(("2040 lb", false), ("2039.999 lb", true), ("925.329 kg", false), ("925.328 kg", true))

  expect desk.press(fill.limits("", limit)).contains("P1 is over the weight limit of {limit}.")
    == is_over
  expect desk.findings().is_empty() == not is_over
}

test "a measured height is compared as it was typed, and an estimate unrounded" {
  // The estimate is 40.004 cm, though it's shown as 40.
  var desk = Desk.with_limits(1, "40x30x25.004cm")
  (measured, limit, is_over) = each(
    ("", "40.004 cm", false),
    ("", "400.039 mm", true),
    ("", "40 cm", true),
    ("", "399.999 mm", true),
    ("120x100x160cm", "1.6 m", false),
    ("120x100x160.001cm", "1.6 m", true),
    ("48x40x63in", "160.02 cm", false),
    ("48x40x63in", "160.019 cm", true),
    ("200x200x100cm", "160 cm", false),
  )

  _ = desk.press(fill.add_pallet("1", measured: measured))
  expect desk.press(fill.limits(limit, "")).contains("P1 is over the height limit of {limit}.")
    == is_over
  expect desk.findings().is_empty() == not is_over
}

test "loose cartons and empty pallets get no such warning, and it doesn't stop a move" {
  var desk = Desk.with_limits(1, "1x1x2m", "1001kg")
  _ = desk.press(fill.add_pallet(load: "", base: "120x100x170cm", tare: "1001kg"))
  expect desk.findings() == ["P1 is empty, so it's left out of the totals."]
  _ = desk.press(fill.move_cartons("1", to: "1"))
  expect desk.findings() == [too_high, too_heavy]
}
