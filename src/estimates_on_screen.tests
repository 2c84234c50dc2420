// A pallet's estimated size at the screen, and what it does to the limits and the freight.
import ./export
import ./fill
import ./helpers { Desk }

fn Desk.counts(self) -> List<Int> { @app.review.pallets.map(loaded => loaded.carton_count) }

test "a rod that's moved onto a pallet leaves it as high, and still over the limit" {
  too_high: Text = "P1 is over the height limit of 160 cm."
  var desk = Desk.with_limits(60, "40x30x25 cm", "3 kg")
  _ = desk.press(fill.add_invoice_line("ROD", "1"))
  _ = desk.press(fill.add_cartons("61", "ROD x 1", "200x10x10 cm", "2 kg"))
  expect desk.press(fill.add_pallet("1-60", "120x100x15 cm", "20 kg"))
    .contains(" 120x100x190 estimated")
  expect desk.findings() == [too_high]

  screen = desk.press(fill.move_cartons("61", to: "1"))
  expect screen.contains(" 200x100x190 estimated") and desk.findings() == [too_high]
  expect screen.contains("Chargeable 633.5 kg at 5.00 a kg = SGD 3,167.50")
}

test "a rod goes on top of full layers" {
  var desk = Desk.with_limits(4, "70x70x40 cm", "10 kg")
  expect desk.press(fill.add_pallet("1-4", "120x100x15 cm", "20 kg"))
    .contains(" 120x100x175 estimated")
  _ = desk.press(fill.add_invoice_line("ROD", "1"))
  _ = desk.press(fill.add_cartons("5", "ROD x 1", "280x10x10 cm", "2 kg"))
  screen = desk.press("3" + fill.move_cartons("5", to: "1"))
  expect screen.contains(" 280x100x185 estimated")
  expect screen.contains("Chargeable 863.5 kg at 5.00 a kg = SGD 4,317.50")
}

test "rods by themselves lie side by side along the pallet" {
  var desk = Desk.with_limits(20, "200x10x10 cm", "2 kg")
  base = each("120x100x15 cm", "100x120x15 cm")
  expect desk.press(fill.add_pallet("1-20", base, "20 kg")).contains(" 200x100x35 estimated")
}

test "cartons that fit exactly in fractions of an inch make full layers" {
  var desk = Desk.with_limits(64, "12x11.25x10 in", "5 lb")
  _ = desk.press(fill.limits("46 in", ""))
  screen = desk.press(fill.add_pallet("1-64", "48x45x6 in", "40 lb"))
  expect screen.contains(" 121.92x114.3x116.84 ") and desk.findings() == []
  expect screen.contains("Chargeable 271.5 kg at 5.00 a kg = SGD 1,357.50")
  expect desk.press(fill.build_pallets("1-64", "48x45x6 in", "40 lb")).contains("Built P1. ")
  expect desk.counts() == [64]
}

test "cartons that are a thousandth of an inch wider don't" {
  var desk = Desk.with_limits(64, "12x11.251x10 in", "5 lb")
  expect desk.press(fill.add_pallet("1-64", "48x45x6 in", "40 lb"))
    .contains(" 121.92x114.3x167.64 ")
}

test "an estimate is rounded to be shown, halves up, but not for the freight" {
  var desk = Desk.with_limits(48, "15.75x12x10 in", "5 lb")
  screen = desk.press(fill.add_pallet("1-48", "48x47.25x6 in", "40 lb"))
  expect screen.contains(" 121.92x120.02x116.84 ")
  expect screen.contains("By volume 284.938 kg")
  expect export.to_csv(desk.app.list.value).contains(",121.92x120.02x116.84 (estimated),")
}

test "a pallet that's exactly at a limit in inches is within it" {
  var desk = Desk.with_limits(40, "24x8x12.25 in", "10 lb")
  _ = desk.press(fill.limits("55 in", ""))
  screen = desk.press(fill.add_pallet("1-40", "48x40x6 in", "40 lb"))
  expect screen.contains(" 121.92x101.6x139.7 ") and desk.findings() == []
  expect screen.contains("By volume 288.412 kg")
  expect desk.press(fill.build_pallets("1-40", "48x40x6 in", "40 lb")).contains("Built P1. ")
  expect desk.counts() == [40]

  _ = desk.press(fill.limits("54.999 in", ""))
  expect desk.findings() == ["P1 is over the height limit of 54.999 in."]
  expect desk.press(fill.build_pallets("1-40", "48x40x6 in", "40 lb")).contains("Built P1-P2. ")
  expect desk.counts() == [30, 10]
}

test "a build leaves out a carton that overhangs by a thousandth of an inch" {
  var desk = Desk.with_limits(1, "48x40x10 in", "10 lb")
  _ = desk.press(fill.add_cartons("2", "A x 1", "48.001x40x10 in", "10 lb"))
  expect desk.press(fill.build_pallets("1-2", "48x40x6 in", "40 lb"))
    .contains("Built P1. Left out: 2.")
  expect desk.counts() == [1]
}
