// A pallet's estimated size at the screen, and what it does to the limits and the freight.
import ./helpers { Desk, clear, save }

fn Desk.load(edit self, numbers: Str, base: Str, tare: Str) -> Text {
  @press("p\r{clear}{numbers}\r{clear}{base}\r{clear}{tare}{save}")
}

fn Desk.pack_rod(edit self, number: Int, size: Str) {
  _ = @press("1aROD\r\r1\r2a{number}\rROD x 1\r{size}\r2 kg\r")
}

test "a rod that's moved onto a pallet leaves it as high, and still over the limit" {
  too_high: Text = "P1 is over the height limit of 160 cm."
  var desk = Desk.with_limits(60, "40x30x25 cm", "3 kg")
  desk.pack_rod(61, "200x10x10 cm")
  expect desk.load("1-60", "120x100x15 cm", "20 kg").contains(" 120x100x190 estimated")
  expect desk.findings() == [too_high]

  screen = desk.press("m61\r1\r")
  expect screen.contains(" 200x100x190 estimated") and desk.findings() == [too_high]
  expect screen.contains("Chargeable 633.5 kg at 5.00 a kg = SGD 3,167.50")
}

test "a rod goes on top of full layers" {
  var desk = Desk.with_limits(4, "70x70x40 cm", "10 kg")
  expect desk.load("1-4", "120x100x15 cm", "20 kg").contains(" 120x100x175 estimated")
  desk.pack_rod(5, "280x10x10 cm")
  screen = desk.press("3m5\r1\r")
  expect screen.contains(" 280x100x185 estimated")
  expect screen.contains("Chargeable 863.5 kg at 5.00 a kg = SGD 4,317.50")
}

test "rods by themselves lie side by side along the pallet" {
  var desk = Desk.with_limits(20, "200x10x10 cm", "2 kg")
  expect desk.load("1-20", each("120x100x15 cm", "100x120x15 cm"), "20 kg")
    .contains(" 200x100x35 estimated")
}
