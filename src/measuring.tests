// A measured size, as its pallet's load changes.
import ./export
import ./helpers { Desk, clear, escape, save }

const warning = "! P1's load has changed since it was measured."
const all_clear = "✓ Every quantity matches"
const unload = "3m6-40\rloose\r"

// Cartons 1-40 are on P1, which is measured.
fn measured() -> Desk {
  var desk = Desk.new()
  _ = desk.press("aA\r\r40\rc6000\r5{save}2a1-40\rA x 1\r40x30x25cm\r5kg\r")
  expect desk.press("p\r\r120x100x15cm\r20kg\r120x100x140cm\r").contains(all_clear)
  desk
}

test "the warning stays through other changes, until the old load is back" {
  var desk = measured()
  expect desk.press(unload).contains(warning)
  expect desk.press("hINV-7{save}").contains(warning)
  expect desk.press("m6-39\r1\r").contains(warning)

  screen = desk.press("m40\r1\r")
  expect screen.contains(all_clear) and not screen.contains("Update")
}

test "it goes when the size is changed, and a new weight doesn't bring it back" {
  var desk = measured()
  screen = desk.press("{unload}e\r\r\r{clear}120x100x40cm\r")
  expect screen.contains(all_clear) and screen.contains("255 kg at 5.00 a kg = SGD 1,275.00")

  again = desk.press("2e\r\r\r{clear}6kg\r")
  expect again.contains("1-5 5 A x 1 40x30x25 cm 6 kg") and again.contains(all_clear)
}

test "it goes when the size is cleared" {
  var desk = measured()
  expect desk.press("{unload}e\r\r\r{clear}\r").contains(all_clear)
}

test "a size that's typed along with a new load belongs to that load" {
  var desk = measured()
  expect desk.press("e{clear}1-5\r\r\r{clear}120x100x40cm\r").contains(all_clear)
}

test "a load that's changed in either pallet's form brings it" {
  var desk = measured()
  keys = each("e{clear}1-5", "e\r{clear}120x80x15cm", "p\r6-40")
  expect desk.press("{keys}{save}").contains(warning)
}

test "an empty pallet is only said to be empty, and remembers its load" {
  var desk = measured()
  screen = desk.press("m1-40\rloose\r")
  expect screen.contains("P1 is empty") and not screen.contains(warning)
  expect desk.press("m1-40\r1\r").contains(all_clear)
}

test "a size can be both too small and out of date" {
  var desk = measured()
  screen = desk.press("2e\r\r{clear}40x30x50cm{save}")
  expect screen.contains("P1's loaded size is too small") and screen.contains(warning)
}

test "saving the pallet's form untouched confirms its size, and undo takes that back" {
  var desk = measured()
  screen = desk.press("{unload}e{save}")
  expect screen.contains(all_clear) and screen.contains("Chargeable 455 kg")
  expect desk.press("u").contains(warning)
}

test "once it's confirmed, the size no longer belongs to the old load" {
  var desk = measured()
  expect desk.press("{unload}e{save}m6-40\r1\r").contains(warning)
}

test "a form that's canceled, or changes the load again, confirms nothing" {
  var desk = measured()
  expect desk.press("{unload}e{each(escape, "{clear}1-6{save}")}").contains(warning)
  expect desk.app.form is none
}

test "each tab says how to confirm a size, but only while one is out of date" {
  var desk = measured()
  tab = each("1", "2", "3", "4")
  expect not desk.press(tab).contains("To confirm")
  expect desk.press("{unload}{tab}")
    .contains("To confirm a size, save its pallet's form unchanged: press 3, e and Ctrl-S.")
}

test "a true measurement in fractions of an inch isn't called too small, but any less is" {
  (count, size, base, loaded, is_too_small) = each(
    (1, "44x36x30.25 in", "48x40x5.75 in", "48x40x36 in", false),
    (1, "44x36x30.25 in", "48x40x5.75 in", "48x40x35.999 in", true),
    (1, "44x36x30.25 in", "48x40x5.75 in", "48x40x5.751 in", true),
    (64, "12x11.25x10 in", "48x45x6 in", "48x45x46 in", false),
  )

  var desk = Desk.new()
  _ = desk.press("aA\r\r{count}\r2a1-{count}\rA x 1\r{size}\r200 lb\r")
  screen = desk.press("p\r\r{base}\r40 lb\r{loaded}\r")
  expect screen.contains(all_clear) == not is_too_small
  for shown in [screen, export.to_csv(desk.app.list.value), export.to_text(desk.app.list.value)] {
    expect shown.contains("P1's loaded size is too small to hold its cartons.") == is_too_small
  }
}
