// A measured size, as its pallet's load changes.
import ./export
import ./fill
import ./helpers { Desk, escape }

const warning = "! P1's load has changed since it was measured."
const all_clear = "✓ Every quantity matches"
const unload: Text = fill.move_cartons("6-40", to: "loose")

// Cartons 1-40 are on P1, which is measured.
fn measured() -> Desk {
  var desk = Desk.new()
  _ = desk.press(fill.add_invoice_line("A", "40") + fill.usual_carrier())
  _ = desk.press(fill.add_cartons("1-40", gross: "5kg"))
  expect desk.press(fill.add_pallet("1-40", measured: "120x100x140cm")).contains(all_clear)
  desk
}

test "the warning stays through other changes, until the old load is back" {
  var desk = measured()
  expect desk.press(unload).contains(warning)
  expect desk.press(fill.heading(invoice_number: "INV-7")).contains(warning)
  expect desk.press(fill.move_cartons("6-39", to: "1")).contains(warning)

  screen = desk.press(fill.move_cartons("40", to: "1"))
  expect screen.contains(all_clear) and not screen.contains("Update")
}

test "it goes when the size is changed, and a new weight doesn't bring it back" {
  var desk = measured()
  screen = desk.press(unload + fill.edit_pallet(measured: "120x100x40cm"))
  expect screen.contains(all_clear) and screen.contains("255 kg at 5.00 a kg = SGD 1,275.00")

  again = desk.press(fill.edit_cartons(gross: "6kg"))
  expect again.contains("1-5 5 A x 1 40x30x25 cm 6 kg") and again.contains(all_clear)
}

test "it goes when the size is cleared" {
  var desk = measured()
  expect desk.press(unload + fill.edit_pallet(measured: "")).contains(all_clear)
}

test "a size that's typed along with a new load belongs to that load" {
  var desk = measured()
  expect desk.press(fill.edit_pallet(load: "1-5", measured: "120x100x40cm")).contains(all_clear)
}

test "a load that's changed in either pallet's form brings it" {
  var desk = measured()
  keys = each(
    fill.edit_pallet(load: "1-5"),
    fill.edit_pallet(base: "120x80x15cm"),
    fill.add_pallet("6-40"),
  )
  expect desk.press(keys).contains(warning)
}

test "an empty pallet is only said to be empty, and remembers its load" {
  var desk = measured()
  screen = desk.press(fill.move_cartons("1-40", to: "loose"))
  expect screen.contains("P1 is empty") and not screen.contains(warning)
  expect desk.press(fill.move_cartons("1-40", to: "1")).contains(all_clear)
}

test "a size can be both too small and out of date" {
  var desk = measured()
  screen = desk.press(fill.edit_cartons(size: "40x30x50cm"))
  expect screen.contains("P1's loaded size is too small") and screen.contains(warning)
}

test "saving the pallet's form untouched confirms its size, and undo takes that back" {
  var desk = measured()
  screen = desk.press(unload + fill.edit_pallet())
  expect screen.contains(all_clear) and screen.contains("Chargeable 455 kg")
  expect desk.press("u").contains(warning)
}

test "once it's confirmed, the size no longer belongs to the old load" {
  var desk = measured()
  _ = desk.press(unload + fill.edit_pallet())
  expect desk.press(fill.move_cartons("6-40", to: "1")).contains(warning)
}

test "a form that's canceled, or changes the load again, confirms nothing" {
  var desk = measured()
  keys = each(fill.unsaved(fill.edit_pallet()) + escape, fill.edit_pallet(load: "1-6"))
  expect desk.press(unload + keys).contains(warning)
  expect desk.app.form is none
}

test "each tab says how to confirm a size, but only while one is out of date" {
  var desk = measured()
  tab = each("1", "2", "3", "4")
  expect not desk.press(tab).contains("To confirm")
  expect desk.press(unload + tab)
    .contains("To confirm a size, save its pallet's form unchanged: press 3, e and Ctrl-S.")
}

test "a true measurement in fractions of an inch isn't called too small, but any less is" {
  (count, size, base, loaded, is_too_small) = each(
    (1, "44x36x30.25 in", "48x40x5.75 in", "48x40x36 in", false),
    (1, "44x36x30.25 in", "48x40x5.75 in", "48x40x35.999 in", true),
    (1, "44x36x30.25 in", "48x40x5.75 in", "48x40x5.751 in", true),
    (64, "12x11.25x10 in", "48x45x6 in", "48x45x46 in", false),
  )

  var desk = Desk.new()
  _ = desk.press(fill.add_invoice_line("A", "{count}"))
  _ = desk.press(fill.add_cartons("1-{count}", size: size, gross: "200 lb"))
  screen = desk.press(fill.add_pallet("1-{count}", base, "40 lb", measured: loaded))
  expect screen.contains(all_clear) == not is_too_small
  for shown in [screen, export.to_csv(desk.app.list.value), export.to_text(desk.app.list.value)] {
    expect shown.contains("P1's loaded size is too small to hold its cartons.") == is_too_small
  }
}
