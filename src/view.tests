import ./fill
import ./helpers { Desk, clear, escape, save, up }
import ./packing_list { PackingList }
import ./samples { places }
import ./shipment { Shipment }

test "an invoice line is added, edited and deleted" {
  var desk = Desk.new()
  screen = desk.press(fill.add_invoice_line("mug-01", "1200", description: "Stoneware mug"))
  expect screen.contains("MUG-01 Stoneware mug 1,200")
  expect desk.press(fill.add_invoice_line("lid", "5")).contains("LID 5")
  expect desk.press(up + fill.edit_invoice_line(product: "cup")).contains("CUP Stoneware mug 1,200")
  _ = desk.press("d")
  expect desk.app.list.shipment.invoice.map(line => line.product) == ["LID"]
}

test "a form that's refused stays open, at the field to mend" {
  var desk = Desk.new()
  expect desk.press(fill.add_invoice_line("tea pot", "5")).contains("A product's code is one word")
  expect desk.session.focused_name() == "product"
  expect desk.press("{clear}pot{save}").contains("POT 5")
}

test "Esc closes a form and changes nothing" {
  var desk = Desk.new()
  _ = desk.press(fill.unsaved(fill.add_invoice_line("mug", "5")) + escape)
  expect desk.app.form is none and desk.app.list.shipment.invoice.is_empty()
}

test "cartons are listed in order, in the units that they came in" {
  var desk = Desk.new()
  _ = desk.press(fill.add_cartons("11-20", "mug 6, lid 12", "16x12x10in", "22lb"))
  screen = desk.press(fill.add_cartons("1-10", "mug 24", "40x30x25cm", "12.5kg"))
  expect screen.contains("1-10 10 MUG x 24 40x30x25 cm 12.5 kg 125")
  expect screen.contains("11-20 10 MUG x 6, LID x 12 16x12x10 in 22 lb 99.79")
  expect desk.app.list.shipment.rows.map(row => row.numbers.first) == [1, 11]
    and desk.app.selected == 0
}

fn spare_parts(count: Size) -> Text {
  List.filled_by(count, at => "SPARE-PART-{at} x 12").join(", ")
}

test "a carton of many products doesn't push the table off the screen" {
  var desk = Desk.new()
  screen = desk.press(fill.add_cartons("1", spare_parts(60), "1x1x1m", "1kg"))
  expect screen.contains("1x1x1 m 1 kg 1 loose")
}

type Products = Int where 1 <= it <= 100
type ScreenRows = Int where 24 <= it <= 60

test "whatever a carton holds, she sees its row and two more, the freight and the keys" (
  products: Products,
  rows: ScreenRows,
) {
  var whole =
    samples.shipment("MUG 1", samples.rows("1, 3, 5", spare_parts(products), gross: "14kg"))
  whole.carrier = samples.airline()
  var desk = Desk { app: App.new(PackingList.draft(whole)), session: ui.Session.new((80, rows)) }
  screen = desk.press(fill.edit_cartons())
  expect screen.count("14 kg 14 loose") == 3 and screen.contains("1: SPARE-PART-0 x 12")
  expect screen.contains("Booked as 45 kg") and screen.contains("q quit")
}

test "with every notice at once, each tab still has its table, the freight and the keys" {
  var desk = Desk.new()
  _ = desk.press(fill.add_invoice_line("mug", "1"))
  _ = desk.press(fill.carrier("139 in3/lb", rate: "5", breaks: "900 lb: 1", step: "1 lb"))
  _ = desk.press(fill.add_cartons("2-9", "mug 1", gross: "14kg"))
  _ = desk.press(fill.add_pallet("2-9", measured: "120x100x70cm"))
  _ = desk.press(fill.move_cartons("9", to: "loose"))
  (desk.app.exported, desk.app.saving) = (:out_of_date, :failed("the disk is full"))
  (tab, row) = each(("1", "MUG 1 8"), ("2", "14 kg 14 loose"), ("3", "P1 7 2-8"), ("4", "Gap"))
  screen = desk.press(tab)
  for text in [row, "P1's load has changed", "To confirm", "in steps of 1 lb", "Booked as"] {
    expect screen.contains(text)
  }

  for text in ["Not saved", "Export is out of date: press x", "Update the loaded size", "q quit"] {
    expect screen.contains(text)
  }
}

test "editing a row's numbers can split it" {
  var desk = Desk.new()
  _ = desk.press(fill.add_cartons("1-10") + fill.edit_cartons(numbers: "7-10, 1-5"))
  expect desk.app.list.shipment.rows.map(row => row.numbers.text()) == ["1-5", "7-10"]
}

test "the checks follow each change" {
  var desk = Desk.new()
  expect desk.press(fill.add_invoice_line("mug", "240")).contains("MUG 240 0 ✗ 240 short")
  expect desk.press(fill.add_cartons("1-9", "mug 24")).contains("✗ MUG is 24 short")

  screen = desk.press(fill.add_cartons("9", "mug 24"))
  expect screen.contains("✗ 1-9 9") and screen.contains("carton 9 is listed more than once")
  expect desk.press(fill.edit_cartons(numbers: "11")).contains("! Gap: carton 10 is not listed.")
  expect desk.press(fill.edit_cartons(numbers: "10")).contains("✓ Every quantity matches")
  expect desk.press("1").contains("MUG 240 240 ✓ matched")
}

test "a code that's pasted with a no-break or a zero-width space still matches the invoice" {
  var desk = Desk.new()
  (code, contents) = each(("MUG", "MUG\u{a0}x 24"), ("MUG\u{200b}", "MUG x 24"))
  screen = desk.press(fill.add_invoice_line(code, "24") + fill.add_cartons("1", contents))
  expect screen.contains("✓ Every quantity matches")
}

test "findings that don't fit are on a tab of their own" {
  var desk = Desk.new()
  expect desk.press(fill.add_cartons("2,4,6")).contains("Press {Tab.checks.key} to see 2 more")
  expect desk.press("{Tab.checks.key}").contains("carton 5 is not listed")
}

test "the freight is shown once the carrier's terms are in" {
  var desk = Desk.new()
  expect desk.press(fill.add_cartons("1-10")).contains("Press c to enter")

  screen =
    desk.press(fill.carrier("6000", rate: "5.2", breaks: "45kg: 4.1, 55kg: 3.6", minimum: "75"))
  expect screen.contains("Actual 40 kg") and screen.contains("By volume 50 kg")
  expect screen.contains("Chargeable 50 kg at 4.10 a kg = SGD 205.00")
  expect screen.contains("Booked as 55 kg, it would cost only SGD 198.00.")
  expect desk.press(fill.carrier()).contains("Freight stays at 50 kg, SGD 205.00.")
}

test "the screen says when the minimum applies, and when each piece is compared" {
  var desk = Desk.new()
  _ = desk.press(fill.add_cartons("1"))
  expect desk.press(fill.carrier("6000", rate: "5", minimum: "75", basis: "piece"))
    .contains("Chargeable 5 kg piece by piece, at the minimum of SGD 75.00")
}

test "a break that's between two steps is priced as the carrier would bill it" {
  // 100 lb is 45.359 kg, which is billed as 46 kg.
  var desk = Desk.new()
  _ = desk.press(fill.add_cartons("1", gross: "45kg"))
  screen = desk.press(fill.carrier("6000", rate: "5", breaks: "100 lb: 4.95", step: "1kg"))
  expect screen.contains("Chargeable 45 kg at 5.00 a kg = SGD 225.00")
  expect not screen.contains("Booked as")
  expect desk.press(fill.carrier(breaks: "100 lb: 4"))
    .contains("Booked as 100 lb, it would cost only SGD 184.00.")
  expect desk.press(fill.edit_cartons(gross: "100 lb")).contains("46 kg at 4.00 a kg = SGD 184.00")
}

test "a form shows its effect on the freight before it's saved" {
  var desk = Desk.new()
  _ = desk.press(fill.usual_carrier() + fill.add_cartons("1-10"))
  screen = desk.press(fill.unsaved(fill.edit_cartons(size: "40x30x21cm")))
  expect screen.contains("Freight: 50 → 42 kg, SGD 210.00 (-40.00).")

  // She goes on to the weight.
  expect desk.press("\r{clear}6kg").contains("Freight: 50 → 60 kg, SGD 300.00 (+50.00).")
  expect desk.press(escape).contains("Chargeable 50 kg")
}

// 18 cartons that weigh 72 kg and count as 90 kg by volume, at 5.00 a kg.
fn desk_with_cartons() -> Desk {
  var desk = Desk.new()
  _ = desk.press(fill.add_invoice_line("mug", "432") + fill.usual_carrier())
  _ = desk.press(fill.add_cartons("1-18", "mug 24"))
  desk
}

test "regrouping cartons changes the freight" {
  var desk = desk_with_cartons()
  screen = desk.press(fill.add_pallet("1-18"))
  expect screen.contains("P1 18 1-18 120x100x65 estimated 92 130")
  expect screen.contains("Freight: 90 → 130 kg, SGD 650.00 (+200.00).")
  expect screen.contains("If P1 went loose? Freight: 130 → 90 kg")

  form = desk.press(fill.unsaved(fill.move_cartons("10-18", to: "loose")))
  expect form.contains("Freight: 130 → 125 kg")
  expect desk.press("\r").contains("Loose cartons: 10-18")
  _ = desk.press(fill.add_pallet("5-12"))
  expect places(desk.rows()) == "1-4 P1, 5-12 P2, 13-18 loose"
  _ = desk.press(fill.edit_pallet(load: "1-6"))
  expect places(desk.rows()) == "1-6 P2, 7-18 loose"
  expect desk.press("").contains("! P1 is empty")
  _ = desk.press("d")
  expect places(desk.rows()) == "1-18 loose"
}

test "a move is refused if its cartons or its pallet don't exist" {
  var desk = desk_with_cartons()
  expect desk.press(fill.move_cartons(none, to: "7")).contains("There's no pallet 7")

  // She mends the pallet, and goes back up to the cartons.
  expect desk.press("{clear}loose{up}{clear}19-20{save}").contains("cartons 19-20 are not listed")
}

test "retyping a pallet's cartons in another order doesn't fetch a duplicate" {
  var desk = desk_with_cartons()
  _ = desk.press(fill.add_pallet("1-9") + fill.add_cartons("3", "lid 1", "1x1x1m", "1kg"))
  _ = desk.press(fill.edit_pallet(load: "6-9, 1-5"))
  expect places(desk.rows()) == "1-9 P1, 3 loose, 10-18 loose"
}

test "two pallets can't have one number" {
  var desk = desk_with_cartons()
  _ = desk.press(fill.add_pallet())
  expect desk.press(fill.add_pallet(number: "p1")).contains("There's already a pallet 1")
}

test "an edited row stays on its pallet, and a measured size that can't be right is flagged" {
  var desk = desk_with_cartons()
  expect desk.press(fill.add_pallet(measured: "120x100x70cm")).contains("120x100x70 measured")
  expect desk.press(fill.edit_cartons(numbers: "1-30")).contains("P1's loaded size is too small")
  expect places(desk.rows()) == "1-30 P1"
}

test "a loaded size that leaves out the pallet itself is flagged" {
  // The 18 cartons stand 50 cm high, on a pallet that adds 15 cm.
  var desk = desk_with_cartons()
  (load, measured) = each(("1-18", "120x100x50cm"), ("1-3", "120x100x10cm"))
  screen = desk.press(fill.add_pallet(load, measured: measured))
  expect screen.contains("P1's loaded size is too small")
}

test "she's reminded when a measured pallet's load changes" {
  var desk = desk_with_cartons()
  expect not desk.press(fill.add_pallet(measured: "120x100x70cm")).contains("Update")
  expect desk.press(fill.move_cartons("10-18", to: "loose"))
    .contains("Update the loaded size of P1. Freight: 140 → 185 kg")
}

test "she's reminded when the pallet is edited too, or its new load has the same volume" {
  var desk = desk_with_cartons()
  _ = desk.press(fill.add_cartons("19", "mug 1", "20x20x75cm"))
  _ = desk.press(fill.add_pallet("1-9", measured: "120x100x95cm"))
  keys = each(
    fill.edit_pallet(load: "1-18", tare: "21kg"),
    fill.edit_pallet(base: "120x80x15cm"),
    fill.edit_pallet(load: "1-8, 19"),
  )
  expect desk.press(keys).contains("Update the loaded size of P1.")
}

test "a list is marked final only when it matches" {
  var desk = desk_with_cartons()
  screen = desk.press(fill.edit_cartons(numbers: "1-17") + "f")
  expect screen.contains("can't be final") and screen.contains("DRAFT, 1 to fix")
  _ = desk.press(fill.edit_cartons(numbers: "2-19"))
  expect desk.press("f").contains("The list is final, with 1 warning.")
  expect desk.press("").contains("FINAL")
}

test "a final list can't be changed until it's reopened" {
  var desk = desk_with_cartons()
  _ = desk.press("f")
  before = copy desk.app.list
  expect desk.press(each("a", "e", "d", "m", "p", "b", "c", "h")).contains("Press f to reopen it")
  expect desk.app.list == before and desk.app.form is none
  expect desk.press("fd").contains("No cartons are listed yet")
}

test "undo goes back a change at a time, and marking a list final is one" {
  var desk = desk_with_cartons()
  before = copy desk.app.list
  _ = desk.press(fill.add_pallet("1-18"))
  expect desk.press("2d").contains("Press u to undo")
  expect desk.press("ufu").contains("DRAFT, ready") and places(desk.rows()) == "1-18 P1"
  expect desk.press("u").contains("Undone. Freight: 130 → 90 kg") and desk.app.list == before
  expect desk.press("uuuu").contains("There's nothing to undo.")
}

test "undo goes back through the last 100 changes, and no further" {
  var desk = Desk.new()
  _ = desk.press(fill.add_invoice_line("mug", "1"))
  for quantity in 2..=103 {
    _ = desk.press(fill.edit_invoice_line(quantity: "{quantity}"))
  }

  expect desk.press("u".repeat(100)).contains("Undone.")
  expect desk.press("u").contains("There's nothing to undo.")
  expect desk.app.list.shipment.invoice.map(line => line.quantity) == [3]
}

test "the pallets' table shows a measured pallet's own figures, and none for an empty one" {
  var desk = desk_with_cartons()
  _ = desk.press(fill.add_pallet("1-5, 8", measured: "120x100x45cm"))
  screen = desk.press(fill.add_pallet(load: ""))
  expect screen.contains("P1 6 1-5, 8 120x100x45 measured 44 90")
  expect screen.lines().any(line => line.ends_with("P2 0"))
  expect screen.contains("Loose cartons: 6-7, 9-18") and screen.contains("Chargeable 150 kg")
}

test "the invoice's number heads the screen" {
  var desk = Desk.new()
  expect desk.press(fill.heading("INV-7", shipper: "Acme", consignee: "")).contains("INV-7 DRAFT")
  expect desk.press("h").contains("Shipper Acme")
}

test "an empty table says what to do, and the keys work with Caps Lock on" {
  var desk = Desk.new()
  expect desk.press("").contains("Press a to add each line of the invoice")
  expect not desk.press(fill.add_invoice_line("mug", "5").upper_ascii()).contains("Press a to add")
}

test "a tab keeps its selected line while she looks at another" {
  var desk = desk_with_cartons()
  _ = desk.press(fill.add_cartons("19") + "1")
  expect desk.press("2e").contains("Edit cartons 19")
}

test "any shipment can be shown and edited on a screen of any size" (
  shipment: Shipment,
  tab: Tab,
  columns: u8,
  rows: u8,
) {
  var desk = Desk {
    app: App.new(PackingList.draft(shipment)),
    session: ui.Session.new((Int(columns), Int(rows))),
  }

  for keys in ["{tab.key}", "e", save, escape, "c", save, escape, "b", save, escape, "d"] {
    _ = desk.press(keys)
  }
}
