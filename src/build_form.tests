// Building pallets at the screen.
import ./figures
import ./fill
import ./helpers { Desk, escape, save }

// Each pallet's cartons, height and weight.
fn Desk.pallets(self) -> List<Text> {
  @app.review.pallets.map(loaded => {
    height = figures.centimeters(loaded.box.height)
    weight = figures.kilograms(loaded.piece.weight)
    "P{loaded.pallet.number}: {loaded.numbers}; {height} cm; {weight} kg"
  })
}

fn on_one_pallet() -> Desk {
  var desk = Desk.with_limits(240)
  _ = desk.press(fill.add_pallet("1-240"))
  desk
}

test "b is shown with the other keys, and is refused for a final list or with no limit" {
  var desk = on_one_pallet()
  expect desk.press("f").contains("p new pallet b build pallets\n")
  expect desk.press("b").contains("The list is final. Press f") and desk.app.form is none
  _ = desk.press("f")
  _ = desk.press(fill.limits("", ""))
  expect desk.press("b").contains("No limit is set. To build pallets, press c")
  expect desk.app.form is none and desk.findings() == []
}

test "a pallet that's far too high becomes six, and one undo brings it back" {
  var desk = on_one_pallet()
  before = copy desk.app.list
  numbers = each("1-240", "200-240, 1-210")
  form = desk.press(fill.unsaved(fill.build_pallets(numbers, base: none, tare: none)))
  expect form.contains("Empty size 120x100x15 cm") and form.contains("Empty weight 20 kg")
  expect form.contains("Builds 6 pallets, with 0 cartons left out.")
  expect form.contains("2,808 kg, SGD 14,040.00 (+500.00).") and desk.app.list == before

  expect desk.press(save).contains("Built P1-P6. Freight: 2,708 → 2,808 kg")
  expect desk.findings() == []
  expect desk.pallets() == [
    "P1: 1-45; 140 cm; 524 kg",
    "P2: 46-90; 140 cm; 524 kg",
    "P3: 91-135; 140 cm; 524 kg",
    "P4: 136-180; 140 cm; 524 kg",
    "P5: 181-225; 140 cm; 524 kg",
    "P6: 226-240; 65 cm; 188 kg",
  ]

  _ = desk.press("u")
  expect desk.app.list == before and desk.findings().size == 2
}

test "a lower limit moves nothing until she builds again" {
  var desk = Desk.with_limits(240)
  _ = desk.press(fill.build_pallets("1-240"))
  before = desk.pallets()
  _ = desk.press(fill.limits("160 cm", "468 kg"))
  expect desk.pallets() == before
  expect desk.findings() == List.filled_by(5, at => "P{at + 1} is over the weight limit of 468 kg.")

  _ = desk.press(fill.build_pallets("1-240"))
  expect desk.findings() == []
  expect desk.pallets()
    == List.filled_by(6, at => "P{at + 1}: {40 * at + 1}-{40 * at + 40}; 140 cm; 468 kg")
}

test "cartons that can't be loaded are left out, and neither they nor a gap end a pallet" {
  var desk = Desk.with_limits(20, gross: "8kg")
  _ = desk.press(fill.add_cartons("21", size: "130x40x30cm", gross: "9kg"))
  _ = desk.press(fill.add_cartons("22", size: "40x30x150cm", gross: "9kg"))
  _ = desk.press(fill.add_cartons("23", size: "40x30x25cm", gross: "990kg"))
  _ = desk.press(fill.add_cartons("26-50", size: "60x50x40cm", gross: "15kg"))
  _ = desk.press(fill.add_invoice_line("A", "28"))
  expect desk.press(fill.unsaved(fill.build_pallets("1-50")))
    .contains("3 pallets, with 3 cartons left out.")

  screen = desk.press(save)
  expect screen.contains("Built P1-P3. Left out: 21-23.")
    and screen.contains("Loose cartons: 21-23")
  expect screen.contains("Chargeable 1,603 kg at 5.00 a kg = SGD 8,015.00")
  expect desk.findings() == ["Gap: cartons 24-25 are not listed."]
  expect desk.pallets()
    == ["P1: 1-20, 26-32; 145 cm; 285 kg", "P2: 33-44; 135 cm; 200 kg", "P3: 45-50; 95 cm; 110 kg"]

  before = copy desk.app.list
  expect desk.press("b").contains("Builds 0 pallets, with 3 cartons left out.")
  expect desk.press(save).contains("Every carton would be left out.") and desk.app.list == before
}

test "a pallet is filled exactly to a limit in pounds" {
  var desk = Desk.with_limits(101, "10x10x10 in", "20 lb")
  _ = desk.press(fill.limits("", "2040 lb"))
  _ = desk.press(fill.build_pallets(base: "48x40x5.5 in", tare: "40 lb"))
  expect desk.pallets() == ["P1: 1-100; 191.77 cm; 925.344 kg", "P2: 101; 39.37 cm; 27.216 kg"]
  expect desk.findings() == []
}

test "only the pallets that a build empties go, and the first new one is selected" {
  var desk = Desk.with_limits(100)
  _ = desk.press(fill.add_pallet("1-40", measured: "120x100x161cm"))
  _ = desk.press(fill.add_pallet("41-50", base: none, tare: none, number: "7"))
  _ = desk.press(fill.add_pallet(base: none, tare: none, number: "3") + "1")
  too_high: Text = "P1 is over the height limit of 160 cm."
  is_empty: Text = "P3 is empty, so it's left out of the totals."
  expect desk.findings() == [too_high, is_empty]
  expect desk.press("b").contains("Cartons 51-100")
  _ = desk.press(escape)

  screen = desk.press(fill.build_pallets("31-100", base: none, tare: none))
  expect screen.contains("Built P4-P5. Update the loaded size of P1.")
  expect desk.app.tab is :pallets and screen.contains("If P4 went loose?")
  expect desk.findings() == ["P1's load has changed since it was measured.", too_high, is_empty]
  expect desk.pallets() == [
    "P1: 1-30; 161 cm; 356 kg",
    "P3: ; 15 cm; 20 kg",
    "P4: 31-75; 140 cm; 524 kg",
    "P5: 76-100; 90 cm; 300 kg",
  ]
}

test "a build is refused if a chosen carton is duplicated, or a range has no cartons" {
  var desk = Desk.with_limits(50)
  _ = desk.press(fill.add_cartons("50-60", gross: "11.2kg"))
  before = copy desk.app.list
  (numbers, reason) =
    each(("1-60", "carton 50 is listed more"), ("1, 70", "carton 70 is not listed"))
  expect desk.press(fill.build_pallets(numbers)).contains(reason) and desk.app.list == before

  _ = desk.press(escape)
  _ = desk.press(fill.build_pallets("1-49"))
  expect desk.pallets() == ["P1: 1-45; 140 cm; 524 kg", "P2: 46-49; 40 cm; 64.8 kg"]
}

test "long lists are cut short, so that with every notice the new pallet and the keys are in sight" {
  // Each of 12 measured pallets has a carton that can be loaded, and one that can't.
  var desk = Desk.with_limits(1)
  _ = desk.press(fill.carrier(breaks: "20000 lb: 0.1", step: "1 lb"))
  for number in 1000..1024 by 2 {
    _ = desk.press(fill.add_cartons("{number}", size: "40x30x25cm", gross: "1kg"))
    _ = desk.press(fill.add_cartons("{number + 1}", size: "1x1x2m", gross: "1kg"))
    _ = desk.press(fill.add_pallet("{number}-{number + 1}", measured: "120x100x250cm"))
  }

  _ = desk.press(fill.build_pallets("1-2000"))
  (desk.app.exported, desk.app.saving) = (:out_of_date, :failed("the disk is full"))
  screen = desk.press("")
  for text in [
    "Built P13. Left out: 1001, 1003, 1005, 1007, 1009, 1011, 1013, ….",
    "P5, P6, …. Freight:",
    "P13 13 1, 1000",
    "Booked as",
    "q quit",
  ] {
    expect screen.contains(text)
  }
}

// test/large.py builds the same cartons onto 9,901 pallets.
test "a build that would need 10,000 pallets is refused" {
  var desk = Desk.with_limits(999_999, "25x24x20cm", "1kg")
  _ = desk.press(fill.limits("115 cm", ""))
  before = copy desk.app.list
  expect desk.press(fill.build_pallets("1-999999")).contains("would pass 9,999.")
    and desk.app.list == before
}
