import ./helpers { Desk, clear, escape, save, up }

test "an invoice line is added, edited and deleted" {
  var desk = Desk.new()
  expect desk.press("amug-01\rStoneware mug\r1200\r").contains("MUG-01 Stoneware mug 1,200")
  expect desk.press("alid\r\r5\r").contains("LID 5")
  expect desk.press("{up}e{clear}cup{save}").contains("CUP Stoneware mug 1,200")
  _ = desk.press("d")
  expect desk.app.shipment.invoice.map(line => line.product) == ["LID"]
}

test "a form that's refused stays open, at the field to mend" {
  var desk = Desk.new()
  expect desk.press("atea pot\r\r5\r").contains("A product's code is one word")
  expect desk.session.focused_name() == "product"
  expect desk.press("{clear}pot{save}").contains("POT 5")
}

test "Esc closes a form and changes nothing" {
  var desk = Desk.new()
  _ = desk.press("amug\r\r5{escape}")
  expect desk.app.form is none and desk.app.shipment.invoice.is_empty()
}

test "cartons are listed in order, in the units that they came in" {
  var desk = Desk.new()
  _ = desk.press("1a11-20\rmug 6, lid 12\r16x12x10in\r22lb\r")
  screen = desk.press("a1-10\rmug 24\r40x30x25cm\r12.5kg\r")
  expect screen.contains("1-10 10 MUG x 24 40x30x25 cm 12.5 kg 125")
  expect screen.contains("11-20 10 MUG x 6, LID x 12 16x12x10 in 22 lb 99.79")
  expect desk.app.shipment.rows.map(row => row.numbers.first) == [1, 11] and desk.app.selected == 0
}

test "editing a row's numbers can split it" {
  var desk = Desk.new()
  _ = desk.press("1a1-10\rmug 24\r40x30x25cm\r12.5kg\re{clear}7-10, 1-5{save}")
  expect desk.app.shipment.rows.map(row => row.numbers.text()) == ["1-5", "7-10"]
}
