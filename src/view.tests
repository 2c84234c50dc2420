import ./helpers { Desk, clear, escape, save, up }

test "an invoice line is added, edited and deleted" {
  var desk = Desk.new()
  expect desk.press("amug-01\rStoneware mug\r1200\r").contains("MUG-01 Stoneware mug 1,200")
  expect desk.press("alid\r\r5\r").contains("LID 5")
  expect desk.press("{up}e{clear}cup{save}").contains("CUP Stoneware mug 1,200")
  _ = desk.press("d")
  expect desk.app.shipment.invoice.map(line => line.product) == ["LID"]
}

test "a form that's refused stays open, at the field to mend" {
  var desk = Desk.new()
  expect desk.press("atea pot\r\r5\r").contains("A product's code is one word")
  expect desk.session.focused_name() == "product"
  expect desk.press("{clear}pot{save}").contains("POT 5")
}

test "Esc closes a form and changes nothing" {
  var desk = Desk.new()
  _ = desk.press("amug\r\r5{escape}")
  expect desk.app.form is none and desk.app.shipment.invoice.is_empty()
}
