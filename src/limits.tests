import ./helpers { Desk, clear, save }

fn Desk.limits(self) -> Limits? { @app.list.shipment.carrier?.limits }

test "the carrier's form ends with the limits, which start empty and can be cleared" {
  var desk = Desk.new()
  _ = desk.press("c6000\r5{save}")
  expect desk.limits() == Limits {}

  _ = desk.press("c\r\r\r\r\r\r\r63IN\r1000 kgs\r")
  screen = desk.press("c")
  expect screen.contains("Pallet height 63 in") and screen.contains("Pallet weight 1000 kg")
  expect screen.contains("The carrier's terms") and screen.contains("Esc cancel")

  _ = desk.press("\r\r\r\r\r\r\r{clear}{save}")
  expect desk.limits() == Limits { weight: units.parse_weight("1000 kg") }
}

test "a limit needs its unit, and has the bounds of any side or weight" {
  (height, weight, field, reason) = each(
    ("160", "", "max_height", "Follow the number with mm"),
    ("", "160", "max_weight", "Follow the number with g"),
    ("20.001 m", "", "max_height", "from 1 mm to 20 m"),
    ("", "50001 kg", "max_weight", "from 1 g to 50,000 kg"),
  )

  var desk = Desk.new()
  _ = desk.press("c6000\r5{save}")
  expect desk.set_limits(height, weight).contains(reason)
  expect desk.session.focused_name() == field and desk.limits() == Limits {}
}
