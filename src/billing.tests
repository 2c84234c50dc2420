// The freight that she's shown, against what the carrier would bill.
import ./fill
import ./helpers { Desk }

const cube = "10x10x10 in"

// At 5.00 a kg, with no minimum.
fn agreed(
  divisor: Str = "139 in3/lb",
  step: Str = "1 lb",
  breaks: Str = "",
  basis: Str = "shipment",
) -> Desk {
  var desk = Desk.new()
  _ = desk.press(fill.carrier(divisor, rate: "5", breaks: breaks, step: step, basis: basis))
  desk
}

test "cartons that weigh whole pounds are charged as those pounds" {
  var hundred = agreed(), four = agreed()
  screen = hundred.press(fill.add_cartons("1-100", size: cube, gross: "20 lb"))
  expect screen.contains("Chargeable 907.185 kg at 5.00 a kg = SGD 4,535.93")
  expect screen.contains("By volume 326.325 kg") and screen.contains("Actual 907.2 kg")
  expect four.press(fill.add_cartons("1-4", size: cube, gross: "25 lb"))
    .contains("Chargeable 45.359 kg at 5.00 a kg = SGD 226.80")
}

test "22.7 kg is just over 50 lb, so it's charged as 51" {
  var desk = agreed()
  expect desk.press(fill.add_cartons("1", size: cube, gross: "22.7 kg"))
    .contains("Chargeable 23.133 kg at 5.00 a kg = SGD 115.67")
}

test "999.5 lb reaches a break at 1000 lb" {
  var desk = agreed(breaks: "1000 lb: 4.00")
  screen = desk.press(fill.add_cartons("1", size: cube, gross: "999.5 lb"))
  expect screen.contains("Chargeable 453.592 kg at 4.00 a kg = SGD 1,814.37")
  expect not screen.contains("Booked as")
}

test "a cheaper break in pounds is priced at those pounds" {
  var desk = agreed(breaks: "300 lb: 4.00")
  screen = desk.press(fill.add_cartons("1", size: cube, gross: "290 lb"))
  expect screen.contains("Chargeable 131.542 kg at 5.00 a kg = SGD 657.71")
  expect screen.contains("Booked as 300 lb, it would cost only SGD 544.31.")
}

test "a piece that's exactly 24 lb by volume stays on that step" {
  var desk = agreed(divisor: "166 in3/lb", basis: "piece")
  expect desk.press(fill.add_cartons("1-10", size: "20.75x16x12 in", gross: "2 lb"))
    .contains("Chargeable 108.862 kg piece by piece, at 5.00 a kg = SGD 544.31")
}

test "parts of a cubic centimeter don't add up to a step" {
  var desk = agreed(divisor: "6000", step: "0.5 kg")
  screen = desk.press(fill.add_cartons("1-48", size: "12.5x12.5x10 cm", gross: "100 g"))
  expect screen.contains("By volume 12.5 kg")
  expect screen.contains("Chargeable 12.5 kg at 5.00 a kg = SGD 62.50")
}

test "a part of a gram over a step is charged as the next" {
  var desk = agreed(divisor: "6000", step: "0.5 kg")
  screen = desk.press(fill.add_cartons("1", size: "10x10x10 cm", gross: "2.205 lb"))
  expect screen.contains("Actual 1 kg")
  expect screen.contains("Chargeable 1.5 kg at 5.00 a kg = SGD 7.50")
}

test "with a step in lb or oz, she sees the chargeable weight in that unit too" {
  (step, count, gross, shown) = each(
    ("1 lb", 100, "20 lb", "2,000 lb"),
    ("1 lb", 1, "22.7 kg", "51 lb"),
    ("1 lb", 4, "25 lb", "100 lb"),
    ("1 lb", 1, "999.5 lb", "1,000 lb"),
    ("0.125 lb", 1, "22.7 kg", "50.125 lb"),
    ("4 oz", 1, "22.7 kg", "804 oz"),
  )

  var desk = agreed(step: step)
  expect desk.press(fill.add_cartons("1-{count}", size: cube, gross: gross))
    .lines()
    .has("{shown} in steps of {step}")
}

test "with a metric step, she sees only kilograms" {
  var desk = agreed(step: each("0.5 kg", "100 g"))
  expect not desk.press(fill.add_cartons("1", size: cube, gross: "22.7 kg")).contains("in steps of")
}

test "a container's worth, billed by the piece in ounces, fits in 80 columns" {
  var desk = agreed(step: "1 oz", basis: "piece")
  screen = desk.press(fill.add_cartons("1-1001", size: cube, gross: "50.5 lb"))
  expect screen.contains("Chargeable 22,929.321 kg piece by piece, at 5.00 a kg = SGD 114,646.61")
  expect screen.contains("808,808 oz in steps of 1 oz")
}

test "the pallets' table gives the weight by volume of a size as it was typed" {
  // 48x40x50.125 in are 96,240 in³, which is 692.374 lb.
  var desk = agreed()
  _ = desk.press(fill.add_cartons("1", size: cube, gross: "20 lb"))
  expect desk.press(fill.add_pallet("1", "48x40x6 in", "40 lb", measured: "48x40x50.125 in"))
    .contains(" 27.216 314.056\n")
}
