test "each unit of weight is converted to the nearest gram" {
  expect parse_weight("12.5kg").grams() == 12_500
  expect parse_weight(" 12.5 KGS ").grams() == 12_500
  expect parse_weight("750 g").grams() == 750
  expect parse_weight("1 lb").grams() == 454
  expect parse_weight("100000 lbs").grams() == 45_359_237
  expect parse_weight("1600 oz").grams() == 45_359
}

test "each unit of length is converted to the nearest tenth of a millimeter" {
  expect parse_length(each("3048mm", "304.8 cm", "3.048 m", "120 IN", "10 ft")).tenths() == 30_480
  expect parse_length("12.125 in").tenths() == 3_080
}

test "a half rounds up" {
  expect ["1.499 g", "1.5 g", "2.5 g"].map(text => parse_weight(text).grams()) == [1, 2, 3]
  expect ["1.049 mm", "1.05 mm"].map(text => parse_length(text).tenths()) == [10, 11]
}

test "each limit is accepted, and the next number past it isn't" {
  expect parse_weight("0.5 g").grams() == 1 and parse_weight("50000 kg").grams() == 50_000_000
  expect parse_weight(each("0.499 g", "50000.001 kg", "110231.133 lb")) fails Refusal { .. }
  expect parse_length("0.95 mm").tenths() == 10 and parse_length("20 m").tenths() == 200_000
  expect parse_length(each("0.949 mm", "20000.05 mm", "65.617 ft")) fails Refusal { .. }
}

// A number of thousandths that's in range in every unit.
type Typed = Int where 1_000 <= it <= 20_000

fn typed_text(thousandths: Int) -> Text {
  "{thousandths / 1000}.{(thousandths % 1000).zero_pad(3)}"
}

// The claims start from a number and a unit, so this checks that they're the ones that were typed.
test "a weight is read as the number and the unit that were typed" (number: Typed) {
  for (symbol, unit) in [
    ("g", WeightUnit.gram),
    ("kg", :kilogram),
    ("lb", :pound),
    ("oz", :ounce),
  ] {
    weight = parse_weight("{typed_text(number)} {symbol}")
    expect weight.amount.units == number and weight.unit == unit
  }
}

test "so is each side of a size" (length: Typed, width: Typed, height: Typed) {
  symbols = [
    ("mm", LengthUnit.millimeter),
    ("cm", :centimeter),
    ("m", :meter),
    ("in", :inch),
    ("ft", :foot),
  ]
  for (own_symbol, own_unit) in symbols {
    for (symbol, unit) in symbols {
      size = parse_dimensions(
        "{typed_text(length)}{own_symbol} x {typed_text(width)} x {typed_text(height)} {symbol}"
      )
      expect [size.length, size.width, size.height].map(side => (side.amount.units, side.unit))
        == [(length, own_unit), (width, unit), (height, unit)]
    }
  }
}

test "a volume is in cubic centimeters, rounded up" {
  expect parse_dimensions(
    each("40x30x25cm", "40 × 30 × 25 cm", "400*300*250mm", "0.4m X 30 X 25cm")
  ).volume() == 30_000
  expect parse_dimensions("10x10x10 in").volume() == 16_388
  expect parse_dimensions("1x1x1 mm").volume() == 1
  expect parse_dimensions("20x20x20 m").volume() == 8_000_000_000
}

test "a unit is never guessed, and an odd number is refused" {
  expect parse_weight(
    each(
      "",
      "12",
      "kg",
      "0 kg",
      "-1 kg",
      "1,5 kg",
      "1.2.3 kg",
      "1.2345 kg",
      "12 st",
      "0.4 g",
      "50001 kg",
      "9999999999999999999999 g",
      "１２ kg",
    )
  ) fails Refusal { .. }
  expect parse_dimensions(
    each(
      "40x30x25",
      "40cm x 30 x 25",
      "40x30 cm",
      "1x2x3x4 cm",
      "40xx25 cm",
      "0.9x30x25 mm",
      "21x1x1 m",
    )
  ) fails Refusal { .. }
}

test "what's shown reads back the same" (weight: Weight, size: Dimensions) {
  expect parse_weight(weight.text()) == weight
  expect parse_dimensions(size.text()) == size
}

test "no text panics the parser of weights" (text: Text) {
  _ = parse_weight(text) catch _ { return }
}

test "no text panics the parser of sizes" (text: Text) {
  _ = parse_dimensions("1x{text}") catch _ { return }
}
