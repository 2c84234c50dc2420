test "each unit of weight is converted to the nearest gram" {
  expect parse_weight("12.5kg").grams() == 12_500
  expect parse_weight(" 12.5 KGS ").grams() == 12_500
  expect parse_weight("750 g").grams() == 750
  expect parse_weight("1 lb").grams() == 454
  expect parse_weight("100000 lbs").grams() == 45_359_237
  expect parse_weight("1600 oz").grams() == 45_359
}

test "each unit of length is converted to the nearest tenth of a millimeter" {
  expect parse_length(each("3048mm", "304.8 cm", "3.048 m", "120 IN", "10 ft")).tenths() == 30_480
  expect parse_length("12.125 in").tenths() == 3_080
}

test "a volume is in cubic centimeters, rounded up" {
  expect parse_dimensions(
    each("40x30x25cm", "40 × 30 × 25 cm", "400*300*250mm", "0.4m X 30 X 25cm")
  ).volume() == 30_000
  expect parse_dimensions("10x10x10 in").volume() == 16_388
  expect parse_dimensions("1x1x1 mm").volume() == 1
  expect parse_dimensions("20x20x20 m").volume() == 8_000_000_000
}

test "a unit is never guessed, and an odd number is refused" {
  expect parse_weight(
    each(
      "",
      "12",
      "kg",
      "0 kg",
      "-1 kg",
      "1,5 kg",
      "1.2.3 kg",
      "1.2345 kg",
      "12 st",
      "0.4 g",
      "50001 kg",
      "9999999999999999999999 g",
      "１２ kg",
    )
  ) fails Refusal { .. }
  expect parse_dimensions(
    each(
      "40x30x25",
      "40cm x 30 x 25",
      "40x30 cm",
      "1x2x3x4 cm",
      "40xx25 cm",
      "0.9x30x25 mm",
      "21x1x1 m",
    )
  ) fails Refusal { .. }
}

test "what's shown reads back the same" (weight: Weight, size: Dimensions) {
  expect parse_weight(weight.text()) == weight
  expect parse_dimensions(size.text()) == size
}

test "no text panics the parser of weights" (text: Text) {
  _ = parse_weight(text) catch _ { return }
}

test "no text panics the parser of sizes" (text: Text) {
  _ = parse_dimensions("1x{text}") catch _ { return }
}
