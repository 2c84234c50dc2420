import ./samples { airline }

// 30,000 cm³ counts as 5 kg at a divisor of 6000.
const dense = Pieces { count: 10, weight: 12_310, volume: 30_000 }
const light = Pieces { count: 10, weight: 1_000, volume: 30_000 }

test "the greater weight is charged, rounded up to the step" {
  expect airline().quote([dense])
    == Quote { actual: 123_100, by_volume: 50_000, chargeable: 123_500, charge: 444_60 }
  expect airline().quote([light])
    == Quote { actual: 10_000, by_volume: 50_000, chargeable: 50_000, charge: 205_00 }
}

test "a tie stays on its step, and one cubic centimeter more goes to the next" {
  expect airline().chargeable(5_000, 30_000) == 5_000
  expect airline().chargeable(5_000, 30_001) == 5_500
}

test "dense cartons offset light ones, unless the carrier charges by the piece" {
  expect airline().quote([dense, light]).chargeable == 133_500
  expect Carrier { ..airline(), basis: :piece }.quote([dense, light]).chargeable == 175_000
}

test "piece by piece, each is rounded up by itself, and not as part of its row" {
  courier = Carrier { ..airline(), basis: :piece }
  expect courier.quote([Pieces { count: 10, weight: 5_001, volume: 30_000 }]).chargeable == 55_000
  expect courier.quote([Pieces { count: 10, weight: 5_000, volume: 30_000 }]).chargeable == 50_000
  expect courier.quote([Pieces { count: 10, weight: 5_000, volume: 30_001 }]).chargeable == 55_000
  expect courier.quote([]) == Quote { actual: 0, by_volume: 0, chargeable: 0, charge: 0 }
}

test "a divisor can be in cubic inches to the pound" {
  // A cubic meter is 61,023.744 in³, so at 139 it counts as 439.0197 lb.
  expect Divisor { number: 139, unit: :imperial }.weight_of(1_000_000) == 199_137
}

test "a break applies from its own weight, and the minimum applies to any shipment" {
  expect [0, 500, 44_500, 45_000, 99_500, 100_000].map(grams => airline().charge(grams))
    == [0, 75_00, 231_40, 184_50, 407_95, 360_00]
}

test "the breaks can be in any order or unit, and a heavier one can cost more" {
  breaks = [
    Break { weight: units.parse_weight("100 lb"), rate: 9 },
    Break { weight: units.parse_weight("45 kg"), rate: 0 },
  ]
  carrier = Carrier { ..airline(), breaks: each(breaks, breaks.reversed()) }
  expect [44_999, 45_000, 45_358, 45_359].map(grams => carrier.charge(grams))
    == [233_99, 75_00, 75_00, 408_23]
}

test "half a cent rounds up" {
  expect Carrier { ..airline(), rate: 1.01, minimum: 0 }.charge(500) == 51
}

test "a heavier break is pointed out only if it's cheaper" {
  quote = airline().quote([Pieces { count: 1, weight: 90_000, volume: 1 }])
  expect airline().cheaper_break(quote)?.rate == 3.60
  expect airline().cheaper_break(airline().quote(each([light], [dense]))) is none
}
