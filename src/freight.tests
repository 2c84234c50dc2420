import ./samples { airline }

fn grams(count: Int) -> Picograms { i128(count) * 1_000_000_000_000 }

fn cubic_centimeters(count: Int) -> Attoliters { i128(count) * 1_000_000_000_000_000 }

// Pieces of whole grams and cm³.
fn alike(count: Size, weight: Size, volume: Size) -> Pieces {
  Pieces {
    count,
    weight,
    volume,
    exact_weight: grams(weight),
    exact_volume: cubic_centimeters(volume),
  }
}

fn quoted(actual: Int, by_volume: Int, chargeable: Int, charge: Int) -> Quote {
  Quote { actual, by_volume, chargeable, exact_chargeable: grams(chargeable), charge }
}

// 30,000 cm³ counts as 5 kg at a divisor of 6000.
const dense = alike(10, 12_310, 30_000)
const light = alike(10, 1_000, 30_000)

test "the greater weight is charged, rounded up to the step" {
  expect airline().quote([dense]) == quoted(123_100, 50_000, 123_500, 444_60)
  expect airline().quote([light]) == quoted(10_000, 50_000, 50_000, 205_00)
}

test "a tie stays on its step, and the least bit more goes to the next" {
  (weight, volume) = (grams(5_000), cubic_centimeters(30_000))
  expect airline().chargeable(weight, volume) == weight
  expect airline().chargeable(weight, volume + 1) == grams(5_500)
  expect airline().chargeable(weight + 1, volume) == grams(5_500)
}

test "dense cartons offset light ones, unless the carrier charges by the piece" {
  expect airline().quote([dense, light]).chargeable == 133_500
  expect Carrier { ..airline(), basis: :piece }.quote([dense, light]).chargeable == 175_000
}

test "piece by piece, each is rounded up by itself, and not as part of its row" {
  courier = Carrier { ..airline(), basis: :piece }
  expect courier.quote([alike(10, 5_001, 30_000)]).chargeable == 55_000
  expect courier.quote([alike(10, 5_000, 30_000)]).chargeable == 50_000
  expect courier.quote([alike(10, 5_000, 30_001)]).chargeable == 55_000
  expect courier.quote([]) == quoted(0, 0, 0, 0)
}

test "a divisor can be in cubic inches to the pound" {
  // A cubic meter is 61,023.744 in³, so at 139 it counts as 439.01974 lb, or 199,136.005 g.
  expect Divisor { number: 139, unit: :imperial }.weight_of(cubic_centimeters(1_000_000)) == 199_136
}

test "the weight by volume is shown to the nearest gram, and a half rounds up" {
  expect airline().divisor.weight_of(cubic_centimeters(9)) == 2
  expect airline().divisor.weight_of(cubic_centimeters(9) - 1) == 1
}

test "a break applies from its own weight, and the minimum applies to any shipment" {
  expect [0, 500, 44_500, 45_000, 99_500, 100_000].map(weight => airline().charge(grams(weight)))
    == [0, 75_00, 231_40, 184_50, 407_95, 360_00]
}

test "the breaks can be in any order or unit, and a heavier one can cost more" {
  breaks = [
    Break { weight: units.parse_weight("100 lb"), rate: 9 },
    Break { weight: units.parse_weight("45 kg"), rate: 0 },
  ]
  carrier = Carrier { ..airline(), breaks: each(breaks, breaks.reversed()) }
  pounds = breaks[0].weight.picograms()
  expect [grams(44_999), grams(45_000), pounds - 1, pounds].map(weight => carrier.charge(weight))
    == [233_99, 75_00, 75_00, 408_23]
}

test "half a cent rounds up" {
  expect Carrier { ..airline(), rate: 1.01, minimum: 0 }.charge(grams(500)) == 51
}

test "a heavier break is pointed out only if it's cheaper" {
  quote = airline().quote([alike(1, 90_000, 1)])
  expect airline().cheaper_break(quote)?.rate == 3.60
  expect airline().cheaper_break(airline().quote(each([light], [dense]))) is none
}
