// Writing totals for people to read.
import ./units { CubicCentimeters, Grams, Picograms, WeightUnit }

// Writes a count of hundredths, thousandths and so on exactly, as in 1234.500.
pub fn fixed(units: i128, places: Size) -> Text {
  require units >= 0

  digits = "{units}".pad_start(places + 1, '0')
  point = digits.size - places
  "{digits[..point]}.{digits[point..]}"
}

pub fn count(number: i128) -> Text { "{number}".with_commas() }

pub fn money(cents: i128) -> Text { fixed(cents, 2).with_commas() }

pub fn centimeters(tenths: i128) -> Text { fixed(tenths, 2).without_trailing_zeros() }

fn thousandths(units: i128) -> Text { fixed(units, 3).without_trailing_zeros().with_commas() }

pub fn kilograms(weight: Grams) -> Text { thousandths(weight) }

// This is exact for any multiple of a weight that was typed in that unit.
pub fn in_unit(weight: Picograms, unit: WeightUnit) -> Text {
  "{thousandths(weight / unit.nanograms)} {unit.symbol}"
}

// This rounds to the nearest liter, which is enough for the screen.
pub fn cubic_meters(volume: CubicCentimeters) -> Text {
  fixed((volume + 500) / 1000, 3).with_commas()
}

// Shortens a list such as "1-3, 5, 9" by whole items, so that no number is cut in two.
pub fn cut_short(list: Str, width: Size) -> Text {
  if list.size <= width { list } else { "{list.first_bytes(width).cut_last(',').0}, …" }
}

expect cut_short("1-3, 15", 7) == "1-3, 15" and cut_short("1-3, 150", 7) == "1-3, …"
expect fixed(5, 3) == "0.005" and fixed(123_450, 2) == "1234.50"
expect kilograms(1_234_500) == "1,234.5" and kilograms(100_000) == "100" and kilograms(0) == "0"
expect cubic_meters(1_234_500) == "1.235"
