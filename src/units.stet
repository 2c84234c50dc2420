// Lengths and weights. Each is kept in the unit that it was typed in, so that it can be checked
// against the supplier's paper, and is converted to a whole number of small metric units for sums.
// What's printed is rounded to those. The freight and a pallet's estimate use far smaller ones, in
// which it's all exact.
import unicode
import ./typed { Refusal }

// The sizes are exact, by the definitions of the inch and the pound.
pub table LengthUnit | symbol: Str | micrometers: Int {
  millimeter         | "mm"        | 1_000
  centimeter         | "cm"        | 10_000
  meter              | "m"         | 1_000_000
  inch               | "in"        | 25_400
  foot               | "ft"        | 304_800
}

pub table WeightUnit | symbol: Str | nanograms: Int {
  gram               | "g"         | 1_000_000_000
  kilogram           | "kg"        | 1_000_000_000_000
  pound              | "lb"        | 453_592_370_000
  ounce              | "oz"        | 28_349_523_125
}

pub type Thousandths = Decimal(3)
pub type Amount = Thousandths where 0 < it <= 100_000_000

// A side, in tenths of a millimeter: from 1 mm to 20 m, which is longer than any container.
pub type Side = Int where 10 <= it <= 200_000

// A side in units of 100 nm, of which a millimeter has 10,000. These are all that round to a Side.
pub type ExactSide = Int where min_exact_side <= it <= max_exact_side
pub const min_exact_side = 9_500
pub const max_exact_side = 200_000_499

// One piece's weight in grams: up to 50 tonnes, which is more than any container carries.
pub type PieceWeight = Int where 1 <= it <= 50_000_000

// Totals are wide enough that no list of such pieces overflows them.
pub type Grams = i128
pub type CubicCentimeters = i128

// Any weight or size that can be typed is a whole number of these. An attoliter is a cube whose
// sides are 100 nm. Their totals have room for millions of times the largest list.
pub type Picograms = i128
pub type Attoliters = i128

pub const picograms_per_gram = 1_000_000_000_000

pub data Length { amount: Amount, unit: LengthUnit }
  where Side.of(to_tenths(amount, unit)) is not none

pub data Weight { amount: Amount, unit: WeightUnit }
  where PieceWeight.of(to_grams(amount, unit)) is not none

pub data Dimensions { length: Length, width: Length, height: Length }

fn to_tenths(amount: Amount, unit: LengthUnit) -> Int {
  (amount.units * unit.micrometers + 50_000) / 100_000
}

fn to_grams(amount: Amount, unit: WeightUnit) -> Int {
  Int((i128(amount.units) * unit.nanograms + 500_000_000_000) / 1_000_000_000_000)
}

// Says whether `whole` is the whole number that's nearest to a fraction. A half rounds up.
pub spec fn is_nearest(whole: Int, numerator: Int, denominator: Int) -> Bool {
  (2 * whole - 1) * denominator <= 2 * numerator < (2 * whole + 1) * denominator
}

pub fn Length.tenths(self) -> Side {
  // This gives each unit's definition again, so that a slip in the table can't go unnoticed. An
  // inch is 25.4 mm, and a foot is 12 inches.
  claim match @unit {
    :millimeter => is_nearest(result, @amount.units * 10, 1000)
    :centimeter => is_nearest(result, @amount.units * 10 * 10, 1000)
    :meter => is_nearest(result, @amount.units * 1000 * 10, 1000)
    :inch => is_nearest(result, @amount.units * 254, 1000)
    :foot => is_nearest(result, @amount.units * 12 * 254, 1000)
  }

  to_tenths(@amount, @unit)
}

pub fn Weight.grams(self) -> PieceWeight {
  // 100,000 pounds are 45,359,237 g, and a pound is 16 ounces.
  claim match @unit {
    :gram => is_nearest(result, @amount.units, 1000)
    :kilogram => result == @amount.units
    :pound => is_nearest(result, @amount.units * 45_359_237, 1000 * 100_000)
    :ounce => is_nearest(result, @amount.units * 45_359_237, 1000 * 100_000 * 16)
  }

  to_grams(@amount, @unit)
}

// The cm³ in a box whose sides are in tenths of a millimeter, with any part of one counted whole.
pub spec fn rounded_volume(length: Int, width: Int, height: Int) -> Int {
  (length * width * height).ceil_div(100 * 100 * 100)
}

pub spec fn rounded_volume_of(size: Dimensions) -> Int {
  rounded_volume(size.length.tenths(), size.width.tenths(), size.height.tenths())
}

// Takes tenths of a millimeter, and rounds up, so that nothing has no volume.
pub fn box_volume(length: Side, width: Side, height: i128) -> CubicCentimeters {
  claim if height > 0 {
    result == rounded_volume(length, width, height) and result > 0
  }

  (height * length * width + 999_999) / 1_000_000
}

pub fn Dimensions.volume(self) -> CubicCentimeters {
  claim result == rounded_volume_of(self) and result > 0

  box_volume(@length.tenths(), @width.tenths(), @height.tenths())
}

// Exact figures

pub fn Weight.picograms(self) -> Picograms {
  claim result > 0
  claim match @unit {
    :gram => result * 1000 == @amount.units * 1_000_000_000_000
    :kilogram => result == @amount.units * 1_000_000_000_000
    :pound => result * 1000 * 100_000 == @amount.units * 45_359_237 * 1_000_000_000_000
    :ounce => result * 1000 * 100_000 * 16 == @amount.units * 45_359_237 * 1_000_000_000_000
  }

  i128(@amount.units) * @unit.nanograms
}

pub fn nearest_gram(weight: Picograms) -> Grams {
  claim if weight >= 0 { is_nearest(result, weight, 1_000_000_000_000) }

  (weight + picograms_per_gram / 2) / picograms_per_gram
}

// In units of 100 nm.
pub spec fn exact_side(side: Length) -> Int {
  match side.unit {
    :millimeter => side.amount.units * 10
    :centimeter => side.amount.units * 10 * 10
    :meter => side.amount.units * 1000 * 10
    :inch => side.amount.units * 254
    :foot => side.amount.units * 12 * 254
  }
}

pub fn Length.hundreds_of_nanometers(self) -> ExactSide {
  claim result == exact_side(self)

  @amount.units * (@unit.micrometers / 100)
}

pub spec fn exact_volume_of(size: Dimensions) -> Int {
  exact_side(size.length) * exact_side(size.width) * exact_side(size.height)
}

pub fn Dimensions.attoliters(self) -> Attoliters {
  claim result == exact_volume_of(self) and result > 0

  i128(@length.hundreds_of_nanometers()) * @width.hundreds_of_nanometers()
    * @height.hundreds_of_nanometers()
}

// Reading

const number_bytes = ascii_set("0123456789.")

// Splits "12.5 KG" into 12.5 and "kg". The unit is empty if there's none.
fn amount_and_unit(text: Str) -> (Amount, Text) {
  trimmed = unicode.trim(text)
  end = trimmed.bytes.skip(0, number_bytes)
  if Thousandths.read(trimmed[..end]) is some(number) and Amount.of(number) is some(amount) {
    return (amount, unicode.trim(trimmed[end..]).lower_ascii())
  }

  fail Refusal { message: "Type a number above 0, with up to three decimals, and then its unit." }
}

// The unit is never guessed, because a pound read as a kilogram would go unnoticed.
fn length_in(amount: Amount, symbol: Str) -> Length {
  unit = LengthUnit.all.first_where(unit => unit.symbol == symbol)
    else fail Refusal { message: "Follow the number with mm, cm, m, in or ft. Use no commas." }
  if Side.of(to_tenths(amount, unit)) is none {
    fail Refusal { message: "A side has to be from 1 mm to 20 m." }
  }

  Length { amount, unit }
}

pub fn parse_length(text: Str) -> Length {
  (amount, symbol) = amount_and_unit(text)
  length_in(amount, symbol)
}

// Reads "40 x 30 x 25 cm", where a side with no unit of its own takes the last side's.
pub fn parse_dimensions(text: Str) -> Dimensions {
  plain = text.replace("×", "x")
  [length, width, height] = plain.split_in(ascii_set("xX*"))
    else fail Refusal { message: "Type three sides and their unit, such as 40 x 30 x 25 cm." }
  last = parse_length(height)
  Dimensions {
    length: parse_side(length, last.unit),
    width: parse_side(width, last.unit),
    height: last,
  }
}

fn parse_side(text: Str, usual: LengthUnit) -> Length {
  (amount, symbol) = amount_and_unit(text)
  length_in(amount, if symbol.is_empty() { usual.symbol } else { symbol })
}

pub fn parse_weight(text: Str) -> Weight {
  (amount, symbol) = amount_and_unit(text)

  // Suppliers often write KGS and LBS.
  unit = WeightUnit.all.first_where(unit => unit.symbol == symbol.trim_suffix("s"))
    else fail Refusal { message: "Follow the number with g, kg, lb or oz. Use no commas." }
  if PieceWeight.of(to_grams(amount, unit)) is none {
    fail Refusal { message: "A weight has to be from 1 g to 50,000 kg." }
  }

  Weight { amount, unit }
}

// Writing

fn amount_text(amount: Amount) -> Text { amount.text().without_trailing_zeros() }

pub fn Length.text(self) -> Text { "{amount_text(@amount)} {@unit.symbol}" }

pub fn Weight.text(self) -> Text { "{amount_text(@amount)} {@unit.symbol}" }

pub fn Dimensions.text(self) -> Text {
  if @length.unit == @height.unit and @width.unit == @height.unit {
    "{amount_text(@length.amount)}x{amount_text(@width.amount)}x{@height.text()}"
  } else {
    "{@length.text()} x {@width.text()} x {@height.text()}"
  }
}
