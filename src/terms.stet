// Reading and writing the carrier's terms as the clerk types them.
import ./freight { Basis, Break, Divisor, DivisorUnit, Hundredths, Money, Rate, TenThousandths }
import ./typed { Refusal }
import ./units

// Reads "6000", "6000 cm3/kg" or "139 in3/lb".
pub fn parse_divisor(text: Str) -> Divisor {
  (digits, rest) = text.cut(' ')
  number = typed.whole_number(digits, 1, freight.max_divisor)
  symbol = (rest else DivisorUnit.metric.symbol).trim().lower_ascii().replace("³", "3")
  unit = DivisorUnit.all.first_where(unit => unit.symbol == symbol)
    else fail Refusal { message: "A divisor's unit is cm3/kg or in3/lb." }

  // Read as metric, an imperial divisor would give some 36 times the weight.
  if rest is none and number < 1000 {
    fail Refusal { message: "Is that in3/lb or cm3/kg? Type its unit." }
  }

  Divisor { number, unit }
}

pub fn divisor_text(divisor: Divisor) -> Text { "{divisor.number} {divisor.unit.symbol}" }

pub fn parse_basis(text: Str) -> Basis {
  Basis.from_name(text.lower_ascii()) else fail Refusal { message: "Type shipment or piece." }
}

pub fn parse_currency(text: Str) -> Text {
  if text.size == 3 and text.bytes.all(byte => byte.is_letter()) { return text.upper_ascii() }
  fail Refusal { message: "Type a currency's three letters, such as SGD." }
}

pub fn parse_rate(text: Str) -> Rate {
  if TenThousandths.read(text.trim()) is some(number) and Rate.of(number) is some(rate) {
    return rate
  }

  fail Refusal {
    message: "Type a rate from 0 to 10000000, with up to four decimals, such as 5.20.",
  }
}

// Has at least two decimals, as prices do.
pub fn rate_text(rate: Rate) -> Text { rate.text().trim_suffix("0").trim_suffix("0") }

// An empty text means that there's no minimum.
pub fn parse_minimum(text: Str) -> Money {
  if text.is_empty() { return 0 }
  if Hundredths.read(text) is some(number) and Money.of(number) is some(money) { return money }
  fail Refusal { message: "Type an amount from 0 to 1000000000, with up to two decimals." }
}

// Reads "45 kg: 4.10, 100 kg: 3.60", or nothing.
pub fn parse_breaks(text: Str) -> List<Break> {
  var breaks = List<Break>()
  if text.is_empty() { return breaks }
  for part in text.split(',') {
    (weight, some(rate)) = part.cut(':') else fail Refusal {
      message: "Type each weight and its rate, such as 45 kg: 4.10, 100 kg: 3.60.",
    }

    tier = Break { weight: units.parse_weight(weight), rate: parse_rate(rate) }
    if breaks.any(other => other.weight.picograms() == tier.weight.picograms()) {
      fail Refusal { message: "There are two rates for {tier.weight.text()}." }
    }

    breaks.push(tier)
  }

  breaks.sorted_by(tier => tier.weight.picograms())
}

pub fn breaks_text(breaks: [Break]) -> Text {
  breaks.map(tier => "{tier.weight.text()}: {rate_text(tier.rate)}").join(", ")
}

expect divisor_text(parse_divisor("5000")) == "5000 cm3/kg"
expect divisor_text(parse_divisor("139 IN³/lb")) == "139 in3/lb"
expect parse_divisor(each("", "0", "139", "6,000", "6000 kg")) fails Refusal { .. }
expect breaks_text(parse_breaks("100kg:3.6, 45 kg: 4.125")) == "45 kg: 4.125, 100 kg: 3.60"
expect parse_breaks(each("45 kg", "45: 4", "45 kg: -1", "1 kg: 4, 1000 g: 3")) fails Refusal { .. }
expect breaks_text(parse_breaks("100 lb: 3, 45.359 kg: 4")) == "45.359 kg: 4.00, 100 lb: 3.00"
expect parse_basis("Piece") == :piece and parse_currency("usd") == "USD"
expect parse_basis(each("", "pallet")) fails Refusal { .. }
expect parse_currency(each("", "S$", "US1", "EURO")) fails Refusal { .. }
expect parse_minimum("") == 0 and parse_minimum("75.5") == 75.50
expect parse_minimum(each("-1", "75.001", "1,200", "1000000000.01")) fails Refusal { .. }
