// Shipments for tests, written as the clerk would type them.
import ./cartons { Carton, PalletNumber, Row }
import ./freight { Break, Carrier, Divisor }
import ./invoice { InvoiceLine }
import ./pallets { Pallet }
import ./shipment { Shipment }
import ./spans
import ./units

// Returns a row for each range.
pub fn rows(
  numbers: Str,
  contents: Str = "MUG 24",
  size: Str = "40x30x25cm",
  gross: Str = "10kg",
) -> List<Row> {
  carton = Carton {
    contents: cartons.parse_contents(contents),
    size: units.parse_dimensions(size),
    gross: units.parse_weight(gross),
  }

  spans.parse(numbers).map(span => Row { numbers: span, carton })
}

// Takes a list such as "MUG 240, LID 120".
pub fn invoice_lines(text: Str) -> List<InvoiceLine> {
  var lines = List<InvoiceLine>()
  for part in text.split(',') {
    item = cartons.parse_contents(part)[0]
    lines.push(InvoiceLine { product: item.product, description: "", quantity: item.quantity })
  }

  lines
}

pub fn airline() -> Carrier {
  Carrier {
    divisor: Divisor { number: 6000, unit: :metric },
    basis: :shipment,
    step: units.parse_weight("0.5 kg"),
    currency: "SGD",
    rate: 5.20,
    breaks: [
      Break { weight: units.parse_weight("100 kg"), rate: 3.60 },
      Break { weight: units.parse_weight("45 kg"), rate: 4.10 },
    ],
    minimum: 75,
  }
}

pub fn pallet(number: PalletNumber) -> Pallet {
  Pallet { number, base: units.parse_dimensions("120x100x15cm"), tare: units.parse_weight("20kg") }
}

pub fn shipment(invoiced: Str, packed: [Row]) -> Shipment {
  var whole = Shipment.new()
  whole.invoice = invoice_lines(invoiced)
  for row in packed { _ = whole.add_row(row) }
  whole
}

// Says where each row is, as in "1-5 loose, 6-10 P1".
pub fn places(rows: [Row]) -> Text {
  rows.map(row => "{row.numbers.text()} {cartons.place_name(row.pallet)}").join(", ")
}
