import ./freight { Carrier, Pieces }
import ./invoice { InvoiceLine }
import ./samples
import ./spans { Span }
import ./units { Dimensions, Weight }
import ./pallets

const note: Text = "The chargeable weight is worked from unrounded figures."

fn sample() -> Shipment {
  rows = samples.rows("1-9") + samples.rows("10-12", "MUG 6, LID 12", "16x12x10in", "22lb")
  var whole = samples.shipment("MUG 234, LID 36", rows)
  whole.carrier = samples.airline()
  _ = whole.put_pallet(samples.pallet(1))
  whole.move([Span { first: 1, last: 9 }], 1)
  whole
}

fn csv_lines(list: PackingList) -> List<Text> {
  csv.rows(to_csv(list), ',').map(cells => cells.join("|"))
}

test "a final list is exported in metric units" {
  expect csv_lines(PackingList.final(sample()) else panic("it matches")) == [
    "PACKING LIST (FINAL)",
    "Invoice|Shipper|Consignee",
    "||",
    "Cartons",
    "From|To|On|Cartons|Product|In each|Quantity|Size cm|Each kg|Gross kg|Volume m3",
    "1|9|P1|9|MUG|24|216|40x30x25|10.000|90.000|0.270000",
    "10|12|loose|3|MUG|6|18|40.64x30.48x25.4|9.979|29.937|0.094392",
    "||||LID|12|36||||",
    "Total|||12|||270|||119.937|0.364392",
    "As shipped",
    "On|Carton numbers|Cartons|Loaded size cm|Cartons kg|Pallet kg|Gross kg|Volume m3",
    "P1|No. 1-9|9|120x100x40 (estimated)|90.000|20.000|110.000|0.480000",
    "loose|No. 10-12|3||29.937|0.000|29.937|0.094392",
    "Total||12||119.937|20.000|139.937|0.574392",
    "Products",
    "Product|Description|Invoiced|Packed|Cartons|Gross kg",
    "MUG||234|234|9|90.000",
    "LID||36|36|0|0.000",
    "Mixed cartons||||3|29.937",
    "Total||270|270|12|119.937",
    "A carton that holds several products is counted and weighed only under Mixed cartons.",
    "Chargeable weight",
    "Divisor|Compared by|Actual kg|By volume kg|Chargeable kg",
    "6000 cm3/kg|shipment|139.937|95.732|140.000",
    note,
  ]
}

test "the lines and totals are rounded for printing, though the chargeable weight isn't" {
  var whole = samples.shipment("A 100", samples.rows("1-100", "A 1", "10x10x10 in", "20 lb"))
  whole.carrier = Carrier {
    ..samples.airline(),
    divisor: terms.parse_divisor("139 in3/lb"),
    step: units.parse_weight("1 lb"),
  }

  lines = csv_lines(PackingList.draft(whole))
  expect lines.has("1|100|loose|100|A|1|100|25.4x25.4x25.4|9.072|907.200|1.638800")
  expect lines.has("Total|||100|||100|||907.200|1.638800")
  expect lines.last_items(2) == ["139 in3/lb|shipment|907.200|326.325|907.185", note]
  expect to_text(PackingList.draft(whole)).ends_with(" 907.185\n{note}\n")
}

test "so is each carton's volume, and a part of a gram" {
  (rows, total, quoted) = each(
    (
      samples.rows("1-48", "A 1", "12.5x12.5x10 cm", "100 g"),
      "4.800|0.075024",
      "4.800|12.500|12.500",
    ),
    (samples.rows("1", "A 1", "10x10x10 cm", "2.205 lb"), "1.000|0.001000", "1.000|0.167|1.500"),
  )

  var whole = samples.shipment("A 1", rows)
  whole.carrier = samples.airline()
  lines = csv_lines(PackingList.draft(whole))
  expect lines.any(line => line.starts_with("Total") and line.ends_with("|{total}"))
  expect lines.has("6000 cm3/kg|shipment|{quoted}") and lines.has(note)
}

test "a draft says that it's one, and what's wrong with it" {
  text = to_text(PackingList.draft(samples.shipment("MUG 25", samples.rows("2"))))
  expect text.starts_with("PACKING LIST (DRAFT)\n")
  expect text.contains("MUG is 1 short") and text.contains("Gap: carton 1")
}

test "a spreadsheet won't run a description, or drop a code's zeros" {
  var whole = samples.shipment("007 1", [])
  whole.invoice[0].description = "=1+1"
  expect csv_lines(PackingList.draft(whole)).has("'007|'=1+1|1|0|0|0.000")
}

test "a spreadsheet won't take a product's code for a date" {
  expect csv_lines(PackingList.draft(samples.shipment("DEC-01 1", []))).has("'DEC-01||1|0|0|0.000")
}

// Exports a list that has this text wherever she can type one, and returns those cells.
fn exported_as(text: Str) -> List<Text> {
  var whole = samples.shipment("{text} 1", samples.rows("1", "{text} 1"))
  whole.invoice[0].description = text
  whole.details = shipment.Details { invoice_number: text, shipper: text, consignee: text }
  csv.rows(to_csv(PackingList.draft(whole)), ',')
    .flat_map(cells => cells.map(cell => cell.upper_ascii()))
    .filter(cell => cell.ends_with(text.upper_ascii()))
}

test "any text that's a month with a day or a year is marked, wherever it is" {
  months =
    "January February March April May June July August September Sept October November December"
  for month in months.words() {
    for name in [month, month[..3]] {
      for text in ["{name}-01", "{name}12", "7-{name}", "{name}/2027", "31-{name}-27", "{name}.5"] {
        expect exported_as(text) == List.filled(6, "'{text.upper_ascii()}")
      }
    }
  }
}

// A spreadsheet shows the mark, so it mustn't be on every code.
test "an ordinary code isn't marked" {
  text = each("MUG-01", "DECAL-01", "MAY", "MAR-12B", "INV-JAN-27")
  expect exported_as(text) == List.filled(6, "{text}")
}

test "the plain text has the same cells as the spreadsheet" {
  var whole = sample()
  whole.details = shipment.Details { invoice_number: "INV-7", shipper: "Acme", consignee: "Lim" }
  whole.invoice[0] = InvoiceLine { product: "MUG", description: "Mug, 12 oz", quantity: 1 }
  list = PackingList.draft(whole)
  expect to_text(list).words().list().join(" ")
    == csv_lines(list).join(" ").replace("|", " ").words().list().join(" ")
}

test "the consignee can't tell what the carrier charges" (other: Carrier) {
  var priced = sample()
  usual = samples.airline()
  priced.carrier = Carrier { ..other, divisor: usual.divisor, basis: usual.basis, step: usual.step }

  // A limit isn't a price, and the export names any that a pallet is over.
  var plain = sample()
  plain.carrier = Carrier { ..usual, limits: other.limits }
  expect to_csv(PackingList.draft(priced)) == to_csv(PackingList.draft(plain))
  expect to_text(PackingList.draft(priced)) == to_text(PackingList.draft(plain))
}

// Reads a printed figure without its point. An empty cell counts for nothing.
fn figure(cell: Str) -> i128 {
  if cell.is_empty() { 0 } else { i128.parse(cell.replace(".", "")) }
}

// Expects the column's printed lines to add up to its printed total, and returns that.
fn checked_total(cells: [List<Text>], section: Str, column: Str) -> i128 {
  start = cells.find_where(line => line == [section]) else panic("there's no such section")
  at = cells[start + 1].find_where(title => title == column) else panic("there's no such column")
  var sum: i128 = 0
  for line in cells[start + 2..] {
    if line[0] == "Total" {
      expect figure(line[at]) == sum
      return sum
    }

    sum += figure(line[at])
  }

  panic("there's no total")
}

type Place = Int where 0 <= it <= 2
data Entered { numbers: Span, size: Dimensions, gross: Weight, is_mixed: Bool }

// Pallet 1's size is estimated, and pallet 2's is measured.
fn shipped_pieces(rows: [Row], measured: Dimensions) -> List<Pieces> {
  var pieces = rows.filter(row => row.pallet is none).map(row => Pieces {
    count: row.numbers.count(),
    weight: row.carton.gross.grams(),
    volume: row.carton.size.volume(),
    exact_weight: row.carton.gross.picograms(),
    exact_volume: row.carton.size.attoliters(),
  })

  for number in 1..=2 {
    load = rows.filter(row => row.pallet == number)
    if load.is_empty() { continue }
    estimate = samples.pallet(1).estimate(load)
    pieces.push(Pieces {
      count: 1,
      weight: 20_000 + load.sum(row => row.carton.gross.grams() * row.numbers.count()),
      volume: if number == 1 { estimate.rounded().volume() } else { measured.volume() },
      exact_weight: 20_000_000_000_000_000
        + load.sum(row => row.carton.gross.picograms() * row.numbers.count()),
      exact_volume: if number == 1 {
        estimate.height * estimate.length * estimate.width
      } else {
        measured.attoliters()
      },
    })
  }

  pieces
}

test "the columns add up, and the sections agree with each other and with what was entered" (
  entered: List<Entered>,
  moves: List<(Span, Place)>,
  measured: Dimensions,
  carrier: Carrier,
) {
  var whole = samples.shipment("MUG 5", [])
  whole.carrier = carrier
  for row in entered {
    contents = cartons.parse_contents(if row.is_mixed { "MUG 2, LID 3" } else { "MUG 7" })
    _ = whole.add_row(Row {
      numbers: row.numbers,
      carton: cartons.Carton { contents, size: row.size, gross: row.gross },
    })
  }

  _ = whole.put_pallet(samples.pallet(1))
  _ = whole.put_pallet(pallets.Pallet { ..samples.pallet(2), measured })
  for (span, place) in moves { whole.move([span], cartons.PalletNumber.of(place)) }
  cells = csv.rows(to_csv(PackingList.draft(whole)), ',')

  count = entered.sum(row => row.numbers.count())
  expect checked_total(cells, "Cartons", "Cartons") == count
  expect checked_total(cells, "As shipped", "Cartons") == count
  expect checked_total(cells, "Products", "Cartons") == count

  quantity = entered.sum(row => row.numbers.count() * if row.is_mixed { 5 } else { 7 })
  expect checked_total(cells, "Cartons", "Quantity") == quantity
  expect checked_total(cells, "Products", "Packed") == quantity
  expect checked_total(cells, "Products", "Invoiced") == 5

  weight = entered.sum(row => row.numbers.count() * row.gross.grams())
  expect checked_total(cells, "Cartons", "Gross kg") == weight
  expect checked_total(cells, "As shipped", "Cartons kg") == weight
  expect checked_total(cells, "Products", "Gross kg") == weight
  expect checked_total(cells, "As shipped", "Gross kg")
    == checked_total(cells, "As shipped", "Pallet kg") + weight

  volume = entered.sum(row => row.size.volume() * row.numbers.count())
  expect checked_total(cells, "Cartons", "Volume m3") == volume

  pieces = shipped_pieces(whole.rows, measured)
  quote = carrier.quote(pieces)
  expect checked_total(cells, "As shipped", "Gross kg") == quote.actual
  expect checked_total(cells, "As shipped", "Volume m3")
    == pieces.sum(alike => alike.volume * alike.count)

  quoted = cells[(cells.find(["Chargeable weight"]) else panic("it has a carrier")) + 2]
  expect quoted[2..].map(figure) == [quote.actual, quote.by_volume, quote.chargeable]
  expect cells.has([note])
}
