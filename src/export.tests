import ./samples
import ./spans { Span }
import ./units { Dimensions, Weight }

fn sample() -> Shipment {
  rows = samples.rows("1-9") + samples.rows("10-12", "MUG 6, LID 12", "16x12x10in", "22lb")
  var whole = samples.shipment("MUG 234, LID 36", rows)
  whole.carrier = samples.airline()
  _ = whole.put_pallet(samples.pallet(1))
  whole.move([Span { first: 1, last: 9 }], 1)
  whole
}

fn csv_lines(list: PackingList) -> List<Text> {
  csv.rows(to_csv(list), ',').map(cells => cells.join("|"))
}

test "a final list is exported in metric units" {
  expect csv_lines(PackingList.final(sample()) else panic("it matches")) == [
    "PACKING LIST (FINAL)",
    "Invoice|Shipper|Consignee",
    "||",
    "Cartons",
    "From|To|On|Cartons|Product|In each|Quantity|Size cm|Each kg|Gross kg|Volume m3",
    "1|9|P1|9|MUG|24|216|40x30x25|10.000|90.000|0.270000",
    "10|12|loose|3|MUG|6|18|40.64x30.48x25.4|9.979|29.937|0.094392",
    "||||LID|12|36||||",
    "Total|||12|||270|||119.937|0.364392",
    "As shipped",
    "On|Carton numbers|Cartons|Loaded size cm|Cartons kg|Pallet kg|Gross kg|Volume m3",
    "P1|No. 1-9|9|120x100x40 (estimated)|90.000|20.000|110.000|0.480000",
    "loose|No. 10-12|3||29.937|0.000|29.937|0.094392",
    "Total||12||119.937|20.000|139.937|0.574392",
    "Products",
    "Product|Description|Invoiced|Packed",
    "MUG||234|234",
    "LID||36|36",
    "Total||270|270",
    "Chargeable weight",
    "Divisor|Compared by|Actual kg|By volume kg|Chargeable kg",
    "6000 cm3/kg|shipment|139.937|95.732|140.000",
  ]
}

test "a draft says that it's one, and what's wrong with it" {
  text = to_text(PackingList.draft(samples.shipment("MUG 25", samples.rows("2"))))
  expect text.starts_with("PACKING LIST (DRAFT)\n")
  expect text.contains("MUG is 1 short") and text.contains("Gap: carton 1")
}

test "a spreadsheet won't run a description, or drop a code's zeros" {
  var whole = samples.shipment("007 1", [])
  whole.invoice[0].description = "=1+1"
  expect csv_lines(PackingList.draft(whole)).has("'007|'=1+1|1|0")
}

// Reads a printed figure without its point. An empty cell counts for nothing.
fn figure(cell: Str) -> i128 {
  if cell.is_empty() { 0 } else { i128.parse(cell.replace(".", "")) }
}

// Expects the column's printed lines to add up to its printed total, and returns that.
fn checked_total(cells: [List<Text>], section: Str, column: Str) -> i128 {
  start = cells.find_where(line => line == [section]) else panic("there's no such section")
  at = cells[start + 1].find_where(title => title == column) else panic("there's no such column")
  var sum: i128 = 0
  for line in cells[start + 2..] {
    if line[0] == "Total" {
      expect figure(line[at]) == sum
      return sum
    }

    sum += figure(line[at])
  }

  panic("there's no total")
}

type Place = Int where 0 <= it <= 2
data Entered { numbers: Span, size: Dimensions, gross: Weight, is_mixed: Bool }

test "the columns add up, and the sections agree with each other and with what was entered" (
  entered: List<Entered>,
  moves: List<(Span, Place)>,
) {
  var whole = samples.shipment("MUG 5", [])
  for row in entered {
    contents = cartons.parse_contents(if row.is_mixed { "MUG 2, LID 3" } else { "MUG 7" })
    _ = whole.add_row(Row {
      numbers: row.numbers,
      carton: cartons.Carton { contents, size: row.size, gross: row.gross },
    })
  }

  for number in 1..=2 { _ = whole.put_pallet(samples.pallet(number)) }
  for (span, place) in moves { whole.move([span], cartons.PalletNumber.of(place)) }
  cells = csv.rows(to_csv(PackingList.draft(whole)), ',')

  count = entered.sum(row => row.numbers.count())
  expect checked_total(cells, "Cartons", "Cartons") == count
  expect checked_total(cells, "As shipped", "Cartons") == count

  quantity = entered.sum(row => row.numbers.count() * if row.is_mixed { 5 } else { 7 })
  expect checked_total(cells, "Cartons", "Quantity") == quantity
  expect checked_total(cells, "Products", "Packed") == quantity
  expect checked_total(cells, "Products", "Invoiced") == 5

  weight = entered.sum(row => row.numbers.count() * row.gross.grams())
  expect checked_total(cells, "Cartons", "Gross kg") == weight
  expect checked_total(cells, "As shipped", "Cartons kg") == weight
  expect checked_total(cells, "As shipped", "Gross kg")
    == checked_total(cells, "As shipped", "Pallet kg") + weight

  volume = entered.sum(row => row.size.volume() * row.numbers.count())
  expect checked_total(cells, "Cartons", "Volume m3") == volume
  _ = checked_total(cells, "As shipped", "Volume m3")
}
