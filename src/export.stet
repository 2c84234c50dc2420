// The clean list that's sent with the shipment, as a spreadsheet and as plain text. Everything is
// metric, and is written to the last gram and cm³, so that each column adds up to its total.
import csv
import unicode
import ./boxes { RoundedBox }
import ./cartons { Row }
import ./figures { fixed }
import ./packages { Packages }
import ./packing_list { PackingList }
import ./reconcile
import ./review { Review }
import ./shipment { Shipment }
import ./terms
import ./units { CubicCentimeters, Grams }

type Column = words(Text) | number(Text)

// A note is a sentence below the lines, which belongs to no column.
data Section { title: Text, columns: List<Column>, lines: List<List<Text>>, note: Text? = none }

fn kilograms(weight: Grams) -> Text { fixed(weight, 3) }

fn cubic_meters(volume: CubicCentimeters) -> Text { fixed(volume, 6) }

fn sections(list: PackingList) -> List<Section> {
  review = Review.of(list.shipment)
  var all: List<Section> = [
    heading(list),
    carton_section(list.shipment),
    pallet_section(list.shipment, review),
    product_section(list.shipment),
  ]

  if (list.shipment.carrier, review.quote) is (some(carrier), some(quote)) {
    all.push(Section {
      title: "Chargeable weight",
      columns: [
        :words("Divisor"),
        :words("Compared by"),
        :number("Actual kg"),
        :number("By volume kg"),
        :number("Chargeable kg"),
      ],
      lines: [
        [
          terms.divisor_text(carrier.divisor),
          carrier.basis.name,
          kilograms(quote.actual),
          kilograms(quote.by_volume),
          kilograms(quote.chargeable),
        ],
      ],
      note: "The chargeable weight is worked from unrounded figures.",
    })
  }

  if not review.findings.is_empty() {
    var lines = List<List<Text>>()
    for finding in review.findings { lines.push([finding.severity.name, finding.message]) }
    all.push(Section { title: "Remarks", columns: [:words("Kind"), :words("Remark")], lines })
  }

  all
}

fn heading(list: PackingList) -> Section {
  details = list.shipment.details
  Section {
    title: if list.is_final { "PACKING LIST (FINAL)" } else { "PACKING LIST (DRAFT)" },
    columns: [:words("Invoice"), :words("Shipper"), :words("Consignee")],
    lines: [[details.invoice_number, details.shipper, details.consignee]],
  }
}

// A mixed carton takes a line for each product, and only the first has its size and weight. The
// numbers have a column for each end, since a spreadsheet would read 1-10 as a date.
fn carton_section(shipment: Shipment) -> Section {
  var lines = List<List<Text>>()
  for row in shipment.rows {
    count = row.numbers.count()
    for index, item in row.carton.contents {
      which: List<Text> = [
        "{row.numbers.first}",
        "{row.numbers.last}",
        cartons.place_name(row.pallet),
        "{count}",
      ]
      what: List<Text> = [item.product, "{item.quantity}", "{item.quantity * count}"]
      measures: List<Text> = [
        RoundedBox.of(row.carton.size).text(),
        kilograms(row.carton.gross.grams()),
        kilograms(row.weight()),
        cubic_meters(row.volume()),
      ]
      lines.push(if index == 0 { which + what + measures } else { blanks(4) + what + blanks(4) })
    }
  }

  quantity = shipment.rows.sum(
    row => i128(row.carton.contents.sum(item => item.quantity)) * row.numbers.count()
  )
  weight = kilograms(shipment.rows.sum(row => row.weight()))
  volume = cubic_meters(shipment.rows.sum(row => row.volume()))
  lines.push([
    "Total",
    "",
    "",
    "{cartons.count(shipment.rows)}",
    "",
    "",
    "{quantity}",
    "",
    "",
    weight,
    volume,
  ])
  Section {
    title: "Cartons",
    columns: [
      :number("From"),
      :number("To"),
      :words("On"),
      :number("Cartons"),
      :words("Product"),
      :number("In each"),
      :number("Quantity"),
      :words("Size cm"),
      :number("Each kg"),
      :number("Gross kg"),
      :number("Volume m3"),
    ],
    lines,
  }
}

fn blanks(count: Size) -> List<Text> { List.filled(count, Text()) }

fn pallet_section(shipment: Shipment, review: Review) -> Section {
  var lines = List<List<Text>>(), tare: Grams = 0
  for loaded in review.pallets {
    if loaded.carton_count == 0 { continue }
    size = loaded.box.text() + if loaded.pallet.measured is none { " (estimated)" } else { "" }
    own_weight = loaded.pallet.tare.grams()
    tare += own_weight
    lines.push([
      cartons.place_name(loaded.pallet.number),
      "No. {loaded.numbers}",
      "{loaded.carton_count}",
      size,
      kilograms(loaded.piece.weight - own_weight),
      kilograms(own_weight),
      kilograms(loaded.piece.weight),
      cubic_meters(loaded.piece.volume),
    ])
  }

  loose = shipment.rows_at(none)
  if not loose.is_empty() { lines.push(loose_line(loose)) }
  cartons_weight = shipment.rows.sum(row => row.weight())
  lines.push([
    "Total",
    "",
    "{cartons.count(shipment.rows)}",
    "",
    kilograms(cartons_weight),
    kilograms(tare),
    kilograms(review.weight),
    cubic_meters(review.volume),
  ])
  Section {
    title: "As shipped",
    columns: [
      :words("On"),
      :words("Carton numbers"),
      :number("Cartons"),
      :words("Loaded size cm"),
      :number("Cartons kg"),
      :number("Pallet kg"),
      :number("Gross kg"),
      :number("Volume m3"),
    ],
    lines,
  }
}

fn loose_line(loose: [Row]) -> List<Text> {
  weight = kilograms(loose.sum(row => row.weight()))
  volume = cubic_meters(loose.sum(row => row.volume()))
  [
    "loose",
    "No. {cartons.describe_numbers(loose)}",
    "{cartons.count(loose)}",
    "",
    weight,
    kilograms(0),
    weight,
    volume,
  ]
}

const mixed_note: Text =
  "A carton that holds several products is counted and weighed only under Mixed cartons."

fn product_section(shipment: Shipment) -> Section {
  // Products that aren't invoiced come in the rows' order. A file that was edited by hand can have
  // those out of order until a move sorts them, and a move mustn't change this section.
  tallies = reconcile.tally(shipment.invoice, shipment.rows.sorted_by(row => row.numbers.first))
  by_group = packages.by_group(shipment.rows)
  var lines = List<List<Text>>()
  for product, tally in tallies {
    described = shipment.invoice.first_where(
      line => line.product == product and not line.description.is_empty()
    )
    packed_in = by_group.get(:only(product)) else Packages {}
    lines.push([
      product,
      described?.description else "",
      "{tally.invoiced}",
      "{tally.packed}",
      "{packed_in.count}",
      kilograms(packed_in.weight),
    ])
  }

  if by_group.get(:mixed) is some(mixed) {
    lines.push(["Mixed cartons", "", "", "", "{mixed.count}", kilograms(mixed.weight)])
  }

  (all_tallies, all_packages) = (tallies.values(), by_group.values())
  lines.push([
    "Total",
    "",
    "{all_tallies.sum(tally => tally.invoiced)}",
    "{all_tallies.sum(tally => tally.packed)}",
    "{all_packages.sum(packed_in => packed_in.count)}",
    kilograms(all_packages.sum(packed_in => packed_in.weight)),
  ])
  Section {
    title: "Products",
    columns: [
      :words("Product"),
      :words("Description"),
      :number("Invoiced"),
      :number("Packed"),
      :number("Cartons"),
      :number("Gross kg"),
    ],
    lines,
    note: if by_group.has(:mixed) { mixed_note } else { none },
  }
}

fn Section.with_header(self) -> List<List<Text>> {
  var header = List<Text>()
  for column in @columns {
    :words(title) | :number(title) = column
    header.push(title)
  }

  [header] + @lines
}

const months =
  "january february march april may june july august september october november december"

// Says whether a cell is a month's name with nothing but numbers around it, as DEC-01 is.
fn names_a_month(cell: Str) -> Bool {
  name = cell.trim_chars(ascii_set("0123456789-/., ")).lower_ascii()
  name.size >= 3 and months.words().any(month => month.starts_with(name))
}

// Only :codes keeps a spreadsheet from turning DEC-01 into a date, but it would put a visible mark
// on MUG-01 too, so it's chosen cell by cell.
fn format_for(column: Column, cell: Str) -> csv.ColumnFormat {
  match column {
    :number(_) => :general
    :words(_) => if names_a_month(cell) { :codes } else { :words }
  }
}

fn csv_line(columns: [Column], cells: [Text]) -> Text {
  formats = List.filled_by(cells.size, at => format_for(columns[at], cells[at]))
  var writer = csv.Writer.for_people(',', formats)
  writer.write_row(cells)
  writer.take_text()
}

pub fn to_csv(list: PackingList) -> Text {
  blocks = sections(list).map(section => {
    var block = csv_line([:words("Title")], [section.title])
    for line in section.with_header() { block += csv_line(section.columns, line) }
    if section.note is some(note) { block += csv_line([:words("Note")], [note]) }
    block
  })

  // Excel needs the byte-order mark to read the file as UTF-8.
  "\u{feff}{blocks.join("\r\n")}"
}

pub fn to_text(list: PackingList) -> Text {
  blocks = sections(list).map(section => {
    alignments = section.columns.map(column => if column is :words(_) {
      unicode.Align.left
    } else {
      unicode.Align.right
    })

    note = section.note.map(sentence => "{sentence}\n") else ""
    "{section.title}\n{unicode.format_table(section.with_header(), alignments)}{note}"
  })

  blocks.join("\n")
}
