// The forms that the clerk fills in: their fields, and what each does to the shipment.
import unicode
import ./building
import ./cartons { Carton, PalletNumber, Row }
import ./freight { Carrier }
import ./invoice { InvoiceLine }
import ./limits { Limits }
import ./pallets { Pallet }
import ./regroup
import ./shipment { Details, Shipment }
import ./spans { Span }
import ./terms
import ./typed { Refusal }
import ./units

pub table Field  | label: Str       | hint: Str {
  product        | "Product"        | "The product's code, such as MUG-01."
  description    | "Description"    | "Optional. It's printed on the exported list."
  quantity       | "Quantity"       | "How many the invoice bills for."
  numbers        | "Carton numbers" | "Cartons that are all packed alike, such as 1-20, or 1-10, 15."
  contents       | "In each carton" | "Such as MUG-01 x 24, or for a mixed carton MUG-01 x 6, LID x 12."
  size           | "Size of each"   | "Length x width x height in mm, cm, m, in or ft, such as 40x30x25 cm."
  gross          | "Weight of each" | "One whole carton's gross weight in g, kg, lb or oz, such as 12.5 kg."
  divisor        | "Divisor"        | "From the carrier's quote, such as 6000, 5000 or 139 in3/lb."
  basis          | "Compare by"     | "Type shipment to compare weight and volume in total, or piece to compare them for each pallet and loose carton."
  step           | "Round up to"    | "The step in which the carrier bills, such as 0.5 kg or 1 lb."
  currency       | "Currency"       | "Its three letters, such as SGD or USD."
  rate           | "Rate per kg"    | "The rate below the first weight break, such as 5.20."
  breaks         | "Weight breaks"  | "Optional. Rates from a weight up, such as 45 kg: 4.10, 100 kg: 3.60."
  minimum        | "Minimum charge" | "Optional. The least that the carrier charges, such as 75."
  max_height     | "Pallet height"  | "Optional. The most that the carrier takes, with the pallet itself, such as 160 cm."
  max_weight     | "Pallet weight"  | "Optional. The most that the carrier takes, with the pallet itself, such as 1000 kg."
  pallet         | "Pallet number"  | "Such as 1, which is shown as P1."
  load           | "Cartons on it"  | "Such as 1-20, 25. They're taken from wherever they are now."
  base           | "Empty size"     | "The empty pallet's length x width x height, such as 120x100x15 cm."
  tare           | "Empty weight"   | "Such as 20 kg."
  measured       | "Loaded size"    | "As measured, with the pallet. Leave it empty to have it estimated."
  moving         | "Move cartons"   | "A whole row, part of one or several, such as 6-10, 15."
  destination    | "To pallet"      | "A pallet's number, or the word loose."
  chosen         | "Cartons"        | "Such as 1-240. They're taken from wherever they are now, and loaded in order of number."
  invoice_number | "Invoice number" | "Optional. It heads the exported list."
  shipper        | "Shipper"        | "Optional. Who is sending the goods."
  consignee      | "Consignee"      | "Optional. Who is to receive them."
}

// An index says which line is being edited, and none stands for a new one.
pub type Purpose =
  | invoice_line(Size?)
  | cartons(Size?)
  | carrier
  | new_pallet
  | pallet(PalletNumber)
  | move
  | build
  | details

pub data Entry { field: Field, text: Text = "" }
pub data Form { title: Text, purpose: Purpose, entries: List<Entry> }
pub data FieldError { field: Field, message: Text }

// The shipment after a form is saved, the line of its table to select, and any build that led to
// it.
pub data Change { shipment: Shipment, line: Size? = none, build: building.Summary? = none }

// A build that loads nothing can't be saved. It's still worked out as a change, so that its preview
// can say how many cartons would be left out.
pub fn Change.refusal(self) -> FieldError? {
  build = try @build
  if not build.pallets.is_empty() { return none }
  FieldError {
    field: :chosen,
    message: "Every carton would be left out. Alone on this pallet, each would break a limit or overhang.",
  }
}

fn blank(fields: [Field]) -> List<Entry> { fields.map(field => Entry { field }) }

fn filled(texts: [(Field, Text)]) -> List<Entry> {
  texts.map(((field, text)) => Entry { field, text })
}

pub fn add_invoice_line() -> Form {
  Form {
    title: "Add an invoice line",
    purpose: :invoice_line(none),
    entries: blank([:product, :description, :quantity]),
  }
}

pub fn edit_invoice_line(index: Size, line: InvoiceLine) -> Form {
  Form {
    title: "Edit the invoice line",
    purpose: :invoice_line(index),
    entries: filled([
      (:product, line.product),
      (:description, line.description),
      (:quantity, "{line.quantity}"),
    ]),
  }
}

pub fn add_cartons() -> Form {
  Form {
    title: "Add cartons",
    purpose: :cartons(none),
    entries: blank([:numbers, :contents, :size, :gross]),
  }
}

pub fn edit_cartons(index: Size, row: Row) -> Form {
  Form {
    title: "Edit cartons {row.numbers.text()}",
    purpose: :cartons(index),
    entries: filled([
      (:numbers, row.numbers.text()),
      (:contents, cartons.describe_contents(row.carton.contents)),
      (:size, row.carton.size.text()),
      (:gross, row.carton.gross.text()),
    ]),
  }
}

// A shipment's pallets are usually alike, so a new one starts as the last one did.
fn empty_pallet(shipment: Shipment) -> List<Entry> {
  last = shipment.pallets.last() else return blank([:base, :tare])
  filled([(:base, last.base.text()), (:tare, last.tare.text())])
}

pub fn add_pallet(shipment: Shipment, load: Str) -> Form {
  number = (shipment.pallets.last()?.number else 0) + 1
  Form {
    title: "Add a pallet",
    purpose: :new_pallet,
    entries: filled([(:pallet, "{number}"), (:load, load)])
      + empty_pallet(shipment)
      + blank([:measured]),
  }
}

pub fn build_pallets(shipment: Shipment) -> Form {
  loose = cartons.describe_numbers(shipment.rows_at(none))
  Form {
    title: "Build pallets",
    purpose: :build,
    entries: filled([(:chosen, loose)]) + empty_pallet(shipment),
  }
}

pub fn edit_pallet(shipment: Shipment, pallet: Pallet) -> Form {
  Form {
    title: "Edit pallet {cartons.place_name(pallet.number)}",
    purpose: :pallet(pallet.number),
    entries: filled([
      (:load, cartons.describe_numbers(shipment.rows_at(pallet.number))),
      (:base, pallet.base.text()),
      (:tare, pallet.tare.text()),
      (:measured, pallet.measured.map(size => size.text()) else ""),
    ]),
  }
}

pub fn move_cartons(numbers: Str) -> Form {
  Form {
    title: "Move cartons",
    purpose: :move,
    entries: filled([(:moving, numbers), (:destination, "")]),
  }
}

pub fn edit_details(details: Details) -> Form {
  Form {
    title: "The list's heading",
    purpose: :details,
    entries: filled([
      (:invoice_number, details.invoice_number),
      (:shipper, details.shipper),
      (:consignee, details.consignee),
    ]),
  }
}

// The divisor and the rates start empty, since only the carrier can supply them.
pub fn edit_carrier(carrier: Carrier?) -> Form {
  Form {
    title: "The carrier's terms",
    purpose: :carrier,
    entries: filled([
      (:divisor, carrier.map(known => terms.divisor_text(known.divisor)) else ""),
      (:rate, carrier.map(known => terms.rate_text(known.rate)) else ""),
      (:breaks, carrier.map(known => terms.breaks_text(known.breaks)) else ""),
      (:minimum, carrier.map(known => known.minimum.text()) else ""),
      (:currency, carrier?.currency else "SGD"),
      (:step, carrier.map(known => known.step.text()) else "0.5 kg"),
      (:basis, (carrier?.basis else :shipment).name),
      (:max_height, carrier?.limits.height.map(limit => limit.text()) else ""),
      (:max_weight, carrier?.limits.weight.map(limit => limit.text()) else ""),
    ]),
  }
}

fn Form.text(self, field: Field) -> Str {
  entry = @entries.first_where(entry => entry.field == field)
    else panic("a form reads only its own fields")
  unicode.trim(entry.text)
}

// Parses a field, and blames it for any refusal.
fn Form.read<T: Owned>(self, field: Field, parse: fn(Str) -> T fails Refusal) -> T {
  parse(@text(field)) catch refusal { fail FieldError { field, message: refusal.message } }
}

// Returns none if the field is empty.
fn Form.read_optional<T: Owned>(self, field: Field, parse: fn(Str) -> T fails Refusal) -> T? {
  if @text(field).is_empty() { none } else { @read(field, parse) }
}

// Returns what saving this form would do, unless the change then has a `refusal`.
pub fn Form.change_to(self, shipment: Shipment) -> Change {
  claim if succeeds and @purpose is :move { @asks_for_move(shipment, result.shipment) }
  claim if succeeds and @purpose is :build { @moves_only_chosen(shipment, result.shipment) }
  claim if succeeds and @purpose is :move | :build | :new_pallet | :pallet(_) {
    regroup.has_same_cartons(shipment.rows, result.shipment.rows)
  }

  match @purpose {
    :invoice_line(index) => @put_invoice_line(shipment, index)
    :cartons(index) => @put_cartons(shipment, index)
    :carrier => @put_carrier(shipment)
    :new_pallet => @put_pallet(shipment, @read(:pallet, text => parse_free_pallet(text, shipment)))
    :pallet(number) => @put_pallet(shipment, number)
    :move => @move(shipment)
    :build => @build(shipment)
    :details => @put_details(shipment)
  }
}

fn Form.put_details(self, take shipment: Shipment) -> Change {
  shipment.details = Details {
    invoice_number: @text(:invoice_number),
    shipper: @text(:shipper),
    consignee: @text(:consignee),
  }

  Change { shipment }
}

fn Form.put_invoice_line(self, take shipment: Shipment, index: Size?) -> Change {
  line = InvoiceLine {
    product: @read(:product, invoice.parse_product),
    description: @text(:description),
    quantity: @read(:quantity, invoice.parse_quantity),
  }

  selected = index else shipment.invoice.size
  if index is some(at) { shipment.invoice[at] = line } else { shipment.invoice.push(line) }
  Change { shipment, line: selected }
}

// Each range that's typed becomes a row. New rows stand loose, and edited ones stay where they are.
fn Form.put_cartons(self, take shipment: Shipment, index: Size?) -> Change {
  ranges = @read(:numbers, spans.parse)
  carton = Carton {
    contents: @read(:contents, cartons.parse_contents),
    size: @read(:size, units.parse_dimensions),
    gross: @read(:gross, units.parse_weight),
  }

  pallet = if index is some(at) { shipment.rows[at].pallet } else { none }
  if index is some(at) { shipment.remove_row(at) }
  var line: Size? = none

  // allow(slow-guard): the pallet's number is looked up once for each range that was typed.
  for numbers in ranges { line = shipment.add_row(Row { numbers, carton, pallet }) }

  Change { shipment, line }
}

fn Form.put_carrier(self, take shipment: Shipment) -> Change {
  shipment.carrier = Carrier {
    divisor: @read(:divisor, terms.parse_divisor),
    rate: @read(:rate, terms.parse_rate),
    breaks: @read(:breaks, terms.parse_breaks),
    minimum: @read(:minimum, terms.parse_minimum),
    currency: @read(:currency, terms.parse_currency),
    step: @read(:step, units.parse_weight),
    basis: @read(:basis, terms.parse_basis),
    limits: Limits {
      height: @read_optional(:max_height, units.parse_length),
      weight: @read_optional(:max_weight, units.parse_weight),
    },
  }

  Change { shipment }
}

fn Form.put_pallet(self, take shipment: Shipment, number: PalletNumber) -> Change {
  claim if succeeds {
    regroup.has_same_cartons(old shipment.rows, result.shipment.rows)
  }

  load = if @text(:load).is_empty() {
    []
  } else {
    @read(:load, text => parse_listed(text, shipment))
  }

  was = copy shipment.pallets.first_where(pallet => pallet.number == number)
  pallet = Pallet {
    number,
    base: @read(:base, units.parse_dimensions),
    tare: @read(:tare, units.parse_weight),
    measured: @read_optional(:measured, units.parse_dimensions),
    measured_with: was?.measured_with,
  }

  line = shipment.put_pallet(pallet)

  // Loading the same numbers again would also fetch any duplicates of them from elsewhere.
  on_it = shipment.rows_at(number)
  if spans.merged(load) != spans.merged(on_it.map(row => row.numbers)) {
    shipment.unload(number)
    shipment.move(load, number)
  }

  // A size that's kept is confirmed only if this form leaves the load as it was.
  is_same_load = was.map(before => before.shape(on_it)) == pallet.shape(shipment.rows_at(number))
  if pallet.measured != was?.measured or is_same_load { shipment.confirm_size(line) }
  Change { shipment, line }
}

// Says whether the move that's typed in this form is all that has happened to the cartons.
spec fn Form.asks_for_move(self, before: Shipment, after: Shipment) -> Bool {
  ranges = spans.parse(@text(:moving)) catch _ { return false }
  destination = parse_place(@text(:destination), before) catch _ { return false }
  regroup.is_move(before.rows, after.rows, ranges, destination)
}

fn Form.move(self, take shipment: Shipment) -> Change {
  claim if succeeds { @asks_for_move(old shipment, result.shipment) }

  ranges = @read(:moving, text => parse_listed(text, shipment))
  destination = @read(:destination, text => parse_place(text, shipment))
  shipment.move(ranges, destination)
  Change { shipment }
}

spec fn Form.moves_only_chosen(self, before: Shipment, after: Shipment) -> Bool {
  ranges = spans.parse(@text(:chosen)) catch _ { return false }
  regroup.moves_only(before.rows, after.rows, ranges)
}

fn Form.build(self, shipment: Shipment) -> Change {
  claim if succeeds { @moves_only_chosen(shipment, result.shipment) }

  ranges = @read(:chosen, text => parse_listed(text, shipment))

  // These are the ranges that the claim reads. Without this step, the proof takes a long search.
  prove identical(ranges, spans.parse(@text(:chosen)))

  (base, tare) = (@read(:base, units.parse_dimensions), @read(:tare, units.parse_weight))
  build = building.build(shipment, ranges, base, tare) catch refusal {
    fail FieldError { field: :chosen, message: refusal.message }
  }

  (line, summary) = (build.first_line(), build.summary())
  Change { shipment: build.shipment, line, build: summary }
}

// A range may cross a gap, but one with no cartons at all is a slip.
fn parse_listed(text: Str, shipment: Shipment) -> List<Span> {
  ranges = spans.parse(text)
  for span in ranges {
    if not shipment.rows.any(row => row.numbers.overlaps(span)) {
      fail Refusal { message: "There's nothing to move: {span.subject()} not listed." }
    }
  }

  ranges
}

fn parse_free_pallet(text: Str, shipment: Shipment) -> PalletNumber {
  number = cartons.parse_pallet_number(text)
  if shipment.has_place(number) {
    fail Refusal { message: "There's already a pallet {number}." }
  }

  number
}

fn parse_place(text: Str, shipment: Shipment) -> PalletNumber? {
  if text.lower_ascii() is "loose" | "l" { return none }
  number = cartons.parse_pallet_number(text) catch _ {
    fail Refusal { message: "Type a pallet's number, or the word loose." }
  }

  if not shipment.has_place(number) {
    fail Refusal { message: "There's no pallet {number}. To add one, press Esc and then p." }
  }

  number
}
