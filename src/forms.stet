// The forms that the clerk fills in: their fields, and what each does to the shipment.
import unicode
import ./cartons { Carton, Row }
import ./invoice { InvoiceLine }
import ./shipment { Shipment }
import ./spans
import ./typed { Refusal }
import ./units

pub table Field | label: Str       | hint: Str {
  product       | "Product"        | "The product's code, such as MUG-01."
  description   | "Description"    | "Optional. It's printed on the exported list."
  quantity      | "Quantity"       | "How many the invoice bills for."
  numbers       | "Carton numbers" | "Cartons that are all packed alike, such as 1-20, or 1-10, 15."
  contents      | "In each carton" | "Such as MUG-01 x 24, or for a mixed carton MUG-01 x 6, LID x 12."
  size          | "Size of each"   | "Length x width x height in mm, cm, m, in or ft, such as 40x30x25 cm."
  gross         | "Weight of each" | "One whole carton's gross weight in g, kg, lb or oz, such as 12.5 kg."
}

// An index says which line is being edited, and none stands for a new one.
pub type Purpose = invoice_line(Size?) | cartons(Size?)

pub data Entry { field: Field, text: Text = "" }
pub data Form { title: Text, purpose: Purpose, entries: List<Entry> }
pub data FieldError { field: Field, message: Text }

// The shipment after a form is saved, and the line of its table to select.
pub data Change { shipment: Shipment, line: Size? = none }

fn blank(fields: [Field]) -> List<Entry> { fields.map(field => Entry { field }) }

fn filled(texts: [(Field, Text)]) -> List<Entry> {
  texts.map(((field, text)) => Entry { field, text })
}

pub fn add_invoice_line() -> Form {
  Form {
    title: "Add an invoice line",
    purpose: :invoice_line(none),
    entries: blank([:product, :description, :quantity]),
  }
}

pub fn edit_invoice_line(index: Size, line: InvoiceLine) -> Form {
  Form {
    title: "Edit the invoice line",
    purpose: :invoice_line(index),
    entries: filled([
      (:product, line.product),
      (:description, line.description),
      (:quantity, "{line.quantity}"),
    ]),
  }
}

pub fn add_cartons() -> Form {
  Form {
    title: "Add cartons",
    purpose: :cartons(none),
    entries: blank([:numbers, :contents, :size, :gross]),
  }
}

pub fn edit_cartons(index: Size, row: Row) -> Form {
  Form {
    title: "Edit cartons {row.numbers.text()}",
    purpose: :cartons(index),
    entries: filled([
      (:numbers, row.numbers.text()),
      (:contents, cartons.describe_contents(row.carton.contents)),
      (:size, row.carton.size.text()),
      (:gross, row.carton.gross.text()),
    ]),
  }
}

fn Form.text(self, field: Field) -> Str {
  entry = @entries.first_where(entry => entry.field == field)
    else panic("a form reads only its own fields")
  unicode.trim(entry.text)
}

// Parses a field, and blames it for any refusal.
fn Form.read<T: Owned>(self, field: Field, parse: fn(Str) -> T fails Refusal) -> T {
  parse(@text(field)) catch refusal { fail FieldError { field, message: refusal.message } }
}

// Returns what saving this form would do.
pub fn Form.change_to(self, shipment: Shipment) -> Change {
  var change = Change { shipment }
  match @purpose {
    :invoice_line(index) => @put_invoice_line(edit change, index)
    :cartons(index) => @put_cartons(edit change, index)
  }

  change
}

fn Form.put_invoice_line(self, edit change: Change, index: Size?) {
  line = InvoiceLine {
    product: @read(:product, invoice.parse_product),
    description: @text(:description),
    quantity: @read(:quantity, invoice.parse_quantity),
  }

  edit lines = change.shipment.invoice
  change.line = index else lines.size
  if index is some(at) { lines[at] = line } else { lines.push(line) }
}

// Each range that's typed becomes a row.
fn Form.put_cartons(self, edit change: Change, index: Size?) {
  ranges = @read(:numbers, spans.parse)
  carton = Carton {
    contents: @read(:contents, cartons.parse_contents),
    size: @read(:size, units.parse_dimensions),
    gross: @read(:gross, units.parse_weight),
  }

  if index is some(at) { change.shipment.rows.remove(at) }
  for numbers in ranges {
    change.line = change.shipment.add_row(Row { numbers, carton })
  }
}
