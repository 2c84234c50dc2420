// The forms that the clerk fills in: their fields, and what each does to the shipment.
import unicode
import ./invoice { InvoiceLine }
import ./shipment { Shipment }
import ./typed { Refusal }

pub table Field | label: Str    | hint: Str {
  product       | "Product"     | "The product's code, such as MUG-01."
  description   | "Description" | "Optional. It's printed on the exported list."
  quantity      | "Quantity"    | "How many the invoice bills for."
}

// An index says which line is being edited, and none stands for a new one.
pub type Purpose = invoice_line(Size?)

pub data Entry { field: Field, text: Text = "" }
pub data Form { title: Text, purpose: Purpose, entries: List<Entry> }
pub data FieldError { field: Field, message: Text }

fn blank(fields: [Field]) -> List<Entry> { fields.map(field => Entry { field }) }

fn filled(texts: [(Field, Text)]) -> List<Entry> {
  texts.map(((field, text)) => Entry { field, text })
}

pub fn add_invoice_line() -> Form {
  Form {
    title: "Add an invoice line",
    purpose: :invoice_line(none),
    entries: blank([:product, :description, :quantity]),
  }
}

pub fn edit_invoice_line(index: Size, line: InvoiceLine) -> Form {
  Form {
    title: "Edit the invoice line",
    purpose: :invoice_line(index),
    entries: filled([
      (:product, line.product),
      (:description, line.description),
      (:quantity, "{line.quantity}"),
    ]),
  }
}

fn Form.text(self, field: Field) -> Str {
  entry = @entries.first_where(entry => entry.field == field)
    else panic("a form reads only its own fields")
  unicode.trim(entry.text)
}

// Parses a field, and blames it for any refusal.
fn Form.read<T: Owned>(self, field: Field, parse: fn(Str) -> T fails Refusal) -> T {
  parse(@text(field)) catch refusal { fail FieldError { field, message: refusal.message } }
}

// Returns the shipment as it would be if this form were saved.
pub fn Form.applied_to(self, take shipment: Shipment) -> Shipment {
  match @purpose {
    :invoice_line(index) => @put_invoice_line(edit shipment, index)
  }

  shipment
}

fn Form.put_invoice_line(self, edit shipment: Shipment, index: Size?) {
  line = InvoiceLine {
    product: @read(:product, invoice.parse_product),
    description: @text(:description),
    quantity: @read(:quantity, invoice.parse_quantity),
  }

  if index is some(at) { shipment.invoice[at] = line } else { shipment.invoice.push(line) }
}
