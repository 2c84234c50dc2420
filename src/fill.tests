// The keys that open each form, fill it in and save it, so that a test can name the fields that it
// types in. An answer of none leaves a field as the form offers it.
import ./helpers { Desk, clear, save }

// Takes an answer for each field, in the form's order. It saves from the last field that has one,
// with Enter if that ends the form.
fn typed(opening: Str, answers: [Str?]) -> Text {
  visited = answers.find_last_where(answer => answer is not none).map(at => at + 1) else 0
  fields = answers[..visited].map(answer => answer.map(text => "{clear}{text}") else "")
  ending = if visited == answers.size { "\r" } else { save }
  "{opening}{fields.join("\r")}{ending}"
}

// The same keys without the one that saves, so the form stays open.
pub fn unsaved(keys: Str) -> Text { keys[..keys.size - 1] }

// Separates the keys that open a form, which end with a letter, from those that are typed in it.
pub fn opening_and_rest(keys: Str) -> (Text, Text) {
  letter = keys.bytes.find_where(key => key.is_letter()) else panic("these open no form")
  (keys[..letter + 1], keys[letter + 1..])
}

pub fn add_invoice_line(product: Str, quantity: Str, description: Str? = none) -> Text {
  typed("1a", [product, description, quantity])
}

pub fn edit_invoice_line(
  product: Str? = none,
  quantity: Str? = none,
  description: Str? = none,
) -> Text {
  typed("1e", [product, description, quantity])
}

pub fn add_cartons(
  numbers: Str,
  contents: Str = "A x 1",
  size: Str = "40x30x25cm",
  gross: Str = "4kg",
) -> Text {
  typed("2a", [numbers, contents, size, gross])
}

pub fn edit_cartons(
  numbers: Str? = none,
  contents: Str? = none,
  size: Str? = none,
  gross: Str? = none,
) -> Text {
  typed("2e", [numbers, contents, size, gross])
}

pub fn add_pallet(
  load: Str? = none,
  base: Str? = "120x100x15cm",
  tare: Str? = "20kg",
  measured: Str? = none,
  number: Str? = none,
) -> Text {
  typed("p", [number, load, base, tare, measured])
}

pub fn edit_pallet(
  load: Str? = none,
  base: Str? = none,
  tare: Str? = none,
  measured: Str? = none,
) -> Text {
  typed("3e", [load, base, tare, measured])
}

pub fn move_cartons(numbers: Str?, to: Str) -> Text { typed("m", [numbers, to]) }

pub fn build_pallets(
  numbers: Str? = none,
  base: Str? = "120x100x15cm",
  tare: Str? = "20kg",
) -> Text {
  typed("b", [numbers, base, tare])
}

pub fn carrier(
  divisor: Str? = none,
  rate: Str? = none,
  breaks: Str? = none,
  minimum: Str? = none,
  currency: Str? = none,
  step: Str? = none,
  basis: Str? = none,
  max_height: Str? = none,
  max_weight: Str? = none,
) -> Text {
  typed("c", [divisor, rate, breaks, minimum, currency, step, basis, max_height, max_weight])
}

pub fn usual_carrier() -> Text { carrier(divisor: "6000", rate: "5") }

// The carrier's other terms have to be in already.
pub fn limits(height: Str, weight: Str) -> Text { carrier(max_height: height, max_weight: weight) }

pub fn heading(invoice_number: Str? = none, shipper: Str? = none, consignee: Str? = none) -> Text {
  typed("h", [invoice_number, shipper, consignee])
}

fn Desk.answers(self) -> Text {
  form = @app.form else panic("no form is open")
  form.entries.map(entry => "{entry.field.name}={entry.text}").join(", ")
}

// The keys above type over what's in a field, so other tests don't see what that was.
test "each form that adds something offers these fields and answers" {
  (opening, offered) = each(
    ("1a", "product=, description=, quantity="),
    ("2a", "numbers=, contents=, size=, gross="),
    ("2p", "pallet=1, load=1-10, base=, tare=, measured="),
    ("3p", "pallet=1, load=, base=, tare=, measured="),
    ("3a", "pallet=1, load=, base=, tare=, measured="),
    ("2m", "moving=1-10, destination="),
    ("1m", "moving=, destination="),
    ("3m", "moving=, destination="),
    ("h", "invoice_number=, shipper=, consignee="),
    (
      "c",
      "divisor=, rate=, breaks=, minimum=, currency=SGD, step=0.5 kg, basis=shipment, max_height=, max_weight=",
    ),
  )

  var desk = Desk.new()
  _ = desk.press(add_invoice_line("A", "10") + add_cartons("1-10") + opening)
  expect desk.answers() == offered
}

test "a new pallet is offered the next number, and the last one's empty size and weight" {
  (opening, offered) = each(
    ("p", "pallet=8, load=, base=120x100x15 cm, tare=20 kg, measured="),
    ("b", "chosen=, base=120x100x15 cm, tare=20 kg"),
  )

  var desk = Desk.with_limits(10)
  _ = desk.press(add_pallet("1-10", measured: "120x100x70cm", number: "7") + opening)
  expect desk.answers() == offered
}

test "a first build is offered the loose cartons, but no pallet" {
  var desk = Desk.with_limits(10)
  _ = desk.press("b")
  expect desk.answers() == "chosen=1-10, base=, tare="
}
