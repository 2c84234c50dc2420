// The rows of the packing table. Each is a run of cartons that are packed alike.
import ./invoice { Product, Quantity }
import ./spans { Span }
import ./typed { Refusal }
import ./units { CubicCentimeters, Dimensions, Grams, Weight }

pub data Item { product: Product, quantity: Quantity }
pub type Contents = List<Item> where it.size > 0

// The weight belongs to the carton and not to its items, so a mixed carton has only one.
pub data Carton { contents: Contents, size: Dimensions, gross: Weight }

pub const max_pallet_number = 9_999
pub type PalletNumber = Int where 1 <= it <= max_pallet_number

// Cartons that are on no pallet stand loose.
pub data Row { numbers: Span, carton: Carton, pallet: PalletNumber? = none }

pub fn place_name(pallet: PalletNumber?) -> Text {
  if pallet is some(number) { "P{number}" } else { "loose" }
}

pub spec fn count_of(row: Row) -> Int { row.numbers.last - row.numbers.first + 1 }

// A row's weight is its count of cartons times the weight of one, whatever they hold.
pub spec fn weight_of(row: Row) -> Int { count_of(row) * row.carton.gross.grams() }

pub spec fn exact_weight_of(row: Row) -> Int { count_of(row) * row.carton.gross.picograms() }

pub fn Row.weight(self) -> Grams { i128(@numbers.count()) * @carton.gross.grams() }

pub fn Row.volume(self) -> CubicCentimeters { @carton.size.volume() * @numbers.count() }

// The part of the row that has these numbers, if any does.
pub fn Row.within(self, span: Span) -> Row? {
  if not @numbers.overlaps(span) { return none }
  (first, last) = (max(@numbers.first, span.first), min(@numbers.last, span.last))
  Row { ..self, numbers: Span { first, last } }
}

// A list in a proof can be of any size, but one in a running program has at most 2^48 items. So a
// spec has to say this of its rows before it passes them to real code, such as a pallet's estimate.
// It leaves out no list that the program could hold.
pub spec fn fits_in_memory(rows: [Row]) -> Bool { rows.size <= 1 << 48 }

pub fn count(rows: [Row]) -> Int { rows.sum(row => row.numbers.count()) }

pub fn describe_numbers(rows: [Row]) -> Text {
  spans.describe(spans.merged(rows.map(row => row.numbers)))
}

// Reads "3" or "P3".
pub fn parse_pallet_number(text: Str) -> PalletNumber {
  typed.whole_number(text.lower_ascii().trim_prefix("p"), 1, max_pallet_number)
}

pub fn describe_contents(contents: [Item]) -> Text {
  contents.map(item => "{item.product} x {item.quantity}").join(", ")
}

// Reads "MUG-01 x 24, LID x 48", where the x can be left out.
pub fn parse_contents(text: Str) -> Contents {
  var items = List<Item>()
  for part in text.split(',') {
    item = parse_item(typed.as_seen(part))
    if items.any(earlier => earlier.product == item.product) {
      fail Refusal { message: "{item.product} is named twice." }
    }

    items.push(item)
  }

  Contents.of(items) else panic("even an empty text has one part")
}

fn parse_item(text: Str) -> Item {
  words = text.words().list()
  (code, count) = match words {
    [code, "x" | "X" | "×" | "*", count] => (code, count)
    [code, count] => (code, count.trim_start_chars(ascii_set("xX*")))
    else => fail Refusal {
      message: "Type each product and how many, such as MUG-01 x 24, LID x 48.",
    }
  }

  Item { product: invoice.parse_product(code), quantity: invoice.parse_quantity(count) }
}

expect describe_contents(parse_contents("mug-01 x 24,lid 48, box x2, x X 1"))
  == "MUG-01 x 24, LID x 48, BOX x 2, X x 1"

expect parse_contents(
  each("", "mug", "mug x", "mug x 0", "24 x mug", "mug x 1,200", "mug 1, MUG 2")
) fails Refusal { .. }
