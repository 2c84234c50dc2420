// Products, and the quantities of them that the invoice bills for.
import ./typed { Refusal }

const max_quantity = 999_999_999

pub type Quantity = Int where 1 <= it <= max_quantity

// A product's code. It's in capitals, so that "mug-01" and "MUG-01" are one product.
pub type Product = Text where is_product_code(it)

pub data InvoiceLine { product: Product, description: Text, quantity: Quantity }

// Spaces and commas separate the products in a carton, so a code can't have them.
fn is_product_code(code: Str) -> Bool {
  not code.is_empty()
    and code.bytes.all(byte => byte > ' ' and byte != ',' and byte is not 'a'..='z')
}

pub fn parse_product(text: Str) -> Product {
  Product.of(typed.as_seen(text).trim().upper_ascii())
    else fail Refusal { message: "A product's code is one word with no commas, such as MUG-01." }
}

pub fn parse_quantity(text: Str) -> Quantity { typed.whole_number(text, 1, max_quantity) }

expect parse_product(" mug-01 ") == "MUG-01"
expect parse_product("茶壶7") == "茶壶7"
expect parse_product(each("", "  ", "tea pot", "a,b", "a\tb")) fails Refusal { .. }
