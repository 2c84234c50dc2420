// Shipments for tests, written as the clerk would type them.
import ./cartons { Carton, Row }
import ./spans
import ./units

// Returns a row for each range.
pub fn rows(
  numbers: Str,
  contents: Str = "MUG 24",
  size: Str = "40x30x25cm",
  gross: Str = "10kg",
) -> List<Row> {
  carton = Carton {
    contents: cartons.parse_contents(contents),
    size: units.parse_dimensions(size),
    gross: units.parse_weight(gross),
  }

  spans.parse(numbers).map(span => Row { numbers: span, carton })
}
