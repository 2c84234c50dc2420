// All that the clerk has entered about one shipment.
import ./cartons { Row }
import ./invoice { InvoiceLine }

pub data Shipment { invoice: List<InvoiceLine> = [], rows: List<Row> = [] }

// Keeps the table in the order of its carton numbers, and returns where the row went.
pub fn Shipment.add_row(edit self, take row: Row) -> Size {
  at = @rows.partition_point(other => other.numbers.first <= row.numbers.first)
  @rows.insert(at, row)
  at
}
