// All that the clerk has entered about one shipment.
import ./cartons { Row }
import ./freight { Carrier, Pieces, Quote }
import ./invoice { InvoiceLine }

pub data Shipment {
  invoice: List<InvoiceLine> = [],
  rows: List<Row> = [],
  carrier: Carrier? = none,
}

// Keeps the table in the order of its carton numbers, and returns where the row went.
pub fn Shipment.add_row(edit self, take row: Row) -> Size {
  at = @rows.partition_point(other => other.numbers.first <= row.numbers.first)
  @rows.insert(at, row)
  at
}

// What the carrier is handed.
pub fn Shipment.pieces(self) -> List<Pieces> {
  @rows.map(row => Pieces {
    count: row.numbers.count(),
    weight: row.carton.gross.grams(),
    volume: row.carton.size.volume(),
  })
}

pub fn Shipment.quote(self) -> Quote? {
  carrier = try @carrier
  carrier.quote(@pieces())
}
