// All that the clerk has entered about one shipment.
import ./invoice { InvoiceLine }

pub data Shipment { invoice: List<InvoiceLine> = [] }
