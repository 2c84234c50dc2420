// A shipment, and whether its list is final. Only this module can change either.
import ./numbering { times_listed }
import ./reconcile { invoiced_total, packed_total }
import ./shipment { Shipment }

pub type PackingList { pub readonly shipment: Shipment, pub readonly is_final: Bool = false }
  claim if @is_final { is_ready(@shipment) }

pub spec fn is_ready(shipment: Shipment) -> Bool {
  shipment.rows.size > 0
    and (every product: Text {
      packed_total(shipment.rows, product) == invoiced_total(shipment.invoice, product)
    })
    and (every number: Int { times_listed(shipment.rows, number) <= 1 })
}

pub fn PackingList.draft(take shipment: Shipment) -> PackingList {
  claim not result.is_final and result.shipment == shipment

  PackingList { shipment }
}

// Returns none unless the list is ready.
pub fn PackingList.final(shipment: Shipment) -> PackingList? {
  claim (result is not none) == is_ready(shipment)
  claim if result is some(list) { list.is_final and list.shipment == shipment }

  if shipment.rows.is_empty() { return none }
  if not reconcile.quantities_match(shipment.invoice, shipment.rows) { return none }
  if numbering.check(shipment.rows).duplicates.first() is some(repeated) {
    prove times_listed(shipment.rows, repeated.first) > 1
    return none
  }

  PackingList { shipment, is_final: true }
}
