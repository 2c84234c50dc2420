// All that the clerk has entered about one shipment.
import json { Json }
import ./cartons { PalletNumber, Row }
import ./freight { Carrier }
import ./invoice { InvoiceLine }
import ./limits { Limits }
import ./measuring { is_measured_with }
import ./pallets { Pallet }
import ./regroup
import ./spans { Span }

// What the exported list says at its top.
pub data Details { invoice_number: Text = "", shipper: Text = "", consignee: Text = "" }

pub type Shipment {
  pub details: Details = Details {},
  pub invoice: List<InvoiceLine> = [],
  pub readonly rows: List<Row> = [],
  pub readonly pallets: List<Pallet> = [],
  pub carrier: Carrier? = none,
}
  // Every row stands loose, or is on exactly one of the pallets.
  // allow(slow-guard): a shipment has few pallets.
  claim every row in @rows {
    row.pallet is none or any pallet in @pallets { row.pallet == pallet.number }
  }
  // allow(slow-guard): a shipment has few pallets.
  claim every i in 0..@pallets.size {
    every j in 0..i { @pallets[i].number != @pallets[j].number }
  }

pub Shipment is Json

pub fn Shipment.new() -> Shipment { Shipment {} }

pub fn Shipment.limits(self) -> Limits { @carrier?.limits else Limits {} }

pub fn Shipment.has_place(self, place: PalletNumber?) -> Bool {
  place is none or @pallets.any(pallet => place == pallet.number)
}

// Keeps the table in the order of its carton numbers, and returns where the row went.
pub fn Shipment.add_row(edit self, take row: Row) -> Size {
  require @has_place(row.pallet)
  claim result < @rows.size and @rows[result] == row and @rows.without(result) == old @rows

  at = @rows.partition_point(other => other.numbers.first <= row.numbers.first)
  @rows.insert(at, row)
  at
}

pub fn Shipment.remove_row(edit self, index: Size) {
  require index < @rows.size
  claim @rows == (old @rows).without(index)

  @rows.remove(index)
}

// Adds a pallet, or replaces the one that has its number. Returns where it is in the list.
pub fn Shipment.put_pallet(edit self, pallet: Pallet) -> Size {
  claim result < @pallets.size and @pallets[result] == pallet and @rows == old @rows
  claim every other: Pallet {
    if other.number != pallet.number { @pallets.has(other) == (old @pallets).has(other) }
  }

  if @pallets.find_where(other => other.number == pallet.number) is some(at) {
    @pallets[at] = pallet
    return at
  }

  at = @pallets.partition_point(other => other.number < pallet.number)
  @pallets.insert(at, pallet)
  at
}

// Makes a pallet's measured size, if it has one, belong to what's on it now.
pub fn Shipment.confirm_size(edit self, index: Size) {
  require index < @pallets.size
  claim @pallets.size == (old @pallets).size and @rows == old @rows
  claim is_measured_with(@pallets[index], @load_of(@pallets[index]))

  pallet = @pallets[index]
  shape = pallet.measured.map(_ => pallet.shape(@rows_at(pallet.number)))
  @pallets[index].measured_with = shape
}

pub fn Shipment.move(edit self, ranges: [Span], destination: PalletNumber?) {
  require @has_place(destination)
  claim @rows == regroup.all_moved(old @rows, ranges, destination)
  claim regroup.is_move(old @rows, @rows, ranges, destination)
  claim regroup.has_same_cartons(old @rows, @rows)
  claim @pallets == old @pallets and @invoice == old @invoice

  @rows = regroup.all_moved(@rows, ranges, destination)
}

// Leaves the pallet's cartons loose.
pub fn Shipment.unload(edit self, number: PalletNumber) {
  claim @rows == regroup.unloaded(old @rows, number)
  claim regroup.has_same_cartons(old @rows, @rows)
  claim @pallets == old @pallets

  @rows = regroup.unloaded(@rows, number)
}

pub fn Shipment.remove_pallet(edit self, number: PalletNumber) {
  claim @rows == regroup.unloaded(old @rows, number)
  claim regroup.has_same_cartons(old @rows, @rows)
  claim every pallet: Pallet {
    @pallets.has(pallet) == ((old @pallets).has(pallet) and pallet.number != number)
  }

  @unload(number)
  if @pallets.find_where(pallet => pallet.number == number) is some(at) { @pallets.remove(at) }
}

// Says whether a shipment could have these rows and pallets.
pub spec fn is_grouping(rows: [Row], pallets: [Pallet]) -> Bool {
  (every row in rows {
    row.pallet is none or any pallet in pallets { row.pallet == pallet.number }
  })
    and every i in 0..pallets.size {
      every j in 0..i { pallets[i].number != pallets[j].number }
    }
}

// The same shipment, with these in place of its rows and pallets.
pub fn Shipment.regrouped(self, take rows: List<Row>, take pallets: List<Pallet>) -> Shipment {
  proved require is_grouping(rows, pallets)

  Shipment { ..self, rows, pallets }
}

pub fn Shipment.rows_at(self, place: PalletNumber?) -> List<Row> {
  @rows.filter(row => row.pallet == place)
}

pub spec fn Shipment.load_of(self, pallet: Pallet) -> [Row] {
  @rows.filter(row => row.pallet == pallet.number)
}

// What's on each pallet, found in one pass over the rows, since there can be thousands of both.
pub fn Shipment.loads(self) -> List<List<Row>> {
  claim result.size == @pallets.size
  claim every at, pallet in @pallets { identical(result[at], @load_of(pallet)) }

  var by_number = Map<PalletNumber, List<Row>>()
  for at, row in @rows {
    invariant every number: PalletNumber {
      identical(by_number.get(number) else [], @rows[..at].filter(done => done.pallet == number))
    }

    if row.pallet is some(number) { by_number.get_or_insert(number, []).push(row) }
  }

  @pallets.map(pallet => by_number.get(pallet.number) else [])
}
