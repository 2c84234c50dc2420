// All that the clerk has entered about one shipment.
import json { Json }
import ./cartons { PalletNumber, Row }
import ./freight { Carrier, Pieces, Quote }
import ./invoice { InvoiceLine }
import ./numbering { times_listed }
import ./pallets { Pallet }
import ./regroup
import ./spans { Span }
import ./units { Grams, space_in, volume_of }

// What the exported list says at its top.
pub data Details { invoice_number: Text = "", shipper: Text = "", consignee: Text = "" }

pub type Shipment {
  pub details: Details = Details {},
  pub invoice: List<InvoiceLine> = [],
  pub readonly rows: List<Row> = [],
  pub readonly pallets: List<Pallet> = [],
  pub carrier: Carrier? = none,
}
  // Every row stands loose, or is on exactly one of the pallets.
  // allow(slow-guard): a shipment has few pallets.
  claim every row in @rows {
    row.pallet is none or any pallet in @pallets { row.pallet == pallet.number }
  }
  // allow(slow-guard): a shipment has few pallets.
  claim every i in 0..@pallets.size {
    every j in 0..i { @pallets[i].number != @pallets[j].number }
  }

pub Shipment is Json

pub fn Shipment.new() -> Shipment { Shipment {} }

pub fn Shipment.has_place(self, place: PalletNumber?) -> Bool {
  place is none or @pallets.any(pallet => place == pallet.number)
}

// Keeps the table in the order of its carton numbers, and returns where the row went.
pub fn Shipment.add_row(edit self, take row: Row) -> Size {
  require @has_place(row.pallet)

  at = @rows.partition_point(other => other.numbers.first <= row.numbers.first)
  @rows.insert(at, row)
  at
}

pub fn Shipment.remove_row(edit self, index: Size) {
  require index < @rows.size

  @rows.remove(index)
}

// Adds a pallet, or replaces the one that has its number. Returns where it is in the list.
pub fn Shipment.put_pallet(edit self, pallet: Pallet) -> Size {
  if @pallets.find_where(other => other.number == pallet.number) is some(at) {
    @pallets[at] = pallet
    return at
  }

  at = @pallets.partition_point(other => other.number < pallet.number)
  @pallets.insert(at, pallet)
  at
}

pub fn Shipment.move(edit self, span: Span, destination: PalletNumber?) {
  require @has_place(destination)
  claim @rows == regroup.moved(old @rows, span, destination)

  @rows = regroup.moved(@rows, span, destination)
}

// Leaves the pallet's cartons loose.
pub fn Shipment.unload(edit self, number: PalletNumber) {
  claim @rows == regroup.unloaded(old @rows, number)
  claim @pallets == old @pallets

  @rows = regroup.unloaded(@rows, number)
}

pub fn Shipment.remove_pallet(edit self, number: PalletNumber) {
  claim every carton: Int {
    times_listed(@rows, carton) == times_listed(old @rows, carton)
  }

  @unload(number)
  if @pallets.find_where(pallet => pallet.number == number) is some(at) { @pallets.remove(at) }
}

pub fn Shipment.rows_at(self, place: PalletNumber?) -> List<Row> {
  @rows.filter(row => row.pallet == place)
}

spec fn count_of(row: Row) -> Int { row.numbers.last - row.numbers.first + 1 }

// A row's weight is its count of cartons times the weight of one, whatever they hold.
spec fn weight_of(row: Row) -> Int { count_of(row) * row.carton.gross.grams() }

spec fn tare_if_used(pallet: Pallet, rows: [Row]) -> Int {
  if rows.any(row => row.pallet == pallet.number) { pallet.tare.grams() } else { 0 }
}

// The weight of the cartons that are loose or on one of these pallets.
spec fn weight_so_far(rows: [Row], done: [Pallet]) -> Int {
  rows.sum(row => if row.pallet is none or done.any(pallet => row.pallet == pallet.number) {
    weight_of(row)
  } else {
    0
  })
}

proof fn one_more_pallet(rows: [Row], all: [Pallet], at: Int) {
  require 0 <= at < all.size, every i in 0..at { all[i].number != all[at].number }
  claim weight_so_far(rows, all[..at + 1])
    == weight_so_far(rows, all[..at])
      + rows.filter(row => row.pallet == all[at].number).sum(row => weight_of(row))

  if rows.size > 0 { one_more_pallet(rows[..rows.size - 1], all, at) }
}

// A pallet takes up its measured size, or else its estimated one. Its cartons are inside that.
pub spec fn loaded_volume(pallet: Pallet, load: [Row]) -> Int {
  opaque

  require load.size <= 1 << 48

  if pallet.measured is some(size) { return volume_of(size) }
  estimate = pallet.estimate(load)
  space_in(estimate.length, estimate.width, estimate.height)
}

pub spec fn Shipment.load_of(self, pallet: Pallet) -> [Row] {
  @rows.filter(row => row.pallet == pallet.number)
}

spec fn Shipment.volume_if_used(self, pallet: Pallet) -> Int {
  if @load_of(pallet).size > 0 { loaded_volume(pallet, @load_of(pallet)) } else { 0 }
}

spec fn Shipment.loose_volume(self) -> Int {
  @rows.filter(row => row.pallet is none).sum(row => volume_of(row.carton.size) * count_of(row))
}

pub spec fn Shipment.shipped_weight(self) -> Int {
  @rows.sum(row => weight_of(row)) + @pallets.sum(pallet => tare_if_used(pallet, @rows))
}

pub spec fn Shipment.shipped_volume(self) -> Int {
  @loose_volume() + @pallets.sum(pallet => @volume_if_used(pallet))
}

// What the carrier is handed: the loose cartons, and each pallet that has something on it.
pub fn Shipment.pieces(self) -> List<Pieces> {
  // Each carton and each pallet is weighed once.
  claim result.sum(alike => alike.weight * alike.count) == @shipped_weight()

  // Each loose carton and each loaded pallet is measured once.
  claim result.sum(alike => alike.volume * alike.count) == @shipped_volume()

  loose = @rows_at(none)
  var pieces = loose.map(row => loose_pieces(row))
  prove loose == @rows.filter(row => row.pallet is none)
  prove every i in 0..loose.size {
    pieces[i].volume * pieces[i].count == volume_of(loose[i].carton.size) * count_of(loose[i])
  }

  prove pieces.sum(alike => alike.volume * alike.count)
    == loose.sum(row => volume_of(row.carton.size) * count_of(row))
  for at, pallet in @pallets {
    invariant pieces.sum(alike => alike.weight * alike.count)
      == weight_so_far(@rows, @pallets[..at])
        + @pallets[..at].sum(done => tare_if_used(done, @rows))
    invariant pieces.sum(alike => alike.volume * alike.count)
      == @loose_volume() + @pallets[..at].sum(done => @volume_if_used(done))

    proof one_more_pallet(@rows, @pallets, at)
    load = @rows_at(pallet.number)
    prove load == @load_of(pallet)
    prove load.is_empty() == not @rows.any(row => row.pallet == pallet.number)
    if not load.is_empty() {
      piece = loaded_piece(pallet, load)
      prove piece.volume * piece.count == @volume_if_used(pallet)
      prove piece.weight * piece.count
        == load.sum(row => weight_of(row)) + tare_if_used(pallet, @rows)
      pieces.push(piece)
    }
  }

  pieces
}

pub fn loose_pieces(row: Row) -> Pieces {
  claim result.count == count_of(row) and result.weight == row.carton.gross.grams()
  claim result.volume == volume_of(row.carton.size)

  Pieces {
    count: row.numbers.count(),
    weight: row.carton.gross.grams(),
    volume: row.carton.size.volume(),
  }
}

pub fn loaded_piece(pallet: Pallet, load: [Row]) -> Pieces {
  claim result.count == 1 and result.weight == load.sum(row => weight_of(row)) + pallet.tare.grams()
  claim result.volume == loaded_volume(pallet, load)

  cartons_weight: Grams = load.sum(row => row.weight())
  Pieces {
    count: 1,
    weight: cartons_weight + pallet.tare.grams(),
    volume: pallet.outline(load).volume(),
  }
}

pub fn Shipment.quote(self) -> Quote? {
  carrier = try @carrier
  carrier.quote(@pieces())
}
