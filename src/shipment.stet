// All that the clerk has entered about one shipment.
part proofs/shipment

import json { Json }
import ./cartons { PalletNumber, Row, count_of, exact_weight_of, fits_in_memory, weight_of }
import ./freight {
  Carrier, Pieces, Quote, billed, billed_one_by_one, is_chargeable, is_price, is_volume_weight,
  volume_in, weight_in,
}
import ./invoice { InvoiceLine }
import ./limits { Limits }
import ./measuring { is_measured_with }
import ./numbering { times_listed }
import ./pallets { Pallet, exact_loaded_weight }
import ./regroup
import ./spans { Span }
import ./units {
  Grams, exact_volume_of, is_nearest, picograms_per_gram, rounded_volume, rounded_volume_of,
}

// What the exported list says at its top.
pub data Details { invoice_number: Text = "", shipper: Text = "", consignee: Text = "" }

pub type Shipment {
  pub details: Details = Details {},
  pub invoice: List<InvoiceLine> = [],
  pub readonly rows: List<Row> = [],
  pub readonly pallets: List<Pallet> = [],
  pub carrier: Carrier? = none,
}
  // Every row stands loose, or is on exactly one of the pallets.
  // allow(slow-guard): a shipment has few pallets.
  claim every row in @rows {
    row.pallet is none or any pallet in @pallets { row.pallet == pallet.number }
  }
  // allow(slow-guard): a shipment has few pallets.
  claim every i in 0..@pallets.size {
    every j in 0..i { @pallets[i].number != @pallets[j].number }
  }

pub Shipment is Json

pub fn Shipment.new() -> Shipment { Shipment {} }

pub fn Shipment.limits(self) -> Limits { @carrier?.limits else Limits {} }

pub fn Shipment.has_place(self, place: PalletNumber?) -> Bool {
  place is none or @pallets.any(pallet => place == pallet.number)
}

// Keeps the table in the order of its carton numbers, and returns where the row went.
pub fn Shipment.add_row(edit self, take row: Row) -> Size {
  require @has_place(row.pallet)
  claim result < @rows.size and @rows[result] == row and @rows.without(result) == old @rows

  at = @rows.partition_point(other => other.numbers.first <= row.numbers.first)
  @rows.insert(at, row)
  at
}

pub fn Shipment.remove_row(edit self, index: Size) {
  require index < @rows.size
  claim @rows == (old @rows).without(index)

  @rows.remove(index)
}

// Adds a pallet, or replaces the one that has its number. Returns where it is in the list.
pub fn Shipment.put_pallet(edit self, pallet: Pallet) -> Size {
  claim result < @pallets.size and @pallets[result] == pallet and @rows == old @rows
  claim every other: Pallet {
    if other.number != pallet.number { @pallets.has(other) == (old @pallets).has(other) }
  }

  if @pallets.find_where(other => other.number == pallet.number) is some(at) {
    @pallets[at] = pallet
    return at
  }

  at = @pallets.partition_point(other => other.number < pallet.number)
  @pallets.insert(at, pallet)
  at
}

// Makes a pallet's measured size, if it has one, belong to what's on it now.
pub fn Shipment.confirm_size(edit self, index: Size) {
  require index < @pallets.size
  claim @pallets.size == (old @pallets).size and @rows == old @rows
  claim is_measured_with(@pallets[index], @load_of(@pallets[index]))

  pallet = @pallets[index]
  shape = pallet.measured.map(_ => pallet.shape(@rows_at(pallet.number)))
  @pallets[index].measured_with = shape
}

pub fn Shipment.move(edit self, ranges: [Span], destination: PalletNumber?) {
  require @has_place(destination)
  claim @rows == regroup.all_moved(old @rows, ranges, destination)
  claim regroup.is_move(old @rows, @rows, ranges, destination)
  claim regroup.has_same_cartons(old @rows, @rows)
  claim @pallets == old @pallets and @invoice == old @invoice

  @rows = regroup.all_moved(@rows, ranges, destination)
}

// Leaves the pallet's cartons loose.
pub fn Shipment.unload(edit self, number: PalletNumber) {
  claim @rows == regroup.unloaded(old @rows, number)
  claim regroup.has_same_cartons(old @rows, @rows)
  claim @pallets == old @pallets

  @rows = regroup.unloaded(@rows, number)
}

pub fn Shipment.remove_pallet(edit self, number: PalletNumber) {
  claim every carton: Int {
    times_listed(@rows, carton) == times_listed(old @rows, carton)
  }

  claim @rows == regroup.unloaded(old @rows, number)
  claim regroup.has_same_cartons(old @rows, @rows)
  claim every pallet: Pallet {
    @pallets.has(pallet) == ((old @pallets).has(pallet) and pallet.number != number)
  }

  @unload(number)
  if @pallets.find_where(pallet => pallet.number == number) is some(at) { @pallets.remove(at) }
}

// Says whether a shipment could have these rows and pallets.
pub spec fn is_grouping(rows: [Row], pallets: [Pallet]) -> Bool {
  (every row in rows {
    row.pallet is none or any pallet in pallets { row.pallet == pallet.number }
  })
    and every i in 0..pallets.size {
      every j in 0..i { pallets[i].number != pallets[j].number }
    }
}

// The same shipment, with these in place of its rows and pallets.
pub fn Shipment.regrouped(self, take rows: List<Row>, take pallets: List<Pallet>) -> Shipment {
  proved require is_grouping(rows, pallets)

  Shipment { ..self, rows, pallets }
}

pub fn Shipment.rows_at(self, place: PalletNumber?) -> List<Row> {
  @rows.filter(row => row.pallet == place)
}

// What's on each pallet, found in one pass over the rows, since there can be thousands of both.
pub fn Shipment.loads(self) -> List<List<Row>> {
  claim result.size == @pallets.size
  claim every at, pallet in @pallets { identical(result[at], @load_of(pallet)) }

  var by_number = Map<PalletNumber, List<Row>>()
  for at, row in @rows {
    invariant every number: PalletNumber {
      identical(by_number.get(number) else [], @rows[..at].filter(done => done.pallet == number))
    }

    if row.pallet is some(number) { by_number.get_or_insert(number, []).push(row) }
  }

  @pallets.map(pallet => by_number.get(pallet.number) else [])
}

spec fn tare_if_used(pallet: Pallet, rows: [Row]) -> Int {
  if rows.any(row => row.pallet == pallet.number) { pallet.tare.grams() } else { 0 }
}

// A pallet takes up its measured size, or else its estimated one. Its cartons are inside that.
pub spec fn loaded_volume(pallet: Pallet, load: [Row]) -> Int {
  opaque

  require fits_in_memory(load)

  if pallet.measured is some(size) { return rounded_volume_of(size) }
  estimate = pallet.estimate(load)
  rounded_volume(in_tenths(estimate.length), in_tenths(estimate.width), in_tenths(estimate.height))
}

// The tenths of a millimeter that are nearest to a side in units of 100 nm. A half rounds up.
spec fn in_tenths(side: Int) -> Int { (side + 500) / 1000 }

pub spec fn Shipment.load_of(self, pallet: Pallet) -> [Row] {
  @rows.filter(row => row.pallet == pallet.number)
}

spec fn Shipment.volume_if_used(self, pallet: Pallet) -> Int {
  if @load_of(pallet).size > 0 { loaded_volume(pallet, @load_of(pallet)) } else { 0 }
}

spec fn Shipment.loose_volume(self) -> Int {
  @rows
    .filter(row => row.pallet is none)
    .sum(row => rounded_volume_of(row.carton.size) * count_of(row))
}

pub spec fn Shipment.shipped_weight(self) -> Int {
  @rows.sum(row => weight_of(row)) + @pallets.sum(pallet => tare_if_used(pallet, @rows))
}

pub spec fn Shipment.shipped_volume(self) -> Int {
  @loose_volume() + @pallets.sum(pallet => @volume_if_used(pallet))
}

pub spec fn loaded_weight(pallet: Pallet, load: [Row]) -> Int {
  load.sum(row => weight_of(row)) + pallet.tare.grams()
}

// The weights and volumes above are as they're printed. The freight comes from these, in which
// nothing that was typed is rounded.

spec fn exact_tare_if_used(pallet: Pallet, rows: [Row]) -> Int {
  if rows.any(row => row.pallet == pallet.number) { pallet.tare.picograms() } else { 0 }
}

spec fn Shipment.exact_weight(self) -> Int {
  @rows.sum(row => exact_weight_of(row)) + @pallets.sum(pallet => exact_tare_if_used(pallet, @rows))
}

pub spec fn exact_loaded_volume(pallet: Pallet, load: [Row]) -> Int {
  opaque

  require fits_in_memory(load)

  if pallet.measured is some(size) { return exact_volume_of(size) }
  estimate = pallet.estimate(load)
  estimate.length * estimate.width * estimate.height
}

spec fn Shipment.exact_volume_if_used(self, pallet: Pallet) -> Int {
  if @load_of(pallet).size > 0 { exact_loaded_volume(pallet, @load_of(pallet)) } else { 0 }
}

spec fn Shipment.exact_loose_volume(self) -> Int {
  @rows
    .filter(row => row.pallet is none)
    .sum(row => exact_volume_of(row.carton.size) * count_of(row))
}

spec fn Shipment.exact_volume(self) -> Int {
  @exact_loose_volume() + @pallets.sum(pallet => @exact_volume_if_used(pallet))
}

spec fn Shipment.billed_if_used(self, pallet: Pallet, carrier: Carrier) -> Int {
  load = @load_of(pallet)
  if load.size > 0 {
    billed(exact_loaded_weight(pallet, load), exact_loaded_volume(pallet, load), carrier)
  } else {
    0
  }
}

spec fn Shipment.billed_loose(self, carrier: Carrier) -> Int {
  @rows
    .filter(row => row.pallet is none)
    .sum(
      row => billed(row.carton.gross.picograms(), exact_volume_of(row.carton.size), carrier)
        * count_of(row)
    )
}

spec fn Shipment.billed_by_piece(self, carrier: Carrier) -> Int {
  @billed_loose(carrier) + @pallets.sum(pallet => @billed_if_used(pallet, carrier))
}

// Says whether a quote is what the carrier's terms make of these cartons and pallets. With no
// carrier, there's no quote.
pub spec fn Shipment.is_quoted_by(self, offered: Quote?) -> Bool {
  carrier = @carrier else return offered is none
  quote = offered else return false
  quote.actual == @shipped_weight()
    and is_volume_weight(quote.by_volume, @exact_volume(), carrier.divisor)
    and is_nearest(quote.chargeable, quote.exact_chargeable, picograms_per_gram)
    and is_price(quote.charge, quote.exact_chargeable, carrier)
    and match carrier.basis {
      :shipment => is_chargeable(quote.exact_chargeable, @exact_weight(), @exact_volume(), carrier)
      :piece => quote.exact_chargeable == @billed_by_piece(carrier)
    }
}

// What the carrier is handed: the loose cartons, and each pallet that has something on it.
pub fn Shipment.pieces(self) -> List<Pieces> {
  // Each carton and each pallet is weighed once.
  claim result.sum(alike => alike.weight * alike.count) == @shipped_weight()
  claim weight_in(result) == @exact_weight()

  // Each loose carton and each loaded pallet is measured once.
  claim result.sum(alike => alike.volume * alike.count) == @shipped_volume()
  claim volume_in(result) == @exact_volume()

  // Each of them is a piece of its own, with its own weight and volume.
  claim if @carrier is some(carrier) {
    billed_one_by_one(result, carrier) == @billed_by_piece(carrier)
  }

  var pieces = @rows_at(none).map(row => loose_pieces(row))
  proof loose_rows_add_up(self, pieces)
  loads = @loads()
  for at, pallet in @pallets {
    invariant @adds_up_to(pieces, at)

    load = loads[at]
    if load.is_empty() {
      proof empty_pallet_adds_nothing(self, pieces, at)
    } else {
      piece = loaded_piece(pallet, load)
      proof loaded_pallet_adds_a_piece(self, pieces, at, piece)
      pieces.push(piece)
    }
  }

  pieces
}

pub fn loose_pieces(row: Row) -> Pieces {
  claim result.count == count_of(row) and result.weight == row.carton.gross.grams()
  claim result.volume == rounded_volume_of(row.carton.size)
  claim result.exact_weight == row.carton.gross.picograms()
  claim result.exact_volume == exact_volume_of(row.carton.size)

  Pieces {
    count: row.numbers.count(),
    weight: row.carton.gross.grams(),
    volume: row.carton.size.volume(),
    exact_weight: row.carton.gross.picograms(),
    exact_volume: row.carton.size.attoliters(),
  }
}

pub fn loaded_piece(pallet: Pallet, load: [Row]) -> Pieces {
  claim result.count == 1 and result.weight == loaded_weight(pallet, load)
  claim result.volume == loaded_volume(pallet, load)
  claim result.exact_weight == exact_loaded_weight(pallet, load)
  claim result.exact_volume == exact_loaded_volume(pallet, load)

  cartons_weight: Grams = load.sum(row => row.weight())
  Pieces {
    count: 1,
    weight: cartons_weight + pallet.tare.grams(),
    volume: pallet.rounded_box(load).volume(),
    exact_weight: pallet.picograms(load),
    exact_volume: pallet.attoliters(load),
  }
}

pub fn Shipment.quote(self) -> Quote? {
  claim @is_quoted_by(result)

  carrier = try @carrier
  carrier.quote(@pieces())
}
