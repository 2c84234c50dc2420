// What the carrier is handed of a shipment, and the specs of its bill.
part proofs/consignment

import ./cartons { Row, count_of, exact_weight_of, fits_in_memory, weight_of }
import ./freight {
  Carrier, Pieces, Quote, billed, billed_one_by_one, is_chargeable, is_price, is_volume_weight,
  volume_in, weight_in,
}
import ./pallets { Pallet, exact_loaded_weight }
import ./shipment { Shipment }
import ./units {
  Grams, exact_volume_of, is_nearest, picograms_per_gram, rounded_volume, rounded_volume_of,
}

spec fn tare_if_used(pallet: Pallet, rows: [Row]) -> Int {
  if rows.any(row => row.pallet == pallet.number) { pallet.tare.grams() } else { 0 }
}

// A pallet takes up its measured size, or else its estimated one. Its cartons are inside that.
pub spec fn loaded_volume(pallet: Pallet, load: [Row]) -> Int {
  opaque

  require fits_in_memory(load)

  if pallet.measured is some(size) { return rounded_volume_of(size) }
  estimate = pallet.estimate(load)
  rounded_volume(in_tenths(estimate.length), in_tenths(estimate.width), in_tenths(estimate.height))
}

// The tenths of a millimeter that are nearest to a side in units of 100 nm. A half rounds up.
spec fn in_tenths(side: Int) -> Int { (side + 500) / 1000 }

spec fn volume_if_used(shipment: Shipment, pallet: Pallet) -> Int {
  if shipment.load_of(pallet).size > 0 {
    loaded_volume(pallet, shipment.load_of(pallet))
  } else {
    0
  }
}

spec fn loose_volume(shipment: Shipment) -> Int {
  shipment.rows
    .filter(row => row.pallet is none)
    .sum(row => rounded_volume_of(row.carton.size) * count_of(row))
}

pub spec fn shipped_weight(shipment: Shipment) -> Int {
  shipment.rows.sum(row => weight_of(row))
    + shipment.pallets.sum(pallet => tare_if_used(pallet, shipment.rows))
}

pub spec fn shipped_volume(shipment: Shipment) -> Int {
  loose_volume(shipment) + shipment.pallets.sum(pallet => volume_if_used(shipment, pallet))
}

pub spec fn loaded_weight(pallet: Pallet, load: [Row]) -> Int {
  load.sum(row => weight_of(row)) + pallet.tare.grams()
}

// The weights and volumes above are as they're printed. The freight comes from these, in which
// nothing that was typed is rounded.

spec fn exact_tare_if_used(pallet: Pallet, rows: [Row]) -> Int {
  if rows.any(row => row.pallet == pallet.number) { pallet.tare.picograms() } else { 0 }
}

spec fn exact_weight(shipment: Shipment) -> Int {
  shipment.rows.sum(row => exact_weight_of(row))
    + shipment.pallets.sum(pallet => exact_tare_if_used(pallet, shipment.rows))
}

pub spec fn exact_loaded_volume(pallet: Pallet, load: [Row]) -> Int {
  opaque

  require fits_in_memory(load)

  if pallet.measured is some(size) { return exact_volume_of(size) }
  estimate = pallet.estimate(load)
  estimate.length * estimate.width * estimate.height
}

spec fn exact_volume_if_used(shipment: Shipment, pallet: Pallet) -> Int {
  if shipment.load_of(pallet).size > 0 {
    exact_loaded_volume(pallet, shipment.load_of(pallet))
  } else {
    0
  }
}

spec fn exact_loose_volume(shipment: Shipment) -> Int {
  shipment.rows
    .filter(row => row.pallet is none)
    .sum(row => exact_volume_of(row.carton.size) * count_of(row))
}

spec fn exact_volume(shipment: Shipment) -> Int {
  exact_loose_volume(shipment)
    + shipment.pallets.sum(pallet => exact_volume_if_used(shipment, pallet))
}

spec fn billed_if_used(shipment: Shipment, pallet: Pallet, carrier: Carrier) -> Int {
  load = shipment.load_of(pallet)
  if load.size > 0 {
    billed(exact_loaded_weight(pallet, load), exact_loaded_volume(pallet, load), carrier)
  } else {
    0
  }
}

spec fn billed_loose(shipment: Shipment, carrier: Carrier) -> Int {
  shipment.rows
    .filter(row => row.pallet is none)
    .sum(
      row => billed(row.carton.gross.picograms(), exact_volume_of(row.carton.size), carrier)
        * count_of(row)
    )
}

spec fn billed_by_piece(shipment: Shipment, carrier: Carrier) -> Int {
  billed_loose(shipment, carrier)
    + shipment.pallets.sum(pallet => billed_if_used(shipment, pallet, carrier))
}

// Says whether a quote is what the carrier's terms make of these cartons and pallets. With no
// carrier, there's no quote.
pub spec fn is_quoted_by(shipment: Shipment, offered: Quote?) -> Bool {
  carrier = shipment.carrier else return offered is none
  quote = offered else return false
  quote.actual == shipped_weight(shipment)
    and is_volume_weight(quote.by_volume, exact_volume(shipment), carrier.divisor)
    and is_nearest(quote.chargeable, quote.exact_chargeable, picograms_per_gram)
    and is_price(quote.charge, quote.exact_chargeable, carrier)
    and match carrier.basis {
      :shipment => is_chargeable(
        quote.exact_chargeable,
        exact_weight(shipment),
        exact_volume(shipment),
        carrier,
      )
      :piece => quote.exact_chargeable == billed_by_piece(shipment, carrier)
    }
}

// What the carrier is handed: the loose cartons, and each pallet that has something on it.
pub fn pieces_of(shipment: Shipment) -> List<Pieces> {
  // Each carton and each pallet is weighed once.
  claim result.sum(alike => alike.weight * alike.count) == shipped_weight(shipment)
  claim weight_in(result) == exact_weight(shipment)

  // Each loose carton and each loaded pallet is measured once.
  claim result.sum(alike => alike.volume * alike.count) == shipped_volume(shipment)
  claim volume_in(result) == exact_volume(shipment)

  // Each of them is a piece of its own, with its own weight and volume.
  claim if shipment.carrier is some(carrier) {
    billed_one_by_one(result, carrier) == billed_by_piece(shipment, carrier)
  }

  var pieces = shipment.rows_at(none).map(row => loose_pieces(row))
  proof loose_rows_add_up(shipment, pieces)
  loads = shipment.loads()
  for at, pallet in shipment.pallets {
    invariant adds_up_to(shipment, pieces, at)

    load = loads[at]
    if load.is_empty() {
      proof empty_pallet_adds_nothing(shipment, pieces, at)
    } else {
      piece = loaded_piece(pallet, load)
      proof loaded_pallet_adds_a_piece(shipment, pieces, at, piece)
      pieces.push(piece)
    }
  }

  pieces
}

pub fn loose_pieces(row: Row) -> Pieces {
  claim result.count == count_of(row) and result.weight == row.carton.gross.grams()
  claim result.volume == rounded_volume_of(row.carton.size)
  claim result.exact_weight == row.carton.gross.picograms()
  claim result.exact_volume == exact_volume_of(row.carton.size)

  Pieces {
    count: row.numbers.count(),
    weight: row.carton.gross.grams(),
    volume: row.carton.size.volume(),
    exact_weight: row.carton.gross.picograms(),
    exact_volume: row.carton.size.attoliters(),
  }
}

pub fn loaded_piece(pallet: Pallet, load: [Row]) -> Pieces {
  claim result.count == 1 and result.weight == loaded_weight(pallet, load)
  claim result.volume == loaded_volume(pallet, load)
  claim result.exact_weight == exact_loaded_weight(pallet, load)
  claim result.exact_volume == exact_loaded_volume(pallet, load)

  cartons_weight: Grams = load.sum(row => row.weight())
  Pieces {
    count: 1,
    weight: cartons_weight + pallet.tare.grams(),
    volume: pallet.rounded_box(load).volume(),
    exact_weight: pallet.picograms(load),
    exact_volume: pallet.attoliters(load),
  }
}

pub fn quote_for(shipment: Shipment) -> Quote? {
  claim is_quoted_by(shipment, result)

  carrier = try shipment.carrier
  carrier.quote(pieces_of(shipment))
}
