// Why the pieces that the carrier is handed count each carton and each pallet once.
part of consignment

// Says whether the pieces come to the loose cartons and the first `done` pallets.
spec fn adds_up_to(shipment: Shipment, pieces: [Pieces], done: Int) -> Bool {
  require 0 <= done <= shipment.pallets.size

  pieces.sum(alike => alike.weight * alike.count)
      == weight_so_far(shipment.rows, shipment.pallets[..done])
        + shipment.pallets[..done].sum(pallet => tare_if_used(pallet, shipment.rows))
    and pieces.sum(alike => alike.volume * alike.count)
      == loose_volume(shipment)
        + shipment.pallets[..done].sum(pallet => volume_if_used(shipment, pallet))
    and weight_in(pieces)
      == exact_weight_so_far(shipment.rows, shipment.pallets[..done])
        + shipment.pallets[..done].sum(pallet => exact_tare_if_used(pallet, shipment.rows))
    and volume_in(pieces)
      == exact_loose_volume(shipment)
        + shipment.pallets[..done].sum(pallet => exact_volume_if_used(shipment, pallet))
    and if shipment.carrier is some(carrier) {
      billed_one_by_one(pieces, carrier)
        == billed_loose(shipment, carrier)
          + shipment.pallets[..done].sum(pallet => billed_if_used(shipment, pallet, carrier))
    }
}

// The weight of the cartons that are loose or on one of these pallets.
spec fn weight_so_far(rows: [Row], done: [Pallet]) -> Int {
  rows.sum(row => if row.pallet is none or done.any(pallet => row.pallet == pallet.number) {
    weight_of(row)
  } else {
    0
  })
}

spec fn exact_weight_so_far(rows: [Row], done: [Pallet]) -> Int {
  rows.sum(row => if row.pallet is none or done.any(pallet => row.pallet == pallet.number) {
    exact_weight_of(row)
  } else {
    0
  })
}

proof fn one_more_pallet(rows: [Row], all: [Pallet], at: Int) {
  require 0 <= at < all.size, every i in 0..at { all[i].number != all[at].number }
  claim weight_so_far(rows, all[..at + 1])
    == weight_so_far(rows, all[..at])
      + rows.filter(row => row.pallet == all[at].number).sum(row => weight_of(row))
  claim exact_weight_so_far(rows, all[..at + 1])
    == exact_weight_so_far(rows, all[..at])
      + rows.filter(row => row.pallet == all[at].number).sum(row => exact_weight_of(row))

  if rows.size > 0 { one_more_pallet(rows[..rows.size - 1], all, at) }
}

proof fn loose_rows_add_up(shipment: Shipment, pieces: [Pieces]) {
  spec loose = shipment.rows.filter(row => row.pallet is none)

  require pieces.size == loose.size
  require every i in 0..loose.size {
    pieces[i].count == count_of(loose[i])
      and pieces[i].weight == loose[i].carton.gross.grams()
      and pieces[i].volume == rounded_volume_of(loose[i].carton.size)
      and pieces[i].exact_weight == loose[i].carton.gross.picograms()
      and pieces[i].exact_volume == exact_volume_of(loose[i].carton.size)
  }

  claim adds_up_to(shipment, pieces, 0)

  prove pieces.sum(alike => alike.weight * alike.count) == loose.sum(row => weight_of(row))
  prove weight_in(pieces) == loose.sum(row => exact_weight_of(row))
  prove volume_in(pieces) == exact_loose_volume(shipment)
  prove if shipment.carrier is some(carrier) {
    billed_one_by_one(pieces, carrier) == billed_loose(shipment, carrier)
  }
}

proof fn empty_pallet_adds_nothing(shipment: Shipment, pieces: [Pieces], at: Int) {
  require 0 <= at < shipment.pallets.size, adds_up_to(shipment, pieces, at)
  require shipment.load_of(shipment.pallets[at]).size == 0
  claim adds_up_to(shipment, pieces, at + 1)

  one_more_pallet(shipment.rows, shipment.pallets, at)
  prove tare_if_used(shipment.pallets[at], shipment.rows) == 0
  prove exact_tare_if_used(shipment.pallets[at], shipment.rows) == 0
}

proof fn loaded_pallet_adds_a_piece(shipment: Shipment, pieces: [Pieces], at: Int, piece: Pieces) {
  require 0 <= at < shipment.pallets.size, adds_up_to(shipment, pieces, at)

  spec pallet = shipment.pallets[at]
  spec load = shipment.load_of(pallet)

  require load.size > 0, piece.count == 1
  require piece.weight == loaded_weight(pallet, load), piece.volume == loaded_volume(pallet, load)
  require piece.exact_weight == exact_loaded_weight(pallet, load)
  require piece.exact_volume == exact_loaded_volume(pallet, load)

  claim adds_up_to(shipment, pieces + [piece], at + 1)

  one_more_pallet(shipment.rows, shipment.pallets, at)
  prove tare_if_used(pallet, shipment.rows) == pallet.tare.grams()
  prove piece.volume * piece.count == volume_if_used(shipment, pallet)
  prove exact_tare_if_used(pallet, shipment.rows) == pallet.tare.picograms()
  prove piece.exact_volume * piece.count == exact_volume_if_used(shipment, pallet)
  prove if shipment.carrier is some(carrier) {
    billed(piece.exact_weight, piece.exact_volume, carrier) * piece.count
      == billed_if_used(shipment, pallet, carrier)
  }
}
