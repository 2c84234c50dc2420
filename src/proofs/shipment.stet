// Why the pieces that the carrier is handed count each carton and each pallet once.
part of shipment

// Says whether the pieces come to the loose cartons and the first `done` pallets.
spec fn Shipment.adds_up_to(self, pieces: [Pieces], done: Int) -> Bool {
  require 0 <= done <= @pallets.size

  pieces.sum(alike => alike.weight * alike.count)
      == weight_so_far(@rows, @pallets[..done])
        + @pallets[..done].sum(pallet => tare_if_used(pallet, @rows))
    and pieces.sum(alike => alike.volume * alike.count)
      == @loose_volume() + @pallets[..done].sum(pallet => @volume_if_used(pallet))
    and weight_in(pieces)
      == exact_weight_so_far(@rows, @pallets[..done])
        + @pallets[..done].sum(pallet => exact_tare_if_used(pallet, @rows))
    and volume_in(pieces)
      == @exact_loose_volume() + @pallets[..done].sum(pallet => @exact_volume_if_used(pallet))
    and if @carrier is some(carrier) {
      billed_one_by_one(pieces, carrier)
        == @billed_loose(carrier) + @pallets[..done].sum(pallet => @billed_if_used(pallet, carrier))
    }
}

// The weight of the cartons that are loose or on one of these pallets.
spec fn weight_so_far(rows: [Row], done: [Pallet]) -> Int {
  rows.sum(row => if row.pallet is none or done.any(pallet => row.pallet == pallet.number) {
    weight_of(row)
  } else {
    0
  })
}

spec fn exact_weight_so_far(rows: [Row], done: [Pallet]) -> Int {
  rows.sum(row => if row.pallet is none or done.any(pallet => row.pallet == pallet.number) {
    exact_weight_of(row)
  } else {
    0
  })
}

proof fn one_more_pallet(rows: [Row], all: [Pallet], at: Int) {
  require 0 <= at < all.size, every i in 0..at { all[i].number != all[at].number }
  claim weight_so_far(rows, all[..at + 1])
    == weight_so_far(rows, all[..at])
      + rows.filter(row => row.pallet == all[at].number).sum(row => weight_of(row))
  claim exact_weight_so_far(rows, all[..at + 1])
    == exact_weight_so_far(rows, all[..at])
      + rows.filter(row => row.pallet == all[at].number).sum(row => exact_weight_of(row))

  if rows.size > 0 { one_more_pallet(rows[..rows.size - 1], all, at) }
}

proof fn loose_rows_add_up(shipment: Shipment, pieces: [Pieces]) {
  spec loose = shipment.rows.filter(row => row.pallet is none)

  require pieces.size == loose.size
  require every i in 0..loose.size {
    pieces[i].count == count_of(loose[i])
      and pieces[i].weight == loose[i].carton.gross.grams()
      and pieces[i].volume == rounded_volume_of(loose[i].carton.size)
      and pieces[i].exact_weight == loose[i].carton.gross.picograms()
      and pieces[i].exact_volume == exact_volume_of(loose[i].carton.size)
  }

  claim shipment.adds_up_to(pieces, 0)

  prove pieces.sum(alike => alike.weight * alike.count) == loose.sum(row => weight_of(row))
  prove weight_in(pieces) == loose.sum(row => exact_weight_of(row))
  prove volume_in(pieces) == shipment.exact_loose_volume()
  prove if shipment.carrier is some(carrier) {
    billed_one_by_one(pieces, carrier) == shipment.billed_loose(carrier)
  }
}

proof fn empty_pallet_adds_nothing(shipment: Shipment, pieces: [Pieces], at: Int) {
  require 0 <= at < shipment.pallets.size, shipment.adds_up_to(pieces, at)
  require shipment.load_of(shipment.pallets[at]).size == 0
  claim shipment.adds_up_to(pieces, at + 1)

  one_more_pallet(shipment.rows, shipment.pallets, at)
  prove tare_if_used(shipment.pallets[at], shipment.rows) == 0
  prove exact_tare_if_used(shipment.pallets[at], shipment.rows) == 0
}

proof fn loaded_pallet_adds_a_piece(shipment: Shipment, pieces: [Pieces], at: Int, piece: Pieces) {
  require 0 <= at < shipment.pallets.size, shipment.adds_up_to(pieces, at)

  spec pallet = shipment.pallets[at]
  spec load = shipment.load_of(pallet)

  require load.size > 0, piece.count == 1
  require piece.weight == loaded_weight(pallet, load), piece.volume == loaded_volume(pallet, load)
  require piece.exact_weight == exact_loaded_weight(pallet, load)
  require piece.exact_volume == exact_loaded_volume(pallet, load)

  claim shipment.adds_up_to(pieces + [piece], at + 1)

  one_more_pallet(shipment.rows, shipment.pallets, at)
  prove tare_if_used(pallet, shipment.rows) == pallet.tare.grams()
  prove piece.volume * piece.count == shipment.volume_if_used(pallet)
  prove exact_tare_if_used(pallet, shipment.rows) == pallet.tare.picograms()
  prove piece.exact_volume * piece.count == shipment.exact_volume_if_used(pallet)
  prove if shipment.carrier is some(carrier) {
    billed(piece.exact_weight, piece.exact_volume, carrier) * piece.count
      == shipment.billed_if_used(pallet, carrier)
  }
}
