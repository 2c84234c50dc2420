// A pallet, and its size and weight once it's loaded.
import ./boxes { ExactBox, RoundedBox }
import ./cartons { PalletNumber, Row, count_of, exact_weight_of }
import ./estimating
import ./units { Attoliters, Dimensions, Picograms, Weight, exact_side }

pub data Pallet {
  number: PalletNumber,
  // The size and the weight of the empty pallet.
  base: Dimensions,
  tare: Weight,
  // Its size when loaded. Until that's measured, it's estimated from the cartons.
  measured: Dimensions? = none,
  // The load with which that size was last entered or confirmed.
  measured_with: LoadShape? = none,
}

// All that a measured size depends on: the empty pallet's size, and how many cartons of each size
// are on it, as they're shown.
pub data LoadShape { base: RoundedBox, cartons: Map<RoundedBox, Int> }

pub fn Pallet.estimate(self, load: [Row]) -> ExactBox { estimating.estimate(@base, load) }

pub fn Pallet.exact_box(self, load: [Row]) -> ExactBox {
  if @measured is some(size) { ExactBox.of(size) } else { @estimate(load) }
}

pub fn Pallet.rounded_box(self, load: [Row]) -> RoundedBox { @exact_box(load).rounded() }

pub fn Pallet.attoliters(self, load: [Row]) -> Attoliters { @exact_box(load).attoliters() }

pub spec fn exact_loaded_weight(pallet: Pallet, load: [Row]) -> Int {
  load.sum(row => exact_weight_of(row)) + pallet.tare.picograms()
}

pub fn Pallet.picograms(self, load: [Row]) -> Picograms {
  load.sum(row => row.carton.gross.picograms() * row.numbers.count()) + @tare.picograms()
}

spec fn count_of_size(load: [Row], size: RoundedBox) -> Int {
  load.sum(row => if RoundedBox.of(row.carton.size) == size { count_of(row) } else { 0 })
}

pub spec fn LoadShape.describes(self, pallet: Pallet, load: [Row]) -> Bool {
  @base == RoundedBox.of(pallet.base)
    and every size: RoundedBox { (@cartons.get(size) else 0) == count_of_size(load, size) }
}

pub fn Pallet.shape(self, load: [Row]) -> LoadShape {
  claim result.describes(self, load)

  var counts = Map<RoundedBox, Int>()
  for at, row in load {
    invariant every size: RoundedBox {
      (counts.get(size) else 0) == count_of_size(load[..at], size)
    }

    counts.get_or_insert(RoundedBox.of(row.carton.size), 0) += row.numbers.count()
  }

  LoadShape { base: RoundedBox.of(@base), cartons: counts }
}

// Says whether an upright carton stays inside the pallet's edges, facing one way or the other.
pub spec fn Pallet.has_room_for(self, size: Dimensions) -> Bool {
  (length, width) = (exact_side(@base.length), exact_side(@base.width))
  (exact_side(size.length) <= length and exact_side(size.width) <= width)
    or (exact_side(size.width) <= length and exact_side(size.length) <= width)
}

pub fn Pallet.is_overhung_by(self, size: Dimensions) -> Bool {
  claim result == not @has_room_for(size)

  (floor, box) = (ExactBox.of(@base).lengthwise(), ExactBox.of(size).lengthwise())
  box.length > floor.length or box.width > floor.width
}
