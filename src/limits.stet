// How high and how heavy a loaded pallet the carrier will take.
import ./cartons { Row, fits_in_memory }
import ./pallets { Pallet, exact_loaded_weight }
import ./units { Length, Weight, exact_side }

// Both include the pallet itself. Where one is none, there's no limit.
pub data Limits { height: Length? = none, weight: Weight? = none }

// Neither a measured height nor an estimate is rounded.
pub spec fn Limits.allow_height(self, pallet: Pallet, load: [Row]) -> Bool {
  opaque

  require fits_in_memory(load)

  limit = @height else return true
  if pallet.measured is some(size) { return exact_side(size.height) <= exact_side(limit) }
  pallet.estimate(load).height <= exact_side(limit)
}

pub spec fn Limits.allow_weight(self, pallet: Pallet, load: [Row]) -> Bool {
  opaque

  limit = @weight else return true
  exact_loaded_weight(pallet, load) <= limit.picograms()
}

pub fn Limits.is_empty(self) -> Bool { @height is none and @weight is none }

// Returns just the limits that the loaded pallet is over.
pub fn Limits.broken_by(self, pallet: Pallet, load: [Row]) -> Limits {
  claim result.height == if @allow_height(pallet, load) { none } else { @height }
  claim result.weight == if @allow_weight(pallet, load) { none } else { @weight }

  var broken = Limits {}
  if @height is some(limit) and pallet.exact_box(load).height > limit.hundreds_of_nanometers() {
    broken.height = limit
  }

  if @weight is some(limit) and pallet.picograms(load) > limit.picograms() { broken.weight = limit }

  broken
}
