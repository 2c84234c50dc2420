// The two checks of a pallet's measured size: that it belongs to the load, and has room for it.
import ./boxes { ExactBox }
import ./cartons { Row }
import ./pallets { Pallet }
import ./units { exact_volume_of }

// Says whether a pallet's measured size, if it has one, belongs to this load.
pub spec fn is_measured_with(pallet: Pallet, load: [Row]) -> Bool {
  pallet.measured is none or (pallet.measured_with is some(shape) and shape.describes(pallet, load))
}

// An empty pallet isn't shipped, so its size doesn't matter.
pub fn is_size_stale(pallet: Pallet, load: [Row]) -> Bool {
  claim result or load.is_empty() or is_measured_with(pallet, load)

  pallet.measured is not none and not load.is_empty() and pallet.measured_with != pallet.shape(load)
}

// Says whether a pallet's measured size, if it has one, has at least the exact volume of it and its
// cartons.
pub spec fn is_measured_in_full(pallet: Pallet, load: [Row]) -> Bool {
  size = pallet.measured else return true
  exact_volume_of(size)
    >= exact_volume_of(pallet.base)
      + load.sum(row => exact_volume_of(row.carton.size) * row.numbers.count())
}

// A measured size can't be right unless it covers the empty pallet, and what's above that has room
// for each carton, and for the volume of them all.
pub fn is_measured_too_small(pallet: Pallet, load: [Row]) -> Bool {
  claim result or is_measured_in_full(pallet, load)

  size = pallet.measured else return false
  (whole, base) = (ExactBox.of(size).lengthwise(), ExactBox.of(pallet.base).lengthwise())
  if whole.length < base.length or whole.width < base.width or whole.height <= base.height {
    return true
  }

  above: [i128; 3] = [whole.length, whole.width, whole.height - base.height]
  filled = load.sum(row => row.carton.size.attoliters() * row.numbers.count())
  prove whole.attoliters() == exact_volume_of(size)
    and base.attoliters() == exact_volume_of(pallet.base)
  prove whole.length * whole.width >= base.length * base.width

  filled > above[0] * above[1] * above[2]
    or load.any(row => not ExactBox.of(row.carton.size).fits_in(above))
}
