// A pallet, and the space that it takes up once it's loaded.
import ./boxes { ExactBox, RoundedBox, longer_side, shorter_side }
import ./cartons { PalletNumber, Row }
import ./units { Attoliters, Dimensions, Picograms, Weight, exact_side, exact_volume_of }

pub data Pallet {
  number: PalletNumber,
  // The size and the weight of the empty pallet.
  base: Dimensions,
  tare: Weight,
  // Its size when loaded. Until that's measured, it's estimated from the cartons.
  measured: Dimensions? = none,
  // The load with which that size was last entered or confirmed.
  measured_with: LoadShape? = none,
}

// All that a measured size depends on: the empty pallet's size, and how many cartons of each size
// are on it, as they're shown.
pub data LoadShape { base: RoundedBox, cartons: Map<RoundedBox, Int> }

pub fn Pallet.exact_box(self, load: [Row]) -> ExactBox {
  if @measured is some(size) { ExactBox.of(size) } else { @estimate(load) }
}

pub fn Pallet.rounded_box(self, load: [Row]) -> RoundedBox { @exact_box(load).rounded() }

pub fn Pallet.attoliters(self, load: [Row]) -> Attoliters { @exact_box(load).attoliters() }

pub fn Pallet.picograms(self, load: [Row]) -> Picograms {
  load.sum(row => row.carton.gross.picograms() * row.numbers.count()) + @tare.picograms()
}

spec fn count_of_size(load: [Row], size: RoundedBox) -> Int {
  load.sum(row => if RoundedBox.of(row.carton.size) == size {
    row.numbers.last - row.numbers.first + 1
  } else {
    0
  })
}

pub spec fn LoadShape.describes(self, pallet: Pallet, load: [Row]) -> Bool {
  @base == RoundedBox.of(pallet.base)
    and every size: RoundedBox { (@cartons.get(size) else 0) == count_of_size(load, size) }
}

pub fn Pallet.shape(self, load: [Row]) -> LoadShape {
  claim result.describes(self, load)

  var counts = Map<RoundedBox, Int>()
  for at, row in load {
    invariant every size: RoundedBox {
      (counts.get(size) else 0) == count_of_size(load[..at], size)
    }

    counts.get_or_insert(RoundedBox.of(row.carton.size), 0) += row.numbers.count()
  }

  LoadShape { base: RoundedBox.of(@base), cartons: counts }
}

// Says whether an upright carton stays inside the pallet's edges, facing one way or the other.
pub spec fn Pallet.has_room_for(self, size: Dimensions) -> Bool {
  (length, width) = (exact_side(@base.length), exact_side(@base.width))
  (exact_side(size.length) <= length and exact_side(size.width) <= width)
    or (exact_side(size.width) <= length and exact_side(size.length) <= width)
}

pub fn Pallet.is_overhung_by(self, size: Dimensions) -> Bool {
  claim result == not @has_room_for(size)

  (floor, box) = (ExactBox.of(@base).lengthwise(), ExactBox.of(size).lengthwise())
  box.length > floor.length or box.width > floor.width
}

spec fn exact_stack_volume(stack: (ExactBox, Int)) -> Int {
  stack.0.length * stack.0.width * stack.0.height * stack.1
}

// Stacks the cartons upright in layers, the tallest first. Shorter cartons fill out a layer that
// taller ones began. A carton that's larger than the pallet overhangs it, but that gives no other
// carton more room.
pub fn Pallet.estimate(self, load: [Row]) -> ExactBox {
  claim never panics

  // She's never quoted for less space than the pallet and its cartons fill.
  claim result.length * result.width * result.height
    >= exact_volume_of(@base)
      + load.sum(row => exact_volume_of(row.carton.size) * row.numbers.count())

  // Its length and width cover the pallet and every carton, and are no more than one of those
  // needs.
  claim result.covers(@base) and every row in load { result.covers(row.carton.size) }
  claim result.length == longer_side(@base)
    or any row in load { result.length == longer_side(row.carton.size) }
  claim result.width == shorter_side(@base)
    or any row in load { result.width == shorter_side(row.carton.size) }

  var stacks = load.map(row => (ExactBox.of(row.carton.size).lengthwise(), row.numbers.count()))

  // Turning and sorting the cartons leaves their volume as it was.
  prove every at, row in load {
    exact_stack_volume(stacks[at]) == exact_volume_of(row.carton.size) * row.numbers.count()
  }

  prove stacks.sum(stack => exact_stack_volume(stack))
    == load.sum(row => exact_volume_of(row.carton.size) * row.numbers.count())

  stacks.sort_by(((box, _)) => (-box.height, box.length, box.width))
  prove every stack in stacks {
    0 < stack.0.height <= 200_000_500 and 1 <= stack.1 <= 999_999
  }

  base = ExactBox.of(@base).lengthwise()
  var whole = base
  for at, (box, _) in stacks {
    invariant every stack in stacks[..at] {
      stack.0.length <= whole.length and stack.0.width <= whole.width
    }

    invariant whole.length >= base.length and whole.width >= base.width
    invariant whole.height == base.height
    invariant whole.length == base.length or any stack in stacks { whole.length == stack.0.length }
    invariant whole.width == base.width or any stack in stacks { whole.width == stack.0.width }

    whole = whole.covering(box)
  }

  var top = Layer {}
  spec area = whole.length * whole.width
  spec var top_height = 200_000_500

  // Before any carton is stacked, there's room for the pallet itself.
  prove base.length * base.width * base.height == exact_volume_of(@base)
  prove area >= base.length * base.width
  prove area * whole.height >= exact_volume_of(@base)
  for at, (box, count) in stacks {
    spec spare = area * whole.height
      - exact_volume_of(@base)
      - stacks[..at].sum(stack => exact_stack_volume(stack))

    invariant whole.height <= (at + 1) * 200_000_500_000_000

    // The space that nothing fills yet is at least the free share of the top layer.
    invariant spare >= 0 and spare * top.places >= top.free * area * top_height

    floor = base.covering(box)
    prove floor.length <= whole.length and floor.width <= whole.width
    spec before = top
    layers = top.add(count, cartons_per_layer(floor, box))
    proof one_more_stack(spare, area, top_height, before, top, box, count, layers)
    spec top_height = box.height
    whole.height += box.height * layers
  }

  whole
}

// More than the smallest cartons that fit on the largest pallet.
const max_per_layer = 500_000_000

// A pallet's top layer has `free` of its `places` left, for cartons like the last that was added.
data Layer { free: Int = 0, places: Int = 1 } where 0 <= free < places <= max_per_layer

// Fills out this layer and stacks the rest of the cartons above it. Returns the layers that adds.
fn Layer.add(edit self, count: Int, per_layer: Int) -> Int {
  require 1 <= count <= 999_999, 1 <= per_layer <= max_per_layer
  claim 0 <= result <= count and @places == per_layer
  claim (old self).has_share_for(count + @free - result * per_layer, per_layer)

  room = @free * per_layer / @places
  layers = max(count - room, 0).ceil_div(per_layer)
  self = Layer { free: room + layers * per_layer - count, places: per_layer }
  layers
}

spec fn Layer.has_share_for(self, count: Int, per_layer: Int) -> Bool {
  count * @places <= @free * per_layer
}

proof fn one_more_stack(
  spare: Int,
  area: Int,
  top_height: Int,
  before: Layer,
  after: Layer,
  box: ExactBox,
  count: Int,
  layers: Int,
) {
  spec room = count + after.free - layers * after.places
  spec now_spare = spare + layers * area * box.height - box.length * box.width * box.height * count

  require spare * before.places >= before.free * area * top_height
  require count > 0, box.height <= top_height, after.places * (box.length * box.width) <= area
  require before.has_share_for(room, after.places)

  claim now_spare * after.places >= after.free * area * box.height
  claim now_spare >= 0

  prove area > 0
  prove spare * after.places >= room * area * box.height
}

// All the cartons in a layer face the same way, whichever way fits more.
fn cartons_per_layer(floor: ExactBox, box: ExactBox) -> Int {
  claim result <= max_per_layer and result * (box.length * box.width) <= floor.length * floor.width
  claim if box.length <= floor.length and box.width <= floor.width { result >= 1 }

  along = (floor.length / box.length) * (floor.width / box.width)
  across = (floor.length / box.width) * (floor.width / box.length)
  proof grid_fits(floor.length, floor.width, box.length, box.width)
  proof grid_fits(floor.length, floor.width, box.width, box.length)
  max(along, across)
}

proof fn grid_fits(length: Int, width: Int, long: Int, wide: Int) {
  require length > 0, width > 0, long > 0, wide > 0
  claim (length / long) * (width / wide) * (long * wide) <= length * width
}
