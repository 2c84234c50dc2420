// Estimating the size of a loaded pallet that hasn't been measured.
part proofs/estimating

import ./boxes { ExactBox, longer_side, shorter_side }
import ./cartons { Row }
import ./units { Dimensions, exact_volume_of }

spec fn exact_stack_volume(stack: (ExactBox, Int)) -> Int {
  stack.0.length * stack.0.width * stack.0.height * stack.1
}

// Stacks the cartons upright in layers, the tallest first. Shorter cartons fill out a layer that
// taller ones began. A carton that's larger than the pallet overhangs it, but that gives no other
// carton more room.
pub fn estimate(base: Dimensions, load: [Row]) -> ExactBox {
  claim never panics

  // She's never quoted for less space than the pallet and its cartons fill.
  claim result.length * result.width * result.height
    >= exact_volume_of(base)
      + load.sum(row => exact_volume_of(row.carton.size) * row.numbers.count())

  // Its length and width cover the pallet and every carton, and are no more than one of those
  // needs.
  claim result.covers(base) and every row in load { result.covers(row.carton.size) }
  claim result.length == longer_side(base)
    or any row in load { result.length == longer_side(row.carton.size) }
  claim result.width == shorter_side(base)
    or any row in load { result.width == shorter_side(row.carton.size) }

  var stacks = load.map(row => (ExactBox.of(row.carton.size).lengthwise(), row.numbers.count()))

  // Turning and sorting the cartons leaves their volume as it was.
  prove every at, row in load {
    exact_stack_volume(stacks[at]) == exact_volume_of(row.carton.size) * row.numbers.count()
  }

  prove stacks.sum(stack => exact_stack_volume(stack))
    == load.sum(row => exact_volume_of(row.carton.size) * row.numbers.count())

  stacks.sort_by(((box, _)) => (-box.height, box.length, box.width))
  prove every stack in stacks {
    0 < stack.0.height <= 200_000_500 and 1 <= stack.1 <= 999_999
  }

  deck = ExactBox.of(base).lengthwise()
  var whole = deck
  for at, (box, _) in stacks {
    invariant every stack in stacks[..at] {
      stack.0.length <= whole.length and stack.0.width <= whole.width
    }

    invariant whole.length >= deck.length and whole.width >= deck.width
    invariant whole.height == deck.height
    invariant whole.length == deck.length or any stack in stacks { whole.length == stack.0.length }
    invariant whole.width == deck.width or any stack in stacks { whole.width == stack.0.width }

    whole = whole.covering(box)
  }

  var top = Layer {}
  spec area = whole.length * whole.width
  spec var top_height = 200_000_500

  // Before any carton is stacked, there's room for the pallet itself.
  prove deck.length * deck.width * deck.height == exact_volume_of(base)
  prove area >= deck.length * deck.width
  prove area * whole.height >= exact_volume_of(base)
  for at, (box, count) in stacks {
    spec spare = area * whole.height
      - exact_volume_of(base)
      - stacks[..at].sum(stack => exact_stack_volume(stack))

    invariant whole.height <= (at + 1) * 200_000_500_000_000

    // The space that nothing fills yet is at least the free share of the top layer.
    invariant spare >= 0 and spare * top.places >= top.free * area * top_height

    floor = deck.covering(box)
    prove floor.length <= whole.length and floor.width <= whole.width
    spec before = top
    layers = top.add(count, cartons_per_layer(floor, box))
    proof one_more_stack(spare, area, top_height, before, top, box, count, layers)
    spec top_height = box.height
    whole.height += box.height * layers
  }

  whole
}

// More than the smallest cartons that fit on the largest pallet.
const max_per_layer = 500_000_000

// A pallet's top layer has `free` of its `places` left, for cartons like the last that was added.
data Layer { free: Int = 0, places: Int = 1 } where 0 <= free < places <= max_per_layer

// Fills out this layer and stacks the rest of the cartons above it. Returns the layers that adds.
fn Layer.add(edit self, count: Int, per_layer: Int) -> Int {
  require 1 <= count <= 999_999, 1 <= per_layer <= max_per_layer
  claim 0 <= result <= count and @places == per_layer
  claim (old self).has_share_for(count + @free - result * per_layer, per_layer)

  room = @free * per_layer / @places
  layers = max(count - room, 0).ceil_div(per_layer)
  self = Layer { free: room + layers * per_layer - count, places: per_layer }
  layers
}

spec fn Layer.has_share_for(self, count: Int, per_layer: Int) -> Bool {
  count * @places <= @free * per_layer
}

// All the cartons in a layer face the same way, whichever way fits more.
fn cartons_per_layer(floor: ExactBox, box: ExactBox) -> Int {
  claim result <= max_per_layer and result * (box.length * box.width) <= floor.length * floor.width
  claim if box.length <= floor.length and box.width <= floor.width { result >= 1 }

  along = (floor.length / box.length) * (floor.width / box.width)
  across = (floor.length / box.width) * (floor.width / box.length)
  proof grid_fits(floor.length, floor.width, box.length, box.width)
  proof grid_fits(floor.length, floor.width, box.width, box.length)
  max(along, across)
}
