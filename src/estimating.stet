// Estimating the size of a loaded pallet that hasn't been measured.
part proofs/estimating

import ./boxes { ExactBox, longer_side, shorter_side }
import ./cartons { Row }
import ./spans { max_carton_number }
import ./units { Dimensions, exact_volume_of, max_exact_side }

// Stacks the cartons upright in layers, the tallest first. Shorter cartons fill out a layer that
// taller ones began. A carton that's larger than the pallet overhangs it, but that gives no other
// carton more room.
pub fn estimate(base: Dimensions, load: [Row]) -> ExactBox {
  claim never panics

  // She's never quoted for less space than the pallet and its cartons fill.
  claim result.length * result.width * result.height
    >= exact_volume_of(base)
      + load.sum(row => exact_volume_of(row.carton.size) * row.numbers.count())

  // Its length and width cover the pallet and every carton, and are no more than one of those
  // needs.
  claim result.covers(base) and every row in load { result.covers(row.carton.size) }
  claim result.length == longer_side(base)
    or any row in load { result.length == longer_side(row.carton.size) }
  claim result.width == shorter_side(base)
    or any row in load { result.width == shorter_side(row.carton.size) }

  deck = ExactBox.of(base).lengthwise()
  stacks = tallest_first(load)
  bottom = footprint(deck, stacks)
  proof footprint_holds_pallet(bottom, base)
  stacked(stacks, deck, bottom)
}

// One row's cartons, each with its longer side along the pallet's.
data Stack { box: ExactBox, count: Int }
  where box.height <= max_exact_side and 1 <= count <= max_carton_number

spec fn Stack.exact_volume(self) -> Int { @box.length * @box.width * @box.height * @count }

fn Stack.of(row: Row) -> Stack {
  claim result.exact_volume() == exact_volume_of(row.carton.size) * row.numbers.count()

  Stack { box: ExactBox.of(row.carton.size).lengthwise(), count: row.numbers.count() }
}

spec fn is_tallest_first(stacks: [Stack]) -> Bool {
  every i in 1..stacks.size { stacks[i].box.height <= stacks[i - 1].box.height }
}

// It's inline because every pallet is estimated again at each key.
inline fn tallest_first(load: [Row]) -> List<Stack> {
  claim result.sum(stack => stack.exact_volume())
    == load.sum(row => exact_volume_of(row.carton.size) * row.numbers.count())
  claim is_tallest_first(result)
  claim every row in load { result.has(Stack.of(row)) }
  claim every stack in result {
    any row in load { stack == Stack.of(row) }
  }

  var stacks = load.map(row => Stack.of(row))
  stacks.sort_by(stack => (-stack.box.height, stack.box.length, stack.box.width))
  stacks
}

spec fn lies_within(box: ExactBox, floor: ExactBox) -> Bool {
  box.length <= floor.length and box.width <= floor.width
}

// The empty pallet, lengthened and widened to take in any overhang.
fn footprint(deck: ExactBox, stacks: [Stack]) -> ExactBox {
  claim lies_within(deck, result) and every stack in stacks { lies_within(stack.box, result) }
  claim result.length == deck.length or any stack in stacks { result.length == stack.box.length }
  claim result.width == deck.width or any stack in stacks { result.width == stack.box.width }
  claim result.height == deck.height

  var whole = deck
  for stack in stacks { whole = whole.covering(stack.box) }
  whole
}

// The exact volume that the cartons leave free, from the top of `bottom` up to this height.
spec fn unfilled(bottom: ExactBox, height: Int, stacks: [Stack]) -> Int {
  bottom.length * bottom.width * (height - bottom.height)
    - stacks.sum(stack => stack.exact_volume())
}

// Raises `bottom`, the footprint, by each layer of cartons. `deck` is the empty pallet.
fn stacked(stacks: [Stack], deck: ExactBox, bottom: ExactBox) -> ExactBox {
  proved require is_tallest_first(stacks), bottom.height <= max_exact_side
  proved require lies_within(deck, bottom)
    and every stack in stacks { lies_within(stack.box, bottom) }
  claim result.length == bottom.length and result.width == bottom.width
  claim unfilled(bottom, result.height, stacks) >= 0

  var height = bottom.height, top = Layer {}
  for at, stack in stacks {
    // The height can't overflow, even if each carton takes a layer of its own.
    invariant bottom.height <= height <= bottom.height + at * max_carton_number * max_exact_side

    // The cartons so far fit, and so would any that fill out the top layer.
    invariant has_room(bottom, height, top, stacks[..at])

    spec before = top
    layers = top.add(stack.count, cartons_per_layer(deck.covering(stack.box), stack.box))
    proof stacking_keeps_room(bottom, height, before, top, stacks, at, layers)
    added: Int = Int(stack.box.height) * layers  // This is quicker than in 128 bits.
    height += added
  }

  ExactBox { ..bottom, height }
}

// More than the smallest cartons that fit on the largest pallet.
const max_per_layer = 500_000_000

// A pallet's top layer has `free` of its `places` left, for cartons like the last that was added.
data Layer { free: Int = 0, places: Int = 1 } where 0 <= free < places <= max_per_layer

// Fills out this layer and stacks the rest of the cartons above it. Returns the layers that adds.
fn Layer.add(edit self, count: Int, per_layer: Int) -> Int {
  require 1 <= count <= max_carton_number, 1 <= per_layer <= max_per_layer
  claim 0 <= result <= count and @places == per_layer
  claim (old self).has_share_for(count + @free - result * per_layer, per_layer)

  room = @free * per_layer / @places
  layers = max(count - room, 0).ceil_div(per_layer)
  self = Layer { free: room + layers * per_layer - count, places: per_layer }
  layers
}

spec fn Layer.has_share_for(self, count: Int, per_layer: Int) -> Bool {
  count * @places <= @free * per_layer
}

// All the cartons in a layer face the same way, whichever way fits more.
fn cartons_per_layer(floor: ExactBox, box: ExactBox) -> Int {
  claim result <= max_per_layer and result * (box.length * box.width) <= floor.length * floor.width
  claim if box.length <= floor.length and box.width <= floor.width { result >= 1 }

  along = (floor.length / box.length) * (floor.width / box.width)
  across = (floor.length / box.width) * (floor.width / box.length)
  proof grid_fits(floor.length, floor.width, box.length, box.width)
  proof grid_fits(floor.length, floor.width, box.width, box.length)
  max(along, across)
}
