// Why an estimate has room for the pallet and its cartons.
part of estimating

proof fn footprint_holds_pallet(bottom: ExactBox, base: Dimensions) {
  require bottom.covers(base), bottom.height == units.exact_side(base.height)
  claim bottom.length * bottom.width * bottom.height >= exact_volume_of(base)

  prove bottom.length * bottom.width >= longer_side(base) * shorter_side(base)
}

// Says whether the volume that's still unfilled is at least the free share of the top layer.
spec fn has_room(bottom: ExactBox, height: Int, top: Layer, done: [Stack]) -> Bool {
  spare = unfilled(bottom, height, done)
  last = done.last() else return spare >= 0 and top.free == 0
  spare >= 0 and spare * top.places >= top.free * (bottom.length * bottom.width) * last.box.height
}

proof fn stacking_keeps_room(
  bottom: ExactBox,
  height: Int,
  before: Layer,
  after: Layer,
  stacks: [Stack],
  at: Int,
  layers: Int,
) {
  require 0 <= at < stacks.size, is_tallest_first(stacks)

  spec stack = stacks[at]
  spec area = bottom.length * bottom.width

  require has_room(bottom, height, before, stacks[..at])
  require after.places * (stack.box.length * stack.box.width) <= area
  require before.has_share_for(stack.count + after.free - layers * after.places, after.places)

  claim has_room(bottom, height + stack.box.height * layers, after, stacks[..at + 1])

  one_more_stack(
    unfilled(bottom, height, stacks[..at]),
    area,
    stacks[max(at - 1, 0)].box.height,
    before,
    after,
    stack.box,
    stack.count,
    layers,
  )
}

proof fn one_more_stack(
  spare: Int,
  area: Int,
  top_height: Int,
  before: Layer,
  after: Layer,
  box: ExactBox,
  count: Int,
  layers: Int,
) {
  spec room = count + after.free - layers * after.places
  spec now_spare = spare + layers * area * box.height - box.length * box.width * box.height * count

  require spare * before.places >= before.free * area * top_height
  require count > 0, box.height <= top_height, after.places * (box.length * box.width) <= area
  require before.has_share_for(room, after.places)

  claim now_spare * after.places >= after.free * area * box.height
  claim now_spare >= 0

  prove area > 0
  prove spare * after.places >= room * area * box.height
}

proof fn grid_fits(length: Int, width: Int, long: Int, wide: Int) {
  require length > 0, width > 0, long > 0, wide > 0
  claim (length / long) * (width / wide) * (long * wide) <= length * width
}
