// Why an estimate has room for the pallet and its cartons.
part of estimating

proof fn one_more_stack(
  spare: Int,
  area: Int,
  top_height: Int,
  before: Layer,
  after: Layer,
  box: ExactBox,
  count: Int,
  layers: Int,
) {
  spec room = count + after.free - layers * after.places
  spec now_spare = spare + layers * area * box.height - box.length * box.width * box.height * count

  require spare * before.places >= before.free * area * top_height
  require count > 0, box.height <= top_height, after.places * (box.length * box.width) <= area
  require before.has_share_for(room, after.places)

  claim now_spare * after.places >= after.free * area * box.height
  claim now_spare >= 0

  prove area > 0
  prove spare * after.places >= room * area * box.height
}

proof fn grid_fits(length: Int, width: Int, long: Int, wide: Int) {
  require length > 0, width > 0, long > 0, wide > 0
  claim (length / long) * (width / wide) * (long * wide) <= length * width
}
