// A pallet, and the space that it takes up once it's loaded.
import ./cartons { PalletNumber, Row }
import ./figures
import ./units { Attoliters, CubicCentimeters, Dimensions, Picograms, Side, Weight }

pub data Pallet {
  number: PalletNumber,
  // The size and the weight of the empty pallet.
  base: Dimensions,
  tare: Weight,
  // Its size when loaded. Until that's measured, it's estimated from the cartons.
  measured: Dimensions? = none,
  // The load with which that size was last entered or confirmed.
  measured_with: LoadShape? = none,
}

// All that a loaded pallet's size depends on: the empty pallet's, and how many cartons of each size
// are on it.
pub data LoadShape { base: Outline, cartons: Map<Outline, Int> }

// The box around a pallet or a carton, in tenths of a millimeter. An estimate can be any height.
pub data Outline { length: Side, width: Side, height: i128 } where height > 0

pub fn Outline.of(size: Dimensions) -> Outline {
  Outline { length: size.length.tenths(), width: size.width.tenths(), height: size.height.tenths() }
}

pub fn Outline.volume(self) -> CubicCentimeters { units.box_volume(@length, @width, @height) }

// Gives the three sides in centimeters.
pub fn Outline.text(self) -> Text {
  "{figures.centimeters(@length)}x{figures.centimeters(@width)}x{figures.centimeters(@height)}"
}

// The same box, still upright, with its longer side first.
fn Outline.lengthwise(self) -> Outline {
  Outline { length: max(@length, @width), width: min(@length, @width), height: @height }
}

pub fn Pallet.outline(self, load: [Row]) -> Outline {
  if @measured is some(size) { Outline.of(size) } else { @estimate(load) }
}

// A measured size counts as it was typed, and an estimate as it's shown.
pub fn Pallet.attoliters(self, load: [Row]) -> Attoliters {
  if @measured is some(size) { size.attoliters() } else { @estimate(load).space() * 1_000_000_000 }
}

pub fn Pallet.picograms(self, load: [Row]) -> Picograms {
  load.sum(row => row.carton.gross.picograms() * row.numbers.count()) + @tare.picograms()
}

spec fn count_of_size(load: [Row], size: Outline) -> Int {
  load.sum(row => if Outline.of(row.carton.size) == size {
    row.numbers.last - row.numbers.first + 1
  } else {
    0
  })
}

spec fn LoadShape.describes(self, pallet: Pallet, load: [Row]) -> Bool {
  @base == Outline.of(pallet.base)
    and every size: Outline { (@cartons.get(size) else 0) == count_of_size(load, size) }
}

pub fn Pallet.shape(self, load: [Row]) -> LoadShape {
  claim result.describes(self, load)

  var counts = Map<Outline, Int>()
  for at, row in load {
    invariant every size: Outline { (counts.get(size) else 0) == count_of_size(load[..at], size) }

    counts.get_or_insert(Outline.of(row.carton.size), 0) += row.numbers.count()
  }

  LoadShape { base: Outline.of(@base), cartons: counts }
}

// Says whether a pallet's measured size, if it has one, belongs to this load.
pub spec fn Pallet.is_measured_with(self, load: [Row]) -> Bool {
  @measured is none or (@measured_with is some(shape) and shape.describes(self, load))
}

// An empty pallet isn't shipped, so its size doesn't matter.
pub fn Pallet.is_size_stale(self, load: [Row]) -> Bool {
  claim result or load.is_empty() or @is_measured_with(load)

  @measured is not none and not load.is_empty() and @measured_with != @shape(load)
}

spec fn exact_space(size: Dimensions) -> Int {
  size.length.tenths() * size.width.tenths() * size.height.tenths()
}

// Says whether a pallet's measured size, if it has one, is at least the space that it and its
// cartons fill.
pub spec fn Pallet.is_measured_in_full(self, load: [Row]) -> Bool {
  size = @measured else return true
  exact_space(size)
    >= exact_space(@base) + load.sum(row => exact_space(row.carton.size) * row.numbers.count())
}

fn Outline.space(self) -> i128 { @height * @length * @width }

// Says whether a box fits inside this one with any of its sides up.
fn Outline.fits_around(self, box: Outline) -> Bool {
  (outer, inner) = (@shortest_first(), box.shortest_first())
  inner[0] <= outer[0] and inner[1] <= outer[1] and inner[2] <= outer[2]
}

fn Outline.shortest_first(self) -> List<i128> { [i128(@length), i128(@width), @height].sorted() }

// A measured size can't be right unless it covers the empty pallet, and what's above that has room
// for each carton, and for the volume of them all.
pub fn Pallet.is_measured_too_small(self, load: [Row]) -> Bool {
  claim result or @is_measured_in_full(load)

  size = @measured else return false
  (whole, base) = (Outline.of(size).lengthwise(), Outline.of(@base).lengthwise())
  if whole.length < base.length or whole.width < base.width or whole.height <= base.height {
    return true
  }

  above = Outline { ..whole, height: whole.height - base.height }
  filled = load.sum(row => Outline.of(row.carton.size).space() * row.numbers.count())
  prove whole.space() == exact_space(size) and base.space() == exact_space(@base)
  prove whole.length * whole.width >= base.length * base.width

  filled > above.space() or load.any(row => not above.fits_around(Outline.of(row.carton.size)))
}

// Says whether an upright carton stays inside the pallet's edges, facing one way or the other.
pub spec fn Pallet.has_room_for(self, size: Dimensions) -> Bool {
  (length, width) = (@base.length.tenths(), @base.width.tenths())
  (size.length.tenths() <= length and size.width.tenths() <= width)
    or (size.width.tenths() <= length and size.length.tenths() <= width)
}

pub fn Pallet.is_overhung_by(self, size: Dimensions) -> Bool {
  claim result == not @has_room_for(size)

  (floor, box) = (Outline.of(@base).lengthwise(), Outline.of(size).lengthwise())
  box.length > floor.length or box.width > floor.width
}

spec fn stack_space(stack: (Outline, Int)) -> Int {
  stack.0.length * stack.0.width * stack.0.height * stack.1
}

// Stacks the cartons upright in layers, the tallest first. Shorter cartons fill out a layer that
// taller ones began. A carton that's larger than the pallet overhangs it, but that gives no other
// carton more room.
pub fn Pallet.estimate(self, load: [Row]) -> Outline {
  claim never panics

  // She's never quoted for less space than the pallet and its cartons fill.
  claim result.length * result.width * result.height
    >= exact_space(@base) + load.sum(row => exact_space(row.carton.size) * row.numbers.count())

  var stacks = load.map(row => (Outline.of(row.carton.size).lengthwise(), row.numbers.count()))
  stacks.sort_by(((box, _)) => (-box.height, box.length, box.width))
  prove every stack in stacks { 0 < stack.0.height <= 200_000 and 1 <= stack.1 <= 999_999 }

  base = Outline.of(@base).lengthwise()
  var outline = base
  for at, (box, _) in stacks {
    invariant every stack in stacks[..at] {
      stack.0.length <= outline.length and stack.0.width <= outline.width
    }

    invariant outline.length >= max(@base.length.tenths(), @base.width.tenths())
    invariant outline.width >= min(@base.length.tenths(), @base.width.tenths())

    outline.length = max(outline.length, box.length)
    outline.width = max(outline.width, box.width)
  }

  // The top layer has `free` of its `places` left, for cartons like the last that was added.
  var free = 0, places = 1
  spec area = outline.length * outline.width
  spec var top = 200_000
  for at, (box, count) in stacks {
    spec spare =
      area * outline.height - exact_space(@base) - stacks[..at].sum(stack => stack_space(stack))

    invariant 0 <= free < places <= 400_000_000 and outline.height <= (at + 1) * 200_000_000_000

    // The space that nothing fills yet is at least the free share of the top layer.
    invariant spare >= 0 and spare * places >= free * area * top

    per_layer = cartons_per_layer(base, box)
    room = free * per_layer / places
    layers = max(count - room, 0).ceil_div(per_layer)
    proof one_more_stack(spare, area, top, free, places, box, count, per_layer, room, layers)
    spec top = box.height
    outline.height += box.height * layers
    free = room + layers * per_layer - count
    places = per_layer
  }

  outline
}

proof fn one_more_stack(
  spare: Int,
  area: Int,
  top: Int,
  free: Int,
  places: Int,
  box: Outline,
  count: Int,
  per_layer: Int,
  room: Int,
  layers: Int,
) {
  require 0 <= free < places, spare * places >= free * area * top
  require count > 0, box.height <= top, per_layer > 0, per_layer * (box.length * box.width) <= area
  require room == free * per_layer / places, layers == max(count - room, 0).ceil_div(per_layer)

  spec now_free = room + layers * per_layer - count
  spec now_spare = spare + layers * area * box.height - box.length * box.width * box.height * count
  claim 0 <= room < per_layer and 0 <= layers <= count and 0 <= now_free < per_layer
  claim now_spare * per_layer >= now_free * area * box.height
  claim now_spare >= 0

  prove area > 0
  prove 0 <= room < per_layer and room * places <= free * per_layer
}

// They stand on the pallet's top, lengthened or widened only as far as one of them needs, and all
// face the same way, whichever way fits more. Both boxes have their longer side first.
fn cartons_per_layer(base: Outline, box: Outline) -> Int {
  claim 1 <= result <= 400_000_000
  claim result * (box.length * box.width)
    <= max(base.length, box.length) * max(base.width, box.width)

  (length, width) = (max(base.length, box.length), max(base.width, box.width))
  along = (length / box.length) * (width / box.width)
  across = (length / box.width) * (width / box.length)
  max(along, across)
}
