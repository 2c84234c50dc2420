// A pallet, and the space that it takes up once it's loaded.
import ./cartons { PalletNumber, Row }
import ./figures
import ./units { CubicCentimeters, Dimensions, Side, Weight }

pub data Pallet {
  number: PalletNumber,
  // The size and the weight of the empty pallet.
  base: Dimensions,
  tare: Weight,
  // Its size when loaded. Until that's measured, it's estimated from the cartons.
  measured: Dimensions? = none,
}

// The box around a pallet or a carton, in tenths of a millimeter. An estimate can be any height.
pub data Outline { length: Side, width: Side, height: i128 } where height > 0

pub fn Outline.of(size: Dimensions) -> Outline {
  Outline { length: size.length.tenths(), width: size.width.tenths(), height: size.height.tenths() }
}

pub fn Outline.volume(self) -> CubicCentimeters { units.box_volume(@length, @width, @height) }

// Gives the three sides in centimeters.
pub fn Outline.text(self) -> Text {
  "{figures.centimeters(@length)}x{figures.centimeters(@width)}x{figures.centimeters(@height)}"
}

// The same box, still upright, with its longer side first.
fn Outline.lengthwise(self) -> Outline {
  Outline { length: max(@length, @width), width: min(@length, @width), height: @height }
}

pub fn Pallet.outline(self, load: [Row]) -> Outline {
  if @measured is some(size) { Outline.of(size) } else { @estimate(load) }
}

// Stacks the cartons upright in layers, the tallest first. Shorter cartons fill out a layer that
// taller ones began, and a carton that's larger than the pallet overhangs it.
pub fn Pallet.estimate(self, load: [Row]) -> Outline {
  var stacks = load.map(row => (Outline.of(row.carton.size).lengthwise(), row.numbers.count()))
  stacks.sort_by(((box, _)) => (-box.height, box.length, box.width))

  var outline = Outline.of(@base).lengthwise()
  for (box, _) in stacks {
    outline.length = max(outline.length, box.length)
    outline.width = max(outline.width, box.width)
  }

  // The top layer has `free` of its `places` left, for cartons like the last that was added.
  var free = 0, places = 1
  for (box, count) in stacks {
    per_layer = cartons_per_layer(outline, box)
    room = free * per_layer / places
    layers = max(count - room, 0).ceil_div(per_layer)
    outline.height += box.height * layers
    free = room + layers * per_layer - count
    places = per_layer
  }

  outline
}

// All the cartons in a layer face the same way, whichever way fits more.
fn cartons_per_layer(floor: Outline, box: Outline) -> Int {
  along = (floor.length / box.length) * (floor.width / box.width)
  across = (floor.length / box.width) * (floor.width / box.length)
  max(along, across)
}
