// The box around a carton or a pallet, either rounded as it's shown or exactly as it was typed.
import ./figures
import ./units {
  Attoliters, CubicCentimeters, Dimensions, ExactSide, Side, exact_side, is_nearest, min_exact_side,
}

// Its sides are in tenths of a millimeter. An estimate can be any height.
pub data RoundedBox { length: Side, width: Side, height: i128 } where height > 0

pub fn RoundedBox.of(size: Dimensions) -> RoundedBox {
  RoundedBox {
    length: size.length.tenths(),
    width: size.width.tenths(),
    height: size.height.tenths(),
  }
}

pub fn RoundedBox.volume(self) -> CubicCentimeters { units.box_volume(@length, @width, @height) }

// Gives the three sides in centimeters.
pub fn RoundedBox.text(self) -> Text {
  "{figures.centimeters(@length)}x{figures.centimeters(@width)}x{figures.centimeters(@height)}"
}

// Its sides are in units of 100 nm, so nothing is rounded. Any fit or limit is judged by this.
pub data ExactBox { length: ExactSide, width: ExactSide, height: i128 }
  where height >= min_exact_side

pub fn ExactBox.of(size: Dimensions) -> ExactBox {
  ExactBox {
    length: size.length.hundreds_of_nanometers(),
    width: size.width.hundreds_of_nanometers(),
    height: size.height.hundreds_of_nanometers(),
  }
}

// The same box, still upright, with its longer side first.
pub fn ExactBox.lengthwise(self) -> ExactBox {
  ExactBox { length: max(@length, @width), width: min(@length, @width), height: @height }
}

// Lengthens or widens this box only as far as another needs.
pub fn ExactBox.covering(self, box: ExactBox) -> ExactBox {
  ExactBox { length: max(@length, box.length), width: max(@width, box.width), height: @height }
}

pub fn ExactBox.attoliters(self) -> Attoliters { @height * @length * @width }

pub fn ExactBox.rounded(self) -> RoundedBox {
  claim is_nearest(result.length, @length, 1000) and is_nearest(result.width, @width, 1000)
  claim is_nearest(result.height, @height, 1000)

  RoundedBox {
    length: (@length + 500) / 1000,
    width: (@width + 500) / 1000,
    height: (@height + 500) / 1000,
  }
}

// Says whether a box fits inside these three sides with any of its own up.
pub fn ExactBox.fits_in(self, sides: [i128; 3]) -> Bool {
  (inner, outer) = ([i128(@length), i128(@width), @height].sorted(), sides.sorted())
  inner[0] <= outer[0] and inner[1] <= outer[1] and inner[2] <= outer[2]
}

pub spec fn longer_side(size: Dimensions) -> Int {
  max(exact_side(size.length), exact_side(size.width))
}

pub spec fn shorter_side(size: Dimensions) -> Int {
  min(exact_side(size.length), exact_side(size.width))
}

pub spec fn ExactBox.covers(self, size: Dimensions) -> Bool {
  longer_side(size) <= @length and shorter_side(size) <= @width
}
