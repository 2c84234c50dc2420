// Pallets that their cartons fill exactly, in any units. Their true size needs no estimating.
import ./building
import ./consignment
import ./freight { Carrier }
import ./limits { Limits }
import ./pallets { Pallet }
import ./review { Review }
import ./samples
import ./shipment { Shipment }
import ./units { LengthUnit }

// Lengths here are in units of 100 nm. This many make the least that can be typed in a unit.
table step_of(unit: LengthUnit) -> Int {
  :millimeter => 10
  :centimeter => 100
  :meter      => 10_000
  :inch       => 254
  :foot       => 3_048
}

type Near = Int where 100_000 <= it <= 20_000_000
type Few = Int where 1 <= it <= 5

// `count` cartons lie end to end, each about `near` long. Their side is typed in `unit`, and the
// pallet's in `other` if it can be.
data Edge { near: Near, count: Few, unit: LengthUnit, other: LengthUnit }

fn Edge.step(self) -> Int { step_of(@unit) }

fn Edge.one(self) -> Int { @near.round_up(@step()) }

fn Edge.whole(self) -> Int { @one() * @count }

fn typed(length: Int, unit: LengthUnit) -> Text {
  thousandths = length / step_of(unit)
  "{thousandths / 1000}.{(thousandths % 1000).zero_pad(3)} {unit.symbol}"
}

fn Edge.text(self, length: Int) -> Text {
  typed(length, if length % step_of(@other) == 0 { @other } else { @unit })
}

data Block { along: Edge, across: Edge, up: Edge, deck: Near }

fn Block.count(self) -> Int { @along.count * @across.count * @up.count }

fn Block.deck_height(self) -> Int { @deck.round_up(@up.step()) }

fn Block.height(self) -> Int { @deck_height() + @up.whole() }

fn Block.size(self, length: Int, width: Int, height: Int) -> units.Dimensions {
  units.parse_dimensions("{@along.text(length)} x {@across.text(width)} x {@up.text(height)}")
}

fn Block.true_size(self) -> units.Dimensions { @size(@along.whole(), @across.whole(), @height()) }

fn Block.pallet(self) -> Pallet {
  Pallet { ..samples.pallet(1), base: @size(@along.whole(), @across.whole(), @deck_height()) }
}

// All the cartons are on the pallet, and are light enough to be charged by their volume.
fn Block.shipment(self, pallet: Pallet, limit: Int) -> Shipment {
  size = [@along, @across, @up].map(edge => typed(edge.one(), edge.unit)).join(" x ")
  rows = samples.rows("1-{@count()}", "MUG 1", size, "1 g")
  var whole = samples.shipment("MUG {@count()}", rows)
  whole.carrier = Carrier {
    ..samples.airline(),
    divisor: freight.Divisor { number: 1, unit: :metric },
    limits: Limits { height: units.parse_length(@up.text(limit)) },
  }

  _ = whole.put_pallet(pallet)
  whole.move([rows[0].numbers], 1)
  whole.confirm_size(0)
  whole
}

fn built(whole: Shipment) -> building.Build {
  building.build(whole, [whole.rows[0].numbers], whole.pallets[0].base, whole.pallets[0].tare)
}

test "an exact fit is estimated, charged and built at its true size, even at the limit" (
  block: Block,
) {
  whole = block.shipment(block.pallet(), block.height())
  measured =
    block.shipment(Pallet { ..block.pallet(), measured: block.true_size() }, block.height())
  expect Review.of(whole).findings == []
  expect consignment.quote_for(whole) == consignment.quote_for(measured)
  expect Review.of(whole).volume == Review.of(measured).volume
  expect built(whole).shipment == whole
}

test "it's over a limit that's the least bit lower" (block: Block) {
  whole = block.shipment(block.pallet(), block.height() - block.up.step())
  expect Review.of(whole).pallets[0].broken_limits.height is not none
  expect built(whole).loads.size == if block.up.count == 1 { 0 } else { 2 }
}

test "a carton that's the least bit larger than the pallet is left out of a build" (drawn: Block) {
  block = Block {
    ..drawn,
    along: Edge { ..drawn.along, count: 1 },
    across: Edge { ..drawn.across, count: 1 },
  }

  (length, width) = (block.along.one(), block.across.one())
  for sides in [(length - block.along.step(), width), (length, width - block.across.step())] {
    pallet = Pallet { ..block.pallet(), base: block.size(sides.0, sides.1, block.deck_height()) }
    expect built(block.shipment(pallet, block.height())).loads.is_empty()
  }
}

fn Block.is_too_small(self, measured: units.Dimensions) -> Bool {
  whole = @shipment(Pallet { ..@pallet(), measured }, @height())
  Review.of(whole).pallets[0].is_measured_too_small
}

test "its true size isn't called too small, but the least bit less on any side is" (block: Block) {
  (length, width, height) = (block.along.whole(), block.across.whole(), block.height())
  expect not block.is_too_small(block.true_size())
  expect block.is_too_small(block.size(length - block.along.step(), width, height))
  expect block.is_too_small(block.size(length, width - block.across.step(), height))
  expect block.is_too_small(block.size(length, width, height - block.up.step()))
}
