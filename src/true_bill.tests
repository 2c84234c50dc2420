// The carrier's bill, worked out from what was typed in integers of any size. Apart from a pallet's
// estimate, it uses none of the program's arithmetic.
import big { Integer }
import ./cartons { Carton, PalletNumber, Row }
import ./consignment
import ./freight { Break, Carrier, Divisor }
import ./pallets { Pallet }
import ./samples
import ./shipment { Shipment }
import ./spans { Span }
import ./units { Dimensions, Length, Weight, WeightUnit }

const inch = 25_400_000            // nanometers
const pound = 453_592_370_000_000  // picograms
const gram = 1_000_000_000_000

fn whole(number: i128) -> Integer { Integer.from_i128(number) }

fn divided(amount: Integer, by: Integer, rounding: Round) -> Integer {
  amount.div_rounded(by, rounding) else panic("nothing here is 0")
}

fn picograms(weight: Weight) -> Integer {
  one = match weight.unit {
    :gram => gram
    :kilogram => gram * 1000
    :pound => pound
    :ounce => pound / 16
  }

  whole(weight.amount.units).mul_int(one / 1000)
}

fn nanometers(side: Length) -> Int {
  one = match side.unit {
    :millimeter => 1_000_000
    :centimeter => 10_000_000
    :meter => 1_000_000_000
    :inch => inch
    :foot => inch * 12
  }

  side.amount.units * (one / 1000)
}

fn space(size: Dimensions) -> Integer {
  whole(nanometers(size.length)).mul_int(nanometers(size.width)).mul_int(nanometers(size.height))
}

// In picograms and cubic nanometers.
data Bulk { weight: Integer = whole(0), space: Integer = whole(0) }

fn Bulk.of(carton: Carton) -> Bulk {
  Bulk { weight: picograms(carton.gross), space: space(carton.size) }
}

fn together(all: [(Bulk, Int)]) -> Bulk {
  var sum = Bulk {}
  for (one, count) in all {
    sum.weight = sum.weight.add(one.weight.mul_int(count))
    sum.space = sum.space.add(one.space.mul_int(count))
  }

  sum
}

fn counted(rows: [Row]) -> List<(Bulk, Int)> {
  rows.map(row => (Bulk.of(row.carton), row.numbers.last - row.numbers.first + 1))
}

fn handed_over(shipment: Shipment) -> List<(Bulk, Int)> {
  var all = counted(shipment.rows.filter(row => row.pallet is none))
  for pallet in shipment.pallets {
    load = shipment.rows.filter(row => row.pallet == pallet.number)
    if load.is_empty() { continue }
    box = pallet.estimate(load)
    estimate = whole(box.height).mul_int(box.length).mul_int(box.width).mul(whole(100).pow(3))
    weight = together(counted(load)).weight.add(picograms(pallet.tare))
    all.push((Bulk { weight, space: pallet.measured.map(space) else estimate }, 1))
  }

  all
}

// How many times `unit` picograms go into the weight by volume.
fn Bulk.by_volume(self, divisor: Divisor, unit: Integer, rounding: Round) -> Integer {
  (side, weight) = if divisor.unit is :metric { (10_000_000, gram * 1000) } else { (inch, pound) }
  divided(@space.mul_int(weight), whole(side).pow(3).mul_int(divisor.number).mul(unit), rounding)
}

fn Bulk.billed(self, carrier: Carrier) -> Integer {
  step = picograms(carrier.step)
  (heavy, bulky) = (divided(@weight, step, :up), @by_volume(carrier.divisor, step, :up))
  step.mul(if heavy.compare(bulky) > 0 { heavy } else { bulky })
}

fn cents_for(billed: Integer, carrier: Carrier) -> i128 {
  if billed.is_zero() { return 0 }
  var rate = carrier.rate, reached = whole(0)
  for tier in carrier.breaks {
    from = picograms(tier.weight)
    if from.compare(billed) <= 0 and from.compare(reached) > 0 {
      (rate, reached) = (tier.rate, from)
    }
  }

  grams = divided(billed, whole(gram), :half_up)
  cents = divided(grams.mul_int(rate.units), whole(100 * 1000), :half_up)
  max(cents.to_i128() else panic("it's a price"), carrier.minimum.units)
}

fn expect_true_bill(shipment: Shipment) {
  (some(carrier), some(quote)) =
    (shipment.carrier, consignment.quote_for(shipment)) else panic("it has terms")
  pieces = handed_over(shipment)
  billed = match carrier.basis {
    :shipment => together(pieces).billed(carrier)
    :piece =>
      together(pieces.map(((one, count)) => (Bulk { weight: one.billed(carrier) }, count))).weight
  }

  expect whole(quote.by_volume)
    == together(pieces).by_volume(carrier.divisor, whole(gram), :half_up)
  expect whole(quote.chargeable) == divided(billed, whole(gram), :half_up)
  expect quote.charge == cents_for(billed, carrier)

  cheapest = carrier.breaks
    .filter(tier => picograms(tier.weight).compare(billed) > 0)
    .map(tier => cents_for(Bulk { weight: picograms(tier.weight) }.billed(carrier), carrier))
    .filter(cents => cents < quote.charge)
    .min()
  expect carrier.cheaper_break(quote).map(tier => carrier.charge_at(tier)) == cheapest
}

// The carrier's form takes only one rate for a weight.
fn as_accepted(carrier: Carrier) -> Carrier {
  var breaks = List<Break>()
  for tier in carrier.breaks {
    if breaks.all(other => picograms(other.weight) != picograms(tier.weight)) { breaks.push(tier) }
  }

  Carrier { ..carrier, breaks }
}

type Place = Int where 0 <= it <= 2

test "any list is billed as its carrier would, whatever units were typed" (
  packed: List<(Span, Dimensions, Weight, Place)>,
  pallet: Pallet,
  measured: Dimensions,
  carrier: Carrier,
) {
  var shipment = Shipment.new()
  shipment.carrier = as_accepted(carrier)
  _ = shipment.put_pallet(Pallet { ..pallet, number: 1, measured: none })
  _ = shipment.put_pallet(Pallet { ..pallet, number: 2, measured })
  for (numbers, size, gross, place) in packed {
    carton = Carton { ..samples.rows("1")[0].carton, size, gross }
    _ = shipment.add_row(Row { numbers, carton, pallet: PalletNumber.of(place) })
  }

  expect_true_bill(shipment)
}

type Few = Int where 1 <= it <= 9
type Step = Int where 1_000 <= it <= 5_000

fn typed(thousandths: Int, unit: WeightUnit) -> Text {
  "{thousandths / 1000}.{(thousandths % 1000).zero_pad(3)} {unit.symbol}"
}

// Generated weights seldom fall on a step or a break.
test "so is one that's on a step and a break, or the least that can be typed from them" (
  step: Step,
  steps: Few,
  count: Few,
  unit: WeightUnit,
  basis: freight.Basis,
) {
  for nudge in -1..=1 {
    for break_nudge in -1..=1 {
      gross = typed(step * steps + nudge, unit)
      var shipment =
        samples.shipment("MUG 1", samples.rows("1-{count}", size: "1x1x1mm", gross: gross))
      from = units.parse_weight(typed(step * steps * count + break_nudge, unit))
      shipment.carrier = Carrier {
        ..samples.airline(),
        basis,
        step: units.parse_weight(typed(step, unit)),
        breaks: [Break { weight: from, rate: 1 }],
        minimum: 0,
      }

      expect_true_bill(shipment)
    }
  }
}

test "so is a draft that lists every number a hundred times, at the largest size" {
  rows = samples.rows("1-999999", size: "65.616x65.616x65.616 ft", gross: "110231.131 lb")
  var shipment = samples.shipment("MUG 1", List.filled(100, rows[0]))
  shipment.carrier = Carrier {
    ..samples.airline(),
    divisor: Divisor { number: each(1, 100_000), unit: each(freight.DivisorUnit.all) },
    basis: each(freight.Basis.all),
    step: units.parse_weight("0.018 oz"),
    rate: 10_000_000,
    breaks: [],
  }

  expect_true_bill(shipment)
}
