// The carrier's terms, and what they make of a shipment's weight and volume.
import ./units { CubicCentimeters, Grams, Weight, is_nearest }

// With a divisor of 1, `cubic_centimeters` of space count as `grams`.
pub table DivisorUnit | symbol: Str | cubic_centimeters: Int | grams: Int {
  metric              | "cm3/kg"    | 1                      | 1_000
  imperial            | "in3/lb"    | 16_387_064             | 453_592_370
}

pub const max_divisor = 100_000
pub type DivisorNumber = Int where 1 <= it <= max_divisor
pub data Divisor { number: DivisorNumber, unit: DivisorUnit }

// Whether weight and volume are compared for the shipment as a whole, as airlines do, or for each
// pallet and loose carton, as couriers do.
pub type Basis = shipment | piece

pub type TenThousandths = Decimal(4)
pub type Rate = TenThousandths where 0 <= it <= 10_000_000
pub type Hundredths = Decimal(2)
pub type Money = Hundredths where 0 <= it <= 1_000_000_000
pub type Cents = i128

// From this weight up, the whole shipment is charged at this rate per kilogram.
pub data Break { weight: Weight, rate: Rate }

pub data Carrier {
  divisor: Divisor,
  basis: Basis,
  step: Weight,
  currency: Text,
  rate: Rate,
  breaks: List<Break>,
  minimum: Money,
}

// Things that the carrier handles, all alike. The weight and the volume are of one of them.
pub data Pieces { count: Size, weight: Grams, volume: CubicCentimeters }
  where weight >= 0 and volume >= 0

pub data Quote { actual: Grams, by_volume: Grams, chargeable: Grams, charge: Cents }

// Says whether a weight is at least the exact equivalent of a volume. A cubic inch is 16.387064 cm³
// and a pound is 453.59237 g.
spec fn pays_for(grams: Int, volume: Int, divisor: Divisor) -> Bool {
  match divisor.unit {
    :metric => grams * divisor.number >= volume * 1000
    :imperial => grams * divisor.number * 16_387_064 >= volume * 453_592_370
  }
}

pub spec fn is_volume_weight(grams: Int, volume: Int, divisor: Divisor) -> Bool {
  pays_for(grams, volume, divisor) and not pays_for(grams - 1, volume, divisor)
}

spec fn are_dense(pieces: [Pieces], divisor: Divisor) -> Bool {
  every alike in pieces { pays_for(alike.weight, alike.volume, divisor) }
}

// Says whether `grams` is the first whole step that covers both the weight and the volume.
pub spec fn is_chargeable(grams: Int, weight: Int, volume: Int, carrier: Carrier) -> Bool {
  step = carrier.step.grams()
  grams % step == 0
    and grams >= weight
    and pays_for(grams, volume, carrier.divisor)
    and (grams - step < weight or not pays_for(grams - step, volume, carrier.divisor))
}

// The one weight that `is_chargeable` allows, as a number that claims can add up.
pub spec fn billed(weight: Int, volume: Int, carrier: Carrier) -> Int {
  opaque

  claim is_chargeable(result, weight, volume, carrier)

  by_volume = match carrier.divisor.unit {
    :metric => (volume * 1000).ceil_div(carrier.divisor.number)
    :imperial => (volume * 453_592_370).ceil_div(carrier.divisor.number * 16_387_064)
  }

  max(weight, by_volume).ceil_div(carrier.step.grams()) * carrier.step.grams()
}

pub spec fn billed_one_by_one(pieces: [Pieces], carrier: Carrier) -> Int {
  pieces.sum(alike => billed(alike.weight, alike.volume, carrier) * alike.count)
}

// Says whether a rate is that of the heaviest break that's reached, or the base rate if none is.
spec fn is_rate_for(rate: Rate, grams: Int, carrier: Carrier) -> Bool {
  if every tier in carrier.breaks { tier.weight.grams() > grams } { return rate == carrier.rate }
  any tier in carrier.breaks {
    tier.rate == rate and tier.weight.grams() <= grams and every other in carrier.breaks {
      other.weight.grams() <= tier.weight.grams() or other.weight.grams() > grams
    }
  }
}

// Says whether `cents` is the weight times its rate to the nearest cent, or the minimum if that's
// more. A rate is in hundredths of a cent for 1000 g.
pub spec fn is_price(cents: Int, grams: Grams, carrier: Carrier) -> Bool {
  if grams == 0 { return cents == 0 }
  rate = carrier.rate_at(grams)
  exact = grams * rate.units
  is_rate_for(rate, grams, carrier)
    and if exact < carrier.minimum.units * 100 * 1000 {
      cents == carrier.minimum.units
    } else {
      is_nearest(cents, exact, 100 * 1000)
    }
}

fn divide_up(amount: i128, by: i128) -> i128 {
  require amount >= 0, by > 0
  claim result >= 0 and (result - 1) * by < amount <= result * by

  (amount + by - 1) / by
}

pub fn Divisor.weight_of(self, volume: CubicCentimeters) -> Grams {
  require volume >= 0
  claim result >= 0 and is_volume_weight(result, volume, self)

  divide_up(volume * @unit.grams, i128(@number) * @unit.cubic_centimeters)
}

fn Carrier.chargeable(self, weight: Grams, volume: CubicCentimeters) -> Grams {
  require weight >= 0, volume >= 0
  claim is_chargeable(result, weight, volume, self)
  claim result == billed(weight, volume, self)

  step = @step.grams()
  divide_up(max(weight, @divisor.weight_of(volume)), step) * step
}

pub fn total_weight(pieces: [Pieces]) -> Grams { pieces.sum(alike => alike.weight * alike.count) }

pub fn total_volume(pieces: [Pieces]) -> CubicCentimeters {
  pieces.sum(alike => alike.volume * alike.count)
}

pub fn Carrier.quote(self, pieces: [Pieces]) -> Quote {
  claim result.actual == pieces.sum(alike => alike.weight * alike.count)
  claim is_volume_weight(
    result.by_volume,
    pieces.sum(alike => alike.volume * alike.count),
    @divisor,
  )
  claim if @basis is :shipment {
    is_chargeable(
      result.chargeable,
      result.actual,
      pieces.sum(alike => alike.volume * alike.count),
      self,
    )
  }

  claim if @basis is :piece { result.chargeable == billed_one_by_one(pieces, self) }
  claim is_price(result.charge, result.chargeable, self)

  // On either basis, she never budgets for less than the scales will show, or than the space costs.
  claim result.chargeable >= result.actual
  claim result.chargeable >= result.by_volume

  // If nothing is bulky, she pays for less than one step more than each piece weighs.
  claim if @basis is :piece and are_dense(pieces, @divisor) {
    result.chargeable <= result.actual + (@step.grams() - 1) * pieces.sum(alike => alike.count)
  }

  actual = total_weight(pieces)
  volume = total_volume(pieces)
  chargeable = match @basis {
    :shipment => @chargeable(actual, volume)
    :piece => @chargeable_by_piece(pieces)
  }

  Quote { actual, by_volume: @divisor.weight_of(volume), chargeable, charge: @charge(chargeable) }
}

fn Carrier.chargeable_by_piece(self, pieces: [Pieces]) -> Grams {
  claim result == billed_one_by_one(pieces, self)
  claim result >= pieces.sum(alike => alike.weight * alike.count)
  claim pays_for(result, pieces.sum(alike => alike.volume * alike.count), @divisor)
  claim if are_dense(pieces, @divisor) {
    result
      <= pieces.sum(alike => alike.weight * alike.count)
        + (@step.grams() - 1) * pieces.sum(alike => alike.count)
  }

  var total: Grams = 0
  for at, alike in pieces {
    invariant total == billed_one_by_one(pieces[..at], self)
    invariant total >= pieces[..at].sum(done => done.weight * done.count)
    invariant pays_for(total, pieces[..at].sum(done => done.volume * done.count), @divisor)
    invariant if are_dense(pieces, @divisor) {
      total
        <= pieces[..at].sum(done => done.weight * done.count)
          + (@step.grams() - 1) * pieces[..at].sum(done => done.count)
    }

    total += @chargeable(alike.weight, alike.volume) * alike.count
  }

  total
}

pub fn Carrier.rate_at(self, chargeable: Grams) -> Rate {
  claim is_rate_for(result, chargeable, self)

  reached = @breaks.filter(tier => tier.weight.grams() <= chargeable)
  highest = reached.max_by(tier => tier.weight.grams()) else return @rate
  highest.rate
}

// Rounds to the nearest cent. With nothing to carry there's no minimum to pay.
pub fn Carrier.charge(self, chargeable: Grams) -> Cents {
  claim if chargeable >= 0 { is_price(result, chargeable, self) }

  // She never budgets for less than the minimum, however the breaks are set.
  claim if chargeable > 0 { result >= @minimum.units }

  if chargeable == 0 { return 0 }
  max((chargeable * @rate_at(chargeable).units + 50_000) / 100_000, @minimum.units)
}

// What a lighter shipment costs if it's booked at a break's weight, which is rounded up to the step
// like any other.
pub fn Carrier.charge_at(self, tier: Break) -> Cents {
  claim is_price(result, @chargeable(tier.weight.grams(), 0), self)

  @charge(@chargeable(tier.weight.grams(), 0))
}

// Returns the heavier break that costs least, if booking at its weight would be cheaper.
pub fn Carrier.cheaper_break(self, quote: Quote) -> Break? {
  // She's never told of a saving that she wouldn't get.
  claim if result is some(best) {
    @breaks.has(best) and best.weight.grams() > quote.chargeable and @charge_at(best) < quote.charge
  }

  // No heavier break costs less than the one that she's told of, or than the quote if there's none.
  claim every tier in @breaks {
    if tier.weight.grams() > quote.chargeable {
      @charge_at(tier) >= if result is some(best) { @charge_at(best) } else { quote.charge }
    }
  }

  heavier = @breaks.filter(tier => tier.weight.grams() > quote.chargeable)
  best = try heavier.min_by(tier => @charge_at(tier))
  if @charge_at(best) < quote.charge { best } else { none }
}
