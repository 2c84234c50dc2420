// The carrier's terms, and what they make of a shipment's weight and volume.
import ./limits { Limits }
import ./units {
  Attoliters, CubicCentimeters, Grams, Picograms, Weight, is_nearest, nearest_gram,
  picograms_per_gram,
}

// With a divisor of 1, `cubic_centimeters` of space count as `grams`.
pub table DivisorUnit | symbol: Str | cubic_centimeters: Int | grams: Int {
  metric              | "cm3/kg"    | 1                      | 1_000
  imperial            | "in3/lb"    | 16_387_064             | 453_592_370
}

pub const max_divisor = 100_000
pub type DivisorNumber = Int where 1 <= it <= max_divisor
pub data Divisor { number: DivisorNumber, unit: DivisorUnit }

// Whether weight and volume are compared for the shipment as a whole, as airlines do, or for each
// pallet and loose carton, as couriers do.
pub type Basis = shipment | piece

pub type TenThousandths = Decimal(4)
pub type Rate = TenThousandths where 0 <= it <= 10_000_000
pub type Hundredths = Decimal(2)
pub type Money = Hundredths where 0 <= it <= 1_000_000_000
pub type Cents = i128

// From this weight up, the whole shipment is charged at this rate per kilogram.
pub data Break { weight: Weight, rate: Rate }

pub data Carrier {
  divisor: Divisor,
  basis: Basis,
  step: Weight,
  currency: Text,
  rate: Rate,
  breaks: List<Break>,
  minimum: Money,
  limits: Limits = Limits {},
}

// Things that the carrier handles, all alike. The weights and the volumes are of one of them.
pub data Pieces {
  count: Size,
  // These are as they're printed, and are never billed from.
  weight: Grams,
  volume: CubicCentimeters,
  exact_weight: Picograms,
  exact_volume: Attoliters,
} where weight >= 0 and volume >= 0 and exact_weight >= 0 and exact_volume >= 0

// The weights in grams are as they're shown.
pub data Quote {
  actual: Grams,
  by_volume: Grams,
  chargeable: Grams,
  exact_chargeable: Picograms,
  charge: Cents,
}

// In these specs, a weight is in picograms unless it's called `grams`, and a volume in attoliters.

// Says whether a weight is at least the exact equivalent of a volume. A kilogram has as many
// picograms as a cm³ has attoliters. A cubic inch is 16.387064 cm³, and a pound is 0.45359237 kg.
spec fn pays_for(weight: Int, volume: Int, divisor: Divisor) -> Bool {
  match divisor.unit {
    :metric => weight * divisor.number >= volume
    :imperial => weight * divisor.number * 16_387_064_000 >= volume * 453_592_370
  }
}

// Says whether `grams` is the equivalent of a volume, to the nearest gram.
pub spec fn is_volume_weight(grams: Int, volume: Int, divisor: Divisor) -> Bool {
  match divisor.unit {
    :metric => is_nearest(grams, volume, divisor.number * 1_000_000_000_000)
    :imperial =>
      is_nearest(grams, volume * 453_592_370, divisor.number * 16_387_064_000 * 1_000_000_000_000)
  }
}

spec fn are_dense(pieces: [Pieces], divisor: Divisor) -> Bool {
  every alike in pieces { pays_for(alike.exact_weight, alike.exact_volume, divisor) }
}

// Says whether `charged` is the first whole step that covers both the weight and the volume.
pub spec fn is_chargeable(charged: Int, weight: Int, volume: Int, carrier: Carrier) -> Bool {
  step = carrier.step.picograms()
  charged % step == 0
    and charged >= weight
    and pays_for(charged, volume, carrier.divisor)
    and (charged - step < weight or not pays_for(charged - step, volume, carrier.divisor))
}

// The one weight that `is_chargeable` allows, as a number that claims can add up.
pub spec fn billed(weight: Int, volume: Int, carrier: Carrier) -> Int {
  opaque

  claim is_chargeable(result, weight, volume, carrier)

  by_volume = match carrier.divisor.unit {
    :metric => volume.ceil_div(carrier.divisor.number)
    :imperial => (volume * 453_592_370).ceil_div(carrier.divisor.number * 16_387_064_000)
  }

  max(weight, by_volume).ceil_div(carrier.step.picograms()) * carrier.step.picograms()
}

pub spec fn billed_one_by_one(pieces: [Pieces], carrier: Carrier) -> Int {
  pieces.sum(alike => billed(alike.exact_weight, alike.exact_volume, carrier) * alike.count)
}

pub spec fn weight_in(pieces: [Pieces]) -> Int {
  pieces.sum(alike => alike.exact_weight * alike.count)
}

pub spec fn volume_in(pieces: [Pieces]) -> Int {
  pieces.sum(alike => alike.exact_volume * alike.count)
}

// Says whether a rate is that of the heaviest break that's reached, or the base rate if none is.
spec fn is_rate_for(rate: Rate, weight: Int, carrier: Carrier) -> Bool {
  if every tier in carrier.breaks { tier.weight.picograms() > weight } {
    return rate == carrier.rate
  }

  any tier in carrier.breaks {
    tier.rate == rate and tier.weight.picograms() <= weight and every other in carrier.breaks {
      other.weight.picograms() <= tier.weight.picograms() or other.weight.picograms() > weight
    }
  }
}

// Says whether `cents` is the weight as it's shown times the exact weight's rate, to the nearest
// cent, or the minimum if that's more. A rate is in hundredths of a cent for 1000 g.
pub spec fn is_price(cents: Int, weight: Picograms, carrier: Carrier) -> Bool {
  if weight == 0 { return cents == 0 }
  rate = carrier.rate_at(weight)
  exact = nearest_gram(weight) * rate.units
  is_rate_for(rate, weight, carrier)
    and if exact < carrier.minimum.units * 100 * 1000 {
      cents == carrier.minimum.units
    } else {
      is_nearest(cents, exact, 100 * 1000)
    }
}

fn divide_up(amount: i128, by: i128) -> i128 {
  require amount >= 0, by > 0
  claim result >= 0 and (result - 1) * by < amount <= result * by

  (amount + by - 1) / by
}

// A volume's equivalent, in whole multiples of `picograms`.
fn Divisor.equivalent(self, volume: Attoliters, picograms: i128, rounding: Round) -> i128 {
  volume.mul_div(@unit.grams, picograms * 1000 * @unit.cubic_centimeters * @number, rounding)
    else panic("a volume has no more picograms than attoliters")
}

// The weight by volume as it's shown, which is never billed from.
pub fn Divisor.weight_of(self, volume: Attoliters) -> Grams {
  require volume >= 0
  claim result >= 0 and is_volume_weight(result, volume, self)

  @equivalent(volume, picograms_per_gram, :half_up)
}

fn Carrier.chargeable(self, weight: Picograms, volume: Attoliters) -> Picograms {
  require weight >= 0, volume >= 0
  claim is_chargeable(result, weight, volume, self)
  claim result == billed(weight, volume, self)

  // A step is whole picograms, so rounding up to one first never leads to another step.
  step = @step.picograms()
  divide_up(max(weight, @divisor.equivalent(volume, 1, :ceiling)), step) * step
}

pub fn total_weight(pieces: [Pieces]) -> Grams { pieces.sum(alike => alike.weight * alike.count) }

pub fn total_volume(pieces: [Pieces]) -> CubicCentimeters {
  pieces.sum(alike => alike.volume * alike.count)
}

pub fn Carrier.quote(self, pieces: [Pieces]) -> Quote {
  claim result.actual == pieces.sum(alike => alike.weight * alike.count)
  claim is_volume_weight(result.by_volume, volume_in(pieces), @divisor)
  claim if @basis is :shipment {
    is_chargeable(result.exact_chargeable, weight_in(pieces), volume_in(pieces), self)
  }

  claim if @basis is :piece { result.exact_chargeable == billed_one_by_one(pieces, self) }
  claim is_nearest(result.chargeable, result.exact_chargeable, picograms_per_gram)
  claim is_price(result.charge, result.exact_chargeable, self)

  // On either basis, she never budgets for less than the scales will show, or than the space costs.
  claim result.exact_chargeable >= weight_in(pieces)
  claim pays_for(result.exact_chargeable, volume_in(pieces), @divisor)
  claim result.chargeable >= result.by_volume

  // If nothing is bulky, she pays for less than one step more than each piece weighs.
  claim if @basis is :piece and are_dense(pieces, @divisor) {
    result.exact_chargeable
      <= weight_in(pieces) + (@step.picograms() - 1) * pieces.sum(alike => alike.count)
  }

  volume = pieces.sum(alike => alike.exact_volume * alike.count)
  exact_chargeable = match @basis {
    :shipment => @chargeable(pieces.sum(alike => alike.exact_weight * alike.count), volume)
    :piece => @chargeable_by_piece(pieces)
  }

  Quote {
    actual: total_weight(pieces),
    by_volume: @divisor.weight_of(volume),
    chargeable: nearest_gram(exact_chargeable),
    exact_chargeable,
    charge: @charge(exact_chargeable),
  }
}

fn Carrier.chargeable_by_piece(self, pieces: [Pieces]) -> Picograms {
  claim result == billed_one_by_one(pieces, self)
  claim result >= weight_in(pieces)
  claim pays_for(result, volume_in(pieces), @divisor)
  claim if are_dense(pieces, @divisor) {
    result <= weight_in(pieces) + (@step.picograms() - 1) * pieces.sum(alike => alike.count)
  }

  var total: Picograms = 0
  for at, alike in pieces {
    // The total is the bill for the pieces so far, and it covers their weight and volume.
    invariant total == billed_one_by_one(pieces[..at], self)
    invariant total >= weight_in(pieces[..at])
    invariant pays_for(total, volume_in(pieces[..at]), @divisor)
    invariant if are_dense(pieces, @divisor) {
      total
        <= weight_in(pieces[..at]) + (@step.picograms() - 1) * pieces[..at].sum(done => done.count)
    }

    one = @chargeable(alike.exact_weight, alike.exact_volume)
    prove if are_dense(pieces, @divisor) {
      one * alike.count <= alike.exact_weight * alike.count + (@step.picograms() - 1) * alike.count
    }

    total += one * alike.count
  }

  total
}

pub fn Carrier.rate_at(self, chargeable: Picograms) -> Rate {
  claim is_rate_for(result, chargeable, self)

  reached = @breaks.filter(tier => tier.weight.picograms() <= chargeable)
  highest = reached.max_by(tier => tier.weight.picograms()) else return @rate
  highest.rate
}

// Rounds to the nearest cent. With nothing to carry there's no minimum to pay.
pub fn Carrier.charge(self, chargeable: Picograms) -> Cents {
  claim if chargeable >= 0 { is_price(result, chargeable, self) }

  // She never budgets for less than the minimum, however the breaks are set.
  claim if chargeable > 0 { result >= @minimum.units }

  if chargeable == 0 { return 0 }
  max((nearest_gram(chargeable) * @rate_at(chargeable).units + 50_000) / 100_000, @minimum.units)
}

// What a lighter shipment costs if it's booked at a break's weight, which is rounded up to the step
// like any other.
pub fn Carrier.charge_at(self, tier: Break) -> Cents {
  claim is_price(result, @chargeable(tier.weight.picograms(), 0), self)

  @charge(@chargeable(tier.weight.picograms(), 0))
}

// Returns the heavier break that costs least, if booking at its weight would be cheaper.
pub fn Carrier.cheaper_break(self, quote: Quote) -> Break? {
  // She's never told of a saving that she wouldn't get.
  claim if result is some(best) {
    @breaks.has(best)
      and best.weight.picograms() > quote.exact_chargeable
      and @charge_at(best) < quote.charge
  }

  // No heavier break costs less than the one that she's told of, or than the quote if there's none.
  claim every tier in @breaks {
    if tier.weight.picograms() > quote.exact_chargeable {
      @charge_at(tier) >= if result is some(best) { @charge_at(best) } else { quote.charge }
    }
  }

  heavier = @breaks.filter(tier => tier.weight.picograms() > quote.exact_chargeable)
  best = try heavier.min_by(tier => @charge_at(tier))
  if @charge_at(best) < quote.charge { best } else { none }
}
