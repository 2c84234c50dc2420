// A plain version of a shipment, which keeps each carton by itself. It's written from SPEC.md and
// NOTES.md, and calls none of the program's code, so that the two can't share a slip.

// In picograms and cubic micrometers.
const gram: i128 = 1_000_000_000_000
const pound: i128 = 453_592_370_000_000
const cubic_centimeter: i128 = 10_000 * 10_000 * 10_000
const cubic_inch: i128 = 25_400 * 25_400 * 25_400

// The next three kinds each differ from the first in one way only. The height is in 0.1 mm.
pub table Kind | contents: Str | size: Str | gross: Str | mugs: Int | lids: Int | grams: Int
    | height: Int | volume: Int {
  plain   | "MUG x 2"          | "40x30x25 cm" | "4 kg"  | 2 | 0 | 4_000 | 2_500 | 30_000
  of_lids | "LID x 3"          | "40x30x25 cm" | "4 kg"  | 0 | 3 | 4_000 | 2_500 | 30_000
  larger  | "MUG x 2"          | "16x12x10 in" | "4 kg"  | 2 | 0 | 4_000 | 2_540 | 31_464
  heavier | "MUG x 2"          | "40x30x25 cm" | "22 lb" | 2 | 0 | 9_979 | 2_500 | 30_000
  mixed   | "MUG x 1, LID x 4" | "40x30x10 cm" | "90 oz" | 1 | 4 | 2_551 | 1_000 | 12_000
}

// The table's grams and cm³ are as they're printed. These are what the carrier goes by.
fn Kind.bulk(self) -> Bulk {
  Bulk {
    grams: @grams,
    volume: @volume,
    picograms: match self {
      :heavier => 22 * pound
      :mixed => 90 * pound / 16
      else => @grams * gram
    },
    cubic_micrometers: if self is :larger {
      16 * 12 * 10 * cubic_inch
    } else {
      @volume * cubic_centimeter
    },
  }
}

// A layer on any of these holds just one carton, so an estimate is a single stack. The height is
// in 0.1 mm, and the area in cm².
pub table Deck | base: Str     | tare: Str | measured: Str | grams: Int | height: Int | area: Int {
  wooden       | "45x35x15 cm" | "8 kg"    | ""            | 8_000      | 1_500       | 1_575
  plastic      | "50x40x10 cm" | "5.5 lb"  | ""            | 2_495      | 1_000       | 2_000
  wrapped      | "45x35x15 cm" | "8 kg"    | "50x40x90 cm" | 8_000      | 1_500       | 1_575
}

const wrapped_volume = 180_000
const wrapped_height = 9_000

// All of them charge 5.25 a kg, or 4.10 from 45 kg, and at least 75.00.
pub table Terms | divisor: Str  | basis: Str | step: Str | step_picograms: Int {
  airline       | "6000 cm3/kg" | "shipment" | "0.5 kg"  | 500_000_000_000_000
  courier       | "5000 cm3/kg" | "piece"    | "0.5 kg"  | 500_000_000_000_000
  american      | "139 in3/lb"  | "piece"    | "1 kg"    | 1_000_000_000_000_000
  in_pounds     | "166 in3/lb"  | "piece"    | "1 lb"    | 453_592_370_000_000
}

// In 0.1 mm and picograms. Some loads are exactly at these, and some cartons are over them alone.
pub table HeightLimit | typed: Str | height: Int {
  low                 | "40 cm"    | 4_000
  high                | "0.754 m"  | 7_540
}

pub table WeightLimit | typed: Str | picograms: Int {
  light               | "27.5 lb"  | 12_473_790_175_000_000
  heavy               | "20 kg"    | 20_000_000_000_000_000
}

pub table Goods | code: Str {
  mug           | "MUG"
  lid           | "LID"
}

// The place of a carton that's on no pallet.
pub const loose = 0

pub data Packed { number: Int, kind: Kind, place: Int }

// A weight and a volume, both as they're printed and exactly.
pub data Bulk { grams: Int, volume: Int, picograms: i128, cubic_micrometers: i128 }

pub data Model {
  invoice: List<(Goods, Int)> = [],
  cartons: List<Packed> = [],
  pallets: Map<Int, Deck> = Map(),
  // What each pallet that has a measured size was like when that was entered or confirmed.
  measured_with: Map<Int, List<Text>> = Map(),
  terms: Terms? = none,
  height_limit: HeightLimit? = none,
  weight_limit: WeightLimit? = none,
  is_final: Bool = false,
}

pub fn Model.cartons_at(self, place: Int) -> List<Packed> {
  @cartons.filter(carton => carton.place == place)
}

pub fn Model.invoiced(self, goods: Goods) -> Int {
  @invoice.sum(((billed, quantity)) => if billed == goods { quantity } else { 0 })
}

pub fn Model.packed(self, goods: Goods) -> Int {
  @cartons.sum(carton => if goods is :mug { carton.kind.mugs } else { carton.kind.lids })
}

pub fn Model.times_listed(self, number: Int) -> Int {
  @cartons.count(carton => carton.number == number)
}

pub fn Model.gaps(self) -> List<Int> {
  highest = @cartons.map(carton => carton.number).max() else 0
  List.filled_by(highest, at => at + 1).filter(number => @times_listed(number) == 0)
}

pub fn Model.duplicates(self) -> List<Int> {
  @cartons.map(carton => carton.number).filter(number => @times_listed(number) > 1)
}

pub fn Model.is_ready(self) -> Bool {
  not @cartons.is_empty()
    and @duplicates().is_empty()
    and Goods.all.all(goods => @packed(goods) == @invoiced(goods))
}

// The empty pallet's size, and then each of its cartons'.
pub fn Model.sizes_on(self, number: Int) -> List<Text> {
  ["{@pallets[number].base}"] + @cartons_at(number).map(carton => "{carton.kind.size}").sorted()
}

pub fn Model.stale_warnings(self) -> List<Text> {
  @pallets.keys()
    .sorted()
    .filter(
      number => @pallets[number] is :wrapped
        and not @cartons_at(number).is_empty()
        and @measured_with[number] != @sizes_on(number)
    )
    .map(number => "P{number}'s load has changed since it was measured.")
}

fn Deck.height_with(self, on_it: [Packed]) -> Int {
  if self is :wrapped { wrapped_height } else { @height + on_it.sum(carton => carton.kind.height) }
}

fn Deck.picograms_with(self, on_it: [Packed]) -> i128 {
  (if self is :plastic { 11 * pound / 2 } else { @grams * gram })
    + on_it.sum(carton => carton.kind.bulk().picograms)
}

// Returns none if the pallet is empty.
pub fn Model.loaded(self, number: Int) -> Bulk? {
  (deck, on_it) = (@pallets[number], @cartons_at(number))
  if on_it.is_empty() { return none }
  height = deck.height_with(on_it)
  Bulk {
    grams: deck.grams + on_it.sum(carton => carton.kind.grams),
    volume: if deck is :wrapped { wrapped_volume } else { (deck.area * height).ceil_div(100) },
    picograms: deck.picograms_with(on_it),
    cubic_micrometers: if deck is :wrapped {
      wrapped_volume * cubic_centimeter
    } else {
      deck.area * cubic_centimeter * height / 100
    },
  }
}

fn Model.broken_limits(self, deck: Deck, on_it: [Packed]) -> List<Text> {
  var broken = List<Text>()
  if on_it.is_empty() { return broken }
  if @height_limit is some(limit) and deck.height_with(on_it) > limit.height {
    broken.push("height limit of {limit.typed}")
  }

  if @weight_limit is some(limit) and deck.picograms_with(on_it) > limit.picograms {
    broken.push("weight limit of {limit.typed}")
  }

  broken
}

pub fn Model.limit_warnings(self) -> List<Text> {
  @pallets.keys().sorted().flat_map(number => {
    broken = @broken_limits(@pallets[number], @cartons_at(number))
    broken.map(limit => "P{number} is over the {limit}.")
  })
}

// Changes nothing if the build is refused. The deck has to be one that isn't measured.
pub fn Model.build(edit self, numbers: [Int], deck: Deck) {
  if @height_limit is none and @weight_limit is none { return }
  if numbers.any(number => @times_listed(number) > 1) { return }

  var stacks = List<List<Packed>>(), staying = List<Packed>()
  for carton in @cartons.sorted_by(carton => carton.number) {
    if not numbers.has(carton.number) or not @broken_limits(deck, [carton]).is_empty() {
      staying.push(carton)
    } else if stacks.last() is some(stack) and @broken_limits(deck, stack + [carton]).is_empty() {
      stacks[stacks.size - 1].push(carton)
    } else {
      stacks.push([carton])
    }
  }

  for number in @pallets.keys() {
    if not @cartons_at(number).is_empty() and not staying.any(carton => carton.place == number) {
      _ = @pallets.swap_remove(number)
    }
  }

  @cartons = staying
  for stack in stacks {
    place = (@pallets.keys().max() else 0) + 1
    @pallets[place] = deck
    @cartons += stack.map(carton => Packed { ..carton, place })
  }
}

fn Model.pieces(self) -> List<Bulk> {
  @cartons_at(loose).map(carton => carton.kind.bulk())
    + @pallets.keys().filter_map(number => @loaded(number))
}

pub fn Model.total(self) -> Bulk {
  Bulk {
    grams: @pieces().sum(bulk => bulk.grams),
    volume: @pieces().sum(bulk => bulk.volume),
    picograms: @pieces().sum(bulk => bulk.picograms),
    cubic_micrometers: @pieces().sum(bulk => bulk.cubic_micrometers),
  }
}

// So much space counts as so much weight.
fn Terms.exchange(self) -> (i128, i128) {
  match self {
    :airline => (6000 * cubic_centimeter, 1000 * gram)
    :courier => (5000 * cubic_centimeter, 1000 * gram)
    :american => (139 * cubic_inch, pound)
    :in_pounds => (166 * cubic_inch, pound)
  }
}

fn nearest(amount: i128, unit: i128) -> Int { Int((2 * amount + unit) / (2 * unit)) }

pub fn Terms.by_volume(self, bulk: Bulk) -> Int {
  (space, weight) = @exchange()
  nearest(bulk.cubic_micrometers * weight, space * gram)
}

fn Terms.billed(self, bulk: Bulk) -> i128 {
  (space, weight) = @exchange()
  var billed: i128 = 0
  while billed < bulk.picograms or billed * space < bulk.cubic_micrometers * weight {
    billed += @step_picograms
  }

  billed
}

fn Model.billed(self, terms: Terms) -> i128 {
  if terms is :airline { terms.billed(@total()) } else { @pieces().sum(bulk => terms.billed(bulk)) }
}

pub fn Model.chargeable(self, terms: Terms) -> Int { nearest(@billed(terms), gram) }

pub fn Model.cents(self, terms: Terms) -> Int {
  if @cartons.is_empty() { return 0 }
  rate = if @billed(terms) >= 45_000 * gram { 410 } else { 525 }
  max((@chargeable(terms) * rate + 500) / 1000, 75_00)
}

// Writes numbers as in "1-3, 5", whatever their order, and names each once.
pub fn runs(numbers: [Int]) -> Text {
  var texts = List<Text>()
  for first in Set.of(numbers).keys().sorted() {
    if numbers.has(first - 1) { continue }
    var last = first
    while numbers.has(last + 1) { last += 1 }
    texts.push(if first == last { "{first}" } else { "{first}-{last}" })
  }

  texts.join(", ")
}

pub fn Model.numbers_at(self, place: Int) -> Text {
  runs(@cartons_at(place).map(carton => carton.number))
}
