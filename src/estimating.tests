import ./cartons { Carton }
import ./pallets { Pallet }
import ./samples
import ./spans { Span }

fn estimated(load: [Row]) -> Text { samples.pallet(1).rounded_box(load).text() }

test "a layer that's begun counts in full" {
  // Nine cartons of 40 x 30 cm fit on 120 x 100 cm.
  expect estimated(samples.rows("1-9")) == "120x100x40"
  expect estimated(samples.rows("1-10")) == "120x100x65"
  expect estimated(samples.rows("1-18")) == "120x100x65"
}

test "cartons are turned if more fit that way" {
  expect estimated(samples.rows("1-6", size: "50x40x25cm")) == "120x100x40"
}

test "short cartons fill out a layer of tall ones" {
  tall = samples.rows("1-3", size: "40x30x50cm")
  expect estimated(samples.rows("4-9") + tall) == "120x100x65"
  expect estimated(samples.rows("4-10") + tall) == "120x100x90"
}

test "a long carton overhangs" {
  expect estimated(samples.rows("1-2", size: "50x150x20cm")) == "150x100x35"
}

test "a measured size takes the place of the estimate" {
  pallet = Pallet { ..samples.pallet(1), measured: units.parse_dimensions("48x40x50in") }
  expect pallet.rounded_box(samples.rows("1-9")).text() == "121.92x101.6x127"
}

fn rows_of(stacks: [(Dimensions, Span)]) -> List<Row> {
  carton = samples.rows("1")[0].carton
  stacks.map(((size, numbers)) => Row { numbers, carton: Carton { ..carton, size } })
}

test "an estimate always has room for the pallet and its cartons" (
  pallet: Pallet,
  stacks: List<(Dimensions, Span)>,
) {
  needed = stacks.sum(((size, numbers)) => size.attoliters() * numbers.count())
  expect pallet.estimate(rows_of(stacks)).attoliters() >= needed + pallet.base.attoliters()
}

test "an estimate doesn't depend on the order of the rows" (
  pallet: Pallet,
  stacks: List<(Dimensions, Span)>,
) {
  expect pallet.estimate(rows_of(stacks)) == pallet.estimate(rows_of(stacks.reversed()))
}

type Centimeters = Int where 10 <= it <= 150
type Few = Int where 1 <= it <= 40
data Boxes { length: Centimeters, width: Centimeters, height: Centimeters, count: Few }

// Counts how many fit along one side, by laying them end to end.
fn fitting(side: Int, space: Int) -> Int {
  var count = 0
  while (count + 1) * side <= space { count += 1 }
  count
}

// The claims only say that an estimate isn't too small. This says what it comes to.
test "an estimate is what stacking the cartons one at a time comes to" (kinds: List<Boxes>) {
  var load = List<Row>(), length = 120, width = 100
  for kind in kinds {
    load += samples.rows("1-{kind.count}", size: "{kind.length}x{kind.width}x{kind.height}cm")
    length = max(length, max(kind.length, kind.width))
    width = max(width, min(kind.length, kind.width))
  }

  tallest_first = kinds.sorted_by(
    kind => (-kind.height, max(kind.length, kind.width), min(kind.length, kind.width))
  )
  var height = 15, free = 0, places = 1
  for kind in tallest_first {
    (long, short) = (max(kind.length, kind.width), min(kind.length, kind.width))
    (along, across) = (max(120, long), max(100, short))
    full_layer = max(
      fitting(long, along) * fitting(short, across),
      fitting(short, along) * fitting(long, across),
    )

    // They get the same share of a layer's places as the cartons before them left free.
    (free, places) = (fitting(places, free * full_layer), full_layer)
    for _ in 0..kind.count {
      if free == 0 { (height, free) = (height + kind.height, full_layer) }
      free -= 1
    }
  }

  expect estimated(load) == "{length}x{width}x{height}"
}

fn expect_no_smaller(pallet: Pallet, load: [Row]) {
  whole = pallet.estimate(load)
  for at, row in load {
    // The same load before this row's last carton was added.
    var fewer = copy load
    if row.numbers.count() == 1 { fewer.remove(at) } else { fewer[at].numbers.last -= 1 }
    for before in [fewer, load[..at] + load[at + 1..]].map(rows => pallet.estimate(rows)) {
      expect whole.height >= before.height
      expect whole.length >= before.length and whole.width >= before.width
    }
  }
}

test "adding cartons never makes an estimate lower, shorter or narrower" (
  pallet: Pallet,
  stacks: List<(Dimensions, Span)>,
) {
  expect_no_smaller(pallet, rows_of(stacks))
}

// Generated sizes are seldom near enough to each other's, or to the pallet's, to share a layer.
test "nor does adding one of an everyday size" (kinds: [Boxes; 5], added: [Centimeters; 3]) {
  load = kinds.flat_map(
    kind => samples.rows("1-{kind.count}", size: "{kind.length}x{kind.width}x{kind.height}cm")
  )
  for stretch in 1..=3 {
    one = samples.rows("1", size: "{added[0] * stretch}x{added[1]}x{added[2]}cm")
    expect_no_smaller(samples.pallet(1), load + one)
  }
}

test "splitting a row doesn't change an estimate" (size: Dimensions, first: Few, second: Few) {
  whole = rows_of([(size, Span { first: 1, last: first + second })])
  parts = rows_of([(size, Span { first: 1, last: first }), (size, Span { first: 1, last: second })])
  expect estimated(parts) == estimated(whole)
}
