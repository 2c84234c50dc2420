import ./samples
import ./units

fn with_limits(height: Str = "160cm", weight: Str = "1000kg") -> Stacker {
  Stacker {
    empty: samples.pallet(1),
    limits: Limits { height: units.parse_length(height), weight: units.parse_weight(weight) },
  }
}

fn Stacker.divided(self, queue: [Row], most: Size = 9_999) -> List<Text>? {
  (try @divide(queue, most)).map(load => cartons.describe_numbers(load.rows))
}

test "a pallet is full at whichever limit comes first, and may be exactly at it" {
  rows = samples.rows("1-100", gross: "11.2kg")
  expect with_limits(height: "140cm").divided(rows) == ["1-45", "46-90", "91-100"]
  expect with_limits(height: "139.999cm").divided(rows) == ["1-36", "37-72", "73-100"]
  expect with_limits(weight: "468kg").divided(rows) == ["1-40", "41-80", "81-100"]
}

test "a gap doesn't end a pallet" {
  expect with_limits().divided(samples.rows("3-7, 101-140, 999999")) == ["3-7, 101-140", "999999"]
}

test "it gives up only if there are too few pallets" {
  expect with_limits().divided(samples.rows("1-90"), most: 2) == ["1-45", "46-90"]
  expect with_limits().divided(samples.rows("1-91"), most: 2) is none
  expect with_limits().divided([], most: 0) == []
}

test "a carton can be loaded if it's within the limits alone, and stands upright on the pallet" {
  (size, gross, can_load) = each(
    ("120x100x145cm", "980kg", true),
    ("100x120x145cm", "980kg", true),
    ("1200.001mm x 100x25cm", "1kg", false),
    ("120.004x100x25cm", "1kg", false),
    ("120.005x100x25cm", "1kg", false),
    ("101x101x25cm", "1kg", false),
    ("130x40x30cm", "1kg", false),
    ("40x30x145.01cm", "1kg", false),
    ("40x30x25cm", "980000.001g", false),
  )

  expect with_limits().can_load(samples.rows("1-5", size: size, gross: gross)[0]) == can_load
}

type Centimeters = Int where 5 <= it <= 120
type Few = Int where 1 <= it <= 30
data Boxes { sides: [Centimeters; 3], kilograms: Few, count: Few, gap: Few? }

test "the loads are those that come of adding the cartons one at a time" (
  kinds: List<Boxes>,
  height: Centimeters,
  weight: Few,
) {
  stacker = with_limits("{60 + 2 * height}cm", "{50 * weight}kg")
  var queue = List<Row>(), last = 0
  for kind in kinds.first_items(20) {
    first = last + 1 + (kind.gap else 0)
    last = first + kind.count - 1
    size = "{kind.sides[0]}x{kind.sides[1]}x{kind.sides[2]}cm"
    queue += samples.rows("{first}-{last}", size: size, gross: "{kind.kilograms}kg")
  }

  queue.retain(row => stacker.can_load(row))
  var loads = List<List<Row>>()
  for row in queue {
    for number in row.numbers.first..=row.numbers.last {
      one = Row { ..row, numbers: Span { first: number, last: number } }
      if loads.last() is some(load) and stacker.fits(load + [one]) {
        loads[loads.size - 1].push(one)
      } else {
        loads.push([one])
      }
    }
  }

  expect stacker.divided(queue) == loads.map(load => cartons.describe_numbers(load))
  expect loads.all(load => stacker.empty.rounded_box(load).text().starts_with("120x100x"))
}
