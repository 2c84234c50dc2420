// Building as many pallets as the chosen cartons need.
import ./cartons { PalletNumber, Row, max_pallet_number }
import ./figures
import ./numbering
import ./pallets { Pallet }
import ./regroup
import ./review
import ./shipment { Shipment }
import ./spans { Span }
import ./stacking { Load, Stacker }
import ./typed { Refusal }
import ./units { Dimensions, Weight }

// The shipment after a build, whose last `count` pallets are the new ones.
pub data Build { shipment: Shipment, count: Size, left_out: List<Row> }

// If every carton is left out, the build has no pallets.
pub fn build(shipment: Shipment, ranges: [Span], base: Dimensions, tare: Weight) -> Build {
  (chosen, others) = regroup.separated(shipment.rows, ranges)
  if numbering.check(chosen).duplicates.first() is some(span) {
    fail Refusal {
      message: "Put the duplicate right first: {span.subject()} listed more than once.",
    }
  }

  stacker = Stacker { empty: Pallet { number: 1, base, tare }, limits: shipment.limits() }
  queue = chosen.filter(row => stacker.can_load(row)).sorted_by(row => row.numbers.first)
  left_out = chosen.filter(row => not stacker.can_load(row))

  var rows = others + left_out
  var pallets = not_emptied(shipment, rows)
  highest = pallets.map(pallet => Int(pallet.number)).max() else 0
  loads = stacker.divide(queue, max_pallet_number - highest) else fail Refusal {
    message: "That's too many pallets: their numbers would pass {max_pallet_number.with_commas()}.",
  }

  for at, load in loads {
    number: PalletNumber = highest + 1 + at
    pallets.push(Pallet { ..stacker.empty, number })
    rows.append(load.rows.map(row => Row { ..row, pallet: number }))
  }

  Build { shipment: shipment.regrouped(regroup.tidied(rows), pallets), count: loads.size, left_out }
}

// The pallets that still have one of these rows, or that had none to begin with.
fn not_emptied(shipment: Shipment, staying: [Row]) -> List<Pallet> {
  had_rows = Set.of(shipment.rows.filter_map(row => row.pallet))
  has_rows = Set.of(staying.filter_map(row => row.pallet))
  shipment.pallets.filter(pallet => has_rows.has(pallet.number) or not had_rows.has(pallet.number))
}

// Where the first new pallet is in the pallets' table.
pub fn Build.first_line(self) -> Int { @shipment.pallets.size - @count }

// Longer lists are cut short, so that the notice leaves room for the rest of the screen.
const left_out_width = 44
const reminder_width = 24

pub fn Build.preview(self, before: Shipment) -> Text {
  built = @count.with_noun("pallet", "pallets")
  skipped = cartons.count(@left_out).with_noun("carton", "cartons")
  "Builds {built}, with {skipped} left out.\n{review.effect(before, @shipment, reminder_width)}"
}

pub fn Build.report(self, before: Shipment) -> Text {
  require @count > 0

  names = @shipment.pallets[@first_line()..].map(pallet => cartons.place_name(pallet.number))
  var report = if @count == 1 {
    "Built {names[0]}."
  } else {
    "Built {names[0]}-{names[@count - 1]}."
  }

  if not @left_out.is_empty() {
    report += " Left out: {figures.cut_short(cartons.describe_numbers(@left_out), left_out_width)}."
  }

  "{report} {review.effect(before, @shipment, reminder_width)}"
}
