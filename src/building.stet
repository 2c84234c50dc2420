// Building as many pallets as the chosen cartons need.
part proofs/building

import ./cartons { PalletNumber, Row, max_pallet_number }
import ./numbering
import ./pallets { Pallet }
import ./regroup { Listing, are_parts_of, times_anywhere, times_found }
import ./shipment { Shipment, is_grouping }
import ./spans { Span, covers }
import ./stacking { Load, Stacker, is_queue, times_loaded }
import ./typed { Refusal }
import ./units { Dimensions, Weight }

// The shipment after a build. Its last pallets are the new ones, and have these loads.
pub data Build { shipment: Shipment, loads: List<Load>, left_out: List<Row> }

// If every carton is left out, the build has no loads.
pub fn build(shipment: Shipment, ranges: [Span], base: Dimensions, tare: Weight) -> Build {
  spec empty = Pallet { number: 1, base, tare }
  spec rules = Stacker { empty, limits: shipment.limits() }

  // No carton is lost, repeated or altered, and none moves unless it was chosen.
  claim if succeeds {
    regroup.moves_only(shipment.rows, result.shipment.rows, ranges)
  }

  // Each chosen carton is either loaded or said to be left out.
  claim if succeeds {
    every listing: Listing {
      times_loaded(result.loads, listing) + times_anywhere(result.left_out, listing)
        == if covers(ranges, listing.number) { times_anywhere(shipment.rows, listing) } else { 0 }
    }
  }

  // The new pallets have the loads, which are full, are within the limits and don't overhang.
  claim if succeeds {
    has_new_pallets(result.shipment.rows, result.shipment.pallets, result.loads, empty)
  }

  claim if succeeds {
    any queue: List<Row> { rules.is_division(queue, result.loads) }
  }

  claim if succeeds {
    every load in result.loads { load.rows.all(row => empty.has_room_for(row.carton.size)) }
  }

  (chosen, others) = regroup.separated(shipment.rows, ranges)
  stacker = Stacker { empty: Pallet { number: 1, base, tare }, limits: shipment.limits() }
  (queue, left_out) = lined_up(chosen, stacker)

  var rows = others + left_out
  prove every listing: Listing {
    covers(ranges, listing.number)
      or (times_found(rows, listing) == times_found(shipment.rows, listing)
        and times_anywhere(queue, listing) == 0)
  }

  var pallets = not_emptied(shipment, rows)
  loads = stacker.divide(queue, max_pallet_number - highest_number(pallets)) else fail Refusal {
    message: "That's too many pallets: their numbers would pass {max_pallet_number.with_commas()}.",
  }

  add_pallets(edit rows, edit pallets, loads, stacker.empty)
  Build { shipment: shipment.regrouped(regroup.tidied(rows), pallets), loads, left_out }
}

// Returns the cartons to load, in order, and those to leave out.
fn lined_up(chosen: [Row], stacker: Stacker) -> (List<Row>, List<Row>) {
  claim if succeeds {
    is_queue(result.0) and are_parts_of(chosen, result.0, result.1)
  }

  claim if succeeds { result.1.all(row => chosen.has(row)) }
  claim if succeeds {
    every row in result.0 { stacker.empty.has_room_for(row.carton.size) }
  }

  in_order = chosen.sorted_by(row => row.numbers.first)
  if numbering.check(in_order).duplicates.first() is some(span) {
    fail Refusal {
      message: "Put the duplicate right first: {span.subject()} listed more than once.",
    }
  }

  proof no_duplicates_make_a_queue(in_order)
  var queue = List<Row>(), left_out = List<Row>()
  for at, row in in_order {
    invariant is_queue(queue) and are_parts_of(in_order[..at], queue, left_out)
    invariant every earlier in queue {
      every i in at..in_order.size { earlier.numbers.last < in_order[i].numbers.first }
    }

    if stacker.can_load(row) { queue.push(row) } else { left_out.push(row) }
  }

  (queue, left_out)
}

// The pallets that still have one of these rows, or that had none to begin with.
fn not_emptied(shipment: Shipment, staying: [Row]) -> List<Pallet> {
  claim every pallet: Pallet {
    result.has(pallet)
      == (shipment.pallets.has(pallet)
        and (staying.any(row => row.pallet == pallet.number)
          or not shipment.rows.any(row => row.pallet == pallet.number)))
  }

  claim if every row in staying {
    any was in shipment.rows { was.pallet == row.pallet }
  } {
    is_grouping(staying, result)
  }

  had_rows = Set.of(shipment.rows.filter_map(row => row.pallet))
  has_rows = Set.of(staying.filter_map(row => row.pallet))
  shipment.pallets.filter(pallet => has_rows.has(pallet.number) or not had_rows.has(pallet.number))
}

fn highest_number(pallets: [Pallet]) -> Int {
  claim 0 <= result <= max_pallet_number and every pallet in pallets { pallet.number <= result }

  pallets.max_by(pallet => pallet.number)?.number else 0
}

// Says whether the last pallets are like `empty`, and each has just the cartons of its load.
spec fn has_new_pallets(rows: [Row], pallets: [Pallet], loads: [Load], empty: Pallet) -> Bool {
  first = pallets.size - loads.size
  first >= 0 and every at, load in loads {
    pallets[first + at] == Pallet { ..empty, number: pallets[first + at].number }
      and every listing: Listing {
        if listing.place == pallets[first + at].number {
          times_found(rows, listing) == times_anywhere(load.rows, listing)
        }
      }
  }
}

fn add_pallets(edit rows: List<Row>, edit pallets: List<Pallet>, loads: [Load], empty: Pallet) {
  proved require is_grouping(rows, pallets)
  claim is_grouping(rows, pallets) and has_new_pallets(rows, pallets, loads, empty)
  claim adds_cartons(old rows, rows, loads)

  highest = highest_number(pallets)
  for at, load in loads {
    invariant every pallet in pallets { pallet.number <= highest + at }
    invariant is_grouping(rows, pallets)
    invariant has_new_pallets(rows, pallets, loads[..at], empty)

    // The rows have gained just the cartons of the loads so far.
    invariant adds_cartons(old rows, rows, loads[..at])

    number: PalletNumber = highest + 1 + at
    prove every listing: Listing {
      if listing.place == number { times_found(rows, listing) == 0 }
    }

    pallets.push(Pallet { ..empty, number })
    rows.append(regroup.placed(load.rows, number))
  }
}

// Where the first new pallet is in the pallets' table.
pub fn Build.first_line(self) -> Int { @shipment.pallets.size - @loads.size }

// What she's told of a build: the pallets that it adds, and the cartons that it leaves out.
pub data Summary { pallets: List<PalletNumber>, left_out: List<Row> }

pub fn Build.summary(self) -> Summary {
  added = @shipment.pallets[@first_line()..]
  Summary { pallets: added.map(pallet => pallet.number), left_out: @left_out }
}
