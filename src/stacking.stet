// Dividing cartons among pallets, in order of number, within the carrier's limits.
part proofs/stacking

import ./cartons { Row, fits_in_memory }
import ./limits { Limits }
import ./pallets { Pallet }
import ./regroup { Listing, times_anywhere }
import ./spans { CartonNumber, Span }

pub data Stacker { empty: Pallet, limits: Limits }

// One pallet's cartons, and the numbers that they run through. There may be gaps in those.
pub data Load { numbers: Span, rows: List<Row> }

// Says whether the rows are in order, with no number in two of them.
pub spec fn is_queue(rows: [Row]) -> Bool {
  every i in 0..rows.size {
    every j in 0..i { rows[j].numbers.last < rows[i].numbers.first }
  }
}

pub spec fn times_loaded(loads: [Load], listing: Listing) -> Int {
  loads.sum(load => times_anywhere(load.rows, listing))
}

spec fn numbered(rows: [Row], first: Int, last: Int) -> [Row] {
  claim every part in result {
    any row in rows { row.carton == part.carton }
  }

  if not 1 <= first <= last <= 999_999 { return [] }
  rows.filter_map(row => row.within(Span { first, last }))
}

pub spec fn Stacker.allows(self, load: [Row]) -> Bool {
  fits_in_memory(load) and @limits.allow_height(@empty, load) and @limits.allow_weight(@empty, load)
}

fn Stacker.fits(self, load: [Row]) -> Bool {
  claim result == @allows(load)

  @limits.broken_by(@empty, load).is_empty()
}

// Says whether one of these cartons could stand alone on the pallet.
pub fn Stacker.can_load(self, row: Row) -> Bool {
  claim if result { @empty.has_room_for(row.carton.size) }

  one = Row { ..row, numbers: Span { first: row.numbers.first, last: row.numbers.first } }
  not @empty.is_overhung_by(row.carton.size) and @fits([one])
}

// Takes cartons that pass `can_load`. Returns none if they'd need more than `most` pallets.
pub fn Stacker.divide(self, queue: [Row], most: Size) -> List<Load>? {
  proved require is_queue(queue)
  claim if result is some(loads) { loads.size <= most and @is_division(queue, loads) }

  // No carton is lost or repeated.
  claim if result is some(loads) {
    every listing: Listing {
      times_loaded(loads, listing) == times_anywhere(queue, listing)
    }
  }

  var loads = List<Load>()
  if queue.is_empty() { return loads }
  end = queue[queue.size - 1].numbers.last
  var first: Int = queue[0].numbers.first
  while first <= end {
    // The loads so far are right, and `first` is the carton that the last of them couldn't take.
    invariant loads.size <= most and @is_division(queue, loads)
    invariant first > end or any row in queue { row.numbers.first <= first <= row.numbers.last }
    invariant if first <= end and loads.last() is some(full) {
      first == full.numbers.last + 1 and not @allows(numbered(queue, full.numbers.first, first))
    }

    invariant every listing: Listing {
      times_loaded(loads, listing)
        == if listing.number < first { times_anywhere(queue, listing) } else { 0 }
    }

    if loads.size == most { return none }
    numbers = @longest_run(queue, first, end)
    proof cartons_in_run(queue, first, numbers.last)
    loads.push(Load { numbers, rows: within(queue, numbers) })
    first = numbers.last + 1
  }

  loads
}

// Says whether each load is a run of cartons within the limits, which starts with the carton that
// the load before it couldn't take.
pub spec fn Stacker.is_division(self, queue: [Row], loads: [Load]) -> Bool {
  (every load in loads {
    load.rows == numbered(queue, load.numbers.first, load.numbers.last)
      and load.rows.size > 0
      and @allows(load.rows)
  })
    and every i in 1..loads.size {
      loads[i].numbers.first == loads[i - 1].numbers.last + 1
        and not @allows(numbered(queue, loads[i - 1].numbers.first, loads[i].numbers.first))
    }
}

// Another carton never lowers an estimate. So this finds what adding them one at a time would, by
// doubling the run until it's too long and then halving the difference.
fn Stacker.longest_run(self, queue: [Row], first: CartonNumber, end: CartonNumber) -> Span {
  proved require is_queue(queue)
  claim result.first == first and result.last <= end
  claim @allows(numbered(queue, first, result.last))
  claim result.last == end or not @allows(numbered(queue, first, result.last + 1))

  var fitting = first - 1, too_far = end + 1
  while fitting + 1 < too_far {
    last = min(2 * fitting - first + 2, (fitting + too_far) / 2)
    if @fits(within(queue, Span { first, last })) { fitting = last } else { too_far = last }
  }

  if fitting < first { panic("each carton fits alone") }
  Span { first, last: fitting }
}

fn within(queue: [Row], span: Span) -> List<Row> {
  proved require is_queue(queue)
  claim result == numbered(queue, span.first, span.last)

  start = queue.partition_point(row => row.numbers.last < span.first)
  end = queue.partition_point(row => row.numbers.first <= span.last)
  queue[start..end].filter_map(row => row.within(span))
}
