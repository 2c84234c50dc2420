// Moving cartons on and off pallets. A row is in one place, so moving part of one splits it.
import ./cartons { Carton, PalletNumber, Row }
import ./spans { Span, covers }

// One carton: its number, all that's known about it, and where it is.
pub spec data Listing { number: Int, carton: Carton, place: PalletNumber? }

spec fn has_carton(row: Row, listing: Listing) -> Bool {
  row.numbers.first <= listing.number <= row.numbers.last and row.carton == listing.carton
}

pub spec fn times_found(rows: [Row], listing: Listing) -> Int {
  rows.count(row => has_carton(row, listing) and row.pallet == listing.place)
}

pub spec fn times_anywhere(rows: [Row], listing: Listing) -> Int {
  rows.count(row => has_carton(row, listing))
}

// Says whether no carton was lost, repeated or altered, wherever each is now. So each number is
// listed as often as it was.
pub spec fn has_same_cartons(before: [Row], after: [Row]) -> Bool {
  every listing: Listing {
    times_anywhere(after, listing) == times_anywhere(before, listing)
  }
}

// The cartons that were named belong at the destination, and the others where they were.
spec fn times_wanted(rows: [Row], listing: Listing, span: Span, destination: PalletNumber?) -> Int {
  is_named = span.first <= listing.number <= span.last
  rows.count(
    row => has_carton(row, listing)
      and listing.place == if is_named { destination } else { row.pallet }
  )
}

// Puts the cartons that have these numbers on a pallet, or makes them loose if it's none.
pub fn moved(rows: [Row], span: Span, destination: PalletNumber?) -> List<Row> {
  claim every listing: Listing {
    times_found(result, listing) == times_wanted(rows, listing, span, destination)
  }

  claim has_same_cartons(rows, result)
  claim every row in result {
    row.pallet == destination or any was in rows { was.pallet == row.pallet }
  }

  var parts = List<Row>()
  for at, row in rows {
    invariant every listing: Listing {
      times_found(parts, listing) == times_wanted(rows[..at], listing, span, destination)
    }

    invariant has_same_cartons(rows[..at], parts)

    parts.append(split(row, span, destination))
  }

  tidied(parts)
}

// Says whether the cartons in any of the ranges are now at the destination, each as it was, and all
// the others haven't been touched.
pub spec fn is_move(
  before: [Row],
  after: [Row],
  ranges: [Span],
  destination: PalletNumber?,
) -> Bool {
  every listing: Listing {
    times_found(after, listing)
      == if not covers(ranges, listing.number) {
        times_found(before, listing)
      } else if listing.place == destination {
        times_anywhere(before, listing)
      } else {
        0
      }
  }
}

// The ranges can be in any order, and can overlap.
pub fn all_moved(rows: [Row], ranges: [Span], destination: PalletNumber?) -> List<Row> {
  claim is_move(rows, result, ranges, destination)
  claim has_same_cartons(rows, result)
  claim every row in result {
    row.pallet == destination or any was in rows { was.pallet == row.pallet }
  }

  var regrouped = copy rows
  for span in ranges {
    invariant has_same_cartons(rows, regrouped)

    regrouped = moved(regrouped, span, destination)
  }

  regrouped
}

proof fn wanted_by_case(rows: [Row], listing: Listing, span: Span, destination: PalletNumber?) {
  about times_wanted
  claim times_wanted(rows, listing, span, destination)
    == if not span.first <= listing.number <= span.last {
      times_found(rows, listing)
    } else if listing.place == destination {
      times_anywhere(rows, listing)
    } else {
      0
    }
}

// Makes the cartons on one pallet loose.
pub fn unloaded(rows: [Row], pallet: PalletNumber) -> List<Row> {
  claim has_same_cartons(rows, result)
  claim every listing: Listing {
    times_found(result, listing) == rows.count(
      row => has_carton(row, listing)
        and listing.place == if row.pallet == pallet { none } else { row.pallet }
    )
  }

  claim every row in result {
    row.pallet is none or (row.pallet != pallet and any was in rows { was.pallet == row.pallet })
  }

  joined(rows.map(row => if row.pallet == pallet { Row { ..row, pallet: none } } else { row }))
}

fn split(row: Row, span: Span, destination: PalletNumber?) -> List<Row> {
  if not row.numbers.overlaps(span) { return [row] }

  first = max(row.numbers.first, span.first)
  last = min(row.numbers.last, span.last)
  var parts: List<Row> = [Row { ..row, numbers: Span { first, last }, pallet: destination }]
  if row.numbers.first < first {
    parts.push(Row { ..row, numbers: Span { first: row.numbers.first, last: first - 1 } })
  }

  if last < row.numbers.last {
    parts.push(Row { ..row, numbers: Span { first: last + 1, last: row.numbers.last } })
  }

  parts
}

// Says whether every carton is still there, as it was, and only those in the ranges may have moved.
pub spec fn moves_only(before: [Row], after: [Row], ranges: [Span]) -> Bool {
  opaque

  every listing: Listing {
    times_anywhere(after, listing) == times_anywhere(before, listing)
      and (covers(ranges, listing.number)
        or times_found(after, listing) == times_found(before, listing))
  }
}

// Says whether two lists have just the cartons of a third between them, each in the same place.
pub spec fn are_parts_of(rows: [Row], first: [Row], second: [Row]) -> Bool {
  (every listing: Listing {
    times_anywhere(first, listing) + times_anywhere(second, listing)
      == times_anywhere(rows, listing)
  })
    and every listing: Listing {
      times_found(first, listing) + times_found(second, listing) == times_found(rows, listing)
    }
}

pub spec fn is_separation(rows: [Row], ranges: [Span], chosen: [Row], others: [Row]) -> Bool {
  are_parts_of(rows, chosen, others) and every listing: Listing {
    if covers(ranges, listing.number) {
      times_anywhere(others, listing) == 0
    } else {
      times_anywhere(chosen, listing) == 0 and times_found(chosen, listing) == 0
    }
  }
}

spec fn part_before(row: Row, number: Int) -> [Row] {
  if not row.numbers.first < number <= row.numbers.last + 1 { return [] }
  [Row { ..row, numbers: Span { first: row.numbers.first, last: number - 1 } }]
}

// Returns the cartons that are in any of the ranges, and then the others.
pub fn separated(rows: [Row], ranges: [Span]) -> (List<Row>, List<Row>) {
  claim is_separation(rows, ranges, result.0, result.1)
  claim every row in result.0 + result.1 {
    any was in rows { was.pallet == row.pallet }
  }

  var chosen = List<Row>(), others = List<Row>()
  for at, row in rows {
    invariant is_separation(rows[..at], ranges, chosen, others)
    invariant every part in chosen {
      any was in rows { was.pallet == part.pallet }
    }

    invariant every part in others {
      any was in rows { was.pallet == part.pallet }
    }

    var first: Int = row.numbers.first
    while first <= row.numbers.last {
      invariant row.numbers.first <= first <= row.numbers.last + 1
      invariant is_separation(rows[..at] + part_before(row, first), ranges, chosen, others)
      invariant every part in chosen {
        any was in rows { was.pallet == part.pallet }
      }

      invariant every part in others {
        any was in rows { was.pallet == part.pallet }
      }

      (is_chosen, numbers) = first_stretch(Span { first, last: row.numbers.last }, ranges)
      part = Row { ..row, numbers }
      if is_chosen { chosen.push(part) } else { others.push(part) }
      first = numbers.last + 1
    }
  }

  (chosen, others)
}

// Says whether the first of the numbers is in the ranges, and returns a run from it of which the
// same is true.
fn first_stretch(numbers: Span, ranges: [Span]) -> (Bool, Span) {
  claim result.1.first == numbers.first and result.1.last <= numbers.last
  claim every number: Int {
    if result.1.first <= number <= result.1.last { covers(ranges, number) == result.0 }
  }

  first = numbers.first
  var last = numbers.last
  for span in ranges {
    if span.first <= first <= span.last {
      return (true, Span { first, last: min(numbers.last, span.last) })
    }

    if first < span.first <= last { last = span.first - 1 }
  }

  (false, Span { first, last })
}

pub fn placed(rows: [Row], pallet: PalletNumber) -> List<Row> {
  claim every row in result { row.pallet == pallet }
  claim every listing: Listing {
    times_anywhere(result, listing) == times_anywhere(rows, listing)
      and times_found(result, listing)
        == if listing.place == pallet { times_anywhere(rows, listing) } else { 0 }
  }

  rows.map(row => Row { ..row, pallet })
}

pub fn tidied(rows: [Row]) -> List<Row> {
  claim every listing: Listing { times_found(result, listing) == times_found(rows, listing) }
  claim has_same_cartons(rows, result)
  claim every row in result {
    any was in rows { was.pallet == row.pallet }
  }

  joined(rows.sorted_by(row => row.numbers.first))
}

// Makes one row of neighbors that are alike and in the same place, so that moving cartons back
// undoes a split.
fn joined(rows: [Row]) -> List<Row> {
  claim every listing: Listing { times_found(result, listing) == times_found(rows, listing) }
  claim has_same_cartons(rows, result)
  claim every row in result {
    any was in rows { was.pallet == row.pallet }
  }

  var whole = List<Row>()
  for row in rows {
    if whole.last() is some(previous)
        and previous.numbers.last + 1 == row.numbers.first
        and previous.carton == row.carton
        and previous.pallet == row.pallet {
      whole[whole.size - 1] = Row {
        ..row,
        numbers: Span { first: previous.numbers.first, last: row.numbers.last },
      }
    } else {
      whole.push(row)
    }
  }

  whole
}
