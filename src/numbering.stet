// Finding the gaps and duplicates in the carton numbers.
import ./cartons { Row }
import ./spans { Span, covers }

pub data Numbering { gaps: List<Span>, duplicates: List<Span> }

pub spec fn times_listed(rows: [Row], number: Int) -> Int {
  rows.count(row => row.numbers.first <= number <= row.numbers.last)
}

pub fn check(rows: [Row]) -> Numbering {
  claim every number: Int {
    covers(result.duplicates, number) == (times_listed(rows, number) > 1)
  }

  // Numbering starts at 1, and nothing is known to be missing after the last carton.
  claim every number: Int {
    covers(result.gaps, number)
      == (number >= 1
        and times_listed(rows, number) == 0
        and any row in rows { row.numbers.last > number })
  }

  in_order = rows.sorted_by(row => row.numbers.first)
  Numbering { gaps: find_gaps(in_order), duplicates: find_duplicates(in_order) }
}

pub spec fn is_in_order(rows: [Row]) -> Bool {
  every i in 0..rows.size {
    every j in i..rows.size { rows[i].numbers.first <= rows[j].numbers.first }
  }
}

fn find_gaps(rows: [Row]) -> List<Span> {
  proved require is_in_order(rows)
  claim every number: Int {
    covers(result, number)
      == (number >= 1
        and times_listed(rows, number) == 0
        and any row in rows { row.numbers.last > number })
  }

  var gaps = List<Span>(), highest = 0
  for at, row in rows {
    invariant every earlier in rows[..at] { earlier.numbers.last <= highest }
    invariant highest == 0 or any earlier in rows[..at] { earlier.numbers.last == highest }
    invariant every number: Int {
      covers(gaps, number) == (1 <= number <= highest and times_listed(rows[..at], number) == 0)
    }

    if row.numbers.first > highest + 1 {
      gaps.push(Span { first: highest + 1, last: row.numbers.first - 1 })
    }

    highest = max(highest, row.numbers.last)
  }

  gaps
}

fn find_duplicates(rows: [Row]) -> List<Span> {
  proved require is_in_order(rows)
  claim every number: Int { covers(result, number) == (times_listed(rows, number) > 1) }

  var duplicates = List<Span>(), highest = 0
  for at, row in rows {
    invariant every earlier in rows[..at] { earlier.numbers.last <= highest }
    invariant highest == 0 or any earlier in rows[..at] { earlier.numbers.last == highest }

    // The earlier rows start no later than this one, so one of them covers all from here to
    // `highest`.
    invariant every number: Int {
      covers(duplicates, number) == (times_listed(rows[..at], number) > 1)
    }

    if row.numbers.first <= highest {
      flag(edit duplicates, Span { first: row.numbers.first, last: min(row.numbers.last, highest) })
    }

    highest = max(highest, row.numbers.last)
  }

  duplicates
}

// Adds a span, as part of the last one if it starts inside that or right after it.
fn flag(edit flagged: List<Span>, span: Span) {
  claim every number: Int {
    covers(flagged, number) == (covers(old flagged, number) or span.first <= number <= span.last)
  }

  if flagged.last() is some(previous) and previous.first <= span.first <= previous.last + 1 {
    flagged[flagged.size - 1] = Span { first: previous.first, last: max(previous.last, span.last) }
  } else {
    flagged.push(span)
  }
}
