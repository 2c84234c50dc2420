// Why runs of numbers that follow one another take each carton once.
part of stacking

proof fn cartons_in_run(rows: [Row], first: Int, last: Int) {
  require 1 <= first <= last <= 999_999
  claim every listing: Listing {
    times_anywhere(numbered(rows, first, last), listing)
      == if first <= listing.number <= last { times_anywhere(rows, listing) } else { 0 }
  }

  claim if any row in rows { row.numbers.first <= first <= row.numbers.last } {
    numbered(rows, first, last).size > 0
  }

  if rows.size > 0 { cartons_in_run(rows[..rows.size - 1], first, last) }
}
