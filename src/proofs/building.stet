// Why a build takes each chosen carton once.
part of building

proof fn no_duplicates_make_a_queue(rows: [Row]) {
  require numbering.is_in_order(rows)
  require every number: Int { numbering.times_listed(rows, number) <= 1 }
  claim is_queue(rows)

  if rows.size > 0 {
    no_duplicates_make_a_queue(rows[..rows.size - 1])
    prove numbering.times_listed(rows, rows[rows.size - 1].numbers.first) <= 1
  }
}

// Says whether the rows have gained the loads' cartons, and nothing else has happened to them.
spec fn adds_cartons(before: [Row], after: [Row], loads: [Load]) -> Bool {
  every listing: Listing {
    times_anywhere(after, listing) == times_anywhere(before, listing) + times_loaded(loads, listing)
      and times_found(before, listing)
        <= times_found(after, listing)
        <= times_found(before, listing) + times_loaded(loads, listing)
  }
}
