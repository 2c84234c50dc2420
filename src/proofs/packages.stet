// Why a sum over cartons doesn't depend on how they're divided into rows: it can be taken one
// carton number at a time.
part of packages

spec fn cartons_numbered(rows: [Row], number: Int) -> [Carton] {
  rows.filter(row => row.numbers.first <= number <= row.numbers.last).map(row => row.carton)
}

spec fn over_cartons_up_to(rows: [Row], last: Int, amount: fn(Carton) -> Int) -> Int {
  rows.sum(row => max(min(row.numbers.last, last) - row.numbers.first + 1, 0) * amount(row.carton))
}

proof fn one_more_number(rows: [Row], number: Int, amount: fn(Carton) -> Int) {
  claim over_cartons_up_to(rows, number, amount)
    == over_cartons_up_to(rows, number - 1, amount) + cartons_numbered(rows, number).sum(amount)

  if rows.size > 0 { one_more_number(rows[..rows.size - 1], number, amount) }
}

proof fn times_numbered(rows: [Row], number: Int, carton: Carton) {
  claim cartons_numbered(rows, number).count_of(carton)
    == regroup.times_anywhere(rows, regroup.Listing { number, carton, place: none })
}

proof fn same_sums_up_to(before: [Row], after: [Row], last: Int, amount: fn(Carton) -> Int) {
  require has_same_cartons(before, after)
  claim over_cartons_up_to(before, last, amount) == over_cartons_up_to(after, last, amount)

  if last > 0 {
    same_sums_up_to(before, after, last - 1, amount)
    one_more_number(before, last, amount)
    one_more_number(after, last, amount)  // Each side gains the cartons that have this number.
    prove every carton: Carton {
      cartons_numbered(before, last).count_of(carton)
        == cartons_numbered(after, last).count_of(carton)
    } by {
      times_numbered(before, last, carton)
      times_numbered(after, last, carton)  // `has_same_cartons` says that these two are equal.
    }

    prove is_permutation(cartons_numbered(before, last), cartons_numbered(after, last))
  }
}

proof fn same_sums(before: [Row], after: [Row], amount: fn(Carton) -> Int) {
  require has_same_cartons(before, after)
  claim over_cartons(before, amount) == over_cartons(after, amount)

  same_sums_up_to(before, after, 999_999, amount)
}

spec fn quantity_in(contents: [Item], product: Text) -> Int {
  contents.sum(item => if item.product == product { item.quantity } else { 0 })
}

proof fn quantity_scales(contents: [Item], count: Int, product: Text) {
  claim reconcile.in_cartons(contents, count, product) == count * quantity_in(contents, product)

  if contents.size > 0 {
    quantity_scales(contents[..contents.size - 1], count, product)
  }
}

proof fn packed_by_carton(rows: [Row], product: Text) {
  claim packed_total(rows, product)
    == over_cartons(rows, carton => quantity_in(carton.contents, product))

  if rows.last() is some(row) {
    packed_by_carton(rows[..rows.size - 1], product)
    quantity_scales(row.carton.contents, count_of(row), product)
  }
}
