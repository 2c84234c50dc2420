// Each product's cartons and gross weight, which a customs entry asks for.
part proofs/packages

import ./cartons { Carton, Item, Row }
import ./reconcile { packed_total }
import ./regroup { has_same_cartons }
import ./units { Grams }

pub data Packages { count: Int = 0, weight: Grams = 0 }

// Adds up an amount for each carton, wherever it is.
spec fn over_cartons(rows: [Row], amount: fn(Carton) -> Int) -> Int {
  rows.sum(row => (row.numbers.last - row.numbers.first + 1) * amount(row.carton))
}

spec fn count_for(carton: Carton, product: Text) -> Int {
  if carton.contents.any(item => item.product == product) { 1 } else { 0 }
}

spec fn weight_for(carton: Carton, product: Text) -> Int {
  if carton.contents[0].product == product { carton.gross.grams() } else { 0 }
}

spec fn packages_of(found: Map<Text, Packages>, product: Text) -> Packages {
  found.get(product) else Packages {}
}

// Has every product that's in a carton. A mixed carton counts for each of its products, but is
// weighed once, with the first.
pub fn by_product(rows: [Row]) -> Map<Text, Packages> {
  claim every product: Text {
    packages_of(result, product).count == over_cartons(rows, carton => count_for(carton, product))
      and packages_of(result, product).weight
        == over_cartons(rows, carton => weight_for(carton, product))
  }

  // Customs is never told of more or fewer cartons than there are, or of another weight.
  claim result.values().sum(packages => packages.count) == over_cartons(rows, _ => 1)
  claim result.values().sum(packages => packages.weight)
    == over_cartons(rows, carton => carton.gross.grams())

  var found = Map<Text, Packages>()
  for at, row in rows {
    invariant every product: Text {
      packages_of(found, product).count
          == over_cartons(rows[..at], carton => count_for(carton, product))
        and packages_of(found, product).weight
          == over_cartons(rows[..at], carton => weight_for(carton, product))
    }

    invariant found.values().sum(packages => packages.weight)
      == over_cartons(rows[..at], carton => carton.gross.grams())

    count_cartons(edit found, row)
    found.get_or_insert(row.carton.contents[0].product, Packages {}).weight += row.weight()
  }

  found
}

fn count_cartons(edit found: Map<Text, Packages>, row: Row) {
  claim every product: Text {
    packages_of(found, product).weight == packages_of(old found, product).weight
      and packages_of(found, product).count
        == packages_of(old found, product).count
          + row.numbers.count() * count_for(row.carton, product)
  }

  claim found.values().sum(packages => packages.weight)
    == (old found).values().sum(packages => packages.weight)

  // A file that was edited by hand may name a product twice in one carton.
  for product in Set.of(row.carton.contents.map(item => item.product)) {
    found.get_or_insert(product, Packages {}).count += row.numbers.count()
  }
}

// A move, a build and any change to a pallet each claim to leave the same cartons.
pub proof fn regrouping_changes_no_product(before: [Row], after: [Row], product: Text) {
  require has_same_cartons(before, after)
  claim packages_of(by_product(before), product) == packages_of(by_product(after), product)
  claim packed_total(before, product) == packed_total(after, product)

  same_sums(before, after, carton => count_for(carton, product))
  same_sums(before, after, carton => weight_for(carton, product))
  same_sums(before, after, carton => quantity_in(carton.contents, product))

  // A packed quantity is such a sum too.
  packed_by_carton(before, product)
  packed_by_carton(after, product)  // The same holds afterward.
}
