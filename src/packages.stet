// Each product's cartons and gross weight, which a customs entry asks for.
part proofs/packages

import ./cartons { Carton, Item, Row, count_of }
import ./reconcile { packed_total }
import ./regroup { has_same_cartons }
import ./units { Grams }

pub data Packages { count: Int = 0, weight: Grams = 0 }

// Adds up an amount for each carton, wherever it is.
spec fn over_cartons(rows: [Row], amount: fn(Carton) -> Int) -> Int {
  rows.sum(row => (count_of(row)) * amount(row.carton))
}

// Says whether a carton holds just this product, or for none, whether it holds several.
spec fn belongs_to(carton: Carton, product: Text?) -> Bool {
  code = product else return carton.contents.any(item => item.product != carton.contents[0].product)
  carton.contents.all(item => item.product == code)
}

spec fn count_for(carton: Carton, product: Text?) -> Int {
  if belongs_to(carton, product) { 1 } else { 0 }
}

spec fn weight_for(carton: Carton, product: Text?) -> Int {
  if belongs_to(carton, product) { carton.gross.grams() } else { 0 }
}

spec fn packages_of(found: Map<Text?, Packages>, product: Text?) -> Packages {
  found.get(product) else Packages {}
}

// A product has the cartons that hold nothing else. Those that hold several are under none.
pub fn by_product(rows: [Row]) -> Map<Text?, Packages> {
  claim every product: Text? {
    packages_of(result, product).count == over_cartons(rows, carton => count_for(carton, product))
      and packages_of(result, product).weight
        == over_cartons(rows, carton => weight_for(carton, product))
  }

  // Customs is never told of more or fewer cartons than there are, or of another weight.
  claim result.values().sum(packages => packages.count) == over_cartons(rows, _ => 1)
  claim result.values().sum(packages => packages.weight)
    == over_cartons(rows, carton => carton.gross.grams())

  var found = Map<Text?, Packages>()
  for at, row in rows {
    invariant every product: Text? {
      packages_of(found, product).count
          == over_cartons(rows[..at], carton => count_for(carton, product))
        and packages_of(found, product).weight
          == over_cartons(rows[..at], carton => weight_for(carton, product))
    }

    invariant found.values().sum(packages => packages.count) == over_cartons(rows[..at], _ => 1)
    invariant found.values().sum(packages => packages.weight)
      == over_cartons(rows[..at], carton => carton.gross.grams())

    edit packages = found.get_or_insert(only_product(row.carton), Packages {})
    packages.count += row.numbers.count()
    packages.weight += row.weight()
  }

  found
}

// A file that was edited by hand may name a product twice in one carton.
fn only_product(carton: Carton) -> Text? {
  claim every product: Text? { belongs_to(carton, product) == (product == result) }

  first = carton.contents[0].product
  if carton.contents.all(item => item.product == first) { first } else { none }
}

// A move, a build and any change to a pallet each claim to leave the same cartons.
pub proof fn regrouping_changes_no_product(before: [Row], after: [Row], product: Text) {
  require has_same_cartons(before, after)
  claim packages_of(by_product(before), product) == packages_of(by_product(after), product)
  claim packages_of(by_product(before), none) == packages_of(by_product(after), none)
  claim packed_total(before, product) == packed_total(after, product)

  same_sums(before, after, carton => count_for(carton, product))
  same_sums(before, after, carton => weight_for(carton, product))
  same_sums(before, after, carton => count_for(carton, none))
  same_sums(before, after, carton => weight_for(carton, none))
  same_sums(before, after, carton => quantity_in(carton.contents, product))

  // A packed quantity is such a sum too.
  packed_by_carton(before, product)
  packed_by_carton(after, product)  // The same holds afterward.
}
