// Each product's cartons and gross weight, which a customs entry asks for.
part proofs/packages

import ./cartons { Carton, Item, Row, count_of }
import ./reconcile { packed_total }
import ./regroup { has_same_cartons }
import ./units { Grams }

// Each carton is counted once: under the one product that it holds, or with the mixed cartons.
pub type Group = only(Text) | mixed

pub data Packages { count: Int = 0, weight: Grams = 0 }

// Adds up an amount for each carton, wherever it is.
spec fn over_cartons(rows: [Row], amount: fn(Carton) -> Int) -> Int {
  rows.sum(row => count_of(row) * amount(row.carton))
}

spec fn belongs_to(carton: Carton, group: Group) -> Bool {
  match group {
    :only(product) => carton.contents.all(item => item.product == product)
    :mixed => carton.contents.any(item => item.product != carton.contents[0].product)
  }
}

spec fn count_for(carton: Carton, group: Group) -> Int {
  if belongs_to(carton, group) { 1 } else { 0 }
}

spec fn weight_for(carton: Carton, group: Group) -> Int {
  if belongs_to(carton, group) { carton.gross.grams() } else { 0 }
}

spec fn packages_of(found: Map<Group, Packages>, group: Group) -> Packages {
  found.get(group) else Packages {}
}

pub fn by_group(rows: [Row]) -> Map<Group, Packages> {
  claim every group: Group {
    packages_of(result, group).count == over_cartons(rows, carton => count_for(carton, group))
      and packages_of(result, group).weight
        == over_cartons(rows, carton => weight_for(carton, group))
  }

  // Customs is never told of more or fewer cartons than there are, or of another weight.
  claim result.values().sum(packages => packages.count) == over_cartons(rows, _ => 1)
  claim result.values().sum(packages => packages.weight)
    == over_cartons(rows, carton => carton.gross.grams())

  var found = Map<Group, Packages>()
  for at, row in rows {
    invariant every group: Group {
      packages_of(found, group).count
          == over_cartons(rows[..at], carton => count_for(carton, group))
        and packages_of(found, group).weight
          == over_cartons(rows[..at], carton => weight_for(carton, group))
    }

    invariant found.values().sum(packages => packages.count) == over_cartons(rows[..at], _ => 1)
    invariant found.values().sum(packages => packages.weight)
      == over_cartons(rows[..at], carton => carton.gross.grams())

    edit packages = found.get_or_insert(group_of(row.carton), Packages {})
    packages.count += row.numbers.count()
    packages.weight += row.weight()
  }

  found
}

// A file that was edited by hand may name a product twice in one carton.
fn group_of(carton: Carton) -> Group {
  claim every group: Group { belongs_to(carton, group) == (group == result) }

  first = carton.contents[0].product
  if carton.contents.all(item => item.product == first) { :only(first) } else { :mixed }
}

// A move, a build and any change to a pallet each claim to leave the same cartons.
pub proof fn regrouping_changes_no_product(before: [Row], after: [Row], product: Text) {
  require has_same_cartons(before, after)
  claim packages_of(by_group(before), :only(product))
    == packages_of(by_group(after), :only(product))
  claim packages_of(by_group(before), :mixed) == packages_of(by_group(after), :mixed)
  claim packed_total(before, product) == packed_total(after, product)

  same_sums(before, after, carton => count_for(carton, :only(product)))
  same_sums(before, after, carton => weight_for(carton, :only(product)))
  same_sums(before, after, carton => count_for(carton, :mixed))
  same_sums(before, after, carton => weight_for(carton, :mixed))
  same_sums(before, after, carton => quantity_in(carton.contents, product))

  // A packed quantity is such a sum too.
  packed_by_carton(before, product)
  packed_by_carton(after, product)  // The same holds afterward.
}
