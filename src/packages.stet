// Each product's cartons and gross weight, which a customs entry asks for.
import ./cartons { Row }
import ./units { Grams }

pub data Packages { count: Int = 0, weight: Grams = 0 }

// Has every product that's in a carton. A mixed carton counts for each of its products, but is
// weighed once, with the first.
pub fn by_product(rows: [Row]) -> Map<Text, Packages> {
  var found = Map<Text, Packages>()
  for row in rows {
    // A file that was edited by hand may name a product twice in one carton.
    for product in Set.of(row.carton.contents.map(item => item.product)) {
      found.get_or_insert(product, Packages {}).count += row.numbers.count()
    }

    found.get_or_insert(row.carton.contents[0].product, Packages {}).weight += row.weight()
  }

  found
}
