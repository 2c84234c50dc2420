// Comparing what's packed with what's invoiced.
import ./cartons { Item, Row, count_of }
import ./invoice { InvoiceLine }

// One product's totals, over all of its invoice lines and all of its cartons.
pub data Tally { invoiced: i128 = 0, packed: i128 = 0 }

pub spec fn invoiced_total(lines: [InvoiceLine], product: Text) -> Int {
  lines.sum(line => if line.product == product { line.quantity } else { 0 })
}

pub spec fn packed_total(rows: [Row], product: Text) -> Int {
  rows.sum(row => in_cartons(row.carton.contents, count_of(row), product))
}

pub spec fn in_cartons(contents: [Item], count: Int, product: Text) -> Int {
  contents.sum(item => if item.product == product { item.quantity * count } else { 0 })
}

spec fn tally_of(tallies: Map<Text, Tally>, product: Text) -> Tally {
  tallies.get(product) else Tally {}
}

// Has every product that's on the invoice or in a carton, with the invoice's first.
pub fn tally(lines: [InvoiceLine], rows: [Row]) -> Map<Text, Tally> {
  claim every product: Text {
    tally_of(result, product).invoiced == invoiced_total(lines, product)
      and tally_of(result, product).packed == packed_total(rows, product)
  }

  var tallies = Map<Text, Tally>()
  for at, line in lines {
    invariant every product: Text {
      tally_of(tallies, product).invoiced == invoiced_total(lines[..at], product)
        and tally_of(tallies, product).packed == 0
    }

    tallies.get_or_insert(line.product, Tally {}).invoiced += line.quantity
  }

  for at, row in rows {
    invariant every product: Text {
      tally_of(tallies, product).invoiced == invoiced_total(lines, product)
        and tally_of(tallies, product).packed == packed_total(rows[..at], product)
    }

    add_cartons(edit tallies, row.carton.contents, row.numbers.count())
  }

  tallies
}

fn add_cartons(edit tallies: Map<Text, Tally>, contents: [Item], count: Int) {
  claim every product: Text {
    tally_of(tallies, product).invoiced == tally_of(old tallies, product).invoiced
      and tally_of(tallies, product).packed
        == tally_of(old tallies, product).packed + in_cartons(contents, count, product)
  }

  for at, item in contents {
    invariant every product: Text {
      tally_of(tallies, product).invoiced == tally_of(old tallies, product).invoiced
        and tally_of(tallies, product).packed
          == tally_of(old tallies, product).packed + in_cartons(contents[..at], count, product)
    }

    tallies.get_or_insert(item.product, Tally {}).packed += item.quantity * count
  }
}

pub fn quantities_match(lines: [InvoiceLine], rows: [Row]) -> Bool {
  claim result == every product: Text {
    packed_total(rows, product) == invoiced_total(lines, product)
  }

  tally(lines, rows).all((_, totals) => totals.packed == totals.invoiced)
}
