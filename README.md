# packlist

A packing table for the terminal. It checks numbered cartons against the invoice, flags gaps and
duplicates, shows how size, weight and pallets change the chargeable freight, and exports a clean
list.

    stet build
    tmp/main INV-2041

The argument is the shipment's folder, which is made if it's new. Each change is saved there at
once, in shipment.json. The screen needs 80 columns and 24 rows.

| Key | What it does |
|-|-|
| 1 2 3 4 | Shows the invoice, the cartons, the pallets or all the checks |
| Up, Down | Selects a line |
| a, e, d, u | Adds a line, edits it, deletes it, or undoes a change |
| m, p | Moves cartons to a pallet or sets them loose, or adds a pallet |
| c, h | Enters the carrier's divisor and rates, or the list's heading |
| f | Marks the list final, or reopens it |
| x | Writes packing-list.csv and packing-list.txt in the folder. Press it again after a change |
| q | Quits |

In a form, Enter goes to the next field and saves at the last, Ctrl-S saves, Ctrl-U clears a field
and Esc cancels. A form shows what it would do to the freight as you type. Type cartons as
`1-10, 15`, a mixed carton's contents as `MUG-01 x 6, LID-03 x 24`, a size as `16x12x10 in` (or mm,
cm, m, ft) and a weight as `22 lb` (or g, kg, oz).

## Try it

    cp -r examples/tableware tmp/tableware
    tmp/main tmp/tableware

This list has a duplicate, a gap and a shortage. Press 2, and edit cartons `50-59` to be `51-60`
and `61-67` to be `61-68`. Press m, and move `37-40` to pallet `1`, to see what that does to the
weight by volume. Then press f and x.

## What's proved

- A final list has every product's quantity exactly as invoiced, and no carton number twice, even
  if its file was edited by hand. Any such list that has a carton can be made final.
- The gaps and duplicates that are found are exactly those in the carton numbers.
- Each row of cartons stands loose or is on exactly one pallet. A move puts the named cartons at
  their destination, leaves the others where they were, and doesn't lose, repeat or alter any.
- The actual weight counts each carton once, whatever it holds, and each loaded pallet once.
- When the shipment is compared as a whole, the chargeable weight is the first of the carrier's
  steps that covers both the actual weight and the equivalent of the volume. Piece by piece, it's
  never below the actual weight.

## What's only tested

Reading what's typed, converting units, working out volumes, estimating a pallet's size, the total
piece by piece, the price, the export's totals, saving, undo, and the screen and forms that call
the proved code. The largest list that's tested has 999,999 cartons in 5,000 rows on 500 pallets.
The ranges of numbers are checked at run time, as they're typed or read from the file.

NOTES.md has the open questions and the smaller rules.
