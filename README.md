# packlist

A packing table for the terminal. It checks numbered cartons against the invoice, flags gaps and
duplicates, shows how size, weight and pallets change the chargeable freight, and exports a clean
list.

    stet build
    tmp/main INV-2041

The argument is the shipment's folder, which is made if it's new. Each change is saved there at
once, in shipment.json. The screen needs 80 columns and 24 rows.

| Key | What it does |
|-|-|
| 1 2 3 4 | Shows the invoice, the cartons, the pallets or all the checks |
| Up, Down | Selects a line |
| a, e, d, u | Adds a line, edits it, deletes it, or undoes a change |
| m, p | Moves cartons to a pallet or sets them loose, or adds a pallet |
| b | Builds as many pallets as the cartons need, within the carrier's limits |
| c, h | Enters the carrier's divisor, rates and pallet limits, or the list's heading |
| f | Marks the list final, or reopens it |
| x | Writes packing-list.csv and packing-list.txt in the folder |
| q | Quits |

In a form, Enter goes to the next field and saves at the last, Ctrl-S saves, Ctrl-U clears a field
and Esc cancels. A form shows what it would do to the freight as you type. Type cartons as
`1-10, 15`, a mixed carton's contents as `MUG-01 x 6, LID-03 x 24`, a size as `16x12x10 in` (or mm,
cm, m, ft) and a weight as `22 lb` (or g, kg, oz).

If a measured pallet's load changes, the checks warn of it until you type its new size, or confirm
the old one by saving its form unchanged. If the exported files no longer match the list, the screen
says so until you press x. Nothing else writes them.

The carrier's form ends with the most that a loaded pallet may measure in height and may weigh, with
the pallet itself. The checks warn of any that's over. With either limit set, b loads cartons in
order of number, and starts a new pallet when the next won't go on. A carton that would overhang, or
break a limit by itself, stays where it is. Old pallets that end up emptied are removed, and one u
takes it all back.

For a customs entry, the export's Products section gives each product's cartons and their gross
weight, without pallets. A mixed carton counts under each of its products, so that column's total
can be more than the cartons shipped. Its weight is counted once, under the product you typed first.

## Try it

    cp -r examples/tableware tmp/tableware
    tmp/main tmp/tableware

This list has a duplicate, a gap and a shortage. Press 2, and edit cartons `50-59` to be `51-60`
and `61-67` to be `61-68`. Press m, and move `37-40` to pallet `1`, to see what that does to the
weight by volume.

Now press c, and end the form with a pallet height of `160 cm` and a pallet weight of `400 kg`. P1
is over that weight. Press b, and change the cartons to `1-68`. The form shows that it would build
three pallets, and what they'd cost. Save it, and then press f and x.

## What's proved

The proofs start from the numbers that were read from a form or the file, and end at the figures
that the screen and the export are given. They're about the answers that are returned, and don't
rule out a stop, as on an overflow.

- **A final list** has every product's quantity exactly as invoiced, and no carton number twice,
  even if its file was edited by hand. Any such list that has a carton can be made final, and the
  checks find an error exactly when it can't.
- **The gaps and duplicates** that are found are exactly those in the carton numbers, and the
  checks are never clear while there's one.
- **Each row of cartons** stands loose or is on exactly one pallet. In the move form's answer, the
  cartons in all of its ranges are at the destination, the others stay where they were, and none is
  lost, repeated or altered. Removing a pallet sets its cartons loose, and moves no others. That a
  valid move is accepted and handed to the list is only tested, and so is what the other forms do.
- **In the build form's answer,** no carton is lost, repeated or altered, and none has moved that
  wasn't chosen.
- **Each pallet that's built** is unmeasured, and has just the cartons of a load that isn't empty,
  has no overhang and is within the limits by its estimate. Each load but the last couldn't have
  taken the first carton of the next. A load's rows may be joined afterward, and it's only tested
  that this leaves its estimate the same.
- **The checks are never clear while a loaded pallet is over a limit,** as typed. Its weight and any
  measured height count as typed too, and its height is otherwise its estimate.
- **A change that's handed to the list** is refused if the list is final. Otherwise it's made, and
  marked to be saved and to be compared with the export.
- **Each side and weight** is converted for printing to the nearest 0.1 mm or gram, by the
  definitions of the inch and the pound. A piece's printed volume is the product of those sides,
  rounded up to a whole cm³.
- **The actual weight** adds up those grams. It counts each carton once, whatever it holds, and each
  loaded pallet once.
- **Each product's cartons** are those that hold it, and its gross weight adds up the grams of those
  that list it first. The products' weights add up to exactly the cartons' weight.
- **A product's packed quantity, cartons and gross weight stay the same** when a pallet is removed,
  and in the answer of the move form, the build form or a pallet's form. That the printed Products
  section stays the same, in its order and its other columns too, is only tested.
 each loose carton once, and each loaded pallet once at its measured size,
  or else at its estimated one. An estimate is never less than the space that the pallet and its
  cartons fill, and the checks are never clear while a measured size is. What an estimate comes to
  is only tested, and so is that a true measurement isn't flagged.
- **The checks are never clear** while a pallet's measured size was recorded with another load:
  another empty size, or another number of cartons of some size, to the nearest 0.1 mm. That a load
  is recorded just when a size is entered or confirmed is only tested, and so is that the warning
  goes.
- **The chargeable weight** is the first of the carrier's steps that covers both the true weight
  and the equivalent of the true volume. The sizes, the weights and the step count exactly as typed,
  in any unit, and a pallet that isn't measured counts at its estimate. Piece by piece, it's the sum
  of that for each loose carton and each loaded pallet. Either way, it's never below the shipment's
  true weight, actual or by volume. It and the weight by volume are shown to the nearest gram.
- **The price** is the chargeable weight as it's shown, at the rate of the heaviest break that the
  exact one has reached, or else the base rate, to the nearest cent. It's at least the minimum,
  unless nothing is shipped. A heavier break is picked out exactly when booking at it costs less,
  and it's the cheapest of them.
- **The totals, the quote and the checks** that the screen is given are those of the list as it is
  now, after any change or undo.
- **Nothing is saved** as shipment.json until a lock has been taken, and the file has been read and
  accepted or was found to be missing. That these are all in one folder, and that the lock keeps a
  second run out, is only tested.
- **Comparing the export with the list** changes no file.

## What's only tested

- **Reading what's typed, the forms and the screen.** Generated sessions are typed at the screen.
  After each step, every carton's place and contents, the findings, the weights and the price are
  compared with a plain version that keeps each carton by itself.
- **The export.** Its lines are compared with that plain version's. For generated sizes, weights
  and terms, its columns add up, its totals are those of what was entered, and it gives away no
  price.
- **That the freight's sums don't overflow,** against a bill in integers of any size, up to a draft
  that lists every carton number a hundred times at the largest size.
- **A pallet's estimated size,** against stacking its cartons one at a time.
- **The rest of a build,** against loading the cartons one at a time, and by examples: which cartons
  are left out and that they stay put, which pallets are removed, how new ones are numbered, when
  it's refused, and that it's given the size and weight in its form.
- **The wording of a limit's warning,** and that a pallet within the limits has none.
- **The reminder and the warning to measure a pallet again,** for generated changes to what's on it,
  after a restart, and with a file from before loads were saved.
- **The notice that the export is out of date,** and that only x writes the files.
- **Saving and undo.** A save is tried with a crash, a power cut or a bad disk partway through.
- **The largest list:** 999,999 cartons in 5,000 rows on 500 pallets, and a build of 9,901 pallets,
  through the built program.

## What's checked at run time

The limits on numbers, sizes and weights are checked as they're typed or read from the file. A file
is also refused if a row is on a pallet that isn't there, if two pallets have one number, or if
it's marked final and doesn't pass the checks.

NOTES.md has the open questions and the smaller rules.
