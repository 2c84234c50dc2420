# packlist

A packing table for the terminal. It checks numbered cartons against the invoice, flags gaps and
duplicates, shows how size, weight and pallets change the chargeable freight, and exports a clean
list.

    stet build
    tmp/main INV-2041

The argument is the shipment's folder, which is made if it's new. Each change is saved there at
once, in shipment.json. The screen needs 80 columns and 24 rows.

| Key | What it does |
|-|-|
| 1 2 3 4 | Shows the invoice, the cartons, the pallets or all the checks |
| Up, Down | Selects a line |
| a, e, d, u | Adds a line, edits it, deletes it, or undoes a change |
| m, p | Moves cartons to a pallet or sets them loose, or adds a pallet |
| b | Builds as many pallets as the cartons need, within the carrier's limits |
| c, h | Enters the carrier's divisor, rates and pallet limits, or the list's heading |
| f | Marks the list final, or reopens it |
| x | Writes packing-list.csv and packing-list.txt in the folder |
| q | Quits |

In a form, Enter goes to the next field and saves at the last, Ctrl-S saves, Ctrl-U clears a field
and Esc cancels. A form shows what it would do to the freight as you type. Type cartons as
`1-10, 15`, a mixed carton's contents as `MUG-01 x 6, LID-03 x 24`, a size as `16x12x10 in` (or mm,
cm, m, ft) and a weight as `22 lb` (or g, kg, oz).

Until you type a pallet's loaded size, it's estimated. With cartons of mixed sizes that's a guess,
and it can be too low: two that each fill half of a layer are taken to share it, even if their
shapes wouldn't. Measure such pallets.

If a measured pallet's load changes, the checks warn of it until you type its new size, or confirm
the old one by saving its form unchanged. If the exported files no longer match the list, the screen
says so until you press x. Nothing else writes them.

The carrier's form ends with the most that a loaded pallet may measure in height and may weigh, with
the pallet itself. The checks warn of any that's over. With either limit set, b loads cartons in
order of number, and starts a new pallet when the next won't go on. A carton that would overhang, or
break a limit by itself, stays where it is. Old pallets that end up emptied are removed, and one u
takes it all back.

For a customs entry, the export's Products section gives each product's cartons and their gross
weight, without pallets. Those cover only the cartons that hold nothing else. Cartons with several
products share one line, "Mixed cartons", so the totals are those of the Cartons section.

If shipment.json is replaced while it's open, as by restoring a backup, your next change isn't saved
over it. The screen says "Not saved: the file was changed outside this program", and you can go on
working.

- **To keep what's on the screen,** move the other file away, or put the old contents back. Your
  work is saved within two seconds.
- **To keep the other file,** quit and start again. Your unsaved list is printed as you quit, and
  that text can be kept as a shipment.json in another folder.

A replacement in the very moment of a save can still be missed, so it's safest to quit first.

## Try it

    cp -r examples/tableware tmp/tableware
    tmp/main tmp/tableware

This list has a duplicate, a gap and a shortage. Press 2, and edit cartons `50-59` to be `51-60`
and `61-67` to be `61-68`. Press m, and move `37-40` to pallet `1`, to see what that does to the
weight by volume.

Now press c, and end the form with a pallet height of `160 cm` and a pallet weight of `400 kg`. P1
is over that weight. Press b, and change the cartons to `1-68`. The form shows that it would build
three pallets, and what they'd cost. Save it, and then press f and x.

## What's proved

The proofs start from the numbers that were read from a form or the file, and end at the figures
that the screen and the export are given. They don't rule out a stop, as on an overflow. Three gaps
are shared by the rules below:

- Where a rule says that "the checks aren't clear", it's proved that they have some error or
  warning. That it's the right one is only tested.
- The rules on moves, builds and pallets are proved of the new list that's worked out. That a key or
  a valid form puts that list in place is only tested, and so is what the other forms do.
- A pallet that isn't measured counts at its estimated size, for the limits and the freight. It
  isn't proved that the cartons really stack to that size, and it can be too high or too low.

### The checks

- **A final list** has every product's quantity exactly as invoiced, and no carton number twice,
  even if its file was edited by hand. Any such list that has a carton can be made final, and the
  checks find an error exactly when it can't.
- **Every gap and duplicate is found,** from carton 1 to the highest, and no false ones. The checks
  aren't clear while there's one.
- **The checks aren't clear while a loaded pallet is over a limit.** The limits, the weights and a
  measured height count exactly as typed, and an estimated height isn't rounded.
- **The checks aren't clear while a measured size is too small** for the volume of the pallet and
  its cartons, by their sides as typed. That a true measurement isn't warned of is only tested.
- **The checks aren't clear while a measured size was recorded with another load:** another size of
  empty pallet, or another number of cartons of some size, to the nearest 0.1 mm. When the load is
  recorded, and when the warning goes, are only tested.

### Moving cartons and building pallets

- **Each row of cartons** stands loose or is on exactly one pallet.
- **No carton is lost, repeated or altered** by a move, a build, or adding, editing or removing a
  pallet. Nor does any product's packed quantity, number of cartons or gross weight change, or the
  mixed cartons' number or weight. That the rest of the printed Products section stays the same is
  only tested.
- **A move** puts the chosen cartons where you asked. Neither a move nor a build shifts any others.
  Removing a pallet sets just its own cartons loose.
- **Each pallet that's built** has cartons, is unmeasured and is within the limits. No carton on it
  is larger than the pallet's top, by the sizes as typed. Each pallet but the last would be over a
  limit with the first carton of the next. Rows that are alike are joined afterward, and it's only
  tested that this leaves the estimate the same.

### Weights and freight

- **Each side and weight** is converted for printing to the nearest 0.1 mm or gram, by the
  definitions of the inch and the pound. A piece's printed volume is the product of those sides,
  rounded up to a whole cm³.
- **The actual weight** adds up those grams. It counts each carton once, whatever it holds, and each
  loaded pallet once.
- **A product's cartons and gross weight** are those of the cartons that hold nothing else, and the
  mixed cartons' are those of the rest. Together they're exactly the list's number of cartons and
  their weight. That each gets its line in the export is only tested.
- **The volume** counts each loose carton once, and each loaded pallet once. A pallet's estimate is
  charged for unrounded, and then has at least the volume of the empty pallet and its cartons, by
  their sides as typed. For printing, its sides are rounded to the nearest 0.1 mm.
- **An estimate's length and width** are just enough to cover the pallet and each carton, with
  their longer sides together. So another carton can't make it shorter or narrower.
- **The chargeable weight** is the greater of the weight and the weight by volume, rounded up to the
  carrier's step. The sizes, the weights and the step count exactly as typed, in any unit. If the
  carrier compares piece by piece, it's the sum of that for each loose carton and each loaded
  pallet, and is still never below the whole shipment's weight or weight by volume. It and the
  weight by volume are shown to the nearest gram.
- **The price** is the chargeable weight that's shown times the rate, to the nearest cent. The rate
  is that of the heaviest break that the unrounded chargeable weight reaches, or else the base rate.
  The price is at least the minimum, unless nothing is shipped. If booking at a heavier break would
  cost less, the cheapest such break is picked out, and otherwise none is.

### Changes and files

- **A final list refuses changes.** On a draft, each change is made, and marked to be saved and to
  be compared with the export.
- **The totals, the freight and the checks** are those of the list as it is now, after any change or
  undo.
- **Nothing is saved** as shipment.json until a lock has been taken, and the file has been read and
  accepted or was found to be missing. That these are all in one folder, and that the lock keeps a
  second run out, is only tested.
- **A save** only goes ahead if it has just found the file missing, or holding contents that are on
  record as this run's own. That the record is right is only tested.
- **Comparing the export with the list** changes no file.

## What's only tested

- **Reading what's typed, the forms and the screen.** Generated sessions are typed at the screen.
  After each step, every carton's place and contents, the findings, the weights and the price are
  compared with a plain version that keeps each carton by itself.
- **The export.** Its lines are compared with that plain version's. For generated sizes, weights
  and terms, its columns add up, its totals are those of what was entered, and it gives away no
  price.
- **That the freight's sums don't overflow,** against a bill in integers of any size, up to a draft
  that lists every carton number a hundred times at the largest size.
- **A pallet's estimated size,** against stacking its cartons one at a time by the same rules,
  and that adding a carton never makes it lower, shorter or narrower. Cartons that fill a pallet
  exactly, in any units, are compared with their true size.
- **The rest of a build,** against loading the cartons one at a time, and by examples: which cartons
  are left out and that they stay put, which pallets are removed, how new ones are numbered, when
  it's refused, and that it's given the size and weight in its form.
- **The wording of a limit's warning,** and that a pallet within the limits has none.
- **The reminder and the warning to measure a pallet again,** for generated changes to what's on it,
  after a restart, and with a file from before loads were saved.
- **The notice that the export is out of date,** and that only x writes the files.
- **Saving and undo.** A save is tried with a crash, a power cut or a bad disk partway through,
  and between generated changes to the file from outside.
- **The largest list:** 999,999 cartons in 5,000 rows on 500 pallets, and a build of 9,901 pallets,
  through the built program.

## What's checked at run time

The limits on numbers, sizes and weights are checked as they're typed or read from the file. A file
is also refused if a row is on a pallet that isn't there, if two pallets have one number, or if
it's marked final and doesn't pass the checks.

NOTES.md has the open questions and the smaller rules.
