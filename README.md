# packlist

packlist is a terminal program for a documentation clerk whose packing lists seldom match their
invoices. She types in the invoice and the numbered cartons, in whatever units they came in. It
flags wrong quantities, and gaps and duplicates in the carton numbers. She can group the cartons
onto pallets, see what that does to the freight, and export a clean list whose totals match.

The freight is priced by the **chargeable weight**, which is the weight that the carrier bills for.
It's the greater of the actual weight and the weight by volume, rounded up to the carrier's step,
such as 0.5 kg. The weight by volume is the volume divided by the carrier's divisor. At 6000 cm³/kg,
a carton of 40x30x25 cm counts as 5 kg, even if it weighs only 4.

## Try it

Build the program, and open a fresh copy of the example, in a terminal of at least 80 columns and
24 rows:

    stet build
    rm -rf tmp/tableware
    cp -r examples/tableware tmp/tableware
    tmp/main tmp/tableware

The screen says "DRAFT, 2 to fix". Carton 50 is listed twice, and COSY-04 is 50 short. It also warns
that carton 60 isn't listed. The chargeable weight is 688.5 kg, which costs SGD 2,478.60.

In a form, Ctrl-U clears a field, Ctrl-S saves and Esc cancels. Enter goes to the next field, and
saves at the last.

1. **Mend the carton numbers.** Press 2 for the cartons, Down three times to reach 50-59, and e to
   edit them. Press Ctrl-U, type `51-60`, and press Ctrl-S. The duplicate and the gap are gone.
2. **Add the missing carton.** Press Down, e and Ctrl-U, type `61-68`, and press Ctrl-S. The screen
   says "DRAFT, ready" and "Freight: 688.5 → 693 kg, SGD 2,494.80 (+16.20)."
3. **Move four loose cartons onto pallet 1.** Press m and Ctrl-U, type `37-40`, and press Enter.
   Type `1`, and press Enter. The weight by volume rises from 594.877 to 624.877 kg. That's still
   below the actual 692.61 kg, so the freight stays at 693 kg.
4. **Enter the carrier's limits.** Press c, and then Enter seven times to reach "Pallet height".
   Type `160 cm`, press Enter, type `400 kg`, and press Enter. The screen warns that "P1 is over the
   weight limit of 400 kg."
5. **Build pallets within those limits.** Press b and Ctrl-U, and type `1-68`. The form says "Builds
   3 pallets, with 0 cartons left out." Press Ctrl-S. The weight by volume is now 762.88 kg, which
   is above the actual 732.61 kg, and the screen says "Built P1-P3. Freight: 693 → 763 kg,
   SGD 2,746.80 (+252.00)."
6. **Finish the list.** Press f to mark it final, x to export it, and q to quit. The list is in
   tmp/tableware, as packing-list.csv and packing-list.txt. It has 68 cartons, which weigh
   672.610 kg without their pallets.

## Your own shipment

Run `tmp/main FOLDER`. The folder is made if it's new, and each change is saved there at once, in
shipment.json. Add the invoice's lines on tab 1 and the cartons on tab 2, and press c to enter the
carrier's terms.

| Key | What it does |
|-|-|
| 1 2 3 4 | Shows the invoice, the cartons, the pallets or all the checks |
| Up, Down | Selects a line |
| a, e, d, u | Adds a line, edits it (as Enter does), deletes it, or undoes a change |
| m, p | Moves cartons to a pallet or sets them loose, or adds a pallet |
| b | Builds as many pallets as the cartons need, within the carrier's limits |
| c, h | Enters the carrier's divisor, rates and pallet limits, or the list's heading |
| f | Marks the list final, or reopens it |
| x | Writes packing-list.csv and packing-list.txt in the folder |
| q | Quits |

Type carton numbers as `1-10, 15`, a mixed carton's contents as `MUG-01 x 6, LID-03 x 24`, a size as
`16x12x10 in` (or mm, cm, m, ft) and a weight as `22 lb` (or g, kg, oz). A form shows what it would
do to the freight as you type. A weight break, such as `45 kg: 4.10`, is a rate that applies to the
whole shipment once it reaches that weight.

**A pallet's size** is estimated until you measure it and type its loaded size. If a measured
pallet's load then changes, the checks warn of it until you type its new size, or confirm the old
one by saving its form with the same load.

**The carrier's limits** are the most that a loaded pallet may measure in height and may weigh, with
the pallet itself. The checks warn of any pallet that's over. With either limit set, b loads cartons
in order of number, and starts a new pallet when the next won't go on. A carton that would overhang,
or break a limit by itself, stays where it is. Old pallets that end up emptied are removed, and one
u takes it all back.

**The export** has a Products section for a customs entry, which gives each product's cartons and
their gross weight, without pallets. Those cover only the cartons that hold nothing else. Cartons
with several products share one line, "Mixed cartons", so the totals are those of the Cartons
section. If the exported files no longer match the list, the screen says so until you press x.

### If shipment.json is replaced while it's open

This can happen when a backup is restored. Your next change isn't saved over it. The screen says
"Not saved: the file was changed outside this program", and you can go on working.

- **To keep what's on the screen,** move the other file away, or put the old contents back. Your
  work is saved within two seconds.
- **To keep the other file,** quit and start again. Your unsaved list is printed as you quit, and
  that text can be kept as a shipment.json in another folder.

A replacement in the very moment of a save can still be missed, so it's safest to quit first.

## Known limits

- **An estimate for mixed sizes can be too low.** Two cartons that each fill half of a layer are
  taken to share it, even if their shapes wouldn't. Measure such pallets.
- **Only a product's first description is exported,** even if its other invoice lines have others.
- **Among carton numbers, a comma always separates.** So `1,001-1,200` means cartons 1 and 200.
- **A side with no unit takes the last side's.** So `1.2 m x 1 x 15 cm` is 1 cm wide.
- **Building again from a measured pallet's cartons drops its measurement,** even if the new pallet
  has the same load.
- **Saving a pallet's form with only its weight changed also confirms its size.** Any warning that
  its load has changed then goes.
- **A move can leave another row selected,** so look before you press d or e.
- **x writes through a link, even one to the shipment.** If packing-list.txt is a link to
  shipment.json, the export replaces the shipment.

## What's proved

The proofs start from the numbers that were read from a form or the file, and end at the figures
that the screen and the export are given. They don't rule out a stop, as on an overflow. A pallet
that isn't measured counts at its estimated size, which may not be how its cartons really stack.
"The checks aren't clear" means only that they have some error or warning.

### The checks

- **A final list** has every product's quantity exactly as invoiced, and no carton number twice,
  even if its file was edited by hand. Any such list that has a carton can be made final, and the
  checks find an error exactly when it can't.
- **Every gap and duplicate is found,** from carton 1 to the highest, and no false ones. The checks
  aren't clear while there's one.
- **The checks aren't clear while a loaded pallet is over a limit.** The limits, the weights and a
  measured height count exactly as typed, and an estimated height isn't rounded.
- **The checks aren't clear while a measured size is too small** for the volume of the pallet and
  its cartons, by their sides as typed.
- **The checks aren't clear while a measured size was recorded with another load:** another size of
  empty pallet, or another number of cartons of some size, to the nearest 0.1 mm.

### Moving cartons and building pallets

These are proved of the new list that a move, a build or a change to a pallet works out.

- **Each row of cartons** stands loose or is on exactly one pallet.
- **No carton is lost, repeated or altered** by a move, a build, or adding, editing or removing a
  pallet. Nor does any product's packed quantity, number of cartons or gross weight change, or the
  mixed cartons' number or weight.
- **A move** puts the chosen cartons where you asked. Neither a move nor a build shifts any others.
  Removing a pallet sets just its own cartons loose.
- **Each pallet that's built** has cartons and is unmeasured. No carton on it is larger than the
  pallet's top, by the sizes as typed. Its load, as it was stacked, is within the limits, and each
  load but the last would be over one with the first carton of the next.

### Weights and freight

- **Each side and weight** is converted for printing to the nearest 0.1 mm or gram, by the
  definitions of the inch and the pound. A piece's printed volume is the product of those sides,
  rounded up to a whole cm³.
- **The actual weight** adds up those grams. It counts each carton once, whatever it holds, and each
  loaded pallet once.
- **A product's cartons and gross weight** are those of the cartons that hold nothing else, and the
  mixed cartons' are those of the rest. Together they're exactly the list's number of cartons and
  their weight.
- **The volume** counts each loose carton once, and each loaded pallet once. A pallet's estimate is
  charged for unrounded, and then has at least the volume of the empty pallet and its cartons, by
  their sides as typed. For printing, its sides are rounded to the nearest 0.1 mm.
- **An estimate's length and width** are just enough to cover the pallet and each carton, with
  their longer sides together. So another carton can't make it shorter or narrower.
- **The chargeable weight** is the greater of the weight and the weight by volume, rounded up to the
  carrier's step. The sizes, the weights and the step count exactly as typed, in any unit. If the
  carrier compares piece by piece, it's the sum of that for each loose carton and each loaded
  pallet, and is still never below the whole shipment's weight or weight by volume. It and the
  weight by volume are shown to the nearest gram.
- **The price** is the chargeable weight that's shown times the rate, to the nearest cent. The rate
  is that of the heaviest break that the unrounded chargeable weight reaches, or else the base rate.
  The price is at least the minimum, unless nothing is shipped. If booking at a heavier break would
  cost less, the cheapest such break is picked out, and otherwise none is.

### Changes and files

- **A final list refuses changes.** On a draft, each change is made, and marked to be saved and to
  be compared with the export.
- **The totals, the freight and the checks** are those of the list as it is now, after any change or
  undo.
- **Nothing is saved** until a lock has been taken, and a shipment's file has been read and accepted
  or was found to be missing.
- **A save** only goes ahead if it has just found the file missing, or holding contents that are on
  record as this run's own.
- **Comparing the export with the list** changes no file.

## What's only tested

- **The forms, the keys and the screen** are tested by typing generated sessions. After each step,
  every carton's place and contents, the findings, the weights and the price are compared with a
  plain version that keeps each carton by itself. Only tests show that what's typed is read
  rightly, and that a key or a valid form puts its new list in place.
- **Which error or warning is shown,** and its wording, are only tested. So is the absence of a
  warning for a true measurement, or for a pallet that's within the limits.
- **When a measured pallet's load is recorded,** and when its reminder and warning come and go, are
  tested with generated changes, after a restart, and with a file from before loads were saved.
- **A pallet's estimated height** is compared with stacking its cartons one at a time by the same
  rules, and with the true size of cartons that fill a pallet exactly, in any units. Tests also show
  that adding a carton never lowers it, and that it stays the same when rows that are alike are
  joined, as they are after a build.
- **The rest of a build** is compared with loading the cartons one at a time. Examples cover which
  cartons are left out and that they stay put, which pallets are removed, how new ones are numbered,
  when it's refused, and that it's given the size and weight in its form.
- **The export's lines** are compared with the plain version's. For generated sizes, weights and
  terms, its columns add up, its totals are those of what was entered, and it gives away no price.
  Tests also show that each product gets its line, and that regrouping leaves the printed Products
  section the same.
- **The notice that the export is out of date** is tested, and so is the rule that only x writes
  the files.
- **The freight's sums** are tested for overflow against a bill in integers of any size, up to a
  draft that lists every carton number a hundred times at the largest size.
- **Saving and undo** are tested with a crash, a power cut or a bad disk partway through a save, and
  with generated changes to the file from outside. Only tests show that the record of the run's own
  saves is right, that the lock, the read and the save are in one folder, and that the lock keeps a
  second run out.
- **The largest list** is run through the built program. It has 999,999 cartons in 5,000 rows on 500
  pallets, and there's also a build of 9,901 pallets.

## What's checked at run time

The limits on numbers, sizes and weights are checked as they're typed or read from the file. A file
is also refused if a row is on a pallet that isn't there, if two pallets have one number, or if
it's marked final and doesn't pass the checks.

NOTES.md has the rules that must always hold, and the smaller ones. AGENTS.md says where things are
in the code.
