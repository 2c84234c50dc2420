# Reviews

Bugs 1 to 3 below have since been fixed. So have the points on a product's weight for customs, a
pallet that's exactly at an inch limit, and a shipment.json that's replaced while it's open. The
owner has left the other points as they are.

## 2027-01-08, at ac5a45d

I read the code, and typed at the built program in an 80x24 terminal. I found two bugs.

### Bugs, worst first

1. **Cartons that fit a pallet exactly, in fractions of an inch, lose a row from every layer. Here
   the freight is 43% too high, with no warning.**
   - Input: cartons `1-64`, `MUG x 1`, `12x11.25x10 in`, `5 lb`. The divisor is `6000` and the rate
     `5`, with the other terms left as they are. Press p, and put them all on a pallet of
     `48x45x6 in` and `40 lb`, with no loaded size.
   - Right: 4 x 12 is 48 and 4 x 11.25 is 45, so 16 go in a layer. Four layers and the pallet are
     46 in, or 116.84 cm. That's 271.5 kg and SGD 1,357.50, which the program does give for cartons
     that are `11.249` in wide.
   - Seen: 167.64 cm, which is six layers, 389.5 kg and SGD 1,947.50. With a height limit of `46 in`,
     P1 is said to be over it, and b builds two pallets where one would do, for SGD 2,125.00.
     48 cartons of `15.75x12x10 in` on `48x47.25x6 in` also get six layers in place of four.
   - The owner has accepted 0.1 mm for judging overhang. But nothing overhangs here, and NOTES.md
     says of the freight that nothing is rounded before the carrier's step.

2. **A true measurement in fractions of an inch is called too small, and the final list says so.**
   - Input: invoice 1 of `M`. Carton `1` holds `M x 1`, and is `44x36x30.25 in` and `200 lb`. Put it
     on a pallet of `48x40x5.75 in` and `40 lb`, with a loaded size of `48x40x36 in`. Press f and x.
   - Right: no warning. 5.75 + 30.25 is 36, so the space above the pallet has room for the carton,
     which is all that NOTES.md asks.
   - Seen: "P1's loaded size is too small to hold its cartons", on the screen and in the Remarks of
     the export that the consignee gets. The screen says the same of bug 1's pallet at its true
     `48x45x46 in`.

### For the owner to decide

These may be deliberate, but each could hurt a user. I saw them all.

- **A packed product can weigh nothing for customs.** In the tableware example, LID-03 has 240
  packed, 10 cartons and 0.000 kg. The Cartons total is 77, where 67 are shipped. The export has a
  note on both, and they're the open questions in NOTES.md.
- **An estimate for mixed sizes can be far too low.** Cartons of `120x50x80 cm` and `100x60x80 cm`
  can't stand side by side on a `120x100x15 cm` pallet, and stacked they're 175 cm high. With a limit
  of `160 cm`, b puts both on one pallet, which is shown and priced as 95 cm high. The checks are
  clear. Should different sizes share a layer only where they really fit?
- **A pallet that's exactly at an inch limit can be over it.** 40 cartons of `24x8x12.25 in` on
  `48x40x6 in` are 55 in high, or 139.7 cm, but are estimated at 139.72. With a limit of `55 in`,
  there's a warning, and b builds two pallets. NOTES.md does say that an estimate counts as shown.
- **Thousands separators move the wrong cartons.** With cartons 1-1500, a pallet's `1,001-1,200`
  loads just 1 and 200, with no warning. NOTES.md has this rule. Should such a text be refused?
- **A shipment.json that's replaced while the program is open is written over** at the next change,
  with no warning. That would matter in a synced folder, or on restoring a backup.

### Tried, with nothing wrong

- The ticket's case 5. The Products section through moves, a repeated build, and adding and deleting
  a pallet. Undoing all of those gave the same file back.
- Deleting from a final list, undoing f, a restart, and the notice that the export is out of date.
- Codes and descriptions that look like formulas, dates, numbers or "Total", or have quotes or
  Chinese. Pasting inside and outside a form, and clicking behind one.
- A file that's empty, cut short, doubled, falsely final or has an unknown field: each is refused
  and left alone. One that's a link out of its folder is refused too.
- A folder reached by a link, a second run on it, one shipment inside another, and a folder that's
  renamed while open, where the unsaved work is printed.
- test/large.py, whose runs each took under a second. With 5,000 products in 5,000 rows, editing a
  pallet of 2,500 separate ranges and exporting took about 5 s in all.

## 2027-01-08, a second review, at 93aedde

I read the code, and typed at the built program in an 80x24 terminal, looking where the review above
didn't. The code is the same, so its two bugs are still open. I found one more.

### Bug

3. **Adding one long carton makes a pallet lower, and its height warning goes. The list is then
   final with the checks clear, and the freight is about a third too low.**
   - Input: invoice 60 of `MUG` and 1 of `ROD`. Cartons `1-60` are `MUG x 1`, `40x30x25 cm` and
     `3 kg`. Carton `61` is `ROD x 1`, `200x10x10 cm` and `2 kg`. The divisor is `6000`, the rate `5`
     and the pallet height `160 cm`. Press p, and put `1-60` on `120x100x15 cm` and `20 kg`, with no
     loaded size. It's 190 cm high, and is warned of. Now move `61` to pallet `1`, and press f and x.
   - Right: P1 is still at least 190 cm high, and keeps its warning. NOTES.md lets a carton overhang
     if it's larger than the pallet, and only 61 is. At 200x100x190 cm, that's 633.5 kg and
     SGD 3,167.50. Even with no space wasted on the pallet's top, the mugs reach 165 cm.
   - Seen: 200x100x125 cm, 417 kg and SGD 2,085.00. The checks are clear, and the final export has
     that size and no remarks. That height needs 15 mug cartons in a layer, on a pallet whose top
     has the area of 10, so some would stand on nothing.
   - It can lower the price too. On the same terms, four cartons of `70x70x40 cm` and `10 kg` make
     the pallet 175 cm high. Moving on a loose one of `280x10x10 cm` and `2 kg` makes it 65 cm, and
     is shown as saving SGD 257.50.
   - README.md does say that an estimate can be far too low, and the estimate's test has the same
     rule. I count it as a bug since adding a carton can't bring a pallet within a height limit.

### For the owner to decide

These may be deliberate, but each could hurt a user. I saw them all.

- **A build can drop a measurement that's over the limit, and change nothing else.** 40 cartons of
  `40x30x25 cm` on `120x100x15 cm` are measured at 170 cm high, against a limit of 160. Building
  `1-40` gives the same P1, estimated at 140 cm, with the checks clear and SGD 300.00 saved. Neither
  the form nor the notice says that a measured size goes. Should it stay when the load is the same?
- **Correcting a pallet's weight confirms its old size.** Measure that pallet at 140 cm, set 35 of
  its cartons loose, and then change just its empty weight. The warning goes, and five cartons are
  still priced at 140 cm. NOTES.md has this rule, but README.md says that the form is saved
  "unchanged".
- **Only a product's first description is exported.** Invoice lines for 10 of MUG, "Red mug", and 20
  of MUG, "Blue mug", go to customs as 30 of "Red mug", with no warning.
- **A side with no unit takes the last side's.** `1.2 m x 1 x 15 cm` is accepted as 1 cm wide. Should
  it be refused when the other two sides' units differ?
- **A move can shift the selection to another row.** In the tableware example, select cartons 61-67,
  and move `5-6` loose. Now 41-50 is highlighted. d deletes it, and doesn't say which row went.
- **x writes through a link, even to the shipment.** If packing-list.txt is a link to shipment.json,
  x replaces the shipment with the export, and it can't be opened again. Such a link is unlikely.

### Tried, with nothing wrong

- 150 random shipments, against exact fractions in Python: every unit, measured and emptied pallets,
  both bases, five steps, minimums, and breaks that are exactly reached. The chargeable weight, the
  price and the cheaper break all agreed. Saving the carrier's, a carton's and the heading's form
  untouched left the file the same.
- Odd sizes and weights, such as `12 1/2`, `5 lb 8 oz`, `1,5 kg` and `1e2`, and ones at their limits.
  A paste of two lines, a carton of 200 products, and 100 changes followed by 100 undos.
- A crowded screen on all four tabs, and resizing down to 1x1 with a form open.
- A save and an export that fail partway, a terminal that's closed with a form open, no terminal,
  and a file in place of the folder.
- With 9,901 pallets, a key in the heading's form takes about 30 ms. Deleting, undoing, exporting and
  building again each take under a second, as does a move off 40 of 500 measured pallets.
