# Notes

## Open questions
None.

## Rules that must always hold
1. Every carton is on one pallet or stands loose. Moving cartons, or adding, building or removing
   pallets, never loses, repeats or alters a carton, or changes the export's Products section. A
   build moves no carton that wasn't chosen.
2. Every gap and every duplicate in the carton numbers is flagged, and nothing else is.
3. A carton's weight is counted once, however many products it holds.
4. A list is never final unless every product's quantity exactly matches the invoice.
5. Sizes and weights count exactly as typed, in any unit and up to the largest list, for the
   freight, its breaks, an estimate, an overhang, a measured size's room and a limit. So the
   chargeable weight is the first of the carrier's true steps that covers the true weight and volume
   weight, and an exact fit, or a pallet exactly at a limit, is accepted.
6. The totals on an exported list are exactly the sums of its lines, and the Products section's
   total cartons and gross weight equal the Cartons section's.
7. What I've entered isn't lost. A save leaves the saved shipment alone if it can't be read, or no
   longer holds what this run last read or wrote there. The program's own saves never count as such
   a change, even one that failed partway.
8. The checks are never clear while a loaded pallet is over a limit, or its measured size belongs to
   another load.
9. Only x ever writes the exported files, and nothing removes them. They may be the only record of
   what was sent.
10. Every pallet that b builds is loaded, has no overhang and is within the limits, and each but the
    last couldn't have taken the next carton that was loaded.
11. Adding a carton to a pallet never makes its estimate lower, shorter or narrower.

## Other rules

### What's typed
- A product is known by its code, which is one word with no commas. The letters a to z are put in
  capitals. Any kind of space counts as a space, and invisible characters are dropped. Others that
  only look alike, such as a hyphen and an en dash, make different codes.
- A quantity is a whole number from 1 to 999,999,999. A product's invoice lines are added up.
- Numbers are typed without commas, since 1,200 means 1.2 to some suppliers.
- A size or a weight always needs its unit. A side is from 1 mm to 20 m, and a weight from 1 g to
  50,000 kg, with up to three decimals. These bounds apply after it's converted and rounded.
- Carton numbers run from 1 to 999,999, with no letters. Each range that's typed becomes a row.
- The weight that's entered is one carton's gross weight. Net weights aren't kept.
- A divisor with no unit is in cm³/kg, but one below 1000 has to name its unit. Rates are per kg.
- Two breaks are refused as the same only if their weights are exactly equal.

### Freight
- Wherever a figure is rounded to the nearest, a half rounds up.
- The chargeable weight can be slightly below the actual weight, which is a sum of rounded ones.
- If the step is in lb or oz, the screen gives the chargeable weight in that unit too.
- A cheaper, heavier break is only pointed out. It's priced as it would be billed, with its weight
  rounded up to the step.

### Pallets
- Moving part of a row splits it. After a move or a build, neighboring rows that are alike and in
  the same place become one.
- Moving a duplicated number moves every carton that has it. Saving a pallet's form with the same
  carton numbers moves none.
- An empty pallet isn't shipped, and its only warning is that it's empty.
- In an estimate, cartons stand upright in layers, the tallest first, and shorter ones fill out a
  layer by its free share. One that's larger than the pallet overhangs it.
- How many of a carton go in a layer depends only on it and the pallet. They all face one way, on
  the pallet's top, lengthened or widened only as far as that carton needs with its longer side
  along the pallet's.
- A measured size gets a warning unless it covers the empty pallet, and the space above that has
  room for each carton, with any side up, and for the volume of them all.
- A measured size belongs to the load with which it was last entered or confirmed. While the load
  differs, the size is still used, and the checks and the export warn of it, even after a restart. A
  change of load that leaves a size out of date also brings a reminder, once.
- That warning also goes when the old load is back, or the size is cleared. Confirming a size can be
  undone.
- A measured size that was saved without its load, as by an earlier version, opens as confirmed.
- The warning that a pallet is over a limit is in the limit's own unit, and the export repeats it.
  It stops no move and doesn't change the freight.

### Building pallets
- A build takes the chosen cartons from wherever they are, and never tops up an earlier pallet.
- A carton counts as overhanging only if it does so however it's turned while upright. Neither a
  carton that's left out nor a gap ends a pallet.
- A build keeps the pallets that were empty already. New ones are numbered on from the highest that
  stays, or from 1.
- A build is refused if the list is final, no limit is set, a chosen carton's number is duplicated,
  every carton would be left out, or a pallet's number would pass 9,999. The first two are said as
  soon as b is pressed.
- After a build, long lists of the cartons left out, or of pallets to measure again, are cut short.

### Final lists, undo and saving
- A gap is only a warning, and no pallet's size stops a list from being final. A list with no
  cartons can't be final.
- Undo goes back through the last 100 changes since the program was started. A build that gives the
  same list again isn't a change to undo.
- Only one run at a time can have a shipment's folder open.
- If a save fails, the screen says so and it's tried again every two seconds. Work that's still
  unsaved at the end is printed.
- A change from outside is judged by the file's bytes, and only when a save is tried. A file that
  the program isn't allowed to read counts as one, and so does a folder or a pipe in its place. A
  missing file doesn't, and is saved again.

### The export
- The export is metric. It gives the chargeable weight but no prices, since the consignee sees it.
  It always notes, below that weight, that it's worked from unrounded figures. Until the carrier's
  terms are in, it has neither.
- The Products section has one line for each product: the invoice's in its order, and then the
  others by their lowest carton number. Cartons with a duplicated number each count.
- The "Mixed cartons" line is just above that section's total, with no description or quantities,
  and a note below the total explains it. With no mixed carton, there's neither.
- A draft can be exported, and says that it's a draft and what's wrong with it.
- The export is out of date while either file exists and differs from what x would write now, or
  can't be read. That's judged at the start, and after each change, undo or export, and every tab
  says so. It isn't one of the checks, so it's never exported and doesn't stop a final list.
- x replaces an exported file that can't be read, where the system lets it.
- In the CSV, a ' is put before a text that a spreadsheet would run or change, such as =1+1, 007 or
  DEC-01. Only English months are known.
