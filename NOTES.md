# Notes

## Open questions
None.

## Rules that must always hold
1. Every carton is on one pallet or stands loose. Regrouping never loses a carton, repeats one, or
   changes what's in it.
2. Every gap and every duplicate in the carton numbers is flagged, and nothing else is.
3. A carton's weight is counted once, however many products it holds.
4. A list is never final unless every product's quantity exactly matches the invoice.
5. The chargeable weight is the first of the carrier's true steps that covers the true weight and
   volume weight, whatever units were typed, up to the largest list.
6. The totals on an exported list are exactly the sums of its lines.
7. What I've entered isn't lost, and a saved shipment that can't be read is never written over.
8. The checks are never clear while a loaded pallet's measured size belongs to another load.
9. Only x ever writes the exported files, and nothing removes them. They may be the only record of
   what was sent.
10. Every pallet that b builds is loaded, has no overhang and is within the limits, and each but the
    last couldn't have taken the next carton that was loaded.
11. A build never loses, repeats or alters a carton, and moves none that wasn't chosen.
12. The checks are never clear while a loaded pallet is over a limit.
13. Moving cartons, or adding, building or removing pallets, never changes the export's Products
    section.
14. The Products section's total cartons and gross weight always equal the Cartons section's.
15. Adding a carton to a pallet never makes its estimate lower, shorter or narrower.
16. An exact fit, or a height exactly at the limit, is accepted in any unit.
17. A save leaves the saved shipment alone if it no longer holds what this run last read or wrote
    there. The program's own saves never count as such a change, even one that failed partway.

## Other rules
- A product is known by its code, which is one word with no commas. The letters a to z are put in
  capitals. Any kind of space counts as a space, and invisible characters are dropped. Others that
  only look alike, such as a hyphen and an en dash, make different codes.
- A quantity is a whole number from 1 to 999,999,999.
- Numbers are typed without commas, since 1,200 means 1.2 to some suppliers. Among carton numbers a
  comma always separates, so 1-1,200 is cartons 1 and 200.
- A size or a weight always needs its unit. A side is from 1 mm to 20 m, and a weight from 1 g to
  50,000 kg, with up to three decimals. The limits apply after it's converted and rounded.
- For printing, each side is converted to the nearest 0.1 mm, and each piece's weight to the nearest
  gram. A half rounds up. A piece's volume is rounded up to a whole cm³. The totals and the actual
  weight are exact sums of those.
- The freight comes from the sizes, weights, step and breaks exactly as typed, and so does a
  pallet's estimated size. Nothing is rounded before the carrier's step. So the chargeable weight
  can be slightly below the printed actual weight.
- A break is reached when the exact chargeable weight is at least the break. Two breaks are refused
  as the same only if their weights are exactly equal.
- The volume weight and the chargeable weight are shown to the nearest gram, halves up. The price is
  the kilograms that are shown times the rate.
- If the step is in lb or oz, the screen gives the chargeable weight in that unit too.
- Carton numbers run from 1 to 999,999, with no letters. Each range that's typed becomes a row.
- The weight that's entered is one carton's gross weight. Net weights aren't kept.
- A product may be on several invoice lines, which are added up.
- Weight and volume are compared for the whole shipment, or for each piece if the carrier's terms
  say so. The charge is rounded to the nearest cent, and is at least the carrier's minimum.
- A divisor with no unit is in cm³/kg, but one below 1000 has to name its unit. Rates are per kg.
- The charge is at the break that's reached. A cheaper, heavier one is only pointed out, and is
  priced as it would be billed, with its weight rounded up to the step.
- Moving part of a row splits it. After a move or a build, neighboring rows that are alike and in
  the same place become one.
- Moving a duplicated number moves every carton that has it. Saving a pallet's form with the same
  carton numbers moves none.
- Until a loaded pallet is measured, its size is estimated. Its cartons stand upright in layers,
  the tallest first, and shorter ones fill out a layer by its free share. One that's larger than the
  pallet overhangs it, and the estimate's length and width cover every carton.
- How many of a carton go in a layer depends only on it and the pallet. They all face one way, on
  the pallet's top, lengthened or widened only as far as that carton needs with its longer side
  along the pallet's.
- A pallet adds its own weight and its whole loaded volume. An empty one isn't shipped. Deleting
  one leaves its cartons loose.
- A measured size gets a warning unless it covers the empty pallet, and the space above that has
  room for each carton, with any side up, and for the volume of them all. Sizes count as typed.
- A measured size belongs to the load with which it was last entered or confirmed. A load is the
  empty pallet's size and how many cartons of each size are on it, with sides to the nearest 0.1 mm.
- While the load differs, the size is still used, and the checks and the export warn of it, even
  after a restart. An empty pallet is only said to be empty. A change of load that leaves a size out
  of date also brings a reminder, once.
- That warning goes when the old load is back, when the size is changed or cleared, or when it's
  confirmed by saving the pallet's form without changing the load. Confirming can be undone.
- A measured size that was saved without its load, as by an earlier version, opens as confirmed.
- The carrier's terms may limit a loaded pallet's height, its weight or both, with the pallet
  itself. Its height is the measured one as typed, or else the unrounded estimate, and its weight
  is as typed. Each is compared exactly with the limit as typed, and equal is within.
- A loaded pallet that's over a limit gets a warning, in the limit's own unit, which the export
  repeats. It stops no move and doesn't change the freight.
- A build takes the chosen cartons from wherever they are, in order of number. Each goes on the
  pallet being built if its estimate is then within the limits, and otherwise starts the next.
  Earlier pallets are never topped up.
- A carton is left out, and stays where it is, if alone on the pallet it would break a limit, or
  overhang however it's turned while upright. Neither that nor a gap ends a pallet.
- Overhang is judged by the sizes exactly as typed.
- A build removes the old pallets that it empties, but not those that were empty already. New ones
  are unmeasured, and numbered on from the highest that stays, or from 1.
- A build is refused if the list is final, no limit is set, a chosen carton's number is duplicated,
  every carton would be left out, or a pallet's number would pass 9,999. The first two are said as
  soon as b is pressed.
- After a build, long lists of the cartons left out, or of pallets to measure again, are cut short.
- One undo takes a whole build back. One that leaves the list just as it was isn't a change to undo.
- A gap is only a warning, and no pallet's size stops a list from being final. A duplicate does.
- A list with no cartons can't be final. A final one can't be changed until it's reopened.
- Undo goes back through the last 100 changes since the program was started.
- Only one run at a time can have a shipment's folder open.
- If a save fails, the screen says so and it's tried again every two seconds. Work that's still
  unsaved at the end is printed.
- A change from outside is judged by the file's bytes, and only when a save is tried. A file that
  the program isn't allowed to read counts as one, and so does a folder or a pipe in its place. A
  missing file doesn't, and is saved again.
- The export is metric. It gives the chargeable weight but no prices, since the consignee sees it.
  It always notes, below that weight, that it's worked from unrounded figures. Until the carrier's
  terms are in, it has neither.
- The export's Products section has one line for each product: the invoice's in its order, and then
  the others by their lowest carton number. It gives how many cartons hold that product and nothing
  else, duplicates included, and their gross weight by the Cartons section's figures, without any
  pallet's own.
- The "Mixed cartons" line is just above that section's total, with no description or quantities,
  and a note below the total explains it. With no mixed carton, there's neither.
- A draft can be exported, and says that it's a draft and what's wrong with it.
- While either exported file exists and differs from what x would write now, or can't be read,
  every tab says that the export is out of date. That's judged at the start, and after each change,
  undo or export. It isn't one of the checks, so it's never exported and doesn't stop a final list.
- x replaces an exported file that can't be read, where the system lets it.
- In the CSV, a ' is put before a text that a spreadsheet would run or change, such as =1+1, 007 or
  DEC-01. Only English months are known.
