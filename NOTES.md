# Notes

## Open questions
- **Should a saved table open if it has a total's name in the middle?** The first version took a row
  such as "Total*" or "Subtotals" for counts, and could save it. That file has been refused since, and
  still is, despite rule 8: its bounds would be wrong, against rule 1. Removing the row and restoring
  the true totals mends it.

## Rules that must always hold
1. The range that I'm shown is exact. No table that fits the visible cells and the totals puts the
   cell outside it, and some such table reaches each end.
2. I can't export while any sensitive cell's range is narrower than my margin.
3. A hidden value never appears in the published file.
4. Visible values and totals are published exactly as they are in my table.
5. If I accept the suggestions, every red cell that hiding can protect is protected.
6. My own table is never damaged. Only typing a count changes one, what I save is what I get back,
   and an export never overwrites it.
7. My protection is never lowered behind my back. A flag, the margin and the threshold stay as I set
   them until I change that very thing, or undo it.
8. A table opens only if it has both its totals, and every one equals the sum of its counts. Whatever
   the program has saved, now or earlier, still opens.
9. An export never passes over another program's change to my table without my yes.
10. A save never lets more people read my hidden counts than could before.

## Other rules
- A count from 1 to just below the threshold is sensitive, and so is any cell that she flags. The
  threshold is 6 unless she changes it. A zero isn't sensitive unless it's flagged.
- The margin is the least that a sensitive cell's highest and lowest values may differ by. It's 3
  unless she changes it. It doesn't ask for room on both sides of the true count.
- A hidden cell that isn't sensitive blocks the export until it has two possible values, or she shows
  it again.
- Every total is published, even a small one: a row of 4 and 0 goes out as `S,S,4`. So some cells
  can't be protected by any hiding, and the program says so. She then has to merge rows or columns in
  the file, or lower the margin.
- A reader knows just the published table, and that counts are whole and not negative. The bounds
  don't allow for subtotals, other tables, or a reader who knows the threshold.
- A name is a total's if it has the word "total" or "subtotal", or their plurals, or is "All", "All
  industries", "All regions" or "New Zealand". A word is a run of letters, so "Total*" counts. It's
  refused anywhere but last, and is written back as "Total".
- Where a total is missing or wrong, the message names as a possible subtotal each row that's the sum
  of two or more rows just above it, just below it or from the first on, or matches the only other
  row. A row of zeros, or of one count, is let off. The same goes for columns. A sum alone never
  refuses a file whose totals are there and right.
- A name may be a bare number, such as a year or a region's code.
- A blank cell is refused, and isn't taken for zero. The grand total has to be below 2^63.
- A `#margin` or `#threshold` line is refused if it's repeated, or has anything after its number. So is
  any other line that has just a name beginning with `#` and a number.
- Suggestions prefer smaller counts, and avoid zeros, which readers may know of already.
- A published name that a spreadsheet would run as a formula gets a `'` before it.
- The table and the published file can't be the same file. While the table's file is missing, neither
  name may be a broken link.
- A table's file that a save has to create is for its owner alone (mode 600). One that exists keeps its
  permissions. A new published file gets the system's usual ones.
- It asks before it replaces a published file, saves over another program's edit, or quits with
  unsaved changes. A second Ctrl-C, or a signal, quits without saving.
- Whenever a save would ask about another program's edit, an export that isn't blocked asks too, and
  then about replacing the published file. Both need a yes, which holds for that one export. An edit
  that's made while only the second question is open brings both. If the table's file is there but
  can't be read, the export fails, as a save does.
- At 80 by 24, the details under the table show the selected cell's two names whole, up to 75 wide
  each, with its count, its state and the whole verdict, including any other cell that it names. A
  wider screen shows more of a longer name. The table's own headings may be cut.
- The details take six lines for every cell, so the table doesn't jump. On a screen of fewer than 16
  lines they shrink, to no fewer than three, and may be cut short.
- A number that doesn't fit on the screen is shown as `…`.
- An export doesn't save the table.
