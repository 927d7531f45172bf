# Notes

## Rules that must always hold
These are in the statistician's words. An export writes either the published file or an extract.

1. The range that I'm shown is exact. No table that fits the visible cells, the subtotals and the
   totals puts the cell outside it, and some such table reaches each end.
2. I can't export while any sensitive cell's range is narrower than my margin.
3. A hidden value never appears in an export.
4. Visible values and totals are exported exactly as they are in my table. An extract has every row of
   its subtotal's range, each just as the published file would have it, and no row from elsewhere.
5. If I accept the suggestions, every red cell that hiding can protect is protected.
6. My own work is never damaged or lost. Only typing a count changes one, what I save is what I get
   back, and no key quits with unsaved changes without my yes. No export overwrites my table, or any
   other that I've saved, and an extract never changes the published file.
7. My protection is never lowered behind my back. A flag, the margin and the threshold stay as I set
   them until I change that very thing, or undo it.
8. A table opens only if it has both its totals, and every one equals the sum of its counts. Whatever
   the program has saved, now or earlier, still opens, unless it has a total's name in the middle that
   isn't declared as a subtotal.
9. No export passes over another program's change to my table without my yes. Nor does one pass over a
   possible subtotal, or leave the published file and an extract of this table in disagreement, without
   telling me.
10. A save never lets more people read my hidden counts than could before.
11. A subtotal always equals the sum of its rows, on the screen and in every file. Subtotals and the
    Total row count each ordinary row once.

## Other rules
- A count from 1 to just below the threshold is sensitive, and so is any cell that she flags. The
  threshold is 6 unless she changes it. A zero isn't sensitive unless it's flagged.
- The margin is the least that a sensitive cell's highest and lowest values may differ by. It's 3
  unless she changes it. It doesn't ask for room on both sides of the true count.
- A hidden cell that isn't sensitive blocks the export until it has two possible values, or she shows
  it again.
- Every total is published, even a small one: a row of 4 and 0 goes out as `S,S,4`. So some cells
  can't be protected by any hiding, and the program says so. She then has to merge rows or columns in
  the file, or lower the margin.
- A reader knows just the published table, which rows each subtotal adds up, even where its cells are
  hidden, and that counts are whole and not negative. The bounds don't allow for other tables, or a
  reader who knows the threshold.
- A `#subtotal` line has just three names, apart from blank fields at its end, and each matches exactly
  one row before the Total row, ignoring surrounding spaces. A blank isn't a name. The file is refused,
  naming the subtotal, if that's not so, if it's declared twice, if its range runs backward, isn't next
  to it or holds only part of another subtotal and its rows, or if one of its numbers isn't the sum.
  That message names the column too. A header whose corner reads `#subtotal` is still a header.
- A subtotal's cells are hidden, flagged and judged like any others, and its own row total is always
  published. Enter on one changes nothing, and says that it's a sum. Typing an ordinary count updates
  the subtotals that include it, keeps all marks, and is one step to undo.
- A subtotal's name has `=` before it in the table, and its cells' details say "subtotal".
- A save writes the declarations last, in the order of their rows. The published file has none.
- A name is a total's if it has the word "total" or "subtotal", or their plurals, or is "All", "All
  industries", "All regions" or "New Zealand". A word is a run of letters, so "Total*" counts. It's
  written back as "Total" if it's last, and kept if it's a declared subtotal's. Anywhere else it's
  refused, and for a row the message says that it can be declared.
- Where a total is missing, or a total or a subtotal is wrong, the message names as a possible subtotal
  each ordinary row that's the sum of two or more such rows just above it, just below it or from the
  first on, or matches the only other one. It says that the row can be removed or declared. A row of
  zeros, or of one count, is let off. The same goes for columns, but they can only be removed. A sum
  alone never refuses a file whose totals are there and right.
- A name may be a bare number, such as a year or a region's code.
- A blank cell is refused, and isn't taken for zero. The grand total has to be below 2^63.
- A `#margin` or `#threshold` line is refused if it's repeated, or has anything after its number. So is
  any other line that has just a name beginning with `#` and a number.
- Suggestions prefer smaller counts, and avoid zeros, which readers may know of already.
- A subtotal's cell that isn't sensitive is suggested only if something would stay red without it, even
  with the other suggestions and every ordinary cell hidden.
- A published name that a spreadsheet would run as a formula gets a `'` before it.
- The table and the published file can't be the same file. While the table's file is missing, neither
  name may be a broken link.
- A table's file that a save has to create is for its owner alone (mode 600). One that exists keeps its
  permissions. A new published file gets the system's usual ones.
- It asks before it replaces a published file, saves over another program's edit, or quits with
  unsaved changes. Ctrl-C then only asks, however often it's pressed. A signal quits without saving.
- Whenever a save would ask about another program's edit, an export that isn't blocked asks too. If the
  table's file is there but can't be read, the export fails, as a save does.
- A yes to one of an export's questions holds for that one export, even over a further edit. A question
  that comes to apply while a later one is open is asked next, and then the later ones are asked again.
- A `#margin` or `#threshold` line keeps a table from being replaced even if it gives the usual value. An
  export fails if the file that it would replace can't be read, since that could be a table.
- A file differs if any byte does, if it can't be read, or if it isn't an ordinary file. So does an
  extract whose name is a symbolic link. Where subtotals share an extract's file, matching one is enough,
  and if it matches none, each of them is counted.
- At 80 by 24, the details under the table show the selected cell's two names whole, up to 75 wide
  each, with its count, its state and the whole verdict, including any other cell that it names. A
  wider screen shows more of a longer name. The table's own headings may be cut.
- The details take six lines for every cell, so the table doesn't jump. On a screen of fewer than 16
  lines they shrink, to no fewer than three, and may be cut short.
- A number that doesn't fit on the screen is shown as `…`.
- An export doesn't save the table.
- In an extract's name, only a final `.csv`, in lower case, is dropped from the published file's.
  Letters and digits may be of any script, and an accent that's stored apart stays with its letter.
  A run of other characters at either end becomes a `-` too, so "Otago (all)" gives `p-Otago-all-.csv`.
- Two subtotals may give the same name, as "A/B" and "A B" do. The question before an extract is
  replaced names the file.
- An extract is refused if its name is a symbolic link, or leads to the table's file or the published
  file, even a missing one. It's also refused while those two are one file, or either is a broken link.
- On an ordinary row, `x` says to move to a subtotal even if some cells are red.
