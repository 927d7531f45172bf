# Notes

## Rules that must always hold
These are in the statistician's words. An export writes either the published file or an extract.

1. The range that I'm shown is exact. No table that fits the visible cells, the subtotals and the
   totals puts the cell outside it, and some such table reaches each end.
2. I can't export while any sensitive cell's range is narrower than my margin.
3. A hidden value never appears in an export.
4. Visible values and totals are exported exactly as they are in my table. An extract has every row of
   its subtotal's range, each just as the published file would have it, and no row from elsewhere.
5. If I accept the suggestions, every red cell that hiding can protect is protected.
6. My own work is never damaged or lost. Only typing a count changes one, what I save is what I get
   back, and no key quits with unsaved changes without my yes. No export overwrites my table, or any
   other that I've saved, and an extract never changes the published file.
7. My protection is never lowered behind my back. A flag, the margin and the threshold stay as I set
   them until I change that very thing, or undo it.
8. A table opens only if it has both its totals, and every one equals the sum of its counts. Whatever
   the program has saved, now or earlier, still opens, unless it has a total's name in the middle that
   isn't declared as a subtotal.
9. No export passes over another program's change to my table without my yes. Nor does one pass over a
   possible subtotal, or leave the published file and an extract of this table in disagreement, without
   telling me.
10. A save never lets more people read my hidden counts than could before.
11. A subtotal always equals the sum of its rows, on the screen and in every file. Subtotals and the
    Total row count each ordinary row once.

## Other rules

### Protecting cells
- The margin doesn't ask for room on both sides of the true count.
- Suggestions prefer smaller counts, and avoid zeros, which readers may know of already.
- Whether a subtotal's cell has to be suggested is judged with the other suggestions and every ordinary
  cell hidden.

### Opening a table
- A name may be a bare number, such as a year or a region's code.
- A name is a total's if it has the word "total" or "subtotal", or their plurals, or is "All", "All
  industries", "All regions" or "New Zealand". A word is a run of letters, so "Total*" counts. It's
  written back as "Total" if it's last, and kept if it's a declared subtotal's. Anywhere else it's
  refused, and for a row the message says that it can be declared.
- A blank cell is refused, and isn't taken for zero. The grand total has to be below 2^63.
- A `#margin` or `#threshold` line is refused if it's repeated, or has anything after its number. So is
  any other line that has just a name beginning with `#` and a number.
- A `#subtotal` line may end in blank fields, but a blank isn't a name. Its names are matched to the rows
  before the Total row, ignoring surrounding spaces. A header whose corner reads `#subtotal` is still a
  header.
- A subtotal can't be declared twice, or have a range that runs backward. A refusal for a wrong
  declaration names the subtotal, and one for a wrong sum names the column too.
- Where a total is missing, or a total or a subtotal is wrong, the message names each possible subtotal.
  It says that a row can be removed or declared, and that a column can be removed.

### The screen
- A subtotal's cells have "subtotal" in their details. Enter on one says that it's a sum.
- Typing a count is one step to undo, along with the subtotals that it changes.
- At 80 by 24, the details under the table show the selected cell's two names whole, up to 75 wide
  each, with its count, its state and the whole verdict, including any other cell that it names. A
  wider screen shows more of a longer name. The table's own headings may be cut.
- The details take six lines for every cell, so the table doesn't jump. On a screen of fewer than 16
  lines they shrink, to no fewer than three, and may be cut short.
- A number that doesn't fit on the screen is shown as `…`.

### Saving and quitting
- The table is unsaved while it differs from the one last opened or saved, whatever has happened to the
  file since. An export doesn't save it.
- With unsaved changes, Ctrl-C only asks, however often it's pressed. A signal quits without saving.
- A file that another program has rewritten doesn't count as changed if it still opens as the same table.
  If it's there but can't be read, a save or an export fails.
- While the table's file is missing, neither its name nor the published file's may be a broken link.
- A save writes the declarations last, in the order of their rows.
- A table's file that a save has to create gets mode 600. A new published file gets the system's usual
  permissions.

### Exporting
- A yes to one of an export's questions holds for that one export, even over a further edit. A question
  that comes to apply while a later one is open is asked next, and then the later ones are asked again.
- A `#margin` or `#threshold` line keeps a table from being replaced even if it gives the usual value. An
  export fails if the file that it would replace can't be read, since that could be a table.
- The published file or an extract differs if any byte does, if it can't be read, or if it isn't an
  ordinary file. So does an extract whose name is a symbolic link.
- In an extract's name, only a final `.csv`, in lower case, is dropped from the published file's.
  Letters and digits may be of any script, and an accent that's stored apart stays with its letter.
  A run of other characters at either end becomes a `-` too, so "Otago (all)" gives `p-Otago-all-.csv`.
- Two subtotals may share an extract's file, as "A/B" and "A B" do. It doesn't differ if it matches one
  of them, and if it matches none, each of them is counted.
- An extract is refused if its name is a symbolic link, or leads to the table's file or the published
  file, even a missing one. It's also refused while those two are one file, or either is a broken link.
- On an ordinary row, `x` says to move to a subtotal even if some cells are red.
