# Hidden Cell Checker

A terminal editor for a table of counts, such as businesses by region and industry. You hide the
small counts, and it finds by network flow the lowest and highest value that each could have, given
the visible cells and the totals. A cell that can be pinned down too closely turns red, with
suggestions for others to hide. You can export once nothing is red.

    stet build
    cp sample/businesses.csv tmp/
    tmp/main tmp/businesses.csv tmp/published.csv

Press `h` to hide the four small counts. They stay red, because the totals give them away:

    Region             Agriculture   Mining  Manufacturing  Utilities›  Total
    Gisborne                  1398      2–2×           161          9+   2485
    Nelson                     214      4–4×           281         11+   2202

Press `a` to hide the suggested cells, marked `+`, and then `e` to export.

| Key | What it does |
|-|-|
| Arrows, Page Up, Page Down, Home, End | Move |
| `n` | Go to the next red cell |
| Space | Hide or show a cell. A flagged one has to be unflagged first |
| `!` | Flag a cell as sensitive, whatever its count, or unflag it and leave it hidden |
| `h`, `a` | Hide every small count; hide those and the suggested cells |
| Enter | Change a count |
| `m` | Set the margin: how far apart a sensitive cell's bounds have to be (3 at first) |
| `t` | Set the threshold: counts above 0 and below it are sensitive (6 at first) |
| `u`, `s`, `e`, `q`, `?` | Undo, save, export, quit, help |

## The files

Your table is a UTF-8 CSV file with a header, and a name and whole counts in each row. Add, rename
or merge rows and columns in a spreadsheet. A last row or column named Total is optional, and is
checked. Saving writes back the totals, the settings, and a `*` after each hidden count or a `!`
after a flagged one. **That file has the hidden counts, so don't release it.**

The published file has `S` for each hidden cell, and every total, even a small one. The bounds are
for that one table. They don't allow for other tables, an earlier export with other cells hidden, or
anything else that a reader knows.

## What's proved

- The bounds are exact. No table of whole, nonnegative counts with the same visible cells and totals
  puts a cell outside them, and some such table reaches each end. Remembered bounds are never stale.
- A cell is judged too narrow just when it's sensitive and its range is less than the margin, or it's
  hidden and has only one possible value. An export writes the file only if no cell is too narrow.
- The fields of each published row are `S` for every hidden cell, the exact count for every other,
  and the true totals.
- Hiding, showing, flagging and accepting suggestions never change a count.

## What's only tested

- Writing those fields as CSV, reading and saving your table, and keeping both files whole in a crash.
- The screen and the keys.
- That the suggestions protect every cell that hiding can, and that none of them can be left out.
  They aren't always the fewest possible.
- That the searches finish without a panic. The bounds are also compared with trying every table.

A change takes about a tenth of a second on a table of 67 districts by 506 industry classes, and
about half a second there with a margin of 50.
