# Hidden Cell Checker

A terminal editor for a table of counts, such as businesses by region and industry. You hide the
small counts, and it finds by network flow the lowest and highest value that each could have, given
the visible cells, the subtotals and the totals. A cell that can be pinned down too closely turns red,
with suggestions for others to hide. You can export once nothing is red.

    stet build
    cp sample/businesses.csv tmp/
    tmp/main tmp/businesses.csv tmp/published.csv

Press `h` to hide the four small counts. They stay red, because the totals give them away:

    Region             Agriculture   Mining  Manufacturing  Utilities›  Total
    Gisborne                  1398      2–2×           161          9+   2485
    Nelson                     214      4–4×           281         11+   2202

Press `a` to hide the suggested cells, marked `+`, and then `e` to export.

| Key | What it does |
|-|-|
| Arrows, Page Up, Page Down, Home, End | Move |
| `n` | Go to the next red cell |
| Space | Hide or show a cell. A flagged one has to be unflagged first |
| `!` | Flag a cell as sensitive, whatever its count, or unflag it and leave it hidden |
| `h`, `a` | Hide every small count; hide those and the suggested cells |
| Enter | Change a count, and with it the subtotals that include it |
| `m` | Set the margin: how far apart a sensitive cell's bounds have to be (3 at first) |
| `t` | Set the threshold: counts above 0 and below it are sensitive (6 at first) |
| `x` | On a subtotal's row, export an extract of just its rows |
| `u`, `s`, `e`, `q`, `?` | Undo, save, export, quit, help |

## The files

Your table is a UTF-8 CSV file with a header, and a name and whole counts in each row. Add, rename
or merge rows and columns in a spreadsheet. It needs its totals, as a last row and a last column
named Total or the like, and is refused if one is missing or wrong. Saving writes back the totals,
the settings, and a `*` after each hidden count or a `!` after a flagged one. **That file has the
hidden counts, so don't release it.**

Take the totals from the source data, and don't add up the lines: a subtotal that you haven't declared
is caught because it makes the true totals wrong. Totals that themselves count it twice are believed, and
the table opens and saves. So `e` and `x` ask if the table on the screen has a possible subtotal, and name
the first, rows before columns. That's an ordinary row, or a column, that's the sum of two or more just
before it, just after it or from the first on, or that matches the only other one. It may be so by chance.
**The rule misses any other subtotal, and the ranges don't allow for it:** one whose parts are scattered or
further off, one with a part that isn't in the table, or one that repeats a single line. It also lets off a
line of zeros, or of one count.

If another program changes your table's file while it's open, a save or an export asks before it goes
on with the table on the screen. To take up the change instead, quit and open the file again.

An export asks before it replaces a file, and names it. It refuses if that file opens as a table and has a
mark, a setting or a declaration, as every table that you've saved does.

An export that's blocked or refused asks nothing. Otherwise the questions that apply come in this order:
another program's change, a possible subtotal, a published file that differs (for an extract), and
replacing a file. Each needs a yes, and any no writes nothing.

The published file has `S` for each hidden cell, and every total, even a small one. The bounds are
for that one table. They don't allow for other tables, an earlier export with other cells hidden, or
anything else that a reader knows.

**A small total, or a low range, can show that a count is small,** even if it meets your margin. `S,S,3`
says that of both its counts, and so does a range of 2–5. **Keep your margin and threshold secret.** A
reader who knows them could retrace the suggestions, and sometimes work out a hidden count exactly.

## Subtotals

Give a subtotal a row, with its counts and its total, and declare it with a line that names it and the
first and last of the rows that it adds up:

    Region,Farms,Mines,Total
    Nelson,2,30,32
    Tasman,40,50,90
    Top of the South,42,80,122
    Otago,7,8,15
    Southland,60,70,130
    Total,109,158,267
    #subtotal,Top of the South,Nelson,Tasman

It stands just above or just below those rows. They may include other subtotals, each with all of its
own rows, to any depth. Subtotals and the Total row count each ordinary row once. Each of the three
names has to match just one row. The file is refused if a declaration or a sum is wrong.

On the screen a subtotal has `=` before its name. You can't type over its cells, but they're hidden,
flagged and judged like any others. One that isn't sensitive is suggested only when hiding ordinary
cells won't do. The published file has each subtotal's row, with its own total, and no declarations.

**Only rows can be subtotals.** A column of subtotals is refused, unless your totals count it too, as
above. One that you add after the export may give hidden counts away.

## Extracts

With the cursor in a subtotal's row, `x` writes a small table of just that subtotal, in the published
file's form. It has the header, the rows of its range, including any subtotals, and then the subtotal's
own row under the name Total. For the table above, after `a`:

    Region,Farms,Mines,Total
    Nelson,S,S,32
    Tasman,S,S,90
    Total,42,80,122

**Where the subtotal's own cell is hidden, the Total row has `S` too.** Don't fill it in by hand, since
that can give away counts in other regions as well.

It goes beside the published file, so `p.csv` gives `p-Top-of-the-South.csv`. Each run of characters
other than letters and digits in the subtotal's name becomes one `-`. Like `e`, it's blocked by a red
cell anywhere, and asks the questions above. It refuses to overwrite your tables or the published file.

An extract comes from the table on the screen, and not from the published file. **If they disagree, the
two together may give hidden counts away.** So `x` asks if there's a published file that isn't exactly
what `e` would write now. After `e`, the status line says how many of this table's subtotals have an
extract that differs from what `x` would write now, and names the first. Those files stay as they are,
so write them again or remove them. One that you've moved, or whose subtotal you've renamed, isn't seen.

**Extracts are why package.stet lets the program edit any file, and that can't be narrowed.** A limit can
name an argument's own file, or a fixed folder. It can't name the folder that an argument is in, or the
names beside it, or CSV files wherever they are. Any narrower limit would deny the extracts of a published
file outside the listed folders, unless you named its folder again each time you ran the program. In its
place, only src/storage.stet may use files, and it's proved which file each of its three writes goes to.

## What's proved

The proofs are about the table as the program read it. **Reading your counts, marks, margin, threshold
and declarations from the file is only tested.** So are which key does what, and what's drawn on the
screen. The proofs rely on Stet's own libraries, such as those for CSV and files, and don't promise that
the work finishes.

- **A table opens only with both its totals,** each equal to the sum of its ordinary counts. That a
  good file does open, and which names count as Total, are only tested.
- **A subtotal always equals the sum of its rows:** in a file that opens, after any edit, and in every
  file that's written.
- **The bounds are exact,** and never out of date. Of all the tables of whole, nonnegative counts that
  fit the visible cells, the subtotals and the totals, none puts a cell outside its bounds, and at least
  one reaches each end.
- **A cell is red** exactly when it's sensitive and its range is less than the margin, or it's hidden
  and has only one possible value.
- **Export is blocked** exactly when some cell is red, and so is every extract. It's the table on the
  screen that's judged and exported.
- **The published file** has the names, `S` for each hidden cell, the exact count for every other cell,
  and the true totals. It has nothing else but the `'` that stops a spreadsheet from running a name as a
  formula. That no number gets a `'` is only tested.
- **An extract** has the header, every row of its subtotal's range in order, as the published file would
  have it, a Total row, and nothing else. Each total is the sum of the range's ordinary rows, or `S`
  where the subtotal's cell is hidden. The file's name and folder, and that it's for the subtotal under
  the cursor, are only tested.
- **Hidden values make no difference to the published file or an extract.** If two tables with the same
  names, subtotals, hidden cells, visible counts and totals both export, their files are the same, byte
  for byte. Which cells you hid, and the fact that the table passed, may still tell a reader something.
- **An edit changes no other count, flag or setting.** A typed count goes to the selected cell and its
  subtotals, and changes no mark. Only typing a count changes a count, only flagging or unflagging
  changes a flag, and the margin and the threshold each change only when you set them. The exception is
  undo, which takes back one change. That a valid number is accepted is only tested.
- **The suggestions are enough.** Accepting them only hides cells. Any cell that's then red, or that the
  program says hiding can't fix, would be red whatever else you hid. That accepting hides no more than
  the small counts and the cells marked `+` is only tested.
- **A save** writes every name, count, mark, setting and declaration.
- **A save, an export and an extract each write just their own file.** A save or an export first checks
  that your table and the published file aren't one file, and an extract that it's neither of them.
  Another program could still link them just after that check. If one of the files is missing, the check
  is only tested.
- **An export looks before it writes.** It checks the file that it would replace for another of your
  tables. Unless you've said yes to that question, it also looks for another program's change, a possible
  subtotal, an earlier file and, for an extract, a published file that differs, and writes only if it
  finds none. That each of those checks finds what it should, and that only `y` gives a yes, are only
  tested.

## What's only tested

- That what you save comes back the same. Naming a possible subtotal, and the extracts that differ.
  That no key quits with unsaved changes without your yes.
- Keeping both files, and each extract, whole in a crash or on a full disk. That a save keeps your file's permissions,
  and makes a new one private.
- The screen, the keys, and the questions before anything is replaced, lost or passed over. On a small
  table, random edits, saves and exports are compared with a plain model that finds bounds by trying
  every table.
- That none of the suggestions can be left out, and that they spare subtotals. They aren't always the
  fewest possible.
- That the searches finish without a panic. Indexes and sums are checked as the program runs.

## How long it takes

Opening a table takes about as long as any change to it. That's slowest while there are suggestions to
find, and grows quickly with the margin. Keys, even Ctrl-C, wait until it's done.

| Table | Margin | With suggestions to find | Once they're accepted, or to export |
|-|-|-|-|
| 67 districts by 506 industry classes | 3 | under 0.1 s | under 0.1 s |
| | 50 | 0.6 s | 0.5 s |
| | 200 | 7 s | 2 s |
| The same, in 16 regions and 2 islands | 3 | 0.2 s | under 0.1 s |
| | 10 | 1 s | 0.2 s |
| | 20 | 4 s | 0.4 s |
| | 50 | 30 s | 1 s |
| 2,400 areas by 19 industries | 10 | 0.2 s | under 0.1 s |
| | 50 | 2.5 s | 0.5 s |
| | 200 | 11 s | 2 s |
| 30,000 areas by 19 industries | 3 | 0.7 s | 0.7 s |
| | 10 | 3 s | 1 s |
| | 50 | 65 s | 7 s |

`stet test --thorough --scripts` holds four of those to ten seconds a step, and slow/shapes.py times
tables of other shapes.
