# Hidden Cell Checker

Before you release a table of counts, such as businesses by region and industry, you have to hide the
very small ones. That's seldom enough, because a reader can work them out again from the totals.

This program is a terminal editor for such a table. It finds the lowest and highest value that each
hidden cell could have, given the visible cells, the subtotals and the totals. A cell that can be pinned
down too closely turns red, and the program suggests others to hide. Once nothing is red, you can export
a file to publish.

## Protecting a table

Run these commands from the top of the project. They build the program, write a small table and open it.

```sh
stet build
cat > tmp/table.csv <<END
Region,Farms,Mines,Shops,Total
Nelson,40,2,90,132
Tasman,50,12,80,142
Otago,70,60,95,225
Total,160,74,265,499
END
tmp/main tmp/table.csv tmp/published.csv
```

The first argument is your own table, which the program reads, and writes back when you save. The second
is the published file, which it writes when you export. They have to be different files.

Nelson's 2 mines are red, since that count is too small to publish. Press `h` to hide it. It stays red,
because the totals show that it's from 2 to 2, and three other cells are suggested with a `+`:

    Region   Farms  Mines    Shops  Total
    Nelson      40+   2–2×      90    132
    Tasman      50+    12+      80    142
    Otago       70     60       95    225
    Total      160     74      265    499

Press `a` to hide those too. Now a reader can tell only that it's from 0 to 14, and nothing is red.
Press `e` to export, `s` to save your work, and `q` to quit. In tmp/published.csv, each hidden cell is
an `S`:

    Region,Farms,Mines,Shops,Total
    Nelson,S,S,90,132
    Tasman,S,S,80,142
    Otago,70,60,95,225
    Total,160,74,265,499

To try a larger table, copy sample/businesses.csv into tmp/ and open that.

### The threshold and the margin

A cell is *sensitive* if you flag it, or if its count is above 0 and below the *threshold*, which is 6 at
first. Its lowest and highest values then have to differ by at least the *margin*, which is 3 at first.
Any other hidden cell just needs two possible values.

The totals are always published, so there are some cells that no hiding can protect, and the program
says which. You then have to merge rows or columns in the file, or lower the margin.

### The keys

| Key | What it does |
|-|-|
| Arrows, Page Up, Page Down, Home, End | Move |
| `n` | Go to the next red cell |
| Space | Hide or show a cell. A flagged one has to be unflagged first |
| `!` | Flag a cell as sensitive, whatever its count, or unflag it and leave it hidden |
| `h` | Hide every small count |
| `a` | Hide every small count and the suggested cells |
| Enter | Change a count, and with it the subtotals that include it |
| `m`, `t` | Set the margin, or the threshold |
| `e` | Export the published file |
| `x` | On a subtotal's row, export an extract of just its rows |
| `u`, `s`, `q`, `?` | Undo, save, quit, or show the help |

## What a reader could still learn

The ranges are for a reader who knows just the one published table, which rows each subtotal adds up,
and that counts are whole and not negative. Check the rest yourself before you release anything.

- **Don't release your own table's file.** It has the hidden counts.
- **Other knowledge can narrow a range.** The ranges don't allow for other tables, an earlier export with
  other cells hidden, or anything else that a reader knows.
- **A small total, or a low range, can show that a count is small,** even if it meets your margin. Every
  total is published, however small. `S,S,3` says that both its counts are small, and a range of 2–5
  says so too.
- **Keep your margin and threshold secret.** A reader who knows them could retrace the suggestions, and
  sometimes work out a hidden count exactly. Even without them, which cells you hid, and the fact that
  the table passed, may tell a reader something.
- **A subtotal that you haven't declared can give hidden counts away,** since the ranges don't allow for
  it. So take your totals from the source data, and don't add up the lines. Otherwise the program
  [may miss it](#subtotals-that-arent-declared). One that you add after the export may give them away too.
- **An extract and the published file may give hidden counts away together,** if they disagree. The
  program [warns you](#extracts), but leaves the old files as they are, so write them again or remove
  them. It doesn't see an extract that you've moved, or whose subtotal you've renamed.
- **Don't fill in an `S` in an extract's Total row by hand.** That can give away counts in other regions
  as well.

## Your table's file

Your table is a UTF-8 CSV file with a header, and a name and whole counts in each row. Add, rename or
merge rows and columns in a spreadsheet. It needs its totals, as a last row and a last column named Total
or the like, and is refused if one is missing or wrong. Saving writes back the totals, the settings as
lines such as `#margin,3`, and a `*` after each hidden count or a `!` after a flagged one.

If another program changes the file while it's open, a save or an export asks before it goes on with the
table on the screen. To take up the change instead, quit and open the file again.

### Subtotals

Give a subtotal a row, with its counts and its total, and declare it with a line that names it and the
first and last of the rows that it adds up:

    Region,Farms,Mines,Total
    Nelson,2,30,32
    Tasman,40,50,90
    Top of the South,42,80,122
    Otago,7,8,15
    Southland,60,70,130
    Total,109,158,267
    #subtotal,Top of the South,Nelson,Tasman

It stands just above or just below those rows. They may include other subtotals, each with all of its
own rows, to any depth. Subtotals and the Total row count each ordinary row once. Each of the three
names has to match just one row. The file is refused if a declaration or a sum is wrong.

On the screen a subtotal has `=` before its name. You can't type over its cells, but they're hidden,
flagged and judged like any others. One that isn't sensitive is suggested only when hiding ordinary
cells won't do. The published file has each subtotal's row, with its own total, and no declarations.

### Subtotals that aren't declared

A subtotal that you haven't declared makes the true totals wrong, so the file is refused. Only rows can
be declared, so a column of subtotals has to be removed.

But totals that themselves count a subtotal twice are believed, and the table opens and saves. So an
export asks if the table on the screen has a *possible subtotal*, and names the first, rows before
columns. That's an ordinary row, or a column, that's the sum of two or more just before it, just after it
or from the first on, or that matches the only other one. It may be so by chance.

**That rule misses any other subtotal,** such as one whose parts are scattered or further off, one with a
part that isn't in the table, or one that repeats a single line. It also lets off a line of zeros, or of
one count.

## Exporting

An export writes the published file or an extract. It's blocked while any cell is red. It's refused if
the file that it would replace opens as a table and has a mark, a setting or a declaration, as every
table that you've saved does. In either case it asks nothing.

Otherwise it asks about each of these that applies, in this order. Each needs a yes, and any no writes
nothing.

1. Another program has changed your table's file.
2. The table has a possible subtotal.
3. You're writing an extract, and there's a published file that isn't exactly what `e` would write now.
4. The export would replace a file, which it names.

### Extracts

With the cursor in a subtotal's row, `x` writes a small table of just that subtotal, in the published
file's form. It has the header, the rows of its range, including any subtotals, and then the subtotal's
own row under the name Total. Where the subtotal's cell is hidden, that row has `S` too. For the table
under Subtotals, `a` and then `x` on Top of the South give this:

    Region,Farms,Mines,Total
    Nelson,S,S,32
    Tasman,S,S,90
    Total,42,80,122

It goes beside the published file, so `p.csv` gives `p-Top-of-the-South.csv`. Each run of characters
other than letters and digits in the subtotal's name becomes one `-`. It's refused if it would overwrite
your table or the published file.

An extract comes from the table on the screen, so it can disagree with the published file. That's why `x`
asks the third question. After `e`, the status line says how many of this table's subtotals have an
extract that differs from what `x` would write now, and names the first.

### Why the program may edit any file

Extracts are why package.stet lets the program edit any file, and that can't be narrowed. A limit can
name an argument's own file, or a fixed folder. It can't name the folder that an argument is in, or the
names beside it, or CSV files wherever they are. Any narrower limit would deny the extracts of a published
file outside the listed folders, unless you named its folder again each time you ran the program. In its
place, only src/storage.stet may use files, and it's proved which file each of its writes goes to.

## What's proved

The proofs are about the table as the program read it. They rely on Stet's own libraries, such as those
for CSV and files, and don't promise that the work finishes. The next section lists what they leave out.

- **A table opens only with both its totals,** each equal to the sum of its ordinary counts.
- **A subtotal always equals the sum of its rows,** in a file that opens, after any edit, and in every
  file that's written.
- **The ranges are exact,** and never out of date. Of all the tables of whole, nonnegative counts that
  fit the visible cells, the subtotals and the totals, none puts a cell outside its range, and at least
  one reaches each end.
- **A cell is red** exactly when it's sensitive and its range is less than the margin, or it's hidden
  and has only one possible value.
- **Export is blocked** exactly when some cell is red, and so is every extract. It's the table on the
  screen that's judged and exported.
- **The published file** has the names, `S` for each hidden cell, the exact count for every other cell,
  and the true totals. It has nothing else but the `'` that stops a spreadsheet from running a name as a
  formula.
- **An extract** has the header, every row of its subtotal's range in order, as the published file would
  have it, a Total row, and nothing else. Each total is the sum of the range's ordinary rows, or `S`
  where the subtotal's cell is hidden.
- **Hidden values make no difference to the published file or an extract.** If two tables with the same
  names, subtotals, hidden cells, visible counts and totals both export, their files are the same, byte
  for byte.
- **An edit changes no other count, flag or setting.** A typed count goes to the selected cell and its
  subtotals, and changes no mark. Only typing a count changes a count, only flagging or unflagging
  changes a flag, and the margin and the threshold each change only when you set them. The exception is
  undo, which takes back one change.
- **The suggestions are enough.** Accepting them only hides cells. Any cell that's then red, or that the
  program says hiding can't fix, would be red whatever else you hid.
- **A save** writes every name, count, mark, setting and declaration.
- **A save, an export and an extract each write just their own file.** A save or an export first checks
  that your table and the published file aren't one file, and an extract that it's neither of them.
  Another program could still link them just after that check.
- **An export looks before it writes.** It checks the file that it would replace for another of your
  tables. Unless you've said yes to that question, it also looks for another program's change, a possible
  subtotal, an earlier file and, for an extract, a published file that differs, and writes only if it
  finds none.

## What's only tested

- **Your file is read rightly.** Tests check that a good file opens with its counts, marks, margin,
  threshold and declarations, which names count as Total, and that what you save comes back the same.
- **The screen and the keys do what this page says.** That includes accepting a valid number, asking
  before anything is replaced, lost or passed over, and taking only `y` for a yes. No key quits with
  unsaved changes without one. On a small table, random edits, saves and exports are compared with a
  plain model that finds ranges by trying every table.
- **Each check before a write finds what it should.** That includes naming a possible subtotal, and
  telling two files apart when one is missing. Finding the extracts that differ is only tested too.
- **An extract has the right name and folder,** and is for the subtotal under the cursor.
- **No exported number gets a `'` before it.**
- **Every file stays whole in a crash or on a full disk.** A save keeps your file's permissions, and makes
  a new one private.
- **None of the suggestions can be left out,** and they avoid subtotals. Accepting them hides no more than
  the small counts and the cells marked `+`. They aren't always the fewest possible.
- **The searches finish without a panic.** Indexes and sums are checked as the program runs.

## How long it takes

Opening a table takes about as long as any change to it. That's slowest while there are suggestions to
find, and grows quickly with the margin. Keys, even Ctrl-C, wait until it's done.

| Table | Margin | With suggestions to find | Once they're accepted, or to export |
|-|-|-|-|
| 67 districts by 506 industry classes | 3 | under 0.1 s | under 0.1 s |
| | 50 | 0.6 s | 0.5 s |
| | 200 | 7 s | 2 s |
| The same, in 16 regions and 2 islands | 3 | 0.2 s | under 0.1 s |
| | 10 | 1 s | 0.2 s |
| | 20 | 4 s | 0.4 s |
| | 50 | 30 s | 1 s |
| 2,400 areas by 19 industries | 10 | 0.2 s | under 0.1 s |
| | 50 | 2.5 s | 0.5 s |
| | 200 | 11 s | 2 s |
| 30,000 areas by 19 industries | 3 | 0.7 s | 0.7 s |
| | 10 | 3 s | 1 s |
| | 50 | 65 s | 7 s |

`stet test --thorough --scripts` holds four of those to ten seconds a step, and slow/shapes.py times
tables of other shapes.
