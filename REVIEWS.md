# Reviews

## 2027-01-08, at 32994a1

One bug, of speed. I found no wrong bound, wrong file or panic. Below, ` / ` separates a file's lines.

### What I tried
All of it was on the built program, in a terminal.
- 15,181 random tables with nested subtotals, zeros, marks and counts up to 10^17, on screens from 3 by 1
  up. After `a`, I checked them against a separate network flow: what's blocked, that no suggestion is
  spare, the published rows and every extract. All agreed.
- Odd subtotal names and published paths, links among the files, and a table that's cut short, doubled,
  padded by a spreadsheet, replaced or deleted. Odd and huge typed numbers, and keys during a question.
- 67 districts by 506 classes, and 2,412 areas by 19 industries, with and without subtotals.
- I didn't try a crash, a full disk or another user's permissions.

### Bug: with subtotals, one change takes 9 minutes at a margin of 15, and 22 at 20
**Input.** Open the `table506.csv` that test/subtotals.py writes: 67 districts in 16 regions and 2
islands, by 506 classes. It opens in 3 seconds. Press `m`, type the margin, and press Enter.

**The right answer** is the new screen within seconds. This is a size that README.md says she has, and
the same counts without their subtotal rows take under a second.

**What it did:**

| Margin | Without the subtotals | With them |
|-|-|-|
| 10 | 0.2 s | 95 s |
| 15 | 0.3 s | 555 s |
| 20 | 0.3 s | 1,317 s |

Meanwhile Ctrl-C, pressed three times, does nothing. A signal ends it, but that loses unsaved work. On a
similar table with `#margin,10`, opening took a minute and `h` took another. README.md owned up to "over
a minute" at 10, but not to how that grows.

### For the owner to decide
These follow the rules as written, or are gaps that they name. I saw each, and each could hurt.

1. **An extract and an earlier release can give a hidden count away, with no warning on the screen.**
   Open `R,A,B,C,Total / X,2,30,40,72 / Y,40,50,60,150 / Reg,42,80,100,222 / Z,70,80,90,240 /
   Total,112,160,190,462 / #subtotal,Reg,X,Y`. Hide A and C in X and Y, and press `e`: `X,S,30,S,72`.
   Undo those, press `a`, and then `x` on Reg: `X,S,S,40,72`. Together they give the 2, though no count
   or setting changed. Extracts are asked for after a release, and an export doesn't save its marks.
   Should `x` ask when its rows differ from the published file beside it?
2. **A saved file that's cut short can lose its protection,** since the settings follow the Total row.
   `R,A,B,Total / X,2,30,32 / Y,40,50,90 / Total,42,80,122 / #threshold,10`, cut after `#threshold,1`,
   opens, and `e` publishes the 2. Only the title's "Sensitive below 1" shows it. Should that be caught?
3. **Totals that count an undeclared subtotal twice are believed.** `R,A,B,Total / X,2*,30*,32 /
   Y,40,50,90 / North,42,80,122 / Z,7*,8*,15 / Total,91,168,259` shows the 2 as 0–9 and exports, though
   North less Y gives it exactly. Should a row that's the sum of its neighbours bring a warning?
4. **A small total is published, and can say a lot.** After `a`, `R,A,B,Total / X,1,2,3 / Y,40,50,90 /
   Total,41,52,93` exports `X,S,S,3`. A reader who knows that X has some of each learns that both are 1
   or 2. Should a total below the threshold bring a warning?
5. **`q` doesn't ask when the screen has the only copy.** Press `a` and `s`. Then delete the table's
   file, or copy the old one over it. The title doesn't say unsaved, and `q` quits at once. Should it ask?
6. **One yes covers a later edit too.** With a published file there, change the table's file elsewhere,
   and press `e` and `y`. While it asks about replacing, add `#threshold,10` to the table's file. `y`
   then publishes a 7 without asking about that edit. NOTES.md says that a yes holds for the one export,
   but rule 9 could be read as one yes for each change. Which is meant?
7. **Two subtotals can share an extract's name,** as "A/B" and "A B" do. The question reads as if the
   file were this subtotal's earlier extract, and `y` replaces the other's. Should it say so?
8. **An extract's Total row has `S` where the subtotal's cell is hidden,** which is the open question in
   NOTES.md. I'd keep that, since the number would be the hidden value.

## 2027-01-08, second review, at 934a516

Two more slow cases, both without subtotals. I found no wrong bound, wrong file or panic. The code is the
same as in the review above, so its bug and its eight points are still open.

### What I tried
All of it was on the built program, in a terminal.
- 10,450 random moves, edits, undos and saves, on 418 tables with nested subtotals. After each, I checked
  the ranges, red cells and totals on the screen against a separate network flow, along with each saved
  file, what `a` hides, and that a subtotal is suggested only when it's needed. All agreed.
- 300 kills during a save and an export, and writes that fail for lack of room. Both files stayed whole,
  and a private table's leftover temporary file was private too. A save keeps the file's access list.
- Two copies open on one table, linked folders, pipes and devices as files, and the published file opened
  as a table. Pasting, resizing in a dialog, and signals while it's busy.
- Names with control characters, wide letters and formulas. Other encodings, line ends and separators,
  and misspelled settings in a padded file, which are all refused.
- Sparse and dense tables from 67 by 506 to 30,000 by 19, at thresholds from 3 to 20.
- I didn't try a power cut, a disk that's really full, or running as another user.

### Bug 1: on a table of 30,000 areas, each change takes over 2 minutes, at the usual settings
**Input.** The `table.csv` that test/large.py writes with `ROWS, COLUMNS, THRESHOLD, MARGIN = 30000, 19, 6,
3`. That's larger than any table in README.md, but no limit rules it out, and New Zealand has about that
many of its smallest statistical areas. Open it, and press `a`, Down, `!` and `e`.

**The right answer** is each screen within seconds, as it is for the same counts with a subtotal declared
for every 450 rows.

**What it did:**

| Step | Without subtotals | With them |
|-|-|-|
| Opening | 218 s | 12 s |
| `a` | 148 s | 1.5 s |
| `!` | 146 s | 1.6 s |
| `e` | 140 s | 1.8 s |

Unlike the earlier bug, it stays slow once the suggestions are accepted, and needs no wider margin.
Opening takes about 1 s for 2,400 rows, 14 s for 7,500 and 67 s for 15,000.

### Bug 2: on 2,400 areas with no subtotals, a margin of 50 takes over 3 minutes for each change
**Input.** The same script's table with `2400, 19, 6, 3`, a size that README.md names. Press `m`, type 50,
and press Enter. Then press `h`.

**The right answer** is each screen within seconds. README.md gives half a second at that margin for 67 by
506, which has three quarters as many cells.

**What it did.** The margin took 196 s, and `h` another 214 s. After `a`, which took 3 s, it was ready to
export. With the margin in the file, opening takes 5 s at 10, 22 s at 20, 68 s at 30 and 204 s at 50.
README.md gives only the first of those. The earlier bug's input had subtotals, so check this one too when
that's mended.

### For the owner to decide
These follow the rules as written, or are gaps that they name. I saw each. The numbers go on from above.

9. **A reader who knows how `a` chooses can sometimes work out a hidden count exactly.** Open
   `R,A,B,C,Total / X,5,18,30,53 / Y,28,28,26,82 / Z,30,28,15,73 / Total,63,74,71,208`, and press `a` and
   `e`. A and B are hidden in X and Y, and the 5 is shown as 0–23. I pressed the same keys on all 24 tables
   that fit, and only the true one gives that published file. It's rare: one of 1,837 random tables of this
   size with one small count, though some others came down to two values. The reader needs the settings,
   and the program or its method. README.md says only that the choice "may still tell a reader something".
   Should it say to keep the settings secret, or should the choice be harder to retrace?
10. **A new export leaves the old extracts beside it, with counts that are now hidden.** Open `R,A,B,Total /
    X,7,30,37 / Y,40,50,90 / Reg,47,80,127 / Z,70,80,150 / Total,117,160,277 / #subtotal,Reg,X,Y`. Press `e`,
    and `x` on Reg. Before sending anything, raise the threshold to 10, and press `a`, `e` and `y`. `p.csv`
    has `X,S,S,37`, but `p-Reg.csv` still has `X,7,30,37`, and nothing mentions it. This is point 1 the other
    way round. Should `e` name the extracts that no longer match?
11. **The question before an export can lead her to destroy another table.** With two of her own tables in
    a folder, run `tmp/main 2026.csv 2027.csv`, which is also what `*.csv` gives. `e` asks "The published
    file already exists. Replace it?", without naming it. `y` replaces the 2027 table, and its counts are
    gone. Should the question name the file, and say when it has marks or settings, as only her tables do?
12. **Two Ctrl-Cs while it's busy lose unsaved work, with no question shown.** On bug 2's table, press `!`,
    set the margin to 15, and press Ctrl-C twice while it works. Nothing happens for 10 seconds, and then it
    quits. A second Ctrl-C is meant to quit, but pressing it again is natural when the first seems to do
    nothing. Should it count only once the question has been drawn?
13. **A range can meet the margin and still show that the count is small.** After `a`, `R,A,B,Total /
    X,5,30,35 / Y,0,3,3 / Total,5,33,38` is ready to export with the 5 as 2–5. So a reader learns that X has
    some, and fewer than 6. Should a sensitive cell's range have to reach the threshold?
14. **Point 3 holds for columns too.** `R,A,B,AB,C,Total / X,2*,30,32,40*,104 / Y,40*,50,90,60*,240 /
    Total,42,80,122,100,344` shows the 2 as 0–42, and exports `X,S,30,32,S,104`, where AB less B gives it.
    README.md's "A column of subtotals is refused" is true only if the totals don't count that column.
