# Reviews

## 2027-01-08, at 32994a1

One bug, of speed. I found no wrong bound, wrong file or panic. Below, ` / ` separates a file's lines.

### What I tried
All of it was on the built program, in a terminal.
- 15,181 random tables with nested subtotals, zeros, marks and counts up to 10^17, on screens from 3 by 1
  up. After `a`, I checked them against a separate network flow: what's blocked, that no suggestion is
  spare, the published rows and every extract. All agreed.
- Odd subtotal names and published paths, links among the files, and a table that's cut short, doubled,
  padded by a spreadsheet, replaced or deleted. Odd and huge typed numbers, and keys during a question.
- 67 districts by 506 classes, and 2,412 areas by 19 industries, with and without subtotals.
- I didn't try a crash, a full disk or another user's permissions.

### Bug: with subtotals, one change takes 9 minutes at a margin of 15, and 22 at 20
**Input.** Open the `table506.csv` that test/subtotals.py writes: 67 districts in 16 regions and 2
islands, by 506 classes. It opens in 3 seconds. Press `m`, type the margin, and press Enter.

**The right answer** is the new screen within seconds. This is a size that README.md says she has, and
the same counts without their subtotal rows take under a second.

**What it did:**

| Margin | Without the subtotals | With them |
|-|-|-|
| 10 | 0.2 s | 95 s |
| 15 | 0.3 s | 555 s |
| 20 | 0.3 s | 1,317 s |

Meanwhile Ctrl-C, pressed three times, does nothing. A signal ends it, but that loses unsaved work. On a
similar table with `#margin,10`, opening took a minute and `h` took another. README.md owned up to "over
a minute" at 10, but not to how that grows.

### For the owner to decide
These follow the rules as written, or are gaps that they name. I saw each, and each could hurt.

1. **An extract and an earlier release can give a hidden count away, with no warning on the screen.**
   Open `R,A,B,C,Total / X,2,30,40,72 / Y,40,50,60,150 / Reg,42,80,100,222 / Z,70,80,90,240 /
   Total,112,160,190,462 / #subtotal,Reg,X,Y`. Hide A and C in X and Y, and press `e`: `X,S,30,S,72`.
   Undo those, press `a`, and then `x` on Reg: `X,S,S,40,72`. Together they give the 2, though no count
   or setting changed. Extracts are asked for after a release, and an export doesn't save its marks.
   Should `x` ask when its rows differ from the published file beside it?
2. **A saved file that's cut short can lose its protection,** since the settings follow the Total row.
   `R,A,B,Total / X,2,30,32 / Y,40,50,90 / Total,42,80,122 / #threshold,10`, cut after `#threshold,1`,
   opens, and `e` publishes the 2. Only the title's "Sensitive below 1" shows it. Should that be caught?
3. **Totals that count an undeclared subtotal twice are believed.** `R,A,B,Total / X,2*,30*,32 /
   Y,40,50,90 / North,42,80,122 / Z,7*,8*,15 / Total,91,168,259` shows the 2 as 0–9 and exports, though
   North less Y gives it exactly. Should a row that's the sum of its neighbours bring a warning?
4. **A small total is published, and can say a lot.** After `a`, `R,A,B,Total / X,1,2,3 / Y,40,50,90 /
   Total,41,52,93` exports `X,S,S,3`. A reader who knows that X has some of each learns that both are 1
   or 2. Should a total below the threshold bring a warning?
5. **`q` doesn't ask when the screen has the only copy.** Press `a` and `s`. Then delete the table's
   file, or copy the old one over it. The title doesn't say unsaved, and `q` quits at once. Should it ask?
6. **One yes covers a later edit too.** With a published file there, change the table's file elsewhere,
   and press `e` and `y`. While it asks about replacing, add `#threshold,10` to the table's file. `y`
   then publishes a 7 without asking about that edit. NOTES.md says that a yes holds for the one export,
   but rule 9 could be read as one yes for each change. Which is meant?
7. **Two subtotals can share an extract's name,** as "A/B" and "A B" do. The question reads as if the
   file were this subtotal's earlier extract, and `y` replaces the other's. Should it say so?
8. **An extract's Total row has `S` where the subtotal's cell is hidden,** which is the open question in
   NOTES.md. I'd keep that, since the number would be the hidden value.
