# Reviews

## 2027-01-09, at cfb48da
Jobs are on 2440 × 1220 with a 3.2 blade, no strips and the grain along the length, unless it's given.

### Bug: a part that's "not counted" raises the quote by a sheet
Enter these rows. They take 39 sheets, and no saving is found.

| Length | Width | Quantity | Grain |
|-|-|-|-|
| 1920 | 420 | 10 | length |
| 1910 | 520 | 40 | length |
| 1770 | 270 | 20 | length |
| 1790 | 630 | 20 | length |
| 1390 | 160 | 20 | free |

Then add Plinth, 3000 × 100, 1, which is too large for the sheet.

- **The right answer** is still 39 sheets and no saving. The program says that the plinth isn't
  counted, and just the same parts are cut. NOTES.md lets the search miss the best layout, but here a
  part that isn't in the layout costs a sheet.
- **The program** shows `40 sheets` above `Too large, not counted: #6`, and `--print` says 40 too. It
  also offers seven reductions, such as `Saves 1: 270 → 269`, though the parts fit 39 sheets at full size.

Adding that plinth changed the count of 3 of 600 drawn orders, two up and one down.

### For the owner to decide
README.md or NOTES.md allows each of these. I tried them, and each could hurt a user.
1. **Should a waiting Esc be able to change another row?** The rows are Side, 1200 × 612, and Door. Type
   `x` in Door's name. Then let Esc, `Oak`, Enter, `900` and Enter arrive together, as they do while the
   program is busy. Door is now named `x`, and *Side* is named `k` and is 900 long. That's saved, with no
   warning. It takes a capital `O` or a `[` straight after the Esc.
2. **May ten sets take more than ten times the sheets of one?** One each of 427 × 495, 427 × 721,
   800 × 1220, 249 × 1220, 395 × 1220, 337 × 1220 and 212 × 1220 takes 1 sheet, and ten each take 11.
   Likewise 10 of 1570 × 140 and 20 of 1880 × 320 (free) take 7, and 100 and 200 take 71. Of 600 orders
   made by cutting up whole sheets, 31 were quoted more sheets than they were cut from.
3. **Should Ctrl-P replace a note that begins with `Job: `?** A cuts.txt that held
   `Job: Mr Tran kitchen` and `Deposit paid` was replaced without asking. NOTES.md allows that in its rule
   for Ctrl-P, but its rule 9 says that only a cutting list is ever destroyed.
4. **Should Ctrl-C keep a half-typed size?** Typing `90` over 1200, on the way to 900, and then Ctrl-C
   saved a part that's 90 long.
5. **Is it still all right to have no rescue file?** If another program has replaced the job's file and
   the window is then closed, the job is lost. The screen does say "Not saved" after a change.

### Tried, with no fault
- **The list:** a separate checker followed it cut by cut for 1,700 drawn jobs in one to three materials.
  The parts, offcuts, letters, totals, strips and numbers of settings were right. Shuffling the rows of
  1,200 of them changed no count.
- **The fence:** the number equalled that of a separate exact search on about 7,400 patterns, with up to
  137 cuts. That search gave up on 54 others.
- **Keys, on a terminal:** 150 drawn runs, and Esc before each printable key, sent singly and together.
  Only the two keys in question 1 differed. Also 500 resizes down to 1 by 1, Ctrl-K and Ctrl-R at 80 by 24,
  and long, wide and accented names.
- **Files:** ones that were cut short, of another version, linked, removed or replaced while in use, two
  runs on one job, `--out` leading to the job, a list piped back in, four signals and a closed window.
- **Size:** nine materials of 1,000 rows of 99,999 parts, 99,999 parts on one sheet, and the largest
  sheet. Each printed within 3 s. A key took 0.8 s with 300 rows of parts under 90 mm.

## 2027-01-09, a second look, at b1cd262
The code is as it was, so the bug and the questions above still stand. Jobs are set up as above.

### Bug: a plain order of two rows is quoted 12% too many sheets
Enter Side, 1430 × 520, 200, and Top, 1000 × 630, 200.

- **The right answer** is 134 sheets. One sheet gives two sides and a top, another gives a side and two
  tops, and 67 of each are enough. The program says 134 itself if the same parts are entered as four
  rows of 100: Side, Top, Side, Top.
- **The program** says `150 sheets`, on the screen and with `--print`, and cuts 50 of them for just two
  tops each. *Adding* Shelf, 400 × 500, 66, lowers the quote to 142.

NOTES.md lets the search miss the best layout. I count this as a bug since it's 16 sheets, on about the
simplest order there is, and the quote depends on how the same parts are typed.

I compared 2,000 drawn orders of two rows with an exact search. They had 10 to 400 of each part, from
400 × 250 to 2000 × 700. 91 were quoted too many sheets, and 48 of those by 5% or more. Some others:

| Rows | Quoted | Fewest |
|-|-|-|
| 10 of 1820 × 260, and 20 of 1200 × 410 | 7 | 6 |
| 40 of 1460 × 440, and 40 of 750 × 620 | 27 | 24 |
| 400 of 1420 × 560, and 400 of 790 × 630 | 267 | 240 |

Freeing the grain can raise a quote too. 20 of 930 × 460, 80 of 1500 × 320 and 80 of 1190 × 500 take 40
sheets, and take 44 once all three are free to turn.

### Small bug: undoing a saving doesn't show the cell that it changes
Enter Side, 1200 × 612, 4, and then twenty rows of 10 × 10, 1. At 80 by 24, with the cursor in the last
row, press Ctrl-R, Enter and Ctrl-Z.

- **The right answer** is that row 1 comes into view. NOTES.md says that undo "shows the cell that it
  changes".
- **The program** puts Side's width back from 608 to 612, but the table stays on rows 15 to 21, with the
  cursor in the last row. The count and the saved job are right.

### For the owner to decide
README.md or NOTES.md allows both of these.
1. **Should a large order be offered savings that are mostly luck?** An order of 100 rows took 3,395
   sheets, and its best offer was `Saves 27: 570 → 560`. But making one size 1 mm *larger* also lowered
   the count, for 159 of its 200 sizes, and by up to 24 sheets. So a customer may be asked for a smaller
   part for next to nothing. The search was "still looking" for two and a half minutes. In Python, with
   `r = random.Random(100)`, each row is
   `r.randint(20, 200) * 10, r.randint(8, 70) * 10, 100 * r.choice([1, 2, 4])`.
2. **Should Ctrl-Q warn of a cell that's refused?** Type `Side`, `1200` and `612`, and then `1.000` for
   a thousand. That's refused, but Ctrl-Q quits at once, and the job is saved with a quantity of 1.
   Ctrl-P would stop for that cell, and Ctrl-Q does for an unfinished row.

### Tried, with no fault
- **Before and after the fence ticket:** 800 drawn jobs, against a build of c6f481e. All 3,321 patterns
  had the same sheets, cuts, parts and offcuts. None had more settings, and those with as many were
  listed just as before.
- **One row, free to turn:** 400 drawn orders all took the fewest sheets that an exact search found.
- **Savings, on a terminal:** 80 were made with Enter, in two or three materials. Each changed the sizes
  that it named and saved what it said, and Ctrl-P's list was then the same as `--print`'s.
- **Undo:** 120 runs of 120 drawn keys, through every screen, were undone to the job that they began with.
- **Typing:** 45 digits in a number's cell, pasted text, commands inside Ctrl-R's dialog, half-typed sizes
  in a row of 50,000, and materials' names that differ only in accents or in how those are encoded.
- **Files:** an empty one, other JSON, a missing folder, dangling and hard links, a 254-byte name, one
  that isn't UTF-8, and `--out` as a folder or a device. After each of 20 SIGKILLs, sent while typing and
  printing, the job opened and saved again. I ran as root, so I couldn't try a file that denies access.
