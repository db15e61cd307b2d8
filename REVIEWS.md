# Reviews

## 2027-01-09, at cfb48da
Jobs are on 2440 × 1220 with a 3.2 blade, no strips and the grain along the length, unless it's given.

### Bug: a part that's "not counted" raises the quote by a sheet
Enter these rows. They take 39 sheets, and no saving is found.

| Length | Width | Quantity | Grain |
|-|-|-|-|
| 1920 | 420 | 10 | length |
| 1910 | 520 | 40 | length |
| 1770 | 270 | 20 | length |
| 1790 | 630 | 20 | length |
| 1390 | 160 | 20 | free |

Then add Plinth, 3000 × 100, 1, which is too large for the sheet.

- **The right answer** is still 39 sheets and no saving. The program says that the plinth isn't
  counted, and just the same parts are cut. NOTES.md lets the search miss the best layout, but here a
  part that isn't in the layout costs a sheet.
- **The program** shows `40 sheets` above `Too large, not counted: #6`, and `--print` says 40 too. It
  also offers seven reductions, such as `Saves 1: 270 → 269`, though the parts fit 39 sheets at full size.

Adding that plinth changed the count of 3 of 600 drawn orders, two up and one down.

### For the owner to decide
README.md or NOTES.md allows each of these. I tried them, and each could hurt a user.
1. **Should a waiting Esc be able to change another row?** The rows are Side, 1200 × 612, and Door. Type
   `x` in Door's name. Then let Esc, `Oak`, Enter, `900` and Enter arrive together, as they do while the
   program is busy. Door is now named `x`, and *Side* is named `k` and is 900 long. That's saved, with no
   warning. It takes a capital `O` or a `[` straight after the Esc.
2. **May ten sets take more than ten times the sheets of one?** One each of 427 × 495, 427 × 721,
   800 × 1220, 249 × 1220, 395 × 1220, 337 × 1220 and 212 × 1220 takes 1 sheet, and ten each take 11.
   Likewise 10 of 1570 × 140 and 20 of 1880 × 320 (free) take 7, and 100 and 200 take 71. Of 600 orders
   made by cutting up whole sheets, 31 were quoted more sheets than they were cut from.
3. **Should Ctrl-P replace a note that begins with `Job: `?** A cuts.txt that held
   `Job: Mr Tran kitchen` and `Deposit paid` was replaced without asking. NOTES.md allows that in its rule
   for Ctrl-P, but its rule 9 says that only a cutting list is ever destroyed.
4. **Should Ctrl-C keep a half-typed size?** Typing `90` over 1200, on the way to 900, and then Ctrl-C
   saved a part that's 90 long.
5. **Is it still all right to have no rescue file?** If another program has replaced the job's file and
   the window is then closed, the job is lost. The screen does say "Not saved" after a change.

### Tried, with no fault
- **The list:** a separate checker followed it cut by cut for 1,700 drawn jobs in one to three materials.
  The parts, offcuts, letters, totals, strips and numbers of settings were right. Shuffling the rows of
  1,200 of them changed no count.
- **The fence:** the number equalled that of a separate exact search on about 7,400 patterns, with up to
  137 cuts. That search gave up on 54 others.
- **Keys, on a terminal:** 150 drawn runs, and Esc before each printable key, sent singly and together.
  Only the two keys in question 1 differed. Also 500 resizes down to 1 by 1, Ctrl-K and Ctrl-R at 80 by 24,
  and long, wide and accented names.
- **Files:** ones that were cut short, of another version, linked, removed or replaced while in use, two
  runs on one job, `--out` leading to the job, a list piped back in, four signals and a closed window.
- **Size:** nine materials of 1,000 rows of 99,999 parts, 99,999 parts on one sheet, and the largest
  sheet. Each printed within 3 s. A key took 0.8 s with 300 rows of parts under 90 mm.
