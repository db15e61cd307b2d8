# The Cabinet Cutting List

A furniture workshop quotes an order by how many sheets of plywood it takes. This terminal program
works that number out while the estimator types the order's parts into a table. It allows for the
grain, the saw's blade and the edging strips, points out small reductions in size that would save a
sheet, and prints the cuts in order for the person at the saw.

## Quote your first order
Build the program, which takes about 20 seconds, and start a new job. The terminal should be at least
80 columns by 24 rows.

    stet build
    tmp/main order.json

The job is saved in order.json as you go, and the same command opens it again. A new job has sheets of
2440 × 1220, a 3.2 blade and strips that are 1 thick. All sizes are in millimetres, and you type each
part's finished size, with its strips on.

1. Type `Side`, `1200`, `612` and `4`, with Enter after each. Those are the part's name, length, width
   and quantity. The Sheets panel says `2 sheets`.
2. Press Enter to leave the grain along the length. Type `1` to put a strip on one long edge, which
   makes the cutting size 1200 × 611. Press Enter again, and the cursor is ready for another part.
3. The Savings panel says `Saves 1: 612 → 609, width of #1 Side`. Press Ctrl-R and Enter to make that
   change. The order now takes `1 sheet`.
4. Press Ctrl-P to write the cutting list to cuts.txt, and Ctrl-Q to quit.

This is what cuts.txt then holds:

    Job: order.json
    Cutting list: 1 sheet
    Blade 3.2
    Material 1, Plywood: 1 sheet of 2440 × 1220; strips 1, 4.8 m

    Part     Quantity  Finished    Grain   Edges  Cutting size  Material
    #1 Side         4  1200 × 609  length  L···   1200 × 608    1 Plywood

    Sizes are in mm. A board's first size runs with the grain, and so does a rip.
    Set the fence to the size given, so that the blade eats into the rest.
    Each sheet starts as board A, and the rest of a board keeps its letter.

    Pattern 1 of 1: 1 sheet of Plywood
    1.  A  2440 × 1220    crosscut at 1200  → board B
    2.  A  1236.8 × 1220  crosscut at 1200  → board C; rest: offcut 33.6 × 1220
    3.  B  1200 × 1220    rip at 608        → #1 Side
    4.  B  1200 × 608.8   rip at 608        → #1 Side
    5.  C  1200 × 1220    rip at 608        → #1 Side
    6.  C  1200 × 608.8   rip at 608        → #1 Side
    Fence settings: 2

The second line has the number to quote. A part that's too large for a sheet isn't in that number, and
is named above the table. Each material's line gives its sheets, and the thickness and metres of its strip.

A pattern is one way to cut a sheet, and its heading says how many sheets are cut that way. Each numbered
line names the board to pick up, gives its size and the cut to make, and says what comes off it. The last
line says how often the saw's fence is set for one sheet.

There are two other ways to get the list:

    tmp/main order.json --out order.txt    # Ctrl-P then writes order.txt, and not cuts.txt
    tmp/main order.json --print            # print the list and exit, as for `| lp`

To ship the program, run `stet release -o out/cutlist`. That takes several minutes, since it runs all of
the proofs and tests first.

## Editing the table
| Key | What it does |
|-|-|
| Enter, Tab, arrows | Move between cells. The blade is above the first row, with the sheet and strip if there's one material |
| Page Up, Page Down, Home, End | Move through a long table |
| Typing | Replaces the cell. Backspace edits it, and Esc puts it back |
| L, W, F in Grain | The grain runs along the part's length or its width, or the part is free to turn |
| 1, 2, 3, 4 in Edges | Toggle a strip: 1 and 2 run along the length (L), 3 and 4 along the width (W) |
| 1 to 9 in Mat | Choose the part's material, if there are several |
| Ctrl-T | List the materials, which are added, edited and erased as parts are. Esc goes back |
| Ctrl-K | Show each sheet's picture and its cuts, as they're printed. Up and Down scroll them |
| Ctrl-R | Make one of the reductions. Left and Right scroll through what it saves and changes |
| Ctrl-P | Write the cutting list to cuts.txt, unless that holds something other than a list |
| Ctrl-D, Ctrl-Z, Ctrl-Q | Erase the row, undo, quit. If a cell is refused or the last row needs a size, Ctrl-Q warns first |

A key takes about 70 ms with 12 rows, 90 ms with 100 and 150 ms with 1,000. Keys that are pressed while
the program is busy wait their turn. But a waiting Esc with a capital `O` or a `[` straight after it is
read as another key, such as an arrow. So if the screen is behind, let it catch up after Esc before you
type a name such as `Oak`.

## Several materials
A job can have up to nine materials, each with its own name, sheet, strip and count. They share the
blade. To add one, press Ctrl-T, type its name, and press Enter and Esc. The table then has a Mat column,
where `2` moves a part to the second material.

Only the rows of the material that's changed count toward the time that a key takes. With several
materials, the search for savings waits for half a second without a key, and the next key may then wait
for a layout of another material.

## How good the answers are
### The sheet count
Rows with the same cutting size and grain are one kind of part. If the parts that fit a material are
of one or two kinds, each with a cutting size of at least a thirtieth of the sheet's area, that material
takes the fewest sheets that edge-to-edge cuts allow. That's at any quantity, however the parts are
split into rows.

Any other layout comes from a quick search, so a better one may exist. 200 sides of 1430 × 520 and 200
tops of 1000 × 630 take 134 sheets. With one rail of 564 × 100 as well they're quoted 149, though the
rail could be cut from an offcut of the 134.

### The savings
A saving takes up to 10 mm off a size, and no more than 5% of it. There may be savings that the program
doesn't find.

A saving can also be the search's luck: the smaller layout is real, but the parts would have fitted it at
their full size. slow/luck.stet draws orders of twelve rows, and counts a saving as luck if the order
also takes fewer sheets once one size has grown by 1 or 3 mm. Other luck may go unseen.

| Orders drawn | Offered a saving | Of those, by luck |
|-|-|-|
| 600 of about 9 sheets | 79 | 6 |
| 40 of about 330 sheets | 35 | 13 |

### The order of the cuts
Each pattern's cuts come in an order that brings those at one setting of the fence together. Twenty
kitchens take 95 settings, where finishing each strip before the next would take 126. On a sheet with
dozens of small parts of many sizes, the search may not be able to weigh every order, and then one with
fewer settings may exist.

## Your files
Ctrl-P only replaces an empty file or an earlier list, which is a file whose first line begins `Job: `
and whose second begins `Cutting list: `. Notes that you've added further down a list are replaced with it.

If another program has replaced the job's file, the job is printed when you quit. There's no rescue
file, so a job can be lost if the window closes while its file holds something else.

A job from before there were materials opens with one, "Plywood". Once it has been changed and saved,
an older version of the program can't open it.

## What is proved, and what is only tested
A proof covers every job, and `stet prove` checks the proofs. A test covers just the cases that it tries,
and `stet test --scripts` runs the tests. Many of them try jobs that are drawn at random.

### The layout
These rules are proved:
- Each part is in its material's layout as many times as its quantity, or is listed as too large. It's
  too large only if it fits that material's sheet in no way that its grain allows.
- A part is only ever on a sheet of its own material, and is sized for that material's strips.
- A material's layout is given only its own sheet and strip, the blade, and those of its parts that
  fit. So neither another material nor a part that's too large can change its count. Adding the counts
  up for the screen is only tested.
- Parts lie within the sheet, with at least the blade's width between them, and no cut's slot
  crosses a part.
- A part with a fixed grain is never turned.
- Each part's cutting size and its material's strips add up to its finished size.
- A sheet's cuts can be made in their order. Each goes right across a piece that exists at that
  moment, and together they leave exactly the sheet's pieces.
- A material's count is the number of sheets that its parts are cut from. None of them is blank, and
  they hold at least as much wood as the parts do.
- The search ends, as does finding the fewest sheets for one or two kinds of part. Neither proposes a cut
  that's larger than its board, or a sheet with spare parts.

That the fewest sheets which were worked out really hold all of the parts is checked each time, as
they're laid out. If they didn't, it would show an error.

The proofs stop at the layout. That the list and the screen show each pattern once, with the right
number of sheets and the right part numbers, is only tested. So are the metres of strip and all of the
wording.

### Putting the cuts in order
These rules are proved:
- The cuts can be made in the new order too, and all that's proved above of a sheet still holds.
- The number of settings counts the first cut, and each whose size differs from the one before.

Two more rules hold because they're checked each time that the cuts are put in order:
- The fence is never set more often than in the layout's own order, which finishes each strip before
  the next. If the new order saves no setting, the layout's is kept.
- The cuts, parts and offcuts are the layout's, though a board may get another letter. An order that
  failed this check would show an error.

That the search's order passes those checks is only tested, as is getting the cuts and the number of
settings onto the paper and the screen.

### Making a saving
These rules are proved of each saving that the program finds:
- Making it gives every material the count that was promised, raises none and lowers the total, and
  not by leaving out a part.
- It changes just the sizes that it names, from its old size to its new one, and nothing else about
  the job.
- It takes at most 10 mm and at most 5% off a size. Several savings in turn can take more.

Finding the savings, putting them into words and making one with Enter are only tested. It isn't proved
that a saving is needed, since it may be the search's luck.

### The table
These rules are proved:
- The layout and the savings are for the table as it stands. That Ctrl-K's cuts are too is only tested.
- Giving a cell a new value leaves the parts in the other rows as they were. Giving a material's cell
  one leaves the other materials as they were.
- A material can be erased unless it's the only one or a row uses it. Every part keeps its material.

Getting from the keys to those changes is only tested, as is what they do to a half-entered last row.

### The files
These rules are proved:
- Ctrl-P only writes the list after checking that its file isn't the job's. But if the job's file has
  been removed, the list may be written under that name.
- After a save has failed, no job is taken to be saved until another save succeeds.
- Each way out of the screen leads to a last save. If the job has changed, that succeeds or the job is
  printed. If it hasn't, that neither saves nor prints.

What a save leaves in the file is only tested, as is the exit status after one fails.

### What is checked as it runs
Indexes, and arithmetic that could overflow, are checked as the program runs. The proofs are about the
calls that pass those checks, and one that failed would show an error and not give a wrong layout.

### What is only tested
- The printed list is right. A model of the workshop checks its totals, strips and table, follows its
  words cut by cut, and has to end up with exactly the table's parts. That's done for drawn jobs of real
  sizes with two decimals, whose names are made of the list's own words, and for tiny ones in up to nine
  materials.
- No order of the cuts has fewer settings, and the layout's order is kept otherwise. A model tries every
  order of drawn sheets with up to 13 cuts. The workshop's model checks the boards' letters and the
  number of settings.
- One or two kinds of part take the fewest sheets possible. A model tries every cut and every run of
  sheets, for drawn sheets, blades, grains and splits into rows, with up to 400 of each kind.
- Other layouts are economical, and no layout depends on the rows' names or order.
- A material takes what it would as a job of its own, however the rows are mixed.
- The savings and the numbered patterns are the same with parts that are too large as without.
- A saving's words say just what it changes and saves, and none is missed which taking the most off one
  size would give. The drawn jobs for that have one or two rows.
- Ctrl-R shows every size that a saving will change.
- Ctrl-K has the list's lines for the table as it stands, and all of them can be read at 80 by 24.
- Ctrl-P replaces just the files that are empty or have a list's first two lines.
- Ctrl-Q warns before it drops a refused cell or an unfinished row.
- Materials' names and the last row's material follow their rules, and a job from before materials opens.
- Keys do the same whether they come singly or together. The screen shows the right counts and the end of
  a long name, and undo puts the cursor on what it changes.
- The job is saved within about a second. Saving is also tried on a failing disk, beside another program,
  and after the file has been removed or replaced.

NOTES.md has the program's finer rules, and AGENTS.md shows a programmer around the code.
