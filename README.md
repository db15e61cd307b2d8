# The Cabinet Cutting List

A table of furniture parts that lays them out on sheets of plywood as you type. It allows for the
grain, the saw's blade and the edging strips, shows the sheet count beside the table, points out
small reductions that would save a sheet, and prints the cuts in order. One job can have up
to nine materials, each with its own sheet, strips and count.

    stet release -o out/cutlist
    out/cutlist order.json                    # edit a job, which is saved as you go
    out/cutlist order.json --out order.txt    # Ctrl-P then writes order.txt, and not cuts.txt
    out/cutlist order.json --print            # print the cutting list, as for `| lp`

To try it, type `Side`, `1200`, `612` and `4`, with Enter after each. That takes 2 sheets, and the
Savings panel says that a width of 608 saves one. Ctrl-R and Enter make that change.

For a second material, press Ctrl-T, type its name, and press Enter and Esc. The table then has a Mat
column, where `2` moves a part to it. The list gives each material's sheets and metres of strip.

Each pattern's cuts come in an order that brings those at one setting of the fence together, and end
with a line such as `Fence settings: 2`. Twenty kitchens take 95 settings, where finishing each strip
before the next would take 126. On a sheet with dozens of small parts of many sizes, the search may
not be able to weigh every order, and then one with fewer settings may exist.

## Keys
| Key | What it does |
|-|-|
| Enter, Tab, arrows | Move between cells. The blade is above the first row, with the sheet and strip if there's one material |
| Page Up, Page Down, Home, End | Move through a long table |
| Typing | Replaces the cell. Backspace edits it, and Esc puts it back |
| L, W, F in Grain | The grain runs along the part's length or its width, or the part is free to turn |
| 1, 2, 3, 4 in Edges | Toggle a strip: 1 and 2 run along the length (L), 3 and 4 along the width (W) |
| 1 to 9 in Mat | Choose the part's material, if there are several |
| Ctrl-T | List the materials, which are added, edited and erased as parts are. Esc goes back |
| Ctrl-K | Show each sheet's picture and its cuts, as they're printed. Up and Down scroll them |
| Ctrl-R | Make one of the reductions. Left and Right scroll through what it saves and changes |
| Ctrl-P | Write the cutting list to cuts.txt, unless that holds something other than a list |
| Ctrl-D, Ctrl-Z, Ctrl-Q | Erase the row, undo, quit. If a cell is refused or the last row needs a size, Ctrl-Q warns first |

Sizes are finished sizes in millimetres. The screen should be at least 80 by 24.

Keys that are pressed while the program is busy wait their turn. But a waiting Esc with a capital `O` or
a `[` straight after it is read as another key, such as an arrow. So if the screen is behind, let it
catch up after Esc before you type a name such as `Oak`.

Ctrl-P only replaces an empty file or an earlier list, which is a file whose first line begins `Job: `
and whose second begins `Cutting list: `. Notes that you've added further down a list are replaced with it.

If another program has replaced the job's file, the job is printed when you quit. There's no rescue
file, so a job can be lost if the window closes while its file holds something else.

A job from before there were materials opens with one, "Plywood". Once it has been changed and saved,
an older version of the program can't open it.

Rows with the same cutting size and grain are one kind of part. If the parts that fit a material are
of one or two kinds, each with a cutting size of at least a thirtieth of the sheet's area, that material
takes the fewest sheets that edge-to-edge cuts allow. That's at any quantity, however the parts are
split into rows.

Any other layout comes from a quick search, so a better one may exist. 200 sides of 1430 × 520 and 200
tops of 1000 × 630 take 134 sheets. With one rail of 564 × 100 as well they're quoted 149, though the
rail could be cut from an offcut of the 134.

There may also be savings that weren't found. A key takes about 70 ms with 12 rows, 90 ms with 100 and
150 ms with 1,000. Only the rows of the material that's changed count toward that. With several
materials, the search for savings waits for half a second without a key, and the next key may then wait
for a layout of another material.

A saving can be the search's luck: the smaller layout is real, but the parts would have fitted it at
their full size. slow/luck.stet draws orders of twelve rows, and counts a saving as luck if the order
also takes fewer sheets once one size has grown by 1 or 3 mm. Other luck may go unseen.

| Orders drawn | Offered a saving | Of those, by luck |
|-|-|-|
| 600 of about 9 sheets | 79 | 6 |
| 40 of about 330 sheets | 35 | 13 |

## How sure it is
**Proved of the layout,** for every job:
- Each part is in its material's layout as many times as its quantity, or is listed as too large. It's
  too large only if it fits that material's sheet in no way that its grain allows.
- A part is only ever on a sheet of its own material, and is sized for that material's strips.
- A material's layout is given only its own sheet and strip, the blade, and those of its parts that
  fit. So neither another material nor a part that's too large can change its count. Adding the counts
  up for the screen is only tested.
- Parts lie within the sheet, with at least the blade's width between them, and no cut's slot
  crosses a part.
- A part with a fixed grain is never turned.
- Each part's cutting size and its material's strips add up to its finished size.
- A sheet's cuts can be made in their order. Each goes right across a piece that exists at that
  moment, and together they leave exactly the sheet's pieces.
- A material's count is the number of sheets that its parts are cut from. None of them is blank, and
  they hold at least as much wood as the parts do.
- The search ends, as does finding the fewest sheets for one or two kinds of part. Neither proposes a cut
  that's larger than its board, or a sheet with spare parts.

That the fewest sheets which were worked out really hold all of the parts is checked each time, as
they're laid out. If they didn't, it would show an error.

The proofs stop at the layout. That the list and the screen show each pattern once, with the right
number of sheets and the right part numbers, is only tested. So are the metres of strip and all of the
wording.

**Proved of the order of a pattern's cuts:**
- The cuts can be made in the new order too, and all that's proved above of a sheet still holds.
- The number of settings counts the first cut, and each whose size differs from the one before.

Two more rules hold because they're checked each time that the cuts are put in order:
- The fence is never set more often than in the layout's own order, which finishes each strip before
  the next. If the new order saves no setting, the layout's is kept.
- The cuts, parts and offcuts are the layout's, though a board may get another letter. An order that
  failed this check would show an error.

That the search's order passes those checks is only tested, as is getting the cuts and the number of
settings onto the paper and the screen.

**Proved of a saving,** which is a reduction that the program has found:
- Making it gives every material the count that was promised, raises none and lowers the total, and
  not by leaving out a part.
- It changes just the sizes that it names, from its old size to its new one, and nothing else about
  the job.
- It takes at most 10 mm and at most 5% off a size. Several savings in turn can take more.

Finding the savings, putting them into words and making one with Enter are only tested. It isn't proved
that a saving is needed, since it may be the search's luck.

**Proved of the table:**
- The layout and the savings are for the table as it stands. That Ctrl-K's cuts are too is only tested.
- Giving a cell a new value leaves the parts in the other rows as they were. Giving a material's cell
  one leaves the other materials as they were.
- A material can be erased unless it's the only one or a row uses it. Every part keeps its material.

Getting from the keys to those changes is only tested, as is what they do to a half-entered last row.

**Proved of the files:**
- Ctrl-P only writes the list after checking that its file isn't the job's. But if the job's file has
  been removed, the list may be written under that name.
- After a save has failed, no job is taken to be saved until another save succeeds.
- Each way out of the screen leads to a last save. If the job has changed, that succeeds or the job is
  printed. If it hasn't, that neither saves nor prints.

What a save leaves in the file is only tested, as is the exit status after one fails.

**Checked as it runs:** indexes, and arithmetic that could overflow. The proofs are about the calls
that pass those checks, and one that failed would show an error and not give a wrong layout.

**Only tested:**
- The printed list. A model of the workshop checks its totals, strips and table, follows its words cut by
  cut, and has to end up with exactly the table's parts. That's done for drawn jobs of real sizes with
  two decimals, whose names are made of the list's own words, and for tiny ones in up to nine materials.
- That no order has fewer settings, and that the layout's order is kept otherwise. A model tries every
  order of drawn sheets with up to 13 cuts. The workshop's model checks the boards' letters and the
  number of settings.
- That Ctrl-K has the list's lines for the table as it stands, and that all can be read at 80 by 24.
- That a saving's words say just what it changes and saves, and that none is missed which taking the
  most off one size would give. The drawn jobs for that have one or two rows.
- That the savings and the numbered patterns are the same with parts that are too large as without.
- That a material takes what it would as a job of its own, however the rows are mixed.
- The rules for materials' names, the last row's material, and opening a job from before materials.
- That one or two kinds of part take the fewest sheets possible. A model tries every cut and every run
  of sheets, for drawn sheets, blades, grains and splits into rows, with up to 400 of each kind.
- That other layouts are economical, and that no layout depends on the rows' names or order.
- That Ctrl-P replaces just the files that are empty or have a list's first two lines.
- That Ctrl-Q warns before it drops a refused cell or an unfinished row.
- That Ctrl-R shows every size that a saving will change.
- Reading the keys, whether they come singly or together, drawing the screen, its counts and a long
  name, and undo, with where it puts the cursor.
- Saving the job: within about a second, on a failing disk, beside another program, and after its file
  has been removed or replaced.
