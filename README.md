# The Cabinet Cutting List

A table of furniture parts that lays them out on sheets of plywood as you type. It allows for the
grain, the saw's blade and the edging strips, shows the sheet count beside the table, points out
small reductions that would save a sheet, and prints the cuts in order.

    stet release -o out/cutlist
    out/cutlist order.json                    # edit a job, which is saved as you go
    out/cutlist order.json --out order.txt    # Ctrl-P then writes order.txt, and not cuts.txt
    out/cutlist order.json --print            # print the cutting list, as for `| lp`

To try it, type `Side`, `1200`, `612` and `4`, with Enter after each. That takes 2 sheets, and the
Savings panel says that a width of 608 saves one. Ctrl-R and Enter make that change.

## Keys
| Key | What it does |
|-|-|
| Enter, Tab, arrows | Move between cells. The sheet, blade and strip are above the first row |
| Page Up, Page Down, Home, End | Move through a long table |
| Typing | Replaces the cell. Backspace edits it, and Esc puts it back |
| L, W, F in Grain | The grain runs along the part's length or its width, or the part is free to turn |
| 1, 2, 3, 4 in Edges | Toggle a strip: 1 and 2 run along the length (L), 3 and 4 along the width (W) |
| Ctrl-K | Show each sheet's picture and its cuts |
| Ctrl-R | Make one of the reductions |
| Ctrl-P | Write the cutting list to cuts.txt |
| Ctrl-D, Ctrl-Z, Ctrl-Q | Erase the row, undo, quit |

Sizes are finished sizes in millimetres. The screen should be at least 80 by 24.

The layout comes from a quick search, so a better one may exist, and so may savings that it didn't
find. In an order of hundreds of sheets, a saving can be partly the search's luck, though the smaller
layout is real. A key takes about 50 ms with 100 rows, and 150 ms with 1,000.

## How sure it is
**Proved,** for every layout that the search returns:
- Each part is in the layout as many times as its quantity, or is listed as too large. It's too large
  only if it fits the sheet in no way that its grain allows.
- Parts lie within the sheet, with at least the blade's width between them, and no cut's slot
  crosses a part.
- A part with a fixed grain is never turned.
- Each part's cutting size and its strips add up to its finished size.
- The layout that the screen is drawn from is for the table as it stands.
- Making a reduction that was found gives the lower sheet count that was promised, and changes
  nothing about the job but finished sizes.

**Checked on every call:** the search never proposes a sheet that's empty or has spare parts, or a
cut that's larger than its board.

**Only tested:**
- That the search returns, and that its layouts are economical. Finding the reductions, and keeping
  them small.
- Adding up the sheets, and the printed list. A model of the workshop follows its words cut by cut, from edge to edge, and has
  to end up with exactly the table's parts.
- Reading the keys, drawing the screen, undo, and saving the job, including on a failing disk.
