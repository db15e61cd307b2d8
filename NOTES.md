# Notes

## Rules that must always hold
1. Every part that I need is in the layout exactly as many times as I asked for, or is listed as too
   large. It's only listed as too large if it really can't be cut from a sheet, and then it never changes
   a count, a pattern or a saving, apart from the rows' numbers.
2. Parts never overlap or hang off the sheet, and the blade never takes wood from a part.
3. A part with a fixed grain is never turned.
4. A part is only ever cut from a sheet of its own material. Cut as listed, it has its finished size once
   that material's strips are on.
5. I can make the cuts in the order printed, and each goes straight from edge to edge.
6. Putting a pattern's cuts in order changes none of them, and none of its parts or offcuts. It never has
   the fence set more often than the layout's own order, which finishes each strip before the next. The
   number of settings shown is right for the cuts shown.
7. The sheet count is the number of sheets that the parts in the table on the screen are cut from. A job
   gets the same count on the screen and on paper, every time, whatever its rows' names or order.
8. Each material takes the sheets that its parts would take as a job of their own. So a change to one
   material or its parts never changes another's count. The total is their sum.
9. If the parts that fit a material are of one or two kinds, each with a cutting size of at least a
   thirtieth of the sheet's area, it takes the fewest sheets that edge-to-edge cuts allow. Rows with
   the same cutting size and grain are one kind.
10. Making a saving lowers the total, gives every material the count that it promised, and raises none.
    Only the sizes that it names change, to the size that it shows, and the change is small. Before I make
    it, I can read all of those sizes, and how many sheets of each material it saves.
11. Printing never destroys a file that isn't a cutting list.
12. When a run that changed my job ends, the job is in its file or has been printed.

## Other rules
### The table
- Sizes have up to two decimals, after a point or a comma. `1.200` is refused, since it may mean 1200.
- A size is under 100 m, a blade or strip is under 100 mm, and a quantity is from 1 to 99,999.
- A new part's grain runs along its length, as a sheet's does. Nothing is trimmed off a sheet's edges.
- In Grain, `ư` and `Ư` count as W, since a Vietnamese keyboard sends those for it.
- An edit that would leave a part no larger than its strips is refused, as is such a move to another
  material.
- While a cell holds something that's refused, its old value stands and the cursor stays there.
- The last row becomes a part once it has both sizes. Until then it isn't counted or saved.
- A name that's longer than its column shows its end while I type or backspace in it, and otherwise
  its start.
- Alt with a key is read as Esc and then that key.
- Undo goes back to the start of this run. It shows the cell that it changes, in the table or in the
  list of materials. For a saving, the cursor goes to the earliest row, and its length before its width.

### Materials
- A new job's one material is "Plywood". A job from before there were materials keeps its own blade,
  sheet and strip.
- Ctrl-T opens the list of materials at its last row. Esc there puts back a cell that's being typed
  before it goes back to the table.
- A new material exists once it has a name, and starts at 2440 × 1220 with 1 mm strips. Sizes that are
  typed before its name wait in the list's last row. They aren't saved, and Ctrl-Q only warns of
  one that's refused.
- A material's name loses its outer spaces. It's refused if it's empty, or is another's in any case.
- An unfinished last row counts as using its material, which then can't be erased. Erasing a material
  renumbers the later ones.
- In Mat, a digit with no material is refused. The last row has the material of the row above, or 1, and
  follows that row until something is typed in it.
- The Sheets panel shows the total, the parts that are too large, and each material's count. If there's
  no room for them all, it says how many materials are left out.

### Savings
- A reduction is whole millimetres. It changes one size of one part, or that size wherever it occurs in
  the parts that fit, in every material. So it may change just one part whose size another material
  shares, and it names that part.
- Each saving is measured alone, so two of them may not add up.

### The list and the cuts
- The list's summary has a line for each material that a row uses. Its metres of strip are the finished
  lengths of the covered edges of the parts that are counted, rounded up to a tenth. Patterns come in
  the materials' order, and are numbered straight through.
- A part's or material's name that could be read as the list's own words is shown in “ ”, with any ” in
  it doubled. That's one with `#`, `;`, `:`, `→` or a curly double quote, or the word `board` or `offcut`.
- A setting is the exact size that a cut gives, for a rip and a crosscut alike. A pattern with no cuts
  has no line for the fence.
- Among orders with as few settings, the cuts at one setting stay in the layout's turn if they can, and
  then the settings go by their first cuts. A setting takes every cut that's ready and in turn. A cut may
  go ahead of an earlier one at its own setting, if that saves a setting.
- Cuts are numbered in the order shown, and boards are lettered in the order in which they're made.
- Ctrl-K opens at a pattern with the cursor's part on it, and Left and Right go round the patterns. With
  no pattern, it leaves the table on the screen.

### Printing, saving and quitting
- Ctrl-P never asks. It says "Not printed:" and why if there are no parts, a cell is refused or the last
  row is unfinished. It does the same if the list's file is the job's own, can't be read, is a pipe or a
  device, or holds something other than a list. Its message goes after a few seconds.
- A line break in the name of the job's file is printed as `�`, so that the list keeps its first two
  lines. An older list that has the break itself is refused, since it can't be told from a note.
- `--print` needs a job that exists. With `--out` it's refused, and the exit status is 2.
- A change is saved within about a second, or at the end if that comes first. A save that fails is
  tried again. A file that isn't a job, or that another program has changed meanwhile, is never
  overwritten by that.
- A run that has changed the job, even if that was undone, checks the file however it ends, and at
  Ctrl-P. A missing file is written again. If the last save fails, the job is printed on standard output
  and the exit status is 1, even after a signal.
- One warning from Ctrl-Q covers both a refused cell and an unfinished last row. A second Ctrl-Q straight
  after it drops them. After any other key, the next Ctrl-Q warns afresh. Ctrl-C and signals don't wait,
  and keep what the table shows, even a size that's half typed.
