# Notes

## Rules that must always hold
1. Every part that I need is in the layout exactly as many times as I asked for, or is listed as too
   large. It's only listed as too large if it really can't be cut from a sheet.
2. Parts never overlap or hang off the sheet, and the blade never takes wood from a part.
3. A part with a fixed grain is never turned.
4. A part that's cut as listed has its finished size once its strips are on.
5. I can make the cuts in the order printed, and each goes straight from edge to edge.
6. If I make a reduction that it points out, the sheet count drops to what it said. Only the sizes
   that it names change, to the size that it shows, and the change is small. I can read all of those
   sizes before I make it.
7. The sheet count on the screen is for the table on the screen.
8. The sheet count is the number of sheets that the parts are cut from.
9. Printing never destroys a file that isn't a cutting list.
10. When a run that changed my job ends, the job is in its file or has been printed. There's no
    rescue file.
11. A job gets the same count on the screen and on paper, every time, whatever its rows' names or
    order.
12. A part is only ever cut from a sheet of its own material, and sized for that material's strips.
13. Each material takes the sheets that its parts would take as a job of their own. So a change to one
    material or its parts never changes another's count. The total is their sum.
14. Making a saving gives every material the count that it promised, and raises none.
15. No pattern has the fence set more often than in the layout's own order, which finishes each strip
    before the next. The number shown is right for the cuts shown.
16. Putting a pattern's cuts in order changes none of them, and none of its parts or offcuts.
17. A part that's too large never changes a count, a pattern or a saving, apart from the rows' numbers.
18. If the parts that fit a material are of one or two kinds, each with a cutting size of at least a
    thirtieth of the sheet's area, it takes the fewest sheets that edge-to-edge cuts allow. Rows with
    the same cutting size and grain are one kind.

## Other rules
- A new job has a 3.2 mm blade and one material, "Plywood". So does a job that was saved before there
  were materials, with its own blade, sheet and strip. A new part's grain runs along its length, so
  nothing is turned unless I say so.
- A job has one to nine materials, each with a name, a sheet and a strip. The blade is the job's.
- A new material exists once it has a name, and starts at 2440 × 1220 with 1 mm strips. Sizes that are
  typed before its name wait in the list's last row. They aren't saved, and Ctrl-Q only warns of
  one that's refused.
- A material's name loses its outer spaces. It's refused if it's empty, or is another's in any case.
- Erasing the only material is refused, and so is erasing one that a row uses, even an unfinished last
  row. Otherwise the later ones are renumbered, and every row keeps its material.
- Ctrl-T opens the list of materials at its last row. Esc there puts back a cell that's being typed,
  and otherwise goes back to the table.
- With several materials, the top line has only the blade, and each row shows its material's number. A
  digit with no material is refused. The last row has the material of the row above, or 1, and follows
  that row until something is typed in it.
- The Sheets panel shows the total, the parts that are too large, and each material's count. If there's
  no room for them all, it says how many materials are left out.
- The list's summary has a line for each material that a row uses. Its metres of strip are the finished
  lengths of the covered edges of the parts that are counted, rounded up to a tenth. Patterns come in
  the materials' order, are numbered straight through, and name their material.
- A setting is the exact size that a cut gives, for a rip and a crosscut alike. Each pattern's cuts are
  put in the order with the fewest settings that's found. README.md says when that may not be the
  fewest possible.
- Among orders with as few settings, the cuts at one setting stay in the layout's turn if they can, and
  then the settings go by their first cuts. A setting takes every cut that's ready and in turn. If
  no setting can be saved, the layout's order stands. A cut may go ahead of an earlier one at its own
  setting, if that saves a setting.
- Cuts are numbered in the order shown, and boards are lettered in the order in which they're made.
- `Fence settings: 2` follows a pattern's last cut, in the list and in Ctrl-K. It counts the first cut
  and each change of setting, for one sheet. A pattern with no cuts has no such line.
- A sheet's grain runs along its length. Nothing is trimmed off its edges.
- Sizes have up to two decimals, after a point or a comma. `1.200` is refused, since it may mean 1200.
- A size is under 100 m, a blade or strip is under 100 mm, and a quantity is from 1 to 99,999.
- A part's or material's name that could be read as the list's own words is shown in “ ”, with any ” in
  it doubled. That's one with `#`, `;`, `:`, `→` or a curly double quote, or the word `board` or `offcut`.
- A name that's longer than its column shows its end while I type or backspace in it, and otherwise
  its start.
- An edit that would leave a part no larger than its strips is refused, as is such a move to another
  material.
- While a cell holds something that's refused, its old value stands, the cursor stays there, and
  Ctrl-P refuses to print.
- Keys that are pressed while the program is busy wait their turn. Alt with a key is read as Esc and
  then that key. But a waiting Esc with `[` or a capital `O` after it is taken for the start of a key
  such as an arrow, since a terminal sends those the same way.
- The last row becomes a part once it has both sizes. Until then it isn't counted or saved, and
  Ctrl-P refuses to print.
- With a refused cell or an unfinished last row, the first Ctrl-Q stays and warns, of both if there are
  both. A second straight after it drops them. After any other key, the next Ctrl-Q warns afresh.
  Ctrl-C and signals don't wait, and keep what the table shows, even a size that's half typed.
- Beyond rule 18, the search needn't find the best layout, so a saving may be its luck. README.md says
  how often. Savings are offered in large orders too.
- A reduction changes one size of one part, or that size wherever it occurs in the parts that fit,
  in every material. So it may change just one part whose size another material shares, and it names
  that part. Each saving is measured alone, so two of them may not add up.
- With several materials, a saving says how many sheets of each it saves, and I can read all of that
  before I make it. One that would raise any material's count isn't offered, even if the total falls.
- Typing in a row is about as quick as if the job had only that row's material. With several materials,
  the search for savings waits until there has been no key for half a second.
- A reduction is whole millimetres, up to 10 mm and up to a twentieth of the size. That's for each
  saving, so two in turn can take a 320 down to 303.
- A change is saved within about a second, or at the end if that comes first. A save that fails is
  tried again. A file that isn't a job, or that another program has changed meanwhile, is never
  overwritten by that.
- A run that has changed the job, even if that was undone, checks the file however it ends, and at
  Ctrl-P. A missing file is written again. If the last save fails, as when the file holds something
  else, the job is printed on standard output and the exit status is 1, even after a signal. A run
  that only looked neither saves nor prints the job.
- Ctrl-P replaces a file without asking if it's empty, or if its first line begins `Job: ` and its
  second `Cutting list: `. It refuses any other file, one that can't be read, a pipe or a device, and
  the job's own file. The screen then says "Not printed:", the file's name and why.
- A line break in the name of the job's file is printed as `�`, so that the list keeps those two lines.
  An older list that has the break itself is refused, since it can't be told from a note.
- Undo goes back to the start of this run. It shows the cell that it changes, in the table or in the
  list of materials. For a saving, the cursor goes to the earliest row, and its length before its width.
