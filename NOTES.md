# Notes

## Open questions about the spec
- **Where should a job go that can neither be saved nor read on the screen?** If the terminal's window
  is closed while the file holds something else, the job is printed to a terminal that has gone. A
  rescue file would keep it, but the program may only write the job's file and the list's.

## Rules that must always hold
1. Every part that I need is in the layout exactly as many times as I asked for, or is listed as too
   large. It's only listed as too large if it really can't be cut from a sheet.
2. Parts never overlap or hang off the sheet, and the blade never takes wood from a part.
3. A part with a fixed grain is never turned.
4. A part that's cut as listed has its finished size once its strips are on.
5. I can make the cuts in the order printed, and each goes straight from edge to edge.
6. If I make a reduction that it points out, the sheet count drops to what it said. Only the sizes
   that it names change, to the size that it shows, and the change is small. I can read all of those
   sizes before I make it.
7. The sheet count on the screen is for the table on the screen.
8. The sheet count is the number of sheets that the parts are cut from.
9. Printing never destroys a file that isn't a cutting list.
10. When a run that changed my job ends, the job is in its file or has been printed.
11. A job gets the same count on the screen and on paper, every time, whatever its rows' names or
    order.

## Other rules
- A new job has sheets of 2440 × 1220, a 3.2 mm blade and 1 mm strips. A new part's grain runs along
  its length, so nothing is turned unless I say so.
- A job has one board and one strip, so an order with 18 mm sides and 6 mm backs is two jobs.
- A sheet's grain runs along its length. Nothing is trimmed off its edges.
- Sizes have up to two decimals, after a point or a comma. `1.200` is refused, since it may mean 1200.
- A size is under 100 m, a blade or strip is under 100 mm, and a quantity is from 1 to 99,999.
- A name that could be read as the list's own words is shown in “ ”, with any ” in it doubled. That's
  one with `#`, `;`, `:`, `→` or a curly double quote, or the word `board` or `offcut`.
- A name that's longer than its column shows its end while I type or backspace in it, and otherwise
  its start.
- An edit that would leave a part no larger than its strips is refused.
- While a cell holds something that's refused, its old value stands, and the cursor stays there.
- Keys that are pressed while the program is busy wait their turn. Alt with a key is read as Esc and
  then that key. But a waiting Esc with `[` or a capital `O` after it is taken for the start of a key
  such as an arrow, since a terminal sends those the same way.
- The last row becomes a part once it has both sizes. Until then it isn't counted or saved, and
  Ctrl-P refuses to print. The first Ctrl-Q stays and warns, and a second straight after it drops the
  row. After any other key, the next Ctrl-Q warns afresh. Ctrl-C and signals don't wait.
- The search needn't find the best layout, so a saving may be its luck. README.md says how often.
- A reduction changes one size of one part, or that size wherever it occurs in the parts that fit.
  Each saving is measured alone, so two of them may not add up.
- A reduction is whole millimetres, up to 10 mm and up to a twentieth of the size. That's for each
  saving, so two in turn can take a 320 down to 303.
- A change is saved within about a second, or at the end if that comes first. A save that fails is
  tried again. A file that isn't a job, or that another program has changed meanwhile, is never
  overwritten by that.
- A run that has changed the job, even if that was undone, checks the file however it ends, and at
  Ctrl-P. A missing file is written again. If the last save fails, as when the file holds something
  else, the job is printed on standard output and the exit status is 1, even after a signal. A run
  that only looked neither saves nor prints the job.
- Ctrl-P replaces a file without asking if it's empty or begins with `Job: `, as a list does. It
  refuses any other file, one that can't be read, a pipe or a device, and the job's own file. The
  screen then says "Not printed:", the file's name and why.
- Undo goes back to the start of this run.
