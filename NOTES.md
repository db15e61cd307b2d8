# Notes

## Open questions about the spec
- **Is there more than one kind of board or strip in an order?** The spec names one material, so a
  job has one sheet size and one strip thickness. An order with 18 mm sides and 6 mm backs is two
  jobs.
- **Are a sheet's factory edges trimmed?** The spec doesn't say so, and nothing is taken off. A
  workshop that trims enters the trimmed size of the sheet.
- **How small is a small reduction?** It's taken to be whole millimetres, up to 10 mm and up to a
  twentieth of the size.

## Rules that must always hold
1. Every part that I need is in the layout exactly as many times as I asked for, or is listed as too
   large. It's only listed as too large if it really can't be cut from a sheet.
2. Parts never overlap or hang off the sheet, and the blade never takes wood from a part.
3. A part with a fixed grain is never turned.
4. A part that's cut as listed has its finished size once its strips are on.
5. I can make the cuts in the order printed, and each goes straight from edge to edge.
6. If I make a reduction that it points out, the sheet count drops to what it said.
7. The sheet count on the screen is for the table on the screen.
