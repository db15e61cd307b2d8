// Fills one sheet, by cutting a strip of equal parts off it and doing the same with each offcut.
import ./job { Job }
import ./measure { Dimension, Shape, Thickness }
import ./sheet { Sheet }

// One way for a row's part to lie on the sheet, and how much it's worth to place one.
pub data Choice { row: Size, shape: Shape, value: F64 }

// `count` parts in a line. The strip is as large as one of them in `dimension`, and spans its board
// in the other.
data Strip { choice: Choice, dimension: Dimension, count: Size }

// The sheet yields no more of any row than is `missing`.
pub fn fill(job: Job, choices: [Choice], missing: [Size]) -> Sheet {
  var sheet = Sheet.new(job.setup.sheet, job.setup.blade)
  var left = copy missing
  var offcuts: List<Size> = [0]
  while offcuts.pop() is some(board) {
    strip = best_strip(sheet.pieces[board].rect.shape, sheet.blade, choices, left) else continue
    left[strip.choice.row] -= strip.count
    cut_strip(edit sheet, board, strip, edit offcuts)
  }

  sheet
}

// Adds what remains of the board and of the strip to `offcuts`.
fn cut_strip(edit sheet: Sheet, board: Size, strip: Strip, edit offcuts: List<Size>) {
  shape = strip.choice.shape
  line = sheet.cut(board, strip.dimension, shape.along(strip.dimension))
  if line != board { offcuts.push(board) }

  across = strip.dimension.other()
  for _ in 0..strip.count {
    sheet.mark(sheet.cut(line, across, shape.along(across)), strip.choice.row)
  }

  if sheet.pieces[line].row is none { offcuts.push(line) }
}

// Returns none if no part that's left fits the board.
fn best_strip(board: Shape, blade: Thickness, choices: [Choice], left: [Size]) -> Strip? {
  choice = try choices.first_where(choice => left[choice.row] > 0 and choice.shape.fits_in(board))

  // The last part of a line needs no blade after it.
  room = (board.length + blade).units / (choice.shape.length + blade).units
  Strip { choice, dimension: :width, count: min(room, left[choice.row]) }
}
