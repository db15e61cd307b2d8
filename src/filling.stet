// Fills one sheet, by cutting a strip of equal parts off it and doing the same with each offcut.
import random { Rng }
import ./job { Job }
import ./layout { is_cut_for }
import ./measure { Dimension, Shape, Thickness }
import ./sheet { Sheet }

// One way for a row's part to lie on the sheet, and how much it's worth to place one.
pub data Choice { row: Size, shape: Shape, value: F64 }

pub spec fn Choice.is_for(self, job: Job) -> Bool {
  @row < job.parts.size and job.accepts(@row, @shape)
}

// `count` parts in a line. The strip is as large as one of them in `dimension`, and spans its board
// in the other.
data Strip { choice: Choice, dimension: Dimension, count: Size }

// The sheet yields no more of any row than is `missing`. Each call tries another arrangement.
pub fn fill(job: Job, choices: [Choice], missing: [Size], edit rng: Rng) -> Sheet {
  proved require every choice in choices { choice.is_for(job) }
  claim is_cut_for(job, result)

  var sheet = Sheet.new(job.setup.sheet, job.setup.blade)
  var left = copy missing
  var offcuts: List<Size> = [0]
  while offcuts.pop() is some(board) {
    shape = sheet.pieces[board].rect.shape
    strip = pick_strip(shape, sheet.blade, choices, left, edit rng) else continue
    left[strip.choice.row] -= strip.count
    cut_strip(job, edit sheet, board, strip, edit offcuts)
  }

  sheet
}

// Adds what remains of the board and of the strip to `offcuts`.
fn cut_strip(job: Job, edit sheet: Sheet, board: Size, strip: Strip, edit offcuts: List<Size>) {
  proved require is_cut_for(job, sheet) and strip.choice.is_for(job)
  claim is_cut_for(job, sheet)

  shape = strip.choice.shape
  line = sheet.cut(board, strip.dimension, shape.along(strip.dimension))
  if line != board { offcuts.push(board) }

  across = strip.dimension.other()
  for _ in 0..strip.count {
    invariant sheet.pieces[line].rect.shape.along(strip.dimension) == shape.along(strip.dimension)

    sheet.mark(sheet.cut(line, across, shape.along(across)), strip.choice.row)
  }

  if sheet.pieces[line].row is none { offcuts.push(line) }
}

// Picks a strip at random, and favors those that yield the most for the wood that they take.
// Returns none if no part that's left fits the board.
fn pick_strip(
  board: Shape,
  blade: Thickness,
  choices: [Choice],
  left: [Size],
  edit rng: Rng,
) -> Strip? {
  claim if result is some(strip) {
    any choice in choices { identical(choice, strip.choice) }
  }

  var best: Strip? = none, best_score = 0.0
  for choice in choices {
    if left[choice.row] == 0 or not choice.shape.fits_in(board) { continue }
    for dimension in Dimension.all {
      count = min(room_for(choice.shape, board, dimension.other(), blade), left[choice.row])
      wood = board.resized(dimension, choice.shape.along(dimension)).area()
      score = choice.value * F64(count) / F64(wood) * (1.0 + rng.float())
      if best is none or score > best_score {
        (best, best_score) = (Strip { choice, dimension, count }, score)
      }
    }
  }

  best
}

// How many parts fit in a line. The last one needs no blade after it.
fn room_for(part: Shape, board: Shape, dimension: Dimension, blade: Thickness) -> Size {
  (board.along(dimension) + blade).units / (part.along(dimension) + blade).units
}
