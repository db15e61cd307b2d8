// Fills one sheet, by cutting a strip of equal parts off it and doing the same with each offcut.
import random { Rng }
import ./batch { Batch }
import ./layout { is_cut_for, is_wanted }
import ./measure { Dimension, Length, Mm, Shape, Thickness }
import ./sheet { Sheet }

// One way for a row's part to lie on the sheet, and how much it's worth to place one.
pub data Choice { row: Size, shape: Shape, value: F64 }

pub spec fn Choice.is_for(self, batch: Batch) -> Bool {
  @row < batch.parts.size and batch.accepts(@row, @shape)
}

// `count` parts in a line. The strip is as large as one of them in `dimension`, and spans its board
// in the other.
data Strip { choice: Choice, dimension: Dimension, count: Size }

// Whether the strip's parts fit on the board, with a blade's width between them.
spec fn Strip.fits(self, board: Shape, blade: Thickness) -> Bool {
  across = @dimension.other()
  @count >= 1
    and @choice.shape.fits_in(board)
    and @count * (@choice.shape.along(across) + blade).units <= (board.along(across) + blade).units
}

// From the start of the first part to the end of the last.
fn Strip.span(self, blade: Thickness) -> Length {
  Mm.units(@count * (@choice.shape.along(@dimension.other()) + blade).units - blade.units)
}

// How much of the board one part takes. The bold ways to cut a strip only pay for large
// parts, so this sets how often they're tried.
fn Strip.part_share(self, board: Shape) -> F64 { F64(@choice.shape.area()) / F64(board.area()) }

// Whether each of these numbers is a different offcut.
spec fn are_offcuts(sheet: Sheet, numbers: [Size]) -> Bool {
  (every number in numbers { sheet.is_offcut(number) }) and every i in 0..numbers.size {
    every j in 0..i { numbers[i] != numbers[j] }
  }
}

// The sheet yields no more of any row than is `missing`. Each call tries another arrangement.
// A bold one also tries ways to cut a strip that are usually worse, but that some layouts need.
pub fn fill(
  batch: Batch,
  choices: [Choice],
  missing: [Size],
  is_bold: Bool,
  edit rng: Rng,
) -> Sheet {
  proved require every choice in choices { choice.is_for(batch) }
  proved require missing.size == batch.parts.size
  proved require any choice in choices {
    missing[choice.row] > 0 and choice.shape.fits_in(batch.setup.sheet)
  }

  claim is_cut_for(batch, result) and is_wanted(result, missing)
  claim terminates

  var sheet = Sheet.new(batch.setup.sheet, batch.setup.blade)
  var left = copy missing
  var offcuts: List<Size> = [0]
  while offcuts.pop() is some(board) {
    invariant are_offcuts(sheet, offcuts) and is_cut_for(batch, sheet) and left.size == missing.size
    invariant every row in 0..missing.size { sheet.count(row) + left[row] == missing[row] }
    invariant (any row in 0..missing.size { sheet.count(row) > 0 })
      or (left == missing and offcuts == [0] and sheet.pieces[0].rect.shape == batch.setup.sheet)
    decreases (left.sum(), offcuts.size)

    shape = sheet.pieces[board].rect.shape
    var strip = pick_strip(shape, sheet.blade, choices, left, edit rng) else continue

    // A short strip leaves room for other parts to share it.
    if is_bold and strip.count > 1 and rng.chance(2.0 * strip.part_share(shape)) {
      strip.count = 1 + rng.below(strip.count - 1)
    }

    left[strip.choice.row] -= strip.count

    // Cutting just beyond the last part first keeps the wood there in one piece with the rest.
    var block = board
    if is_bold and rng.chance(strip.part_share(shape)) {
      block = sheet.cut(board, strip.dimension.other(), strip.span(sheet.blade))
      if block != board { offcuts.push(board) }
    }

    cut_strip(batch, edit sheet, block, strip, edit offcuts)
  }

  sheet
}

// Adds what remains of the board and of the strip to `offcuts`.
fn cut_strip(batch: Batch, edit sheet: Sheet, board: Size, strip: Strip, edit offcuts: List<Size>) {
  proved require is_cut_for(batch, sheet) and strip.choice.is_for(batch)
  proved require sheet.is_offcut(board) and strip.fits(sheet.pieces[board].rect.shape, sheet.blade)
  proved require are_offcuts(sheet, offcuts) and not offcuts.has(board)
  claim is_cut_for(batch, sheet) and are_offcuts(sheet, offcuts)
  claim every row: Size {
    sheet.count(row)
      == (old sheet).count(row) + if row == strip.choice.row { strip.count } else { 0 }
  }

  shape = strip.choice.shape
  line = sheet.cut(board, strip.dimension, shape.along(strip.dimension))
  if line != board { offcuts.push(board) }

  across = strip.dimension.other()
  for done in 0..strip.count {
    invariant every row: Size {
      sheet.count(row) == (old sheet).count(row) + if row == strip.choice.row { done } else { 0 }
    }

    invariant if done < strip.count {
      sheet.is_offcut(line)
        and (strip.count - done) * (shape.along(across) + sheet.blade).units
          <= (sheet.pieces[line].rect.shape.along(across) + sheet.blade).units
    }

    invariant sheet.pieces[line].rect.shape.along(strip.dimension) == shape.along(strip.dimension)

    sheet.mark(sheet.cut(line, across, shape.along(across)), strip.choice.row)
  }

  if sheet.pieces[line].row is none { offcuts.push(line) }
}

// Picks a strip at random, and favors those that yield the most for the wood that they take.
// Returns none if no part that's left fits the board.
fn pick_strip(
  board: Shape,
  blade: Thickness,
  choices: [Choice],
  left: [Size],
  edit rng: Rng,
) -> Strip? {
  claim if result is some(strip) {
    any choice in choices { identical(choice, strip.choice) }
  }

  claim if result is some(strip) {
    strip.fits(board, blade) and strip.count <= left[strip.choice.row]
  }

  claim if result is none {
    every choice in choices { left[choice.row] == 0 or not choice.shape.fits_in(board) }
  }

  var best: Strip? = none, best_score = 0.0
  for choice in choices {
    if left[choice.row] == 0 or not choice.shape.fits_in(board) { continue }
    for dimension in Dimension.all {
      count = min(room_for(choice.shape, board, dimension.other(), blade), left[choice.row])
      wood = board.resized(dimension, choice.shape.along(dimension)).area()
      score = choice.value * F64(count) / F64(wood) * (1.0 + rng.float())
      if best is none or score > best_score {
        (best, best_score) = (Strip { choice, dimension, count }, score)
      }
    }
  }

  best
}

// How many parts fit in a line. The last one needs no blade after it.
fn room_for(part: Shape, board: Shape, dimension: Dimension, blade: Thickness) -> Size {
  (board.along(dimension) + blade).units / (part.along(dimension) + blade).units
}
