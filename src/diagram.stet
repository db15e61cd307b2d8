// Draws a sheet with lines, as large as a frame allows. Grain runs from left to right.
import unicode
import extra/tui { Frame, Style }
import ./job { Job }
import ./measure { Mm }
import ./sheet { Rect, Sheet }

// The columns and rows that a rectangle's edges fall on.
data Outline { left: Size, top: Size, right: Size, bottom: Size }

// A cell of the picture is the set of directions in which a line leaves it.
const up: u8 = 1
const down: u8 = 2
const left: u8 = 4
const right: u8 = 8

// The glyph for each such set. Wood that no part covers is shaded.
const glyphs: [Str; 16] = [
  "░", "│", "│", "│", "─", "┘", "┐", "┤", "─", "└", "┌", "├", "─", "┴", "┬", "┼",
]

// Parts in the `selected` row stand out.
pub fn draw(edit frame: Frame, job: Job, sheet: Sheet, selected: Size?) {
  border = fit(sheet, frame) else return
  var lines = List.filled(border.bottom + 1, List.filled(border.right + 1, u8(0)))
  add_outline(edit lines, border)
  for piece in sheet.pieces {
    if piece.row is not none {
      add_outline(edit lines, outline_of(piece.rect, sheet, border))
    }
  }

  for y, line in lines {
    for x, directions in line {
      frame.put(x, y, glyphs[directions], Style { dim: directions == 0 })
    }
  }

  for piece in sheet.pieces {
    row = piece.row else continue
    style = if row == selected { Style { color: :yellow, reverse: true } } else { Style {} }
    fill(edit frame, outline_of(piece.rect, sheet, border), job, row, style)
  }
}

// Returns the sheet's own outline, or none if there's no room for one. A cell is taken to be twice
// as tall as it's wide.
fn fit(sheet: Sheet, frame: Frame) -> Outline? {
  if frame.columns < 3 or frame.rows < 3 { return none }
  (length, width) = (sheet.shape.length.units, sheet.shape.width.units)
  columns = min(frame.columns - 1, (2 * (frame.rows - 1) * length).ceil_div(width))
  rows = min(frame.rows - 1, (columns * width).ceil_div(2 * length))
  Outline { left: 0, top: 0, right: columns, bottom: rows }
}

// The blade's slot is drawn as part of the piece before it, so that neighbors share a line.
fn outline_of(rect: Rect, sheet: Sheet, border: Outline) -> Outline {
  length = sheet.shape.length + sheet.blade
  width = sheet.shape.width + sheet.blade
  Outline {
    left: scale(rect.x, length, border.right),
    top: scale(rect.y, width, border.bottom),
    right: scale(rect.x + rect.shape.length + sheet.blade, length, border.right),
    bottom: scale(rect.y + rect.shape.width + sheet.blade, width, border.bottom),
  }
}

fn scale(position: Mm, whole: Mm, cells: Size) -> Size {
  (position.units * cells + whole.units / 2) / whole.units
}

fn add_outline(edit lines: List<List<u8>>, outline: Outline) {
  for y in [outline.top, outline.bottom] {
    for x in outline.left..outline.right {
      lines[y][x] |= right
      lines[y][x + 1] |= left
    }
  }

  for x in [outline.left, outline.right] {
    for y in outline.top..outline.bottom {
      lines[y][x] |= down
      lines[y + 1][x] |= up
    }
  }
}

// Clears the inside of a part, and writes as much about it as fits.
fn fill(edit frame: Frame, outline: Outline, job: Job, row: Size, style: Style) {
  columns = outline.right - outline.left - 1
  rows = outline.bottom - outline.top - 1
  if columns <= 0 or rows <= 0 { return }

  number = "#{row + 1}"
  size = "{job.cutting_size(row)}"
  var labels = List<Text>()
  if columns > number.size + 3 {
    labels.push(unicode.truncate(job.label(row), columns))
  } else if columns >= number.size {
    labels.push(number)
  }

  if rows >= 2 and size.char_count() <= columns { labels.push(size) }
  first = (rows - labels.size) / 2
  for y in 0..rows {
    text = labels.get(y - first) else ""
    frame.put(outline.left + 1, outline.top + 1 + y, unicode.center(text, columns), style)
  }
}
