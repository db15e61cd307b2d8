fn new_sheet() -> Sheet { Sheet.new(Shape { length: 2440, width: 1220 }, 3.2) }

fn Sheet.outline(self) -> List<Text> {
  @pieces.map(piece => {
    "{piece.rect.shape} at {measure.show(piece.rect.x)}, {measure.show(piece.rect.y)}"
  })
}

test "each cut turns a blade's width into sawdust" {
  var sheet = new_sheet()
  strip = sheet.cut(0, :width, 560)
  side = sheet.cut(strip, :length, 720)
  expect (strip, side) == (1, 2) and sheet.cuts.size == 2
  expect sheet.outline()
    == ["2440 × 656.8 at 0, 563.2", "1716.8 × 560 at 723.2, 0", "720 × 560 at 0, 0"]
}

test "a piece that's already the right size isn't cut" {
  var sheet = new_sheet()
  expect sheet.cut(0, :length, 2440) == 0 and sheet.cuts.is_empty()
}

test "a trim no wider than the blade leaves no offcut" {
  var sheet = new_sheet()
  width: Length = each(1216.8, 1219.99)
  expect sheet.cut(0, :width, width) == 0 and sheet.cuts.size == 1
  expect sheet.outline() == ["2440 × {measure.show(width)} at 0, 0"]
}

test "a sheet counts the parts that it yields" {
  var sheet = new_sheet()
  for row in [4, 7, 4] { sheet.mark(sheet.cut(0, :length, 500), row) }
  expect (sheet.count(4), sheet.count(7), sheet.count(0)) == (2, 1, 0)
}
