fn new_sheet() -> Sheet { Sheet.new(Shape { length: 2440, width: 1220 }, 3.2) }

fn Sheet.outline(self) -> List<Text> {
  @pieces.map(piece => {
    "{piece.rect.shape} at {measure.show(piece.rect.x)}, {measure.show(piece.rect.y)}"
  })
}

test "each cut turns a blade's width into sawdust" {
  var sheet = new_sheet()
  strip = sheet.cut(0, :width, 560)
  side = sheet.cut(strip, :length, 720)
  expect (strip, side) == (1, 2) and sheet.cuts.size == 2
  expect sheet.outline()
    == ["2440 × 656.8 at 0, 563.2", "1716.8 × 560 at 723.2, 0", "720 × 560 at 0, 0"]
}

test "a piece that's already the right size isn't cut" {
  var sheet = new_sheet()
  expect sheet.cut(0, :length, 2440) == 0 and sheet.cuts.is_empty()
}

test "a trim no wider than the blade leaves no offcut" {
  var sheet = new_sheet()
  width: Length = each(1216.8, 1219.99)
  expect sheet.cut(0, :width, width) == 0 and sheet.cuts.size == 1
  expect sheet.outline() == ["2440 × {measure.show(width)} at 0, 0"]
}

test "a sheet counts the parts that it yields" {
  var sheet = new_sheet()
  for row in [4, 7, 4] { sheet.mark(sheet.cut(0, :length, 500), row) }
  expect (sheet.count(4), sheet.count(7), sheet.count(0)) == (2, 1, 0)
}

// Cuts 0 and 2 rip a strip each, and cuts 1 and 3 take a part off those.
fn two_strips() -> Sheet {
  var sheet = new_sheet()
  for row in 0..2 {
    sheet.mark(sheet.cut(sheet.cut(0, :width, 500), :length, 700), row)
  }

  sheet
}

test "cuts in another order leave the same parts, numbered as they're made" {
  sheet = two_strips()
  expect sheet.reordered([0, 1, 2, 3]) == sheet

  other = try sheet.reordered([0, 2, 3, 1])
  expect other.cuts.map(cut => (cut.from, cut.made)) == [(0, 1), (0, 2), (2, 3), (1, 4)]
  expect other.pieces == [0, 1, 3, 4, 2].map(number => sheet.pieces[number])
}

test "an order is refused if it cuts a board too soon, cuts it twice or leaves out a cut" {
  order: List<Size> = each([1, 0, 2, 3], [2, 0, 1, 3], [0, 1, 1, 2, 3], [0, 1, 2], [])
  expect two_strips().reordered(order) is none
}
