// One sheet of plywood as it goes through the saw. It starts as a single piece, and the only way to
// get another is to cut one from edge to edge, so every Sheet is one that the workshop can make.
import ./measure { Dimension, Length, Mm, Shape, Thickness }

// A place on the sheet. `x` is measured along the sheet's length, and `y` across its width.
pub data Rect { x: Mm, y: Mm, shape: Shape }

// `row` is the part that this piece is, or none for an offcut.
pub data Piece { rect: Rect, row: Size? = none }

// The piece numbered `from`, which covered `board`, is sawn so that the wood before the blade
// measures `size` in `dimension`. That wood is the piece numbered `made`. The wood beyond the blade
// keeps the number `from`. If there's none, the cut is a trim, and `made` is `from`.
pub data Cut { from: Size, board: Rect, dimension: Dimension, size: Length, made: Size }

pub type Sheet {
  pub readonly shape: Shape,
  pub readonly blade: Thickness,
  pub readonly pieces: List<Piece>,
  pub readonly cuts: List<Cut> = [],
}
  // No piece hangs off the sheet.
  claim every piece in @pieces { is_inside(piece.rect, @shape) }
  // There's room for the blade between any two pieces, so they never overlap.
  claim every i in 0..@pieces.size {
    every j in 0..@pieces.size {
      if i != j { are_apart(@pieces[i].rect, @pieces[j].rect, @blade) }
    }
  }
  // The blade has taken no wood from where any piece is supposed to be.
  claim every cut in @cuts {
    every piece in @pieces { is_clear_of(piece.rect, cut, @blade) }
  }
  // The cuts can be made in their order, starting from a whole sheet, and they leave these pieces.
  claim after_cuts(@shape, @blade, @cuts) == some(@pieces.map(piece => wood_of(piece.rect)))
  // Sawing makes no wood.
  claim @pieces.sum(piece => area_of(piece.rect.shape)) <= area_of(@shape)

pub spec fn area_of(shape: Shape) -> Int { shape.length.units * shape.width.units }

// A piece as the proofs see it: where its four edges are, in hundredths of a millimetre.
spec data Wood { left: Int, right: Int, top: Int, bottom: Int }

spec fn wood_of(rect: Rect) -> Wood {
  (left, top) = (rect.x.units, rect.y.units)
  Wood { left, right: left + rect.shape.length.units, top, bottom: top + rect.shape.width.units }
}

// The pieces that there are, by number, once a whole sheet has had these cuts in turn. It's none if
// one of them can't be made. This shares no code with `Sheet.cut`, which it checks.
spec fn after_cuts(sheet: Shape, blade: Thickness, cuts: [Cut]) -> [Wood]? {
  whole = Wood { left: 0, right: sheet.length.units, top: 0, bottom: sheet.width.units }
  last = cuts.last() else return [whole]
  after_cut(try after_cuts(sheet, blade, cuts[..cuts.size - 1]), blade, last)
}

spec fn after_cut(pieces: [Wood], blade: Thickness, cut: Cut) -> [Wood]? {
  // The board has to be a piece that exists now, and the whole of it, so the cut is edge to edge.
  board = try pieces.get(cut.from)
  if board != wood_of(cut.board) { return none }

  (near, rest) = match cut.dimension {
    :length => {
      fence = board.left + cut.size.units
      (Wood { ..board, right: fence }, Wood { ..board, left: fence + blade.units })
    }
    :width => {
      fence = board.top + cut.size.units
      (Wood { ..board, bottom: fence }, Wood { ..board, top: fence + blade.units })
    }
  }

  // The blade has to meet the board.
  if near == board or near.right > board.right or near.bottom > board.bottom { return none }

  if rest.left < rest.right and rest.top < rest.bottom {
    if cut.made == pieces.size { pieces.with_item_at(cut.from, rest) + [near] } else { none }
  } else {
    if cut.made == cut.from { pieces.with_item_at(cut.from, near) } else { none }
  }
}

spec fn is_inside(rect: Rect, sheet: Shape) -> Bool {
  rect.x >= 0
    and rect.y >= 0
    and rect.x + rect.shape.length <= sheet.length
    and rect.y + rect.shape.width <= sheet.width
}

spec fn are_apart(a: Rect, b: Rect, gap: Thickness) -> Bool {
  a.x + a.shape.length + gap <= b.x
    or b.x + b.shape.length + gap <= a.x
    or a.y + a.shape.width + gap <= b.y
    or b.y + b.shape.width + gap <= a.y
}

// Whether `rect` is outside the slot that a blade of this width leaves when it makes the cut.
spec fn is_clear_of(rect: Rect, cut: Cut, blade: Thickness) -> Bool {
  board = cut.board
  match cut.dimension {
    :length => rect.x + rect.shape.length <= board.x + cut.size
      or rect.x >= board.x + cut.size + blade
      or rect.y + rect.shape.width <= board.y
      or rect.y >= board.y + board.shape.width
    :width => rect.y + rect.shape.width <= board.y + cut.size
      or rect.y >= board.y + cut.size + blade
      or rect.x + rect.shape.length <= board.x
      or rect.x >= board.x + board.shape.length
  }
}

pub fn Sheet.new(shape: Shape, blade: Thickness) -> Sheet {
  Sheet { shape, blade, pieces: [Piece { rect: Rect { x: 0, y: 0, shape } }] }
}

// Whether there's a piece with this number, which hasn't been set aside as a part.
pub spec fn Sheet.is_offcut(self, number: Size) -> Bool {
  number < @pieces.size and @pieces[number].row is none
}

// What's left of a board beyond the blade, once `size` has been cut off it.
pub fn rest_after(board: Rect, dimension: Dimension, size: Length, blade: Thickness) -> Rect? {
  used: Mm = size + blade
  shape = board.shape.resized(dimension, try Length.of(board.shape.along(dimension) - used))
  match dimension {
    :length => Rect { x: board.x + used, y: board.y, shape }
    :width => Rect { x: board.x, y: board.y + used, shape }
  }
}

// Returns the number of a piece that measures `size` in `dimension`, and is cut off the piece
// `from`. If that one already does, no cut is needed.
pub fn Sheet.cut(edit self, from: Size, dimension: Dimension, size: Length) -> Size {
  require from < @pieces.size and @pieces[from].row is none
  require size <= @pieces[from].rect.shape.along(dimension)
  proved require @is_offcut(from) and size <= @pieces[from].rect.shape.along(dimension)

  board = @pieces[from].rect
  if size == board.shape.along(dimension) { return from }

  near = Piece { rect: Rect { ..board, shape: board.shape.resized(dimension, size) } }
  var made = from
  if rest_after(board, dimension, size, @blade) is some(rect) {
    made = @pieces.size
    @pieces[from] = Piece { rect }
    @pieces.push(near)
  } else {
    @pieces[from] = near
  }

  @cuts.push(Cut { from, board, dimension, size, made })
  made
}

// Sets a piece aside as the part in this row.
pub fn Sheet.mark(edit self, number: Size, row: Size) {
  require number < @pieces.size and @pieces[number].row is none
  proved require @is_offcut(number)

  @pieces[number].row = row
}

// Each part that was marked as row n is marked as `rows[n]` from now on.
pub fn Sheet.renumber(edit self, rows: [Size]) {
  for edit piece in @pieces {
    if piece.row is some(row) { piece.row = rows[row] }
  }
}

// The same sheet, sawn afresh with its cuts in another order. It's none unless `order` has each
// cut's index once, and after that of the cut which leaves its board.
pub fn Sheet.reordered(self, order: [Size]) -> Sheet? {
  claim if result is some(sheet) { sheet.is_like(self) }

  var sheet = Sheet.new(@shape, @blade)

  // Pieces are numbered as they're made, so each gets a new number.
  var numbers: List<Size> = List.filled(@pieces.size, 0)
  for index in order {
    Cut { from, board, dimension, size, made } = @cuts[index]
    piece = sheet.pieces[numbers[from]]
    if piece != Piece { rect: board } or size > board.shape.along(dimension) { return none }
    numbers[made] = sheet.cut(numbers[from], dimension, size)
  }

  for number, piece in @pieces { sheet.pieces[numbers[number]].row = piece.row }
  if sheet.sorted_cuts() != @sorted_cuts() or sheet.sorted_pieces() != @sorted_pieces() {
    return none
  }

  sheet
}

// Whether the sheets have the same cuts, and give the same parts and offcuts, in whatever order.
pub spec fn Sheet.is_like(self, other: Sheet) -> Bool {
  @shape == other.shape
    and @blade == other.blade
    and is_permutation(at_the_saw(@cuts), at_the_saw(other.cuts))
    and is_permutation(@pieces, other.pieces)
}

// What each cut does, whichever numbers the pieces have.
spec fn at_the_saw(cuts: [Cut]) -> [(Rect, Dimension, Length)] {
  cuts.map(cut => (cut.board, cut.dimension, cut.size))
}

fn Sheet.sorted_cuts(self) -> List<(Rect, Dimension, Length)> {
  claim is_permutation(result, at_the_saw(@cuts))

  @cuts.map(cut => (cut.board, cut.dimension, cut.size)).sorted_by(cut => cut.0.key())
}

fn Sheet.sorted_pieces(self) -> List<Piece> { @pieces.sorted_by(piece => piece.rect.key()) }

fn Rect.key(self) -> (Mm, Mm, Mm, Mm) { (@x, @y, @shape.length, @shape.width) }

// How many of the part in this row the sheet yields.
pub fn Sheet.count(self, row: Size) -> Size { @pieces.count(piece => piece.row == row) }

// How much of the sheet becomes parts, from 0 to 1.
pub fn Sheet.used_share(self) -> F64 {
  used = @pieces.sum(piece => if piece.row is none { 0 } else { piece.rect.shape.area() })
  F64(used) / F64(@shape.area())
}
