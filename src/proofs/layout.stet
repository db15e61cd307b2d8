// The inductions behind the claims on the sheet count.
part of layout

proof fn copies_yield(sheet: Sheet, count: Size, row: Size) {
  claim cut_from(copies(sheet, count), row) == count * sheet.pieces.count(piece => piece.row == row)
}

pub proof fn stack_yields(patterns: [Pattern], row: Size) {
  claim cut_from(stack(patterns), row) == made(patterns, row)

  if patterns.last() is some(last) {
    stack_yields(patterns[..patterns.size - 1], row)
    copies_yield(last.sheet, last.repeats, row)
  }
}

spec fn wood_of_row(batch: Batch, pieces: [Piece], row: Int) -> Int {
  pieces.count(piece => piece.row == row) * part_area(batch, row)
}

// Adding up a sheet's parts row by row gives no more wood than adding up its pieces.
proof fn pieces_hold(batch: Batch, pieces: [Piece]) {
  require every piece in pieces {
    if piece.row is some(row) {
      row < batch.parts.size and part_area(batch, row) == area_of(piece.rect.shape)
    }
  }

  claim range_list(0, batch.parts.size).sum(row => wood_of_row(batch, pieces, row))
    <= pieces.sum(piece => area_of(piece.rect.shape))

  if pieces.last() is some(last) {
    others = pieces[..pieces.size - 1]
    pieces_hold(batch, others)
    if last.row is some(at) {
      sum_differs_at(
        range_list(0, batch.parts.size),
        at,
        row => wood_of_row(batch, pieces, row),
        row => wood_of_row(batch, others, row),
      )
    }
  }
}

proof fn sum_of_mix(
  rows: [Int],
  times: Int,
  f: fn(Int) -> Int,
  g: fn(Int) -> Int,
  mix: fn(Int) -> Int,
) {
  require every row in rows { mix(row) == f(row) + times * g(row) }
  claim rows.sum(mix) == rows.sum(f) + times * rows.sum(g)
}

proof fn patterns_hold(batch: Batch, patterns: [Pattern]) {
  require every pattern in patterns { is_cut_for(batch, pattern.sheet) }
  claim wood_in_parts(batch, patterns)
    <= patterns.sum(pattern => pattern.repeats) * area_of(batch.setup.sheet)

  if patterns.last() is some(last) {
    others = patterns[..patterns.size - 1]
    rows = range_list(0, batch.parts.size)
    patterns_hold(batch, others)
    pieces_hold(batch, last.sheet.pieces)
    sum_of_mix(
      rows,
      last.repeats,
      row => made(others, row) * part_area(batch, row),
      row => wood_of_row(batch, last.sheet.pieces, row),
      row => made(patterns, row) * part_area(batch, row),
    )
  }
}
