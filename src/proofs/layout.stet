// The inductions behind the claims on the sheet count.
part of layout

proof fn copies_yield(sheet: Sheet, count: Size, row: Size) {
  claim cut_from(copies(sheet, count), row) == count * sheet.pieces.count(piece => piece.row == row)
}

pub proof fn stack_yields(patterns: [Pattern], row: Size) {
  claim cut_from(stack(patterns), row) == made(patterns, row)

  if patterns.last() is some(last) {
    stack_yields(patterns[..patterns.size - 1], row)
    copies_yield(last.sheet, last.repeats, row)
  }
}

spec fn wood_of_row(job: Job, pieces: [Piece], row: Int) -> Int {
  pieces.count(piece => piece.row == row) * part_area(job, row)
}

// Adding up a sheet's parts row by row gives no more wood than adding up its pieces.
proof fn pieces_hold(job: Job, pieces: [Piece]) {
  require every piece in pieces {
    if piece.row is some(row) {
      row < job.parts.size and part_area(job, row) == area_of(piece.rect.shape)
    }
  }

  claim range_list(0, job.parts.size).sum(row => wood_of_row(job, pieces, row))
    <= pieces.sum(piece => area_of(piece.rect.shape))

  if pieces.last() is some(last) {
    others = pieces[..pieces.size - 1]
    pieces_hold(job, others)
    if last.row is some(at) {
      sum_differs_at(
        range_list(0, job.parts.size),
        at,
        row => wood_of_row(job, pieces, row),
        row => wood_of_row(job, others, row),
      )
    }
  }
}

proof fn sum_of_mix(
  rows: [Int],
  times: Int,
  f: fn(Int) -> Int,
  g: fn(Int) -> Int,
  mix: fn(Int) -> Int,
) {
  require every row in rows { mix(row) == f(row) + times * g(row) }
  claim rows.sum(mix) == rows.sum(f) + times * rows.sum(g)
}

proof fn patterns_hold(job: Job, patterns: [Pattern]) {
  require every pattern in patterns { is_cut_for(job, pattern.sheet) }
  claim wood_in_parts(job, patterns)
    <= patterns.sum(pattern => pattern.repeats) * area_of(job.setup.sheet)

  if patterns.last() is some(last) {
    others = patterns[..patterns.size - 1]
    rows = range_list(0, job.parts.size)
    patterns_hold(job, others)
    pieces_hold(job, last.sheet.pieces)
    sum_of_mix(
      rows,
      last.repeats,
      row => made(others, row) * part_area(job, row),
      row => wood_of_row(job, last.sheet.pieces, row),
      row => made(patterns, row) * part_area(job, row),
    )
  }
}
