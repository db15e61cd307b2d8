// The sheets that a batch is cut from. This module keeps count of the parts, so that a search can
// propose whatever sheets it likes without losing a part or making a spare.
part proofs/layout

import ./batch { Batch }
import ./sheet { Piece, Sheet, area_of }

// An order repeats its parts, so several sheets are often cut the same way.
pub data Pattern { sheet: Sheet, repeats: Size }

// `missing` has how many of each row's part are still to be placed.
pub type Layout {
  pub readonly batch: Batch,
  pub readonly patterns: List<Pattern> = [],
  pub readonly missing: List<Size>,
}
  claim @missing.size == @batch.parts.size
  // No part is lost or made twice.
  claim every row, part in @batch.parts { made(@patterns, row) + @missing[row] == part.quantity }
  claim every pattern in @patterns { pattern.repeats >= 1 and is_cut_for(@batch, pattern.sheet) }
  // The customer isn't charged for a sheet with no part on it.
  claim every pattern in @patterns {
    any piece in pattern.sheet.pieces { piece.row is not none }
  }

// How many of the part in this row the patterns yield.
pub spec fn made(patterns: [Pattern], row: Int) -> Int {
  patterns.sum(pattern => pattern.repeats * pattern.sheet.pieces.count(piece => piece.row == row))
}

// The sheets that the workshop takes from its store, one by one.
pub spec fn stack(patterns: [Pattern]) -> [Sheet] {
  claim result.size == patterns.sum(pattern => pattern.repeats)

  last = patterns.last() else return []
  stack(patterns[..patterns.size - 1]) + copies(last.sheet, last.repeats)
}

spec fn copies(sheet: Sheet, count: Int) -> [Sheet] {
  claim result.size == max(count, 0)

  if count <= 0 { [] } else { copies(sheet, count - 1) + [sheet] }
}

// How many of the part in this row come off these sheets.
pub spec fn cut_from(sheets: [Sheet], row: Size) -> Int {
  sheets.sum(sheet => sheet.pieces.count(piece => piece.row == row))
}

// The area of the parts that the patterns yield, going by their sizes in the table.
spec fn wood_in_parts(batch: Batch, patterns: [Pattern]) -> Int {
  range_list(0, batch.parts.size).sum(row => made(patterns, row) * part_area(batch, row))
}

spec fn part_area(batch: Batch, row: Int) -> Int {
  part = batch.parts.get(row) else return 0
  (part.finished.length - part.added_length(batch.setup.strip)).units
    * (part.finished.width - part.added_width(batch.setup.strip)).units
}

// Whether this is one of the batch's sheets, and each piece that's marked as a part really is one.
pub spec fn is_cut_for(batch: Batch, sheet: Sheet) -> Bool {
  sheet.shape == batch.setup.sheet
    and sheet.blade == batch.setup.blade
    and every piece in sheet.pieces {
      if piece.row is some(row) {
        row < batch.parts.size and batch.accepts(row, piece.rect.shape)
      }
    }
}

// Whether the sheet yields a part, and no more of any than are missing.
pub spec fn is_wanted(sheet: Sheet, missing: [Size]) -> Bool {
  (any row in 0..missing.size { sheet.count(row) > 0 })
    and every row in 0..missing.size { sheet.count(row) <= missing[row] }
}

pub fn Layout.new(take batch: Batch) -> Layout {
  missing: List<Size> = batch.parts.map(part => part.quantity)
  Layout { batch, missing }
}

pub fn Layout.is_complete(self) -> Bool { @missing.all(count => count == 0) }

// Adds as many sheets like this one as can be cut without making a spare part, up to `at_most`.
// Returns the index of their pattern.
pub fn Layout.add(edit self, take sheet: Sheet, at_most: Int = Int.max_value()) -> Size {
  proved require at_most >= 1
  proved require is_cut_for(@batch, sheet) and is_wanted(sheet, @missing)
  claim @missing.sum() < (old @missing).sum()
  claim never panics

  yields = List.filled_by(@missing.size, row => sheet.count(row))
  most = most_repeats(yields, @missing) else panic("a proposed sheet has a part on it")
  repeats = min(most, at_most)
  if repeats == 0 { panic("a proposed sheet has no spare parts") }

  @missing = List.filled_by(@missing.size, row => Size(@missing[row] - repeats * yields[row]))

  // Sheets that are cut alike stay together, so that the saw is only set up for them once.
  if @patterns.find_where(pattern => pattern.sheet == sheet) is some(index) {
    @patterns[index].repeats += repeats
    return index
  }

  @patterns.push(Pattern { sheet, repeats })
  @patterns.size - 1
}

// Takes out all of a pattern's sheets, so that their parts are missing again.
pub fn Layout.remove(edit self, index: Size) {
  require index < @patterns.size

  Pattern { sheet, repeats } = @patterns.remove(index)
  spec before = @missing
  for done, piece in sheet.pieces {
    invariant @missing.size == before.size and every row in 0..before.size {
      @missing[row] == before[row] + repeats * sheet.pieces[..done].count(each => each.row == row)
    }

    if piece.row is some(row) { @missing[row] += repeats }
  }
}

// Returns none if the sheet yields nothing.
fn most_repeats(yields: [Size], missing: [Size]) -> Size? {
  proved require yields.size == missing.size
  claim (result is none) == yields.all(count => count == 0)
  claim if result is some(most) {
    (every row, count in yields { most * count <= missing[row] })
      and (most >= 1 or any row, count in yields { count > missing[row] })
  }

  var most: Size? = none
  for row, count in yields {
    if count == 0 { continue }
    enough = missing[row] / count
    most = min(most else enough, enough)
  }

  most
}

pub fn Layout.sheet_count(self) -> Int {
  claim result == stack(@patterns).size

  // The workshop never quotes for less wood than is in the parts that have been placed.
  claim result * area_of(@batch.setup.sheet) >= wood_in_parts(@batch, @patterns) by {
    patterns_hold(@batch, @patterns)
  }

  @patterns.sum(pattern => pattern.repeats)
}
