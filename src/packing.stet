// Chooses how a batch is laid out, and says what's true of the layout either way.
import ./batch { Batch }
import ./layout { Layout, cut_from, made, stack, stack_yields }
import ./layout_search
import ./measure { Shape }
import ./two_kinds { Kinds }

// With more rows than this, there isn't time both to search and to find the fewest sheets.
const max_rows_for_both = 30

// What the estimator expects of a part, in words that share nothing with the search.
// A piece's length is what runs along the sheet's grain.
spec fn is_right(batch: Batch, row: Size, piece: Shape) -> Bool {
  part = batch.parts[row]
  length = part.finished.length - part.added_length(batch.setup.strip)
  width = part.finished.width - part.added_width(batch.setup.strip)
  (part.grain is not :width and piece.length == length and piece.width == width)
    or (part.grain is not :length and piece.length == width and piece.width == length)
}

// One or two kinds of part get the fewest sheets possible. Any other batch is left to the search.
pub fn lay_out(batch: Batch) -> Layout {
  claim result.batch == batch and result.is_complete()
  claim terminates

  // Every part is in the layout as often as it's needed.
  claim every row, part in batch.parts { made(result.patterns, row) == part.quantity }

  // The order is quoted for just the sheets that those parts are cut from.
  claim result.sheet_count() == stack(result.patterns).size
  claim every row, part in batch.parts {
    cut_from(stack(result.patterns), row) == part.quantity
  } by {
    stack_yields(result.patterns, row)
  }

  // Every sheet is the batch's own, sawn with its blade, and every part on one is right.
  claim every pattern in result.patterns {
    pattern.sheet.shape == batch.setup.sheet and pattern.sheet.blade == batch.setup.blade
  }

  claim every pattern in result.patterns {
    every piece in pattern.sheet.pieces {
      if piece.row is some(row) {
        row < batch.parts.size and is_right(batch, row, piece.rect.shape)
      }
    }
  }

  match two_kinds.kinds_of(batch) {
    none => layout_search.lay_out(batch)
    some(kinds) if batch.parts.size <= max_rows_for_both => search_then_improve(batch, kinds)
    some(kinds) => two_kinds.lay_out(batch, kinds)
  }
}

// The search also tries for few patterns, so its layout stands unless one has fewer sheets.
fn search_then_improve(batch: Batch, kinds: Kinds) -> Layout {
  claim result.batch == batch and result.is_complete()
  claim terminates

  found = layout_search.lay_out(batch, steps_to_spare: kinds.steps())
  if found.sheet_count() == batch.area_bound() { return found }
  two_kinds.lay_out_within(batch, kinds, max_sheets: found.sheet_count() - 1) else found
}
