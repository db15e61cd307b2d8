import ./drawn/two_kind_jobs { TwoKinds, draw_two_kinds, shape_of }
import ./exhaustive
import ./job { Part }
import ./measure { Mm }
import ./samples { batch_of, part_of, side, top }

// The batch's first two rows are the two kinds.
fn blocks_of(batch: Batch) -> Blocks {
  needs =
    [0, 1].map(row => Need { shapes: batch.orientations(row), quantity: batch.parts[row].quantity })
  Blocks.new(batch.setup, needs[0], needs[1])
}

fn most_seconds(first: Part, second: Part) -> List<Size> {
  blocks_of(batch_of([first, second])).most_seconds()
}

test "a sheet gives two sides and a top, or a side and two tops" {
  expect most_seconds(side(200), top(200)) == [2, 2, 1]
}

test "no more parts are tried than are needed" { expect most_seconds(side(1), top(1)) == [1, 1] }

test "parts only share a sheet if there's room for the blade between them" {
  expect most_seconds(part_of(2440, 600), part_of(2440, 616.8)) == [1, 1]
  expect most_seconds(part_of(2440, 600), part_of(2440, 616.81)) == [1, 0]
}

test "a sheet yields just what trying every cut finds, and each such sheet can be sawn" (
  seed: u64,
  is_tiny: Bool,
) {
  set_time_limit(120s)
  TwoKinds { sheet, blade, first, second } = draw_two_kinds(seed, is_tiny)
  parts = [first, second].map(kind => Part {
    finished: shape_of(kind.size),
    quantity: 99,
    grain: kind.grain,
  })

  setup = Setup { sheet: shape_of(sheet), blade: Mm.units(blade) }
  batch = Batch { setup, parts }
  blocks = blocks_of(batch)
  expect blocks.most_seconds() == exhaustive.sheet_yield(sheet, blade, first, second)

  for firsts, most in blocks.most_seconds() {
    for seconds in 0..=most {
      if firsts + seconds == 0 { continue }
      sawn = blocks.saw(batch, List.filled(firsts, 0), List.filled(seconds, 1))
      expect sawn.count(0) == firsts and sawn.count(1) == seconds
      for piece in sawn.pieces {
        if piece.row is some(row) { expect batch.accepts(row, piece.rect.shape) }
      }
    }
  }
}
