// Generated jobs of two kinds of part, each at least a thirtieth of the sheet. A tiny one is in
// whole millimetres, so that exact fits are common, and others are in hundredths.
import random
import /src/exhaustive { Board, Kind }
import /src/job { Edging, Grain, Job, Part, Setup }
import /src/measure { Mm, Shape }
import /src/samples { all_edges }

pub data TwoKinds { sheet: Board, blade: Int, first: Kind, second: Kind }

// The tests draw these from a seed, since generated numbers lean toward a few parts on a sheet.
pub fn draw_two_kinds(seed: u64, is_tiny: Bool) -> TwoKinds {
  var rng = random.new(seed)
  (unit, blade, sheet) = if is_tiny {
    (100, 100 * rng.below(2), (100 * rng.between(6, 24), 100 * rng.between(5, 12)))
  } else {
    (1, rng.below(600), (rng.between(180_000, 305_000), rng.between(90_000, 153_000)))
  }

  first = draw_kind(edit rng, sheet, unit)
  TwoKinds { sheet, blade, first, second: draw_kind(edit rng, sheet, unit) }
}

fn draw_kind(edit rng: random.Rng, sheet: Board, unit: Int) -> Kind {
  length = rng.between(sheet.0 / 8, sheet.0 * 3 / 4).round_up(unit)
  narrowest = (sheet.0 * sheet.1).ceil_div(30 * length)
  width = max(rng.below(sheet.1 * 3 / 5), narrowest).round_up(unit)
  grain = Grain.all[rng.below(3)]
  size = if grain is :width { (width, length) } else { (length, width) }
  Kind { size, grain, quantity: 1 + rng.below([12, 400][rng.below(2)]) }
}

pub fn shape_of(board: Board) -> Shape {
  Shape { length: Mm.units(board.0), width: Mm.units(board.1) }
}

// Each kind is split into rows, some of which have strips, and the rows are mixed up.
pub fn TwoKinds.job(self, seed: u64) -> Job {
  var rng = random.new(seed), parts = List<Part>()
  for Kind { size, grain, quantity } in [@first, @second] {
    var left = quantity
    while left > 0 {
      share = if rng.chance(0.5) { left } else { 1 + rng.below(left) }
      left -= share
      (edging, added) = if rng.chance(0.5) { (all_edges, 200) } else { (Edging {}, 0) }
      finished = shape_of((size.0 + added, size.1 + added))
      parts.push(Part { finished, quantity: share, grain, edging })
    }
  }

  rng.shuffle(edit parts)
  Job.in_plywood(Setup { sheet: shape_of(@sheet), blade: Mm.units(@blade), strip: 1 }, parts)
}
