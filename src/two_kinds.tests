import ./drawn/two_kind_jobs { TwoKinds, draw_two_kinds }
import ./exhaustive
import ./job { Job, Part, Setup }
import ./measure { Shape }
import ./samples { all_edges, batch_of, part_of, side, top }

test "rows are one kind if they have the same cutting size and grain" {
  edged = part_of(1432, 522, 5, edging: all_edges)
  kinds = kinds_of(batch_of([top(1), side(9), edged])) else panic("there are two kinds")
  expect kinds.first == [2, 1] and kinds.second == [0]
  expect kinds_of(batch_of([top(1), side(9), Part { ..side(9), grain: :free }])) is none
}

test "a part may be just a thirtieth of the sheet, and no less" {
  expect kinds_of(batch_of([side(1), part_of(406.67, 244)])) is not none
  expect kinds_of(batch_of([side(1), part_of(406.66, 244)])) is none

  setup = Setup { sheet: Shape { length: 2400, width: 1200 } }
  expect kinds_of(Batch { setup, parts: [part_of(400, 240)] }) is not none
}

fn kinds_in(batch: Batch) -> Kinds { kinds_of(batch) else panic("there are one or two kinds") }
fn fewest_of(job: Job) -> Layout { lay_out(job.batch(0), kinds_in(job.batch(0))) }

// The search usually finds these by itself, so its own tests seldom get this far.
test "every row is made, on the fewest sheets, with the same cuts in any order of rows" (
  seed: u64,
  is_tiny: Bool,
  is_one_kind: Bool,
) {
  set_time_limit(120s)
  var drawn = draw_two_kinds(seed, is_tiny)
  if is_one_kind { drawn.second.quantity = 0 }
  TwoKinds { sheet, blade, first, second } = drawn
  count = exhaustive.fewest_sheets(sheet, blade, first, second)

  job = drawn.job(seed)
  expect lay_out_within(job.batch(0), kinds_in(job.batch(0)), max_sheets: count - 1) is none
  layout = fewest_of(job)
  expect layout.sheet_count() == count
  for row, part in job.parts {
    expect layout.patterns.sum(pattern => pattern.repeats * pattern.sheet.count(row))
      == part.quantity
  }

  reversed = fewest_of(Job { ..job, parts: job.parts.reversed() })
  expect reversed.patterns.map(pattern => (pattern.repeats, pattern.sheet.cuts))
    == layout.patterns.map(pattern => (pattern.repeats, pattern.sheet.cuts))
}
