// Searches for a layout with few sheets.
//
// A round lays out the whole job, a sheet at a time, and takes the most valuable of several random
// fillings for each. A part that lands on a wasteful sheet gains in value, so later rounds place it
// sooner, while there are still small parts to go around it.
//
// The seed is fixed, and effort is counted in steps and not in time, so that a job gets the same
// quote whenever it's opened.
import random { Rng }
import ./filling { Choice }
import ./job { Job }
import ./layout { Layout, Pattern, cut_from, is_cut_for, is_wanted, made, stack, stack_yields }
import ./measure { Shape }
import ./sheet { Sheet }

// A step is one choice weighed for one piece. This many take about 35 ms, which keeps up with
// typing.
const max_steps = 15_000_000

// Cutting a piece takes about as long as this many steps.
const steps_per_cut = 10

// The steps are shared so that there are about this many rounds, or more for a small job.
const target_rounds = 10
const max_tries = 200

// How far a value moves in one round toward what its part turned out to cost.
const learning_rate = 0.4

type Search { job: Job, choices: List<Choice>, rng: Rng, steps: Int = 0 }
  claim every choice in @choices { choice.is_for(@job) }
  claim offers_every_part(@job, @choices)

// Whether each part that can be cut has a way to lie on the sheet among these.
spec fn offers_every_part(job: Job, choices: [Choice]) -> Bool {
  every row, part in job.parts {
    if part.can_be_cut(job.setup) {
      any choice in choices { choice.row == row and choice.shape.fits_in(job.setup.sheet) }
    }
  }
}

// What the estimator expects of a part, in words that share nothing with the search.
// A piece's length is what runs along the sheet's grain.
spec fn is_right(job: Job, row: Size, piece: Shape) -> Bool {
  part = job.parts[row]
  length = part.finished.length - part.added_length(job.setup.strip)
  width = part.finished.width - part.added_width(job.setup.strip)
  (part.grain is not :width and piece.length == length and piece.width == width)
    or (part.grain is not :length and piece.length == width and piece.width == length)
}

pub fn lay_out(job: Job) -> Layout {
  claim result.job == job and result.is_complete()
  claim terminates

  // Every part is in the layout as often as it's needed, unless it's too large.
  claim every row, part in job.parts {
    made(result.patterns, row) == if part.can_be_cut(job.setup) { part.quantity } else { 0 }
  }

  // The order is quoted for just the sheets that those parts are cut from.
  claim result.sheet_count() == stack(result.patterns).size
  claim every row, part in job.parts {
    cut_from(stack(result.patterns), row)
      == if part.can_be_cut(job.setup) { part.quantity } else { 0 }
  } by {
    stack_yields(result.patterns, row)
  }

  // Every sheet is the job's own, sawn with its blade, and every part on one is right.
  claim every pattern in result.patterns {
    pattern.sheet.shape == job.setup.sheet and pattern.sheet.blade == job.setup.blade
  }

  claim every pattern in result.patterns {
    every piece in pattern.sheet.pieces {
      if piece.row is some(row) {
        row < job.parts.size and is_right(job, row, piece.rect.shape)
      }
    }
  }

  var search = Search { job, choices: list_choices(job), rng: random.new(1) }
  var best = search.run_round(tries: 1)
  fewest = fewest_sheets(job)

  // The first round has shown what one try for each sheet costs.
  tries = (max_steps / (target_rounds * search.steps + 1)).clamp(1, max_tries)
  while best.sheet_count() > fewest and search.steps < max_steps {
    invariant search.job == job and best.job == job and best.is_complete()

    layout = search.run_round(tries)
    if cost(layout) < cost(best) { best = layout }
  }

  best
}

// No layout has fewer sheets than this, going by area alone.
pub fn fewest_sheets(job: Job) -> i128 {
  var total: i128 = 0
  for row, part in job.parts {
    if job.is_too_large(row) { continue }
    total += area_with_blade(job.cutting_size(row), job) * part.quantity
  }

  sheet = area_with_blade(job.setup.sheet, job)
  (total + sheet - 1) / sheet
}

fn area_with_blade(shape: Shape, job: Job) -> i128 {
  (shape.length + job.setup.blade).units * (shape.width + job.setup.blade).units
}

// Each pattern means setting up the saw again, so that breaks a tie.
fn cost(layout: Layout) -> (Int, Int) { (layout.sheet_count(), layout.patterns.size) }

// The order doesn't depend on how the table is arranged, so neither does the sheet count.
fn list_choices(job: Job) -> List<Choice> {
  claim every choice in result { choice.is_for(job) }
  claim offers_every_part(job, result)

  var choices = List<Choice>()
  for row in 0..job.parts.size {
    for shape in job.orientations(row) {
      choices.push(Choice { row, shape, value: base_value(shape) })
    }
  }

  choices.sort_by(choice => {
    part = job.parts[choice.row]
    (-choice.shape.area(), -choice.shape.length.units, part.quantity, part.grain.name)
  })

  choices
}

// A large part is worth more than its area, since it's harder to place later. Unlike `pow`, `sqrt`
// gives the same answer on every machine.
fn base_value(shape: Shape) -> F64 {
  area = F64(shape.area())
  area * area.sqrt().sqrt()
}

fn Search.run_round(edit self, tries: Int) -> Layout {
  proved require tries >= 1
  claim @job == old @job and result.job == @job and result.is_complete()
  claim @steps >= old @steps and (result.patterns.is_empty() or @steps > old @steps)
  claim result.patterns.is_empty() == not @job.parts.any(part => part.can_be_cut(@job.setup))
  claim terminates

  var layout = Layout.new(@job)
  while not layout.is_complete() {
    decreases layout.missing.sum()

    layout.add(@best_sheet(layout.missing, tries))
    @revalue(layout.patterns[layout.patterns.size - 1])
  }

  layout
}

fn Search.best_sheet(edit self, missing: [Size], tries: Int) -> Sheet {
  proved require missing.size == @job.parts.size and tries >= 1
  proved require any row in 0..missing.size {
    missing[row] > 0 and @job.parts[row].can_be_cut(@job.setup)
  }

  claim @job == old @job and is_cut_for(@job, result) and is_wanted(result, missing)
  claim @steps > old @steps

  choices = @choices.filter(choice => missing[choice.row] > 0)
  var values = List.filled(missing.size, 0.0)
  for choice in choices { values[choice.row] = choice.value }

  var best = filling.fill(@job, choices, missing, edit @rng)
  for _ in 1..tries {
    sheet = filling.fill(@job, choices, missing, edit @rng)
    if value_of(sheet, values) > value_of(best, values) { best = sheet }
  }

  @steps += tries * best.pieces.size * (choices.size + steps_per_cut)
  best
}

fn value_of(sheet: Sheet, values: [F64]) -> F64 {
  var total = 0.0
  for piece in sheet.pieces {
    if piece.row is some(row) { total += values[row] }
  }

  total
}

fn Search.revalue(edit self, pattern: Pattern) {
  // The last sheet may be nearly empty, which says little about its parts.
  used = max(pattern.sheet.used_share(), 0.5)
  for edit choice in @choices {
    made = pattern.repeats * pattern.sheet.count(choice.row)
    share = F64(made) / F64(@job.parts[choice.row].quantity)
    choice.value += learning_rate * share * (base_value(choice.shape) / used - choice.value)
  }
}
