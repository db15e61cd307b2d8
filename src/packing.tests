import random
import ./drawn/real_jobs { RealJob }
import ./drawn/small_jobs { SmallJob }
import ./drawn/two_kind_jobs { TwoKinds, draw_two_kinds }
import ./exhaustive
import ./job { Job, Part, Setup }
import ./quote { Quote }
import ./samples { job_of, kitchens, order_a, order_b, part_of, plinth, side, top }

fn layout_of(job: Job) -> Layout { lay_out(job.batch(0)) }
fn sheet_count(job: Job) -> Int { layout_of(job).sheet_count() }
fn sheets_for(take parts: List<Part>) -> Int { sheet_count(job_of(parts)) }

test "an empty job needs no sheets" { expect sheets_for([]) == 0 }

test "two halves only fit one sheet if there's room for the blade between them" {
  expect sheets_for([part_of(2440, 608.4, quantity: 2)]) == 1
  expect sheets_for([part_of(2440, 608.41, quantity: 2)]) == 2
}

test "a fixed grain is kept even though it costs a sheet" {
  expect sheets_for([part_of(1200, 800, quantity: 3, grain: :width)]) == 1
  expect sheets_for([part_of(1200, 800, quantity: 3, grain: :length)]) == 2
}

test "a part that's too large doesn't hold up the others" {
  job = job_of([part_of(2500, 600), part_of(2440, 1220, quantity: 3)])
  expect sheet_count(job) == 3 and job.too_large() == [0]
}

test "a large quantity becomes a repeated pattern" {
  layout = layout_of(job_of([part_of(1200, 600, quantity: 99_999)]))
  expect layout.patterns.map(pattern => pattern.repeats) == [24_999, 1]
}

test "the order of the rows doesn't change the kitchens' sheet count" {
  job = kitchens(each(1, 7))
  expect layout_of(Job { ..job, parts: job.parts.reversed() }).sheet_count()
    == layout_of(job).sheet_count()
}

test "the order of the rows doesn't change any job's sheet count" (small: SmallJob) {
  job = small.job()
  expect sheet_count(Job { ..job, parts: job.parts.reversed() }) == sheet_count(job)
}

test "neither names nor any order of the rows change a real job's sheet count" (
  real: RealJob,
  seed: u64,
) {
  job = real.job()

  // A twin that differs in one way, or in none, is what the search has to break a tie over.
  first = job.parts[0]
  var rng = random.new(seed)
  twins = [first, Part { ..first, quantity: 7 }, Part { ..first, grain: :free }]
  parts = job.parts + [twins[rng.below(twins.size)]]

  var shuffled = parts.map(part => Part { ..part, name: "{rng.below(100)}" })
  rng.shuffle(edit shuffled)
  (before, after) = (layout_of(Job { ..job, parts }), layout_of(Job { ..job, parts: shuffled }))
  expect after.sheet_count() == before.sheet_count()

  // A tie that's broken by the row seldom costs a sheet, but it shows in the cuts.
  expect after.patterns.map(pattern => (pattern.repeats, pattern.sheet.cuts))
    == before.patterns.map(pattern => (pattern.repeats, pattern.sheet.cuts))
}

test "every job gets a layout with all of the parts that fit" (small: SmallJob) {
  job = small.job()
  quote = Quote.new(job)
  patterns = List.filled_by(quote.pattern_count(), index => quote.pattern(index))
  for row, part in job.parts {
    made = patterns.sum(pattern => pattern.repeats * pattern.sheet.count(row))
    expect made == if job.too_large().has(row) { 0 } else { part.quantity }
  }
}

test "no layout beats the lower bound" (small: SmallJob) {
  expect layout_of(small.job()).sheet_count() >= small.job().batch(0).area_bound()
}

test "parts that tile their sheets exactly are put back together" {
  // One sheet was ripped in two and another crosscut in two, and then each half was cut again.
  parts = [
    part_of(1500, 700),
    part_of(936.8, 700),
    part_of(811.2, 516.8, quantity: 3),
    part_of(1000, 800),
    part_of(1000, 416.8),
    part_of(1436.8, 608.4, quantity: 2),
  ]

  expect sheets_for(parts) == 2
}

test "a free grain lets parts lie both ways on one sheet" {
  expect sheets_for([part_of(800, 400, quantity: 9, grain: :free)]) == 1
  expect sheets_for([part_of(700, 500, quantity: 7, grain: :free)]) == 1
}

test "an order of kitchens takes at most a tenth more sheets than its area needs" {
  job = kitchens(each(3, 20, 500))
  expect layout_of(job).sheet_count() * 10 <= job.batch(0).area_bound() * 11
}

test "order A takes the 7 sheets that its area needs" { expect sheet_count(order_a()) == 7 }
test "order B takes no more than 11 sheets" { expect sheet_count(order_b()) <= 11 }

// The counts to beat are those of a search that had no prices and remembered no sheets.
test "40 times order A or B takes fewer sheets than a plainer search finds" {
  (job, to_beat) = each((order_a(), 276), (order_b(), 452))
  expect sheets_for(job.parts.map(part => Part { ..part, quantity: 40 * part.quantity })) < to_beat
}

test "sides and tops go three to a sheet, at any quantity" {
  expect sheets_for([side(200), top(200)]) == 134
  expect sheets_for([side(200), top(200), plinth()]) == 134
  expect sheets_for([side(99_999), top(99_999)]) == 66_666
}

test "other orders of two rows take the fewest sheets" {
  expect sheets_for([part_of(1820, 260, 10), part_of(1200, 410, 20)]) == 6
  expect sheets_for([part_of(1460, 440, 40), part_of(750, 620, 40)]) == 24
  expect sheets_for([part_of(1420, 560, 400), part_of(790, 630, 400)]) == 240
  expect sheets_for([part_of(1570, 140, 100), part_of(1880, 320, 200, :free)]) == 70
}

test "one or two kinds of part take the fewest sheets that trying every cut finds" (
  seed: u64,
  is_tiny: Bool,
  is_one_kind: Bool,
) {
  set_time_limit(120s)
  var drawn = draw_two_kinds(seed, is_tiny)
  if is_one_kind { drawn.second.quantity = 0 }
  TwoKinds { sheet, blade, first, second } = drawn
  expect sheet_count(drawn.job(seed)) == exhaustive.fewest_sheets(sheet, blade, first, second)
}

// README.md gives this example, so change it there too if the search gets better.
test "a third kind of part leaves the order to the search, which misses" {
  expect sheets_for([side(200), top(200), part_of(564, 100)]) == 149
}
