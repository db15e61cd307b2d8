import ./samples { RealJob, all_edges, job_of, kitchens, order_a, order_b, plain_part }

fn search_all(job: Job) -> Search {
  var search = Search.new(job, Quote.new(job).sheet_count())
  while not search.is_done() { search.step() }
  search
}

fn advice(take parts: List<Part>) -> List<Text> {
  search = search_all(job_of(parts))
  search.found.map(saving => search.describe(saving))
}

test "the smallest reduction that saves a sheet is pointed out" {
  side = Part { ..plain_part(2400, 612, quantity: 2), name: "Side" }
  expect advice([side]) == ["Saves 1: 612 → 608, width of #1 Side"]
}

test "the strips count toward a reduction" {
  expect advice([Part { ..plain_part(2400, 612, quantity: 2), edging: all_edges }])
    == ["Saves 1: 612 → 610, width of #1"]
}

test "parts that share a size are reduced together when one isn't enough" {
  expect advice([plain_part(2400, 616), plain_part(616, 2300, grain: :width)])
    == ["Saves 1: 616 → 608 in 2 places, width of #1, length of #2"]
}

test "a reduction of more than 10 mm, or a twentieth, isn't small" {
  expect advice([plain_part(2400, 618, quantity: 2)]).size == 1
  expect advice([plain_part(2400, 619, quantity: 2)]).is_empty()
  expect advice([plain_part(2400, 60, quantity: 20)]) == ["Saves 1: 60 → 57, width of #1"]
  expect advice([plain_part(2400, 61, quantity: 20)]).is_empty()
}

test "a part isn't reduced to nothing" {
  parts = [Part { ..plain_part(2400, 41), edging: all_edges }, plain_part(2400, 1220)]
  search = search_all(Job.in_plywood(job.Setup { strip: 20 }, parts))
  expect search.found.all(saving => saving.reduction.from != 41)
}

test "nothing is suggested for an empty job, or for a part that's too large" {
  expect advice([]).is_empty() and advice([plain_part(2441, 600, quantity: 4)]).is_empty()
}

// The search lays a job out dozens of times, so it gets just the first two rows.
fn short_job(real: RealJob) -> Job {
  job = real.job()
  Job { ..job, parts: job.parts.first_items(2).map(part => Part { ..part, name: "" }) }
}

fn size_in(job: Job, row: Size, dimension: Str) -> Mm {
  if dimension == "length" { job.parts[row].finished.length } else { job.parts[row].finished.width }
}

fn retype(edit parts: List<Part>, row: Size, dimension: Str, size: Length) {
  edit finished = parts[row].finished
  if dimension == "length" { finished.length = size } else { finished.width = size }
}

// Makes the change by hand, from words such as "Saves 2: 610 → 608, width of #1". Returns the job,
// and how many sheets it should save.
fn follow_advice(job: Job, advice: Str) -> (Job, Int) {
  clauses = advice.split_text(", ")
  (change, count) = clauses[0].cut_text(" in ")
  ["Saves", saved, from, "→", to] = change.words().list() else panic("{advice} isn't advice")
  if clauses.size > 2 { expect count == "{clauses.size - 1} places" } else { expect count is none }

  var parts = copy job.parts
  for clause in clauses[1..] {
    [dimension, "of", label] = clause.words().list() else panic("{clause} isn't a size")
    row = (label.trim_prefix("#").to_int() else panic("{label} isn't a part")) - 1
    expect Mm.read(from) == size_in(job, row, dimension)
    retype(edit parts, row, dimension, Mm.read(to) else panic("{to} isn't a size"))
  }

  // It's one size of one part, or that size wherever it occurs in the parts that fit.
  var sharers = 0
  for row in 0..job.parts.size {
    if job.is_too_large(row) { continue }
    sharers += ["length", "width"].count(dimension => Mm.read(from) == size_in(job, row, dimension))
  }

  expect clauses.size - 1 == 1 or clauses.size - 1 == sharers
  (Job { ..job, parts }, saved.trim_suffix(":").to_int() else panic("{saved} isn't a count"))
}

fn expect_advice_is_true(search: Search) {
  for saving in search.found {
    (retyped, saved) = follow_advice(search.job, search.describe(saving))
    expect reduce(search.job, saving.reduction) == retyped
    expect Quote.new(retyped).sheet_count() == search.sheet_count - saved
  }
}

test "a size that's shared isn't reduced in a part that's too large" {
  search = search_all(job_of([plain_part(2400, 616), plain_part(2500, 616), plain_part(2300, 616)]))
  expect search.found.size == 1
  expect_advice_is_true(search)
}

// No sheet is missed that would be saved by taking the most off any one size.
fn expect_none_is_missed(search: Search) {
  job = search.job
  fewest = search.found.first()?.sheet_count else search.sheet_count
  for row in 0..job.parts.size {
    if job.is_too_large(row) { continue }
    for dimension in ["length", "width"] {
      size = size_in(job, row, dimension)
      var parts = copy job.parts
      retype(edit parts, row, dimension, size - Mm.units(100 * min(10, size.units / 2000)))
      expect Quote.new(Job { ..job, parts }).sheet_count() >= fewest
    }
  }
}

test "a saving's words say just what it changes and saves, and no plain one is missed" (
  real: RealJob,
) {
  search = search_all(short_job(real))
  expect_advice_is_true(search)
  expect_none_is_missed(search)
}

test "no reduction is suggested for order A, which fits 7 sheets as it is" {
  expect search_all(order_a()).found.is_empty()
}
