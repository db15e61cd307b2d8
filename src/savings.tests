import random
import ./drawn/mixed_jobs { RealMixedJob, SmallMixedJob }
import ./drawn/real_jobs { RealJob }
import ./job { Material }
import ./samples {
  all_edges, job_of, kitchens, one_side, order_a, order_b, order_c, part_of, plinth,
  three_materials,
}

fn search_all(job: Job) -> Search {
  var search = Search.new(Quote.new(job))
  while not search.is_done() { search.step() }
  search
}

fn advice(take parts: List<Part>) -> List<Text> {
  search = search_all(job_of(parts))
  search.found.map(saving => search.describe(saving))
}

test "the smallest reduction that saves a sheet is pointed out" {
  side = part_of(2400, 612, quantity: 2, name: "Side")
  expect advice([side]) == ["Saves 1: 612 → 608, width of #1 Side"]
}

test "the strips count toward a reduction" {
  expect advice([part_of(2400, 612, quantity: 2, edging: all_edges)])
    == ["Saves 1: 612 → 610, width of #1"]
}

test "parts that share a size are reduced together when one isn't enough" {
  expect advice([part_of(2400, 616), part_of(616, 2300, grain: :width)])
    == ["Saves 1: 616 → 608 in 2 places, width of #1, length of #2"]
}

test "a reduction of more than 10 mm, or a twentieth, isn't small" {
  expect advice([part_of(2400, 618, quantity: 2)]).size == 1
  expect advice([part_of(2400, 619, quantity: 2)]).is_empty()
  expect advice([part_of(2400, 60, quantity: 20)]) == ["Saves 1: 60 → 57, width of #1"]
  expect advice([part_of(2400, 61, quantity: 20)]).is_empty()
}

test "a part isn't reduced to nothing" {
  parts = [part_of(2400, 41, edging: all_edges), part_of(2400, 1220)]
  search = search_all(Job.in_plywood(job.Setup { strip: 20 }, parts))
  expect search.found.all(saving => saving.reduction.from != 41)
}

test "nothing is suggested for an empty job, or for a part that's too large" {
  expect advice([]).is_empty() and advice([part_of(2441, 600, quantity: 4)]).is_empty()
}

// The search lays a job out dozens of times, so it gets just the first two rows.
fn short_job(real: RealJob) -> Job {
  job = real.job()
  Job { ..job, parts: job.parts.first_items(2).map(part => Part { ..part, name: "" }) }
}

fn size_in(job: Job, row: Size, dimension: Str) -> Mm {
  if dimension == "length" { job.parts[row].finished.length } else { job.parts[row].finished.width }
}

fn retype(edit parts: List<Part>, row: Size, dimension: Str, size: Length) {
  edit finished = parts[row].finished
  if dimension == "length" { finished.length = size } else { finished.width = size }
}

// Makes the change by hand, from words such as "Saves 2: 610 → 608, width of #1". Returns the job,
// and how many sheets of each material it should save.
fn follow_advice(job: Job, advice: Str) -> (Job, List<Int>) {
  (saved, some(rest)) =
    advice.trim_prefix("Saves ").cut_text(": ") else panic("{advice} isn't advice")
  clauses = rest.split_text(", ")
  (change, count) = clauses[0].cut_text(" in ")
  [from, "→", to] = change.words().list() else panic("{advice} isn't advice")
  if clauses.size > 2 { expect count == "{clauses.size - 1} places" } else { expect count is none }

  var parts = copy job.parts
  for clause in clauses[1..] {
    [dimension, "of", label] = clause.words().list() else panic("{clause} isn't a size")
    row = (label.trim_prefix("#").to_int() else panic("{label} isn't a part")) - 1
    expect Mm.read(from) == size_in(job, row, dimension)
    retype(edit parts, row, dimension, Mm.read(to) else panic("{to} isn't a size"))
  }

  // It's one size of one part, or that size wherever it occurs in the parts that fit.
  var sharers = 0
  for row in 0..job.parts.size {
    if job.is_too_large(row) { continue }
    sharers += ["length", "width"].count(dimension => Mm.read(from) == size_in(job, row, dimension))
  }

  expect clauses.size - 1 == 1 or clauses.size - 1 == sharers
  (Job { ..job, parts }, read_saved(job, saved))
}

// Reads "2" in a job with one material, and "1 of Carcass and 2 of Oak" in any other.
fn read_saved(job: Job, words: Str) -> List<Int> {
  var counts = List.filled(job.materials.size, 0)
  for phrase in words.split_text(" and ") {
    (count, name) = phrase.cut_text(" of ")
    expect (name is none) == (job.materials.size == 1)
    material = job.materials.find_where(each => name is none or name == each.name)
    counts[material else panic("{phrase} has no material")] += count.to_int()
      else panic("{phrase} has no count")
  }

  counts
}

fn expect_advice_is_true(search: Search) {
  for saving in search.found {
    (retyped, saved) = follow_advice(search.job, search.describe(saving))
    expect reduce(search.job, saving.reduction) == retyped
    expect saved.sum() > 0
    for material, count in Quote.new(retyped).sheet_counts() {
      expect saved[material] >= 0 and count == search.sheet_counts[material] - saved[material]
    }
  }
}

test "a size that's shared isn't reduced in a part that's too large" {
  search = search_all(job_of([part_of(2400, 616), part_of(2500, 616), part_of(2300, 616)]))
  expect search.found.size == 1
  expect_advice_is_true(search)
}

// No sheet is missed that would be saved by taking the most off any one size.
fn expect_none_is_missed(search: Search) {
  job = search.job
  fewest = (search.found.first()?.sheet_counts else search.sheet_counts).sum()
  for row in 0..job.parts.size {
    if job.is_too_large(row) { continue }
    for dimension in ["length", "width"] {
      size = size_in(job, row, dimension)
      var parts = copy job.parts
      retype(edit parts, row, dimension, size - Mm.units(100 * min(10, size.units / 2000)))
      expect Quote.new(Job { ..job, parts }).sheet_count() >= fewest
    }
  }
}

test "a saving's words say just what it changes and saves, and no plain one is missed" (
  real: RealJob,
) {
  search = search_all(short_job(real))
  expect_advice_is_true(search)
  expect_none_is_missed(search)
}

test "no reduction is suggested for order A, which fits 7 sheets as it is" {
  expect search_all(order_a()).found.is_empty()
}

fn advice_for(job: Job) -> List<Text> {
  search = search_all(job)
  expect_advice_is_true(search)
  search.found.map(saving => search.describe(saving))
}

test "a size is reduced across materials, and the saving says what it saves of each" {
  var materials = copy three_materials().materials
  materials[2].strip = 1
  job = Job {
    ..three_materials(),
    materials,
    parts: three_materials().parts.map(part => Part { ..part, name: "" }),
  }

  expect Quote.new(job).sheet_counts() == [2, 1, 2]
  expect advice_for(job) == [
    "Saves 1 of Carcass and 1 of Oak: 612 → 609 in 2 places, width of #1, width of #3",
    "Saves 1 of Oak: 612 → 610, width of #3",
    "Saves 1 of Carcass: 612 → 609, width of #1",
  ]
}

fn back(length: Length, width: Length, quantity: job.Quantity) -> Part {
  part_of(length, width, quantity, :free, material: 1)
}

test "a reduction that would raise one material's count isn't offered, though the total falls" {
  parts = [
    part_of(1200, 612, 8, edging: one_side),
    part_of(1200, 612, 8, material: 2),
    back(612, 100, 20),
    back(210, 110, 40),
    back(620, 240, 40),
    back(870, 220, 40),
  ]

  search = search_all(Job { ..three_materials(), parts })
  expect search.sheet_counts == [4, 10, 4]
  expect_advice_is_true(search)

  places = [
    Place { row: 0, dimension: :width },
    Place { row: 1, dimension: :width },
    Place { row: 2, dimension: :length },
  ]
  to_608 = Reduction { places, from: 612, millimetres: 4 }
  expect reduce(search.job, to_608).map(job => Quote.new(job).sheet_counts()) == [2, 11, 2]
  expect search.found.all(saving => saving.reduction != to_608)
  expect search.found.any(saving => {
    search.describe(saving).starts_with("Saves 2 of Carcass and 2 of Oak: 612 → 607 in 3 places")
  })
}

test "a saving in one material doesn't hide as large a saving in another" {
  reduction = Reduction { places: [Place { row: 0, dimension: :width }], from: 612, millimetres: 4 }
  saving = Saving { reduction, sheet_counts: [1, 2] }
  expect not saving.is_as_good_as(Saving { ..saving, sheet_counts: [2, 1] })
  expect saving.is_as_good_as(Saving { ..saving, sheet_counts: [1, 3] })
}

// The first two rows get the same width, so that it's often shared between materials.
test "a saving's words are true of each material, and no plain one is missed" (
  mixed: RealMixedJob,
) {
  job = mixed.job()
  var parts = job.parts.first_items(2).map(part => Part { ..part, name: "" })
  parts[1].finished.width = parts[0].finished.width
  materials = List.filled_by(job.materials.size, index => Material {
    ..job.materials[index],
    name: "M{index}",
  })

  search = search_all(Job { ..job, materials, parts })
  expect_advice_is_true(search)
  expect_none_is_missed(search)
}

test "a size that three materials share takes a step for each" {
  parts = List.filled_by(3, material => part_of(1200, 612, 4, material: material))
  materials = List.filled_by(3, index => Material { name: "M{index}" })
  var search = Search.new(Quote.new(Job { materials, parts }))
  for _ in 0..3 {
    expect search.found.is_empty()
    search.step()
  }

  expect search.found.map(saving => saving.sheet_counts) == [[1, 1, 1]]
}

test "a plinth that's too large leaves order C at 39 sheets, with no saving" {
  set_time_limit(120s)
  parts = order_c().parts
  search = search_all(job_of(each(parts + [plinth()], [plinth()] + parts)))
  expect Quote.new(order_c()).sheet_count() == 39
  expect search.sheet_counts == [39] and search.found.is_empty()
}

// The patterns and the savings, with each row numbered as if only the parts that fit were there.
fn outcome_of(job: Job) -> (List<quote.Pattern>, List<Saving>) {
  too_large = job.too_large()
  numbers = List.filled_by(job.parts.size, row => Size(row - too_large.count(other => other < row)))
  quote = Quote.new(job)
  var patterns = List.filled_by(quote.pattern_count(), index => quote.pattern(index))
  for edit pattern in patterns { pattern.sheet.renumber(numbers) }

  var found = copy search_all(job).found
  for edit saving in found {
    for edit place in saving.reduction.places { place.row = numbers[place.row] }
  }

  (patterns, found)
}

test "parts that are too large change no pattern and no saving, wherever they're put" (
  mixed: RealMixedJob,
  seed: u64,
) {
  set_time_limit(120s)
  job = mixed.job()
  fitting = job.parts.filter(part => not part.is_too_large(job.setup(part.material))).first_items(2)

  // Each shares a width with a part that fits, so a saving might take it along.
  var rng = random.new(seed), parts = copy fitting
  for part in fitting {
    oversize = Part { ..part, finished: part.finished.resized(:length, 5000) }
    for _ in 0..rng.between(1, 200) { parts.insert(rng.below(parts.size + 1), oversize) }
  }

  expect outcome_of(Job { ..job, parts }) == outcome_of(Job { ..job, parts: fitting })
}
