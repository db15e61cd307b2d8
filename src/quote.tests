import ./drawn/mixed_jobs { RealMixedJob, SmallMixedJob }
import ./samples { plinth, three_materials }

test "each material is counted by its own sheet and strips, and the total is their sum" {
  quote = Quote.new(three_materials())
  expect quote.sheet_counts() == [2, 1, 1] and quote.sheet_count() == 4
}

test "patterns are counted straight through, and are marked with the table's rows" {
  quote = Quote.new(Job { ..three_materials(), parts: three_materials().parts.reversed() })
  expect quote.pattern_count() == 3

  (row, index, yield): (Size, Size, Size) = each((0, 2, 4), (1, 1, 2), (2, 0, 2))
  pattern = quote.pattern(index)
  expect quote.pattern_with(row) == index
  expect pattern.material == index and pattern.sheet.count(row) == yield
}

test "a part that's too large has no pattern, and the rows below it keep theirs" {
  quote = Quote.new(Job { ..three_materials(), parts: [plinth()] + three_materials().parts })
  expect quote.pattern_with(0) is none and quote.pattern_with(1) == 0
  expect quote.pattern(0).sheet.count(1) == 2
}

fn expect_counts_as_alone(whole: Job, alone: [Job]) {
  counts = alone.map(job => packing.lay_out(job.batch(0)).sheet_count())
  quote = Quote.new(whole)
  expect quote.sheet_counts() == counts and quote.sheet_count() == counts.sum()
}

test "each of up to nine materials takes what it would as a job of its own" (mixed: SmallMixedJob) {
  expect_counts_as_alone(mixed.job(), mixed.jobs())
}

test "each material of a real size takes what it would as a job of its own" (mixed: RealMixedJob) {
  expect_counts_as_alone(mixed.job(), mixed.jobs())
}

test "a change to one material or its parts leaves the others' counts, and is quoted as if afresh" (
  mixed: SmallMixedJob,
  choice: u8,
  erases_parts: Bool,
) {
  job = mixed.job()
  changed = Size(choice) % job.materials.size
  var materials = copy job.materials
  materials[changed].sheet.width = 30
  parts = job.parts.filter(part => not erases_parts or part.material != changed)
  edited = Job { ..job, materials, parts }

  before = Quote.new(job)
  after = before.updated(edited)
  expect after == Quote.new(edited)
  for material, count in before.sheet_counts() {
    expect material == changed or after.sheet_counts()[material] == count
  }
}
