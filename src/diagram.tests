import ./drawn/small_jobs { SmallJob }
import ./packing
import ./samples { job_of, part_of }

test "parts are drawn to scale with as much of a label as fits, and offcuts are shaded" {
  job = job_of([part_of(1200, 600, name: "Door"), part_of(300, 600, name: "Rail")])
  var sheet = Sheet.new(job.setup(0).sheet, job.setup(0).blade)
  strip = sheet.cut(0, :width, 600)
  sheet.mark(sheet.cut(strip, :length, 1200), 0)
  sheet.mark(sheet.cut(strip, :length, 300), 1)

  var frame = Frame.new((40, 7))
  draw(edit frame, job, sheet, none)
  expected = """
    ┌───────────┬──┬────────┐
    │  #1 Door  │#2│░░░░░░░░│
    │1200 × 600 │  │░░░░░░░░│
    ├───────────┴──┘░░░░░░░░│
    │░░░░░░░░░░░░░░░░░░░░░░░│
    │░░░░░░░░░░░░░░░░░░░░░░░│
    └───────────────────────┘
    """

  expect frame.text().trim_end() == expected
}

test "any sheet can be drawn at any size" (small: SmallJob, columns: u8, rows: u8) {
  job = small.job()
  for pattern in packing.lay_out(job.batch(0)).patterns.first_items(2) {
    var frame = Frame.new((Int(columns), Int(rows)))
    draw(edit frame, job, pattern.sheet, 0)
  }
}
