import sim
import system { FakeDisk, FakeLog }
import tasks
import ./drawn/small_jobs { SmallJob }
import ./samples { kitchens, three_materials }

with Fs, Disk, FileInfo, FileControl = FakeDisk.new(), Log = FakeLog.new()

const path: Path = "order.json"

fn saved_job() -> Job { JobFile.load(path).job() }

test "a job reads back as it was saved" (small: SmallJob) {
  expect json.decode_saved<Job>(encode(small.job())) == small.job()
}

test "each part's material is saved" {
  expect json.decode_saved<Job>(encode(three_materials())) == three_materials()
}

test "a file may leave out what has a default" {
  io.save(path, `{"parts": [{"finished": {"length": 720, "width": 560.5}}]}`)
  expect saved_job() == samples.job_of([samples.part_of(720, 560.5)])
}

test "a file that isn't a valid job is refused" {
  io.save(
    path,
    each(
      "shopping list",
      `{"name": "another program's file"}`,
      `{"parts": [{"finished": {"length": 0, "width": 5}}]}`,
      `{"parts": [{"finished": {"length": 5, "width": 5}, "name": "\u001b[2J"}]}`,
      `{"parts": [{"finished": {"length": 5, "width": 1}, "edging": {"first_side": true}}]}`,
    ),
  )

  expect saved_job() fails json.Error { .. }
}

test "a file whose materials aren't valid is refused" {
  tenfold = List.filled_by(10, index => "\{\"name\": \"{index}\"}").join(", ")
  part = `"finished": {"length": 5, "width": 2}, "edging": {"first_side": true}`
  fields = each(
    `"materials": []`,
    "\"materials\": [{tenfold}]",
    `"materials": [{"name": " "}]`,
    `"materials": [{"name": "Oak"}, {"name": "oak "}]`,
    `"parts": [{` + part + `, "material": 1}]`,
    `"materials": [{"name": "A"}, {"name": "B", "strip": 2}], "parts": [{`
      + part
      + `, "material": 1}]`,
  )

  io.save(path, `{"stet_version": 2, "parts": [{` + part + `}]}`)
  expect saved_job().parts.size == 1
  io.save(path, `{"stet_version": 2, ` + fields + `}`)
  expect saved_job() fails json.Error { .. }
}

test "of two runs that save at once, one is told, and the other's work is kept" {
  outcomes = tasks.map([1, 2], count => {
    var file = JobFile.empty()
    file.save(path, kitchens(count)) catch ChangedElsewhere(_) { return false }
    true
  })

  expect outcomes.count(is_saved => is_saved) == 1
  expect saved_job() == kitchens(if outcomes[0] { 1 } else { 2 })
}

test "whatever the disk does, the file holds a whole job, and a later save succeeds" {
  var file = JobFile.empty()
  file.save(path, kitchens(1))
  simulate(() => {
    for count in [2, 3] {
      file.save(path, kitchens(count)) catch io.Error(_) {}
    }
  })

  expect [1, 2, 3].any(count => saved_job() == kitchens(count))
  file.save(path, kitchens(1))
  expect saved_job() == kitchens(1)
}

test "parts that are taken back after a new job's first save don't stay in the file" {
  var file = JobFile.empty()
  simulate(() => {
    file.save(path, kitchens(1)) catch io.Error(_) {}
  })

  file.save(path, Job {})
  expect not io.exists(path) or saved_job() == Job {}
}
