import ./samples { all_edges, job_of, part_of }

fn door_size(edging: Edging) -> Text { "{part_of(720, 400, edging: edging).cutting_size(0.45)}" }

test "a strip on a side narrows the part, and one on an end shortens it" {
  expect door_size(Edging {}) == "720 × 400"
  expect door_size(Edging { first_side: true }) == "720 × 399.55"
  expect door_size(Edging { second_end: true }) == "719.55 × 400"
  expect door_size(all_edges) == "719.1 × 399.1"
}

test "a job can't hold a part that's all strip" {
  expect Job.checked(3.2, Job {}.materials, [part_of(720, 2, edging: all_edges)]) is none
  expect Job.checked(3.2, Job {}.materials, [part_of(720, 2.01, edging: all_edges)]) is not none
}

fn orientations_of(part: Part) -> Text { "{job_of([part]).batch(0).orientations(0)}" }

test "only a part with a free grain may lie either way" {
  expect orientations_of(part_of(720, 400, grain: :length)) == "[720 × 400]"
  expect orientations_of(part_of(720, 400, grain: :width)) == "[400 × 720]"
  expect orientations_of(part_of(720, 400, grain: :free)) == "[720 × 400, 400 × 720]"
  expect orientations_of(part_of(400, 400, grain: :free)) == "[400 × 400]"
}

test "a part that would only fit against its grain is too large" {
  expect job_of([part_of(600, 2000, grain: :length)]).is_too_large(0)
  expect job_of([part_of(2000, 600, grain: :width)]).is_too_large(0)
  expect not job_of([part_of(600, 2000, grain: :free)]).is_too_large(0)
}

test "it's the cutting size that has to fit" {
  expect job_of([part_of(2440.01, 1220)]).is_too_large(0)
  expect not job_of([part_of(2442, 1222, edging: all_edges)]).is_too_large(0)
}

fn label_for(name: Name) -> Text { job_of([part_of(720, 400, name: name)]).label(0) }

test label_for {
  ""                    => "#1"
  "Cupboard door, 24\"" => "#1 Cupboard door, 24\""
  "board B"             => "#1 “board B”"
  "Drawer #2"           => "#1 “Drawer #2”"
  "The “Hạ Long” top"   => "#1 “The “Hạ Long”” top”"
}
