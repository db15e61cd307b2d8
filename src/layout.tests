import ./samples { batch_of, job_of, part_of }

// Crosscuts a sheet into the parts in these rows, which are as wide as it is.
fn sheet_with(batch: Batch, rows: [Size]) -> Sheet {
  var sheet = Sheet.new(batch.setup.sheet, batch.setup.blade)
  for row in rows {
    sheet.mark(sheet.cut(0, :length, batch.cutting_size(row).length), row)
  }

  sheet
}

test "a sheet is repeated until it would make a spare" {
  batch = batch_of([part_of(700, 1220, quantity: 7), part_of(900, 1220, quantity: 4)])
  var layout = Layout.new(batch)
  _ = layout.add(sheet_with(batch, [0, 0, 1]))
  expect layout.sheet_count() == 3 and layout.missing == [1, 1] and not layout.is_complete()
  _ = layout.add(sheet_with(batch, [0, 1]))
  expect layout.sheet_count() == 4 and layout.is_complete()
}

test "a sheet is repeated no more often than it's asked to be" {
  batch = batch_of([part_of(700, 1220, quantity: 7)])
  var layout = Layout.new(batch)
  _ = layout.add(sheet_with(batch, [0, 0]), at_most: 2)
  expect layout.sheet_count() == 2 and layout.missing == [3]
}

test "a pattern can be taken out, and a sheet that's added again joins its own pattern" {
  batch = batch_of([part_of(700, 1220, quantity: 7), part_of(900, 1220, quantity: 4)])
  var layout = Layout.new(batch)
  _ = layout.add(sheet_with(batch, [0, 0, 1]))
  _ = layout.add(sheet_with(batch, [0, 1]))
  layout.remove(0)
  expect layout.sheet_count() == 1 and layout.missing == [6, 3]
  expect layout.add(sheet_with(batch, [0, 1])) == 0
  expect layout.patterns.map(pattern => pattern.repeats) == [4] and layout.missing == [3, 0]
}

test "a part that's too large is listed, and isn't waited for" {
  job = job_of([part_of(700, 400), part_of(3000, 400, quantity: 2)])
  expect job.too_large() == [1] and Layout.new(job.batch(0)).missing == [1]
}

test "a sheet isn't accepted for a batch whose part it has turned" {
  sheet = sheet_with(batch_of([part_of(700, 1220)]), [0])
  claim is_cut_for(batch_of([part_of(1220, 700, grain: :free)]), sheet)
  claim not is_cut_for(batch_of([part_of(1220, 700, grain: :length)]), sheet)
}
