import ./samples { job_m }

test "each material is counted by its own sheet and strips, and the total is their sum" {
  quote = Quote.new(job_m())
  expect quote.sheet_counts() == [2, 1, 1] and quote.sheet_count() == 4
}

test "patterns are counted straight through, and are marked with the table's rows" {
  quote = Quote.new(Job { ..job_m(), parts: job_m().parts.reversed() })
  expect quote.pattern_count() == 3

  (row, index, yield): (Size, Size, Size) = each((0, 2, 4), (1, 1, 2), (2, 0, 2))
  pattern = quote.pattern(index)
  expect quote.pattern_with(row) == index
  expect pattern.material == index and pattern.sheet.count(row) == yield
}
