import ./samples { all_edges, job_of, kitchens, plain_part }

fn search_all(job: Job) -> Search {
  var search = Search.new(job, packing.lay_out(job).sheet_count())
  while not search.is_done() { search.step() }
  search
}

fn advice(take parts: List<Part>) -> List<Text> {
  search = search_all(job_of(parts))
  search.found.map(saving => search.describe(saving))
}

test "the smallest reduction that saves a sheet is pointed out" {
  side = Part { ..plain_part(2400, 612, quantity: 2), name: "Side" }
  expect advice([side]) == ["Saves 1: 612 → 608, width of #1 Side"]
}

test "the strips count toward a reduction" {
  expect advice([Part { ..plain_part(2400, 612, quantity: 2), edging: all_edges }])
    == ["Saves 1: 612 → 610, width of #1"]
}

test "parts that share a size are reduced together when one isn't enough" {
  expect advice([plain_part(2400, 616), plain_part(616, 2300, grain: :width)])
    == ["Saves 1: 616 → 608, width of #1, length of #2"]
}

test "a reduction of more than 10 mm, or a twentieth, isn't small" {
  expect advice([plain_part(2400, 618, quantity: 2)]).size == 1
  expect advice([plain_part(2400, 619, quantity: 2)]).is_empty()
  expect advice([plain_part(2400, 60, quantity: 20)]) == ["Saves 1: 60 → 57, width of #1"]
  expect advice([plain_part(2400, 61, quantity: 20)]).is_empty()
}

test "a part isn't reduced to nothing" {
  parts = [Part { ..plain_part(2400, 41), edging: all_edges }, plain_part(2400, 1220)]
  search = search_all(Job { setup: job.Setup { strip: 20 }, parts })
  expect search.found.all(saving => saving.reduction.from != 41)
}

test "nothing is suggested for an empty job, or for a part that's too large" {
  expect advice([]).is_empty() and advice([plain_part(2441, 600, quantity: 4)]).is_empty()
}
