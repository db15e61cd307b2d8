import ./job { Job }
import ./samples { three_materials }

test "a list is known again by its first two lines" {
  quote = Quote.new(each(Job {}, three_materials()))
  expect is_list(encode(quote, "order.json")) and is_list(encode(quote, "two\nlines.json"))
}

test "an older list whose job's name has a line break can't be told from a note" {
  expect not is_list("Job: two\nlines.json\nCutting list: 1 sheet\n")
}
