import random
import ./exhaustive

test "two kinds of sheet are mixed, where taking one as often as it goes would cost more" {
  expect fewest([2, 2, 1], 200, 200, max_sheets: 149) == [0, 68, 66]
  expect fewest([2, 2, 1], 200, 200, max_sheets: 133) is none
}

test "a thousand rows of the largest quantity are no harder" {
  expect fewest([2, 2, 1], 49_999_500, 49_999_500, max_sheets: 99_999_000)
    == [0, 16_666_500, 16_666_500]
}

test "half a sheet of each kind doesn't make a sheet" {
  expect fewest([2, 0, 0], 1, 1, max_sheets: 8)?.sum() == 2
}

// What a sheet yields is drawn freely, so it has steps and hollows that few real sheets would.
test "the mix has the parts, on as few sheets as adding one at a time finds" (seed: u64) {
  var rng = random.new(seed)
  for _ in 0..20 {
    tallest = rng.between(1, 30)
    most_seconds =
      List.filled_by(rng.between(2, 31), _ => Size(rng.below(tallest + 1))).sorted().reversed()
    if most_seconds[0] == 0 { continue }

    (firsts, seconds) = (rng.between(1, 300), rng.below(300))
    count = exhaustive.sheets_to_yield(most_seconds.map(most => Int(most)), firsts, seconds)
    expect fewest(most_seconds, firsts, seconds, max_sheets: count - 1) is none

    sheets = fewest(most_seconds, firsts, seconds, max_sheets: count + rng.below(50))
      else panic("that many are enough")
    var firsts_made = 0, room = 0
    for n, repeats in sheets {
      firsts_made += repeats * n
      room += repeats * most_seconds[n]
    }

    expect sheets.sum() == count and firsts_made == firsts and room >= seconds
  }
}
