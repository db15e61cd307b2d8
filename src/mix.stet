// Shares two kinds of part among the fewest sheets, given what one sheet can yield.
//
// Sort some sheets by how many of the first kind they have, and deal them into two stacks in turn.
// The stack that's dealt to first then has at least half of those parts, and is ahead by no more
// than one sheet's worth. So only a few ways to halve an order have to be tried, and the same for
// each half. The work grows with the number of digits in the quantities, and the answer is exact.

// `sheets[n]` is how many of the sheets have n of the first kind. Between them they have room for
// `seconds` of the second.
data Mix { sheets: List<Size>, seconds: Size }

// `known` has the best mix for each number of sheets and of the first kind on them.
type Search { most_seconds: [Size], known: Map<(Size, Size), Mix> = Map() }

// A sheet with n of the first kind has room for `most_seconds[n]` of the second. Returns how many
// sheets to cut with each n, or none if it takes more than `max_sheets`.
pub fn fewest(most_seconds: [Size], firsts: Size, seconds: Size, max_sheets: Int) -> List<Size>? {
  require most_seconds.size > 1 and firsts > 0

  var search = Search { most_seconds }
  var low = firsts.ceil_div(search.most_firsts()), high = max_sheets
  if high < low or search.room(high, firsts) < seconds { return none }
  while low < high {
    middle = (low + high) / 2
    if search.room(middle, firsts) < seconds { low = middle + 1 } else { high = middle }
  }

  search.known[(high, firsts)].sheets
}

fn Search.most_firsts(self) -> Size { @most_seconds.size - 1 }

// The most of the second kind that fit on this many sheets, with just this many of the first.
fn Search.room(edit self, count: Size, firsts: Size) -> Size {
  require count >= 1
  decreases (count, 1)

  if @known.get((count, firsts)) is some(mix) { return mix.seconds }
  mix = if count == 1 { @one_sheet(firsts) } else { @best_halves(count, firsts) }
  @known[(count, firsts)] = mix
  mix.seconds
}

fn Search.one_sheet(self, firsts: Size) -> Mix {
  sheets = List.filled_by(@most_seconds.size, n => Size(if n == firsts { 1 } else { 0 }))
  Mix { sheets, seconds: @most_seconds[firsts] }
}

fn Search.best_halves(edit self, count: Size, firsts: Size) -> Mix {
  require count >= 2
  decreases (count, 0)

  (larger, smaller) = (count - count / 2, count / 2)
  least = max(firsts.ceil_div(2), firsts - smaller * @most_firsts())
  most = min((firsts + @most_firsts()) / 2, min(firsts, larger * @most_firsts()))

  var best = least, seconds = 0
  for share in least..=most {
    room = @room(larger, share) + @room(smaller, firsts - share)
    if room > seconds { (best, seconds) = (share, room) }
  }

  (one, other) = (@known[(larger, best)].sheets, @known[(smaller, firsts - best)].sheets)
  Mix { sheets: List.filled_by(one.size, n => one[n] + other[n]), seconds }
}
