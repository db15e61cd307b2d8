// Finds the fewest sheets for two kinds of part by trying every cut and every run of sheets. It's
// slow, and shares no code with the program. Sizes are in hundredths of a millimetre.
import ./job { Grain }

// A size along the sheet's grain, and a size across it.
pub type Board = (Int, Int)

pub data Order { size: Board, grain: Grain, quantity: Size }

// For each number of the first kind from 0 up, the most of the second that can come with it.
type Yield = List<Int>

fn Order.boards(self) -> List<Board> {
  turned = (@size.1, @size.0)
  match @grain {
    :length => [@size]
    :width => [turned]
    :free => [@size, turned]
  }
}

fn Order.fits(self, board: Board) -> Bool {
  @boards().any(own => own.0 <= board.0 and own.1 <= board.1)
}

// Both kinds have to fit the sheet.
pub fn fewest_sheets(sheet: Board, blade: Int, first: Order, second: Order) -> Int {
  sheets_to_yield(sheet_yield(sheet, blade, first, second), first.quantity, second.quantity)
}

pub fn sheets_to_yield(one_sheet: [Int], firsts: Int, seconds: Int) -> Int {
  var so_far: Yield = [0], count = 0
  while not (so_far.get(firsts) is some(most) and most >= seconds) {
    so_far = together(so_far, one_sheet)
    so_far.truncate(firsts + 1)
    count += 1
  }

  count
}

fn together(one: [Int], other: [Int]) -> Yield {
  var both = List.filled(one.size + other.size - 1, 0)
  for i, x in one {
    for j, y in other { both[i + j] = max(both[i + j], x + y) }
  }

  both
}

fn improve(edit best: Yield, other: [Int]) {
  best.grow_to(other.size, 0)
  for i, x in other { best[i] = max(best[i], x) }
}

// How long a line of parts can be, from the shortest up. Parts can be pushed into a corner, so no
// other size of board yields more than the next of these below it.
fn lines(sizes: [Int], blade: Int, room: Int) -> List<Int> {
  var found = Set<Int>(), todo = copy sizes
  while todo.pop() is some(line) {
    if line > room or found.has(line) { continue }
    found.add(line)
    todo.append(sizes.map(size => line + blade + size))
  }

  found.keys().sorted()
}

pub fn sheet_yield(sheet: Board, blade: Int, first: Order, second: Order) -> Yield {
  boards = first.boards() + second.boards()
  lengths = lines(boards.map(board => board.0), blade, sheet.0)
  widths = lines(boards.map(board => board.1), blade, sheet.1)

  var yields = Map<Board, Yield>(), largest: Yield = [0]
  for length in lengths {
    for width in widths {
      var best: Yield = [if second.fits((length, width)) { 1 } else { 0 }]
      if first.fits((length, width)) { best.push(0) }

      for near in lengths {
        rest = lengths.last_where(line => near + blade + line <= length) else break
        improve(edit best, together(yields[(near, width)], yields[(rest, width)]))
      }

      for near in widths {
        rest = widths.last_where(line => near + blade + line <= width) else break
        improve(edit best, together(yields[(length, near)], yields[(length, rest)]))
      }

      yields[(length, width)] = best
      largest = best
    }
  }

  largest
}
