// Finds the fewest sheets for two kinds of part by trying every cut and every run of sheets. It's
// slow, and shares no code with the program. Sizes are in hundredths of a millimetre.
import ./job { Grain }

// A size along the sheet's grain, and a size across it.
pub type Board = (Int, Int)

// One kind of part, with its cutting size and how many are needed.
pub data Kind { size: Board, grain: Grain, quantity: Size }

// For each number of the first kind from 0 up, the most of the second that can come with it.
type Yield = List<Int>

fn Kind.boards(self) -> List<Board> {
  turned = (@size.1, @size.0)
  match @grain {
    :length => [@size]
    :width => [turned]
    :free => [@size, turned]
  }
}

fn Kind.fits(self, board: Board) -> Bool {
  @boards().any(own => own.0 <= board.0 and own.1 <= board.1)
}

// Both kinds have to fit the sheet.
pub fn fewest_sheets(sheet: Board, blade: Int, first: Kind, second: Kind) -> Int {
  sheets_to_yield(sheet_yield(sheet, blade, first, second), first.quantity, second.quantity)
}

pub fn sheets_to_yield(one_sheet: [Int], firsts: Int, seconds: Int) -> Int {
  var so_far: Yield = [0], count = 0
  while not (so_far.get(firsts) is some(most) and most >= seconds) {
    before = copy so_far
    improve(edit so_far, before, one_sheet)
    so_far.truncate(firsts + 1)
    count += 1
  }

  count
}

// Raises `best` to what these two yield together, wherever that's more.
fn improve(edit best: Yield, one: [Int], other: [Int]) {
  best.grow_to(one.size + other.size - 1, 0)
  for i, x in one {
    for j, y in other { best[i + j] = max(best[i + j], x + y) }
  }
}

// How long a line of parts can be, from the shortest up. Parts can be pushed into a corner, so no
// other size of board yields more than the next of these below it.
fn lines(sizes: [Int], blade: Int, room: Int) -> List<Int> {
  var found = Set<Int>(), todo = copy sizes
  while todo.pop() is some(line) {
    if line > room or found.has(line) { continue }
    found.add(line)
    todo.append(sizes.map(size => line + blade + size))
  }

  found.keys().sorted()
}

// The ways to cut the line at this index in two, as the indexes of the shorter and the longer.
fn cuts_of(all: [Int], index: Size, blade: Int) -> List<(Int, Int)> {
  var cuts = List<(Int, Int)>()
  for near, size in all {
    rest = all.partition_point(line => size + blade + line <= all[index]) - 1
    if rest >= near { cuts.push((near, rest)) }
  }

  cuts
}

pub fn sheet_yield(sheet: Board, blade: Int, first: Kind, second: Kind) -> Yield {
  boards = first.boards() + second.boards()
  lengths = lines(boards.map(board => board.0), blade, sheet.0)
  widths = lines(boards.map(board => board.1), blade, sheet.1)
  rips = List.filled_by(widths.size, j => cuts_of(widths, j, blade))

  // There's one for each of those lengths with each of those widths.
  var yields = List<List<Yield>>()
  for i, length in lengths {
    crosscuts = cuts_of(lengths, i, blade)
    yields.push([])
    for j, width in widths {
      var best: Yield = [if second.fits((length, width)) { 1 } else { 0 }]
      if first.fits((length, width)) { best.push(0) }
      for (near, rest) in crosscuts { improve(edit best, yields[near][j], yields[rest][j]) }
      for (near, rest) in rips[j] { improve(edit best, yields[i][near], yields[i][rest]) }
      yields[i].push(best)
    }
  }

  yields[lengths.size - 1][widths.size - 1]
}
