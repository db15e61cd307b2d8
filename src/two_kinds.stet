// Lays out a batch of one or two kinds of part on the fewest sheets that edge-to-edge cuts allow.
import ./batch { Batch }
import ./blocks { Blocks, Need }
import ./layout { Layout }
import ./mix

// A part that's smaller than this share of the sheet leaves too many ways to fill one.
const smallest_share = 30

// The rows of each kind, which have the same cutting size and grain. The second may have none. By
// area, a sheet holds `most_per_sheet` of the smaller kind.
pub data Kinds { first: List<Size>, second: List<Size>, most_per_sheet: Int }

// Returns none if there are no kinds or more than two, or one is too small. Their order doesn't
// depend on how the table is arranged, so neither do the cuts.
pub fn kinds_of(batch: Batch) -> Kinds? {
  rows: List<Size> = List.filled_by(batch.parts.size, row => row)
  smallest = try rows.map(row => batch.cutting_size(row).area()).min()
  if smallest_share * smallest < batch.setup.sheet.area() { return none }
  most_per_sheet = batch.setup.sheet.area() / smallest

  kind_of = rows.map(row => {
    size = batch.cutting_size(row)
    (-size.area(), size.length, Int(batch.parts[row].grain))
  })

  sorted = rows.sorted_by(row => (kind_of[row], batch.parts[row].quantity))
  match sorted.chunks_by(row => kind_of[row]) {
    [first] => Kinds { first, second: [], most_per_sheet }
    [first, second] => Kinds { first, second, most_per_sheet }
    else => none
  }
}

// Laying these out was measured to take up to about this many of the search's steps. Most of it
// goes to trying each count of the two kinds with each way to split that in two.
pub fn Kinds.steps(self) -> Int { 5 * @most_per_sheet.pow(4) }

pub fn lay_out(batch: Batch, kinds: Kinds) -> Layout {
  claim result.batch == batch and result.is_complete()
  claim terminates

  part_count = batch.parts.sum(part => part.quantity)
  lay_out_within(batch, kinds, max_sheets: part_count) else panic("a sheet for each part is enough")
}

// Returns none, without sawing any sheet, if the fewest are more than `max_sheets`.
pub fn lay_out_within(batch: Batch, kinds: Kinds, max_sheets: Int) -> Layout? {
  claim if result is some(layout) { layout.batch == batch and layout.is_complete() }
  claim if result is some(layout) {
    layout.sheet_count() returns _ and layout.sheet_count() <= max_sheets
  }

  claim terminates

  (first, second) = (need_of(batch, kinds.first), need_of(batch, kinds.second))
  blocks = Blocks.new(batch.setup, first, second)
  most_seconds = blocks.most_seconds()
  sheets = try mix.fewest(most_seconds, first.quantity, second.quantity, max_sheets)

  var layout = Layout.new(batch)
  for count, repeats in sheets {
    goal = layout.sheet_count() + repeats
    while layout.sheet_count() < goal {
      decreases layout.missing.sum()

      var left = copy layout.missing
      firsts = take_parts(kinds.first, count, edit left)
      seconds = take_parts(kinds.second, most_seconds[count], edit left)
      sheet = blocks.saw(batch, firsts, seconds)
      prove sheet.count((firsts + seconds)[0]) > 0
      _ = layout.add(sheet, at_most: goal - layout.sheet_count())
    }
  }

  if not layout.is_complete() { panic("the mix has room for every part") }
  if layout.sheet_count() > max_sheets { panic("the mix is within the limit") }
  layout
}

fn need_of(batch: Batch, rows: [Size]) -> Need {
  shapes = rows.first().map(row => batch.orientations(row)) else []
  Need { shapes, quantity: rows.sum(row => batch.parts[row].quantity) }
}

// Takes `count` parts of these rows from what's `left`, or as many as there are. Returns a row for
// each.
fn take_parts(rows: [Size], count: Size, edit left: List<Size>) -> List<Size> {
  claim left.size == (old left).size and every row in result { row < left.size }
  claim every row in 0..left.size {
    result.count(each => each == row) + left[row] == (old left)[row]
  }

  var parts = List<Size>()
  for row in rows {
    while left[row] > 0 and parts.size < count {
      parts.push(row)
      left[row] -= 1
    }
  }

  parts
}
