// Finds all that one sheet can yield of two kinds of part, and saws it.
//
// A block is a rectangle that edge-to-edge cuts turn into so many parts of each kind. It's either
// one part, or two smaller blocks with the blade between them, so joining the blocks in every way
// misses nothing. One is only dropped if another for the same parts is no longer and no wider.
import ./batch { Batch }
import ./job { Setup }
import ./layout { is_cut_for }
import ./measure { Dimension, Length, Shape }
import ./sheet { Sheet }

// The shapes that a kind of part may have on the sheet, and how many of it are needed.
pub data Need { shapes: List<Shape>, quantity: Size }

// The cut that parts a block's two halves. The near half measures `size` in `dimension`, and has
// these numbers of the two kinds.
data Join { dimension: Dimension, size: Length, firsts: Size, seconds: Size }

// A single part has no join.
data Block { shape: Shape, join: Join? = none }
  where join is not some(cut) or cut.size < shape.along(cut.dimension)

// The blocks for the same parts, from the shortest to the narrowest.
type Options = List<Block>

// `options[firsts][seconds]` is for that many parts of the two kinds. Each list stops at the most
// that fit a sheet or are needed.
pub type Blocks { setup: Setup, options: List<List<Options>> }

pub fn Blocks.new(setup: Setup, first: Need, second: Need) -> Blocks {
  var blocks = Blocks { setup, options: [] }
  for firsts in 0..=first.quantity {
    for seconds in 0..=second.quantity {
      options = match (firsts, seconds) {
        (1, 0) => single_parts(first.shapes)
        (0, 1) => single_parts(second.shapes)
        else => blocks.joined(firsts, seconds)
      }

      if options.is_empty() and firsts + seconds > 0 { break }
      if seconds == 0 { blocks.options.push([]) }
      blocks.options[firsts].push(options)
    }

    if blocks.options.size == firsts { break }
  }

  blocks
}

// For each number of the first kind from 0 up, the most of the second that fit a sheet with it.
pub fn Blocks.most_seconds(self) -> List<Size> { @options.map(line => Size(line.size - 1)) }

fn single_parts(shapes: [Shape]) -> Options {
  var options = Options()
  for shape in shapes { offer(edit options, Block { shape }) }
  options
}

// The blocks for fewer parts have to be known.
fn Blocks.joined(self, firsts: Size, seconds: Size) -> Options {
  var options = Options()
  for near_firsts in 0..=firsts {
    for near_seconds in 0..=seconds {
      // The halves could change places, so the near one needn't have more parts than the far one.
      if not (0 < 2 * (near_firsts + near_seconds) <= firsts + seconds) { continue }
      near = @options.get(near_firsts)?.get(near_seconds) else return []
      far = @options.get(firsts - near_firsts)?.get(seconds - near_seconds) else return []
      for dimension in Dimension.all {
        each_pair(near, far, dimension, (one, other) => {
          size = one.along(dimension)
          span = size + @setup.blade + other.along(dimension)
          if span > @setup.sheet.along(dimension) { return }
          across = dimension.other()
          broader = if one.along(across) > other.along(across) { one } else { other }
          join = Join { dimension, size, firsts: near_firsts, seconds: near_seconds }
          offer(edit options, Block { shape: broader.resized(dimension, span), join })
        })
      }
    }
  }

  options
}

// Visits the pairs that are worth putting end to end in `dimension`. It starts with the shortest
// that way. A longer pair is only of use if it's narrower, so it's the broader half that gives way.
fn each_pair(near: [Block], far: [Block], dimension: Dimension, visit: fn(Shape, Shape)) {
  var i = 0, j = 0
  while i < near.size and j < far.size {
    (one, other) = match dimension {
      :length => (near[i].shape, far[j].shape)
      :width => (near[near.size - 1 - i].shape, far[far.size - 1 - j].shape)
    }

    visit(one, other)
    if one.along(dimension.other()) > other.along(dimension.other()) { i += 1 } else { j += 1 }
  }
}

fn offer(edit options: Options, block: Block) {
  after = options.partition_point(other => other.shape.length <= block.shape.length)
  if after > 0 and options[after - 1].shape.width <= block.shape.width { return }
  options.insert(after, block)
  options.retain(other => other.shape == block.shape or not block.shape.fits_in(other.shape))
}

// `firsts` and `seconds` have a row for each part that's wanted, and those have to fit a sheet.
pub fn Blocks.saw(self, batch: Batch, firsts: [Size], seconds: [Size]) -> Sheet {
  require firsts.size + seconds.size > 0
  claim is_cut_for(batch, result)
  claim every row: Size {
    result.count(row) == times_in(firsts, row) + times_in(seconds, row)
  }

  var sheet = Sheet.new(batch.setup.sheet, batch.setup.blade)
  @saw_board(batch, edit sheet, 0, firsts, seconds)
  sheet
}

spec fn times_in(rows: [Size], row: Size) -> Int { rows.count(each => each == row) }

fn Blocks.saw_board(
  self,
  batch: Batch,
  edit sheet: Sheet,
  board: Size,
  firsts: [Size],
  seconds: [Size],
) {
  proved require is_cut_for(batch, sheet) and sheet.is_offcut(board)
  claim is_cut_for(batch, sheet)
  claim every row: Size {
    sheet.count(row) == (old sheet).count(row) + times_in(firsts, row) + times_in(seconds, row)
  }

  claim keeps_other_pieces(old sheet, sheet, board)
  decreases sheet.pieces[board].rect.shape.length.units + sheet.pieces[board].rect.shape.width.units

  if firsts + seconds is [row] { return saw_part(batch, edit sheet, board, row) }

  room = sheet.pieces[board].rect.shape
  block = @options[firsts.size][seconds.size].first_where(each => each.shape.fits_in(room))
  join = block?.join else panic("the parts fit their board")
  near = sheet.cut(board, join.dimension, join.size)
  if near == board { panic("there's wood left for the far half") }
  @saw_board(batch, edit sheet, near, firsts[..join.firsts], seconds[..join.seconds])
  @saw_board(batch, edit sheet, board, firsts[join.firsts..], seconds[join.seconds..])
}

fn saw_part(batch: Batch, edit sheet: Sheet, board: Size, row: Size) {
  proved require is_cut_for(batch, sheet) and sheet.is_offcut(board)
  claim is_cut_for(batch, sheet) and keeps_other_pieces(old sheet, sheet, board)
  claim every other: Size {
    sheet.count(other) == (old sheet).count(other) + if other == row { 1 } else { 0 }
  }

  room = sheet.pieces[board].rect.shape
  shapes = batch.orientations(row)
  shape = shapes.first_where(each => each.fits_in(room)) else panic("the part fits its board")
  prove row < batch.parts.size and batch.accepts(row, shape)
  spec before = sheet
  strip = sheet.cut(board, :length, shape.length)
  prove every other: Size { sheet.count(other) == before.count(other) }
  piece = sheet.cut(strip, :width, shape.width)
  prove every other: Size { sheet.count(other) == before.count(other) }
  sheet.mark(piece, row)
}

spec fn keeps_other_pieces(before: Sheet, after: Sheet, board: Size) -> Bool {
  after.pieces.size >= before.pieces.size
    and every number, piece in before.pieces { number == board or after.pieces[number] == piece }
}
