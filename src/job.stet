// What the estimator enters, and the cutting sizes that follow from it.
import json { Json }
import ./measure { Dimension, Length, Mm, Shape, Thickness }

pub type Name = Text where is_printable(it), "can't have a control character"
pub type Quantity = Int where 1 <= it <= 99_999

// Which of a part's dimensions the grain has to run along.
pub type Grain = length | width | free

// The edges that get a strip. The sides run along the part's length, and the ends run across it.
pub data Edging {
  first_side: Bool = false,
  second_side: Bool = false,
  first_end: Bool = false,
  second_end: Bool = false,
}

pub data Part {
  name: Name = "",
  finished: Shape,
  quantity: Quantity = 1,
  grain: Grain = :length,
  edging: Edging = Edging {},
}

pub data Setup {
  sheet: Shape = Shape { length: 2440, width: 1220 },
  blade: Thickness = 3.2,
  strip: Thickness = 1,
}

// Every part of a job has a size to be cut to.
pub data Job { setup: Setup = Setup {}, parts: List<Part> = [] }
  where parts.all(part => part.has_wood_left(setup.strip)), "a part is no larger than its strips"

// Parts that are laid out together, on one kind of sheet. For now, that's a whole job.
pub type Batch = Job

pub Edging is Json
pub Job is Json { is_saved = true }

pub fn is_printable(text: Str) -> Bool { text.chars.all(char => not char.is_unsafe_to_print()) }

// L marks a strip that runs along the length and W one that runs along the width, as in "L·WW".
pub Edging is Shown {
  fn text(self) -> Text {
    marks = [(@first_side, "L"), (@second_side, "L"), (@first_end, "W"), (@second_end, "W")]
    marks.map(((is_covered, letter)) => if is_covered { letter } else { "·" }).join("")
  }
}

// How a part is referred to, as in "#3 Shelf". Names may be missing or repeated.
pub fn Job.label(self, row: Size) -> Text {
  name = @parts[row].name
  shown: Text = if could_be_misread(name) { "“{name.replace("”", "””")}”" } else { name }
  "#{row + 1} {shown}".trim()
}

// Without quotes, a part named "Side; rest: #2" would tell the sawyer that a cut also makes part 2.
fn could_be_misread(name: Str) -> Bool {
  name.chars.any(char => char is '#' | ';' | ':' | '→' | '“' | '”')
    or name.words().any(word => word == "board" or word == "offcut")
}

// Returns none if the strips would take up all of some part.
pub fn Job.checked(setup: Setup, take parts: List<Part>) -> Job? {
  if parts.all(part => part.has_wood_left(setup.strip)) { Job { setup, parts } } else { none }
}

// The strips on the ends add to the length, and those on the sides add to the width.
fn Part.size_without_strips(self, dimension: Dimension, strip: Thickness) -> Mm {
  (first, second) = match dimension {
    :length => (@edging.first_end, @edging.second_end)
    :width => (@edging.first_side, @edging.second_side)
  }

  var size: Mm = @finished.along(dimension)
  if first { size -= strip }
  if second { size -= strip }
  size
}

pub fn Part.has_wood_left(self, strip: Thickness) -> Bool {
  @size_without_strips(:length, strip) > 0 and @size_without_strips(:width, strip) > 0
}

spec fn thickness_if(is_covered: Bool, strip: Thickness) -> Thickness {
  if is_covered { strip } else { 0 }
}

// What the strips add to a part. Claims use these, and share nothing with the code that sizes it.
pub spec fn Part.added_length(self, strip: Thickness) -> Mm {
  thickness_if(@edging.first_end, strip) + thickness_if(@edging.second_end, strip)
}

pub spec fn Part.added_width(self, strip: Thickness) -> Mm {
  thickness_if(@edging.first_side, strip) + thickness_if(@edging.second_side, strip)
}

pub fn Part.cutting_size(self, strip: Thickness) -> Shape {
  require @has_wood_left(strip)

  // With its strips on, the part has its finished size.
  claim @finished.length == result.length + @added_length(strip)
  claim @finished.width == result.width + @added_width(strip)

  Shape { length: @size_without_strips(:length, strip), width: @size_without_strips(:width, strip) }
}

pub fn Job.cutting_size(self, row: Size) -> Shape {
  // It's the job's own strips that are allowed for.
  claim @parts[row].finished.length == result.length + @parts[row].added_length(@setup.strip)
  claim @parts[row].finished.width == result.width + @parts[row].added_width(@setup.strip)

  @parts[row].cutting_size(@setup.strip)
}

// Whether a piece of a sheet with this shape is the part in this row, with its grain the right way.
pub fn Job.accepts(self, row: Size, piece: Shape) -> Bool {
  size = @cutting_size(row)
  match @parts[row].grain {
    :length => piece == size
    :width => piece == size.turned()
    :free => piece == size or piece == size.turned()
  }
}

// The shapes that the part in this row may have on a sheet.
pub fn Job.orientations(self, row: Size) -> List<Shape> {
  claim every piece: Shape {
    result.has(piece) == (@accepts(row, piece) and piece.fits_in(@setup.sheet))
  }

  size = @cutting_size(row)
  var shapes = List<Shape>()
  for shape in [size, size.turned()] {
    if @accepts(row, shape) and shape.fits_in(@setup.sheet) { shapes.push_unique(shape) }
  }

  shapes
}

// Whether the part fits the sheet in some way that its grain allows.
pub spec fn Part.can_be_cut(self, setup: Setup) -> Bool {
  length = @finished.length - @added_length(setup.strip)
  width = @finished.width - @added_width(setup.strip)
  fits_along = length <= setup.sheet.length and width <= setup.sheet.width
  fits_across = width <= setup.sheet.length and length <= setup.sheet.width
  (fits_along and @grain is not :width) or (fits_across and @grain is not :length)
}

pub fn Job.is_too_large(self, row: Size) -> Bool {
  // A part is only given up on if it fits in no way that its grain allows.
  claim result == not @parts[row].can_be_cut(@setup)

  @orientations(row).is_empty()
}

// The rows whose parts can't be cut from a sheet.
pub fn Job.too_large(self) -> List<Size> {
  claim every row, part in @parts { result.has(row) == not part.can_be_cut(@setup) }
  claim every row in result { row < @parts.size }

  var rows = List<Size>()
  for row in 0..@parts.size {
    if @is_too_large(row) { rows.push(row) }
  }

  rows
}
