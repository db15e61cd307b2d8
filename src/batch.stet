// The parts of a job that are cut from one material. A batch is laid out with no knowledge of the
// others, or of the parts that are too large, and counts its rows among its own parts.
import ./job { Part, Setup }
import ./measure { Shape }

pub data Batch { setup: Setup, parts: List<Part> }
  where parts.all(part => part.has_wood_left(setup.strip)), "a part is no larger than its strips",
    parts.all(part => not part.is_too_large(setup)), "a part is too large"

pub fn Batch.cutting_size(self, row: Size) -> Shape {
  // It's the batch's own strips that are allowed for.
  claim @parts[row].finished.length == result.length + @parts[row].added_length(@setup.strip)
  claim @parts[row].finished.width == result.width + @parts[row].added_width(@setup.strip)

  @parts[row].cutting_size(@setup.strip)
}

// Whether a piece of a sheet with this shape is the part in this row, with its grain the right way.
pub fn Batch.accepts(self, row: Size, piece: Shape) -> Bool {
  size = @cutting_size(row)
  match @parts[row].grain {
    :length => piece == size
    :width => piece == size.turned()
    :free => piece == size or piece == size.turned()
  }
}

// The shapes that the part in this row may have on a sheet.
pub fn Batch.orientations(self, row: Size) -> List<Shape> {
  claim every piece: Shape {
    result.has(piece) == (@accepts(row, piece) and piece.fits_in(@setup.sheet))
  }

  size = @cutting_size(row)
  var shapes = List<Shape>()
  for shape in [size, size.turned()] {
    if @accepts(row, shape) and shape.fits_in(@setup.sheet) { shapes.push_unique(shape) }
  }

  shapes
}

// No layout has fewer sheets than this, going by area alone. The best one may well have more.
pub fn Batch.area_bound(self) -> i128 {
  var total: i128 = 0
  for row, part in @parts {
    total += @area_with_blade(@cutting_size(row)) * part.quantity
  }

  sheet = @area_with_blade(@setup.sheet)
  (total + sheet - 1) / sheet
}

fn Batch.area_with_blade(self, shape: Shape) -> i128 {
  (shape.length + @setup.blade).units * (shape.width + @setup.blade).units
}
