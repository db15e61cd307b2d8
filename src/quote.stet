// A job and the sheets that it takes. The screen and the printed list are both drawn from this.
import ./job { Job, Part }
import ./layout { Layout, made }
import ./measure { Shape, Thickness }
import ./packing
import ./sheet { Sheet }

// There's a layout for each material.
pub type Quote { pub readonly job: Job, layouts: List<Frozen<Layout>> }
  claim @layouts.size == @job.materials.size
  claim every material, layout in @layouts { layout_of(@job, material) == layout.value }
  // Each part that isn't too large is in its own material's layout as often as it's needed.
  claim every material, layout in @layouts {
    every own_row, row in @job.rows_cut_from(material) {
      made(layout.patterns, own_row) == @job.parts[row].quantity
    }
  }

// How a material's parts are laid out by themselves. To a proof, this is none if that would panic,
// so a claim that it equals a layout also says that the search came to an end.
fn layout_of(job: Job, material: Size) -> Layout? { packing.lay_out(job.batch(material)) }

// The sheet's pieces are marked with the rows of the whole job.
pub data Pattern { material: Size, sheet: Sheet, repeats: Size }

pub fn Quote.new(take job: Job) -> Quote {
  layouts =
    List.filled_by(job.materials.size, material => Frozen.of(packing.lay_out(job.batch(material))))
  Quote { job, layouts }
}

// The quote for a job that has been edited. Only the materials that have changed are laid out
// again.
pub fn Quote.updated(self, take job: Job) -> Quote {
  layouts = List.filled_by(job.materials.size, material => @layout_for(job, material))
  Quote { job, layouts }
}

fn Quote.layout_for(self, job: Job, material: Size) -> Frozen<Layout> {
  claim layout_of(job, material) == result.value

  batch = job.batch(material)
  if @layouts.get(material) is some(layout) and layout.batch == batch { return layout }
  Frozen.of(packing.lay_out(batch))
}

pub fn count_of(job: Job, material: Size) -> Int? { (try layout_of(job, material)).sheet_count() }

// Whether these are the sheets that each material takes, when its parts are laid out by themselves.
pub spec fn are_counts_of(job: Job, counts: [Int]) -> Bool {
  counts.size == job.materials.size
    and every material, count in counts { count_of(job, material) == count }
}

// How many sheets each material takes.
pub fn Quote.sheet_counts(self) -> List<Int> {
  claim are_counts_of(@job, result)

  @layouts.map(layout => layout.value.sheet_count())
}

pub fn Quote.sheet_count(self) -> Int { @sheet_counts().sum() }

// Patterns are in the materials' order, and are counted straight through.
fn Quote.patterns_before(self, material: Size) -> Size {
  @layouts[..material].sum(layout => layout.patterns.size)
}

pub fn Quote.pattern_count(self) -> Size { @patterns_before(@layouts.size) }

// Whether a piece has the part's finished size once these strips are on, and its grain the right
// way.
spec fn is_cut_right(part: Part, strip: Thickness, piece: Shape) -> Bool {
  length = part.finished.length - part.added_length(strip)
  width = part.finished.width - part.added_width(strip)
  (part.grain is not :width and piece.length == length and piece.width == width)
    or (part.grain is not :length and piece.length == width and piece.width == length)
}

pub fn Quote.pattern(self, index: Size) -> Pattern {
  // The sheet is one of the material that the pattern names, and is sawn with the job's blade.
  claim result.material < @job.materials.size
    and result.sheet.shape == @job.materials[result.material].sheet
    and result.sheet.blade == @job.blade

  // Each part on it is of that material, and is the right size for that material's strips.
  claim every piece in result.sheet.pieces {
    if piece.row is some(row) {
      row < @job.parts.size
        and @job.parts[row].material == result.material
        and is_cut_right(@job.parts[row], @job.materials[result.material].strip, piece.rect.shape)
    }
  }

  for material, layout in @layouts {
    pattern = layout.patterns.get(index - @patterns_before(material)) else continue
    var sheet = pattern.sheet
    sheet.renumber(@job.rows_cut_from(material))
    return Pattern { material, sheet, repeats: pattern.repeats }
  }

  panic("the quote has a pattern at this index")
}

// The first pattern that has the part in this row on it.
pub fn Quote.pattern_with(self, row: Size) -> Size? {
  material = (try @job.parts.get(row)).material
  own_row = try @job.rows_cut_from(material).find(row)
  index = try @layouts[material].patterns.find_where(pattern => pattern.sheet.count(own_row) > 0)
  @patterns_before(material) + index
}

// How much of the sheets becomes parts, from 0 to 1. There has to be a sheet.
pub fn Quote.used_share(self) -> F64 {
  var used = 0.0, bought = 0.0
  for layout in @layouts {
    for pattern in layout.patterns {
      area = F64(pattern.repeats) * F64(pattern.sheet.shape.area())
      used += area * pattern.sheet.used_share()
      bought += area
    }
  }

  used / bought
}
