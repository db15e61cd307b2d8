// What the estimator enters, and the cutting sizes that follow from it.
import json { Json }
import unicode
import ./batch { Batch }
import ./measure { Dimension, Length, Mm, Shape, Thickness }

pub type Name = Text where is_printable(it), "can't have a control character"
pub type Quantity = Int where 1 <= it <= 99_999

// Which of a part's dimensions the grain has to run along.
pub type Grain = length | width | free

// The edges that get a strip. The sides run along the part's length, and the ends run across it.
pub data Edging {
  first_side: Bool = false,
  second_side: Bool = false,
  first_end: Bool = false,
  second_end: Bool = false,
}

// `material` is a position among the job's materials.
pub data Part {
  name: Name = "",
  finished: Shape,
  quantity: Quantity = 1,
  grain: Grain = :length,
  edging: Edging = Edging {},
  material: Size = 0,
}

// What a part is cut from, sawn with and edged with.
pub data Setup {
  sheet: Shape = Shape { length: 2440, width: 1220 },
  blade: Thickness = 3.2,
  strip: Thickness = 1,
}

pub type MaterialName = Name where not it.is_blank(), "can't be blank"

pub data Material {
  name: MaterialName,
  sheet: Shape = Setup {}.sheet,
  strip: Thickness = Setup {}.strip,
}

pub const max_materials = 9

pub type Materials = List<Material>
  where 1 <= it.size <= max_materials and have_different_names(it),
    "a job has one to nine materials, with different names"

// Every part of a job has a material, and a size to be cut to.
pub data Job {
  blade: Thickness = Setup {}.blade,
  materials: Materials = [Material { name: "Plywood" }],
  parts: List<Part> = [],
}
  where parts.all(part => part.suits(materials)),
    "a part has no material, or is no larger than its strips"

// A job as it was saved before there were materials.
data JobV1 { setup: Setup = Setup {}, parts: List<Part> = [] }
  where parts.all(part => part.has_wood_left(setup.strip)), "a part is no larger than its strips"

pub Edging is Json
pub JobV1 is Json

pub Job is Json {
  is_saved = true
  version = 2
  fn upgrade(take old: JobV1) -> Job { Job.in_plywood(old.setup, old.parts) }
}

// A job with just the one material.
pub fn Job.in_plywood(setup: Setup, parts: [Part]) -> Job {
  Job {
    blade: setup.blade,
    materials: [Material { name: "Plywood", sheet: setup.sheet, strip: setup.strip }],
    parts: parts.map(part => Part { ..part, material: 0 }),
  }
}

// Neither case nor outer spaces make a name different.
pub fn have_different_names(materials: [Material]) -> Bool {
  every i in 0..materials.size {
    every j in 0..i {
      unicode.name_key(materials[i].name) != unicode.name_key(materials[j].name)
    }
  }
}

fn Part.suits(self, materials: [Material]) -> Bool {
  @material < materials.size and @has_wood_left(materials[@material].strip)
}

pub fn is_printable(text: Str) -> Bool { text.chars.all(char => not char.is_unsafe_to_print()) }

// L marks a strip that runs along the length and W one that runs along the width, as in "L·WW".
pub Edging is Shown {
  fn text(self) -> Text {
    marks = [(@first_side, "L"), (@second_side, "L"), (@first_end, "W"), (@second_end, "W")]
    marks.map(((is_covered, letter)) => if is_covered { letter } else { "·" }).join("")
  }
}

// How a part is referred to, as in "#3 Shelf". Names may be missing or repeated.
pub fn Job.label(self, row: Size) -> Text { "#{row + 1} {shown(@parts[row].name)}".trim() }

// How a material is referred to.
pub fn Job.material_label(self, material: Size) -> Text { shown(@materials[material].name) }

fn shown(name: Str) -> Text {
  if could_be_misread(name) { "“{name.replace("”", "””")}”" } else { name }
}

// Without quotes, a part named "Side; rest: #2" would tell the sawyer that a cut also makes part 2.
fn could_be_misread(name: Str) -> Bool {
  name.chars.any(char => char is '#' | ';' | ':' | '→' | '“' | '”')
    or name.words().any(word => word == "board" or word == "offcut")
}

// Returns none if some part has no material, or its strips would take up all of it.
pub fn Job.checked(blade: Thickness, take materials: Materials, take parts: List<Part>) -> Job? {
  if parts.all(part => part.suits(materials)) { Job { blade, materials, parts } } else { none }
}

pub fn Job.has_several_materials(self) -> Bool { @materials.size > 1 }

pub fn Job.setup(self, material: Size) -> Setup {
  Setup { sheet: @materials[material].sheet, blade: @blade, strip: @materials[material].strip }
}

pub fn Job.uses_material(self, material: Size) -> Bool {
  @parts.any(part => part.material == material)
}

// The rows whose parts are cut from this material, from the top down. One that's too large isn't.
pub fn Job.rows_cut_from(self, material: Size) -> List<Size> {
  // Each of them is there once, and no other row is.
  claim every row in result {
    row < @parts.size and @parts[row].material == material and @can_cut(row)
  }

  claim every row, part in @parts {
    if part.material == material and @can_cut(row) { result.has(row) }
  }

  claim every i in 0..result.size {
    every j in 0..i { result[j] < result[i] }
  }

  var rows = List<Size>()
  for row, part in @parts {
    if part.material == material and not @is_too_large(row) { rows.push(row) }
  }

  rows
}

// The parts that are cut from a material, as if they were a job of their own.
pub fn Job.batch(self, material: Size) -> Batch {
  // It has the material's own sheet and strip, and the job's blade.
  claim result.setup.sheet == @materials[material].sheet
    and result.setup.strip == @materials[material].strip
    and result.setup.blade == @blade

  // Its parts are just those of the material's rows that fit.
  claim result.parts.size == @rows_cut_from(material).size
    and every own_row, row in @rows_cut_from(material) { result.parts[own_row] == @parts[row] }

  Batch { setup: @setup(material), parts: @rows_cut_from(material).map(row => @parts[row]) }
}

// The strips on the ends add to the length, and those on the sides add to the width.
fn Part.size_without_strips(self, dimension: Dimension, strip: Thickness) -> Mm {
  (first, second) = match dimension {
    :length => (@edging.first_end, @edging.second_end)
    :width => (@edging.first_side, @edging.second_side)
  }

  var size: Mm = @finished.along(dimension)
  if first { size -= strip }
  if second { size -= strip }
  size
}

pub fn Part.has_wood_left(self, strip: Thickness) -> Bool {
  @size_without_strips(:length, strip) > 0 and @size_without_strips(:width, strip) > 0
}

// How much strip one part takes, going by the finished lengths of its covered edges.
pub fn Part.strip_length(self) -> Mm {
  sides = [@edging.first_side, @edging.second_side].count(is_covered => is_covered)
  ends = [@edging.first_end, @edging.second_end].count(is_covered => is_covered)
  Mm.units(sides * @finished.length.units + ends * @finished.width.units)
}

spec fn thickness_if(is_covered: Bool, strip: Thickness) -> Thickness {
  if is_covered { strip } else { 0 }
}

// What the strips add to a part. Claims use these, and share nothing with the code that sizes it.
pub spec fn Part.added_length(self, strip: Thickness) -> Mm {
  thickness_if(@edging.first_end, strip) + thickness_if(@edging.second_end, strip)
}

pub spec fn Part.added_width(self, strip: Thickness) -> Mm {
  thickness_if(@edging.first_side, strip) + thickness_if(@edging.second_side, strip)
}

pub fn Part.cutting_size(self, strip: Thickness) -> Shape {
  require @has_wood_left(strip)

  // With its strips on, the part has its finished size.
  claim @finished.length == result.length + @added_length(strip)
  claim @finished.width == result.width + @added_width(strip)

  Shape { length: @size_without_strips(:length, strip), width: @size_without_strips(:width, strip) }
}

pub fn Job.cutting_size(self, row: Size) -> Shape {
  // It's the strips of the part's own material that are allowed for.
  spec strip = @materials[@parts[row].material].strip
  claim @parts[row].finished.length == result.length + @parts[row].added_length(strip)
  claim @parts[row].finished.width == result.width + @parts[row].added_width(strip)

  part = @parts[row]
  part.cutting_size(@materials[part.material].strip)
}

// Whether the part fits the sheet in some way that its grain allows.
pub spec fn Part.can_be_cut(self, setup: Setup) -> Bool {
  length = @finished.length - @added_length(setup.strip)
  width = @finished.width - @added_width(setup.strip)
  fits_along = length <= setup.sheet.length and width <= setup.sheet.width
  fits_across = width <= setup.sheet.length and length <= setup.sheet.width
  (fits_along and @grain is not :width) or (fits_across and @grain is not :length)
}

pub fn Part.is_too_large(self, setup: Setup) -> Bool {
  // A part is only given up on if it fits in no way that its grain allows.
  claim result == not @can_be_cut(setup)

  size = @cutting_size(setup.strip)
  fits_along = @grain is not :width and size.fits_in(setup.sheet)
  fits_across = @grain is not :length and size.turned().fits_in(setup.sheet)
  not (fits_along or fits_across)
}

// Whether the part in this row fits a sheet of its own material.
pub spec fn Job.can_cut(self, row: Size) -> Bool {
  part = @parts[row]
  material = @materials[part.material]
  part.can_be_cut(Setup { sheet: material.sheet, blade: @blade, strip: material.strip })
}

pub fn Job.is_too_large(self, row: Size) -> Bool {
  claim result == not @can_cut(row)

  part = @parts[row]
  part.is_too_large(@setup(part.material))
}

// The rows whose parts can't be cut from a sheet.
pub fn Job.too_large(self) -> List<Size> {
  claim every row in 0..@parts.size { result.has(row) == not @can_cut(row) }
  claim every row in result { row < @parts.size }

  var rows = List<Size>()
  for row in 0..@parts.size {
    if @is_too_large(row) { rows.push(row) }
  }

  rows
}
