// The table as the estimator sees it: which cells it has, and what typing in each one means.
import unicode
import ./job {
  Edging, Grain, Job, Material, MaterialName, Name, Part, Quantity, Setup, max_materials,
}
import ./measure { Length, Shape, Thickness }

pub type Column = part | length | width | quantity | grain | edges | material

// The columns of the list of materials.
pub type Field = name | length | width | strip

// The cells of the line above the parts. A `field` is that of the job's only material.
pub type Setting = blade | field(Field)

pub type Cell =
  | setting(Setting)
  | entry(row: Size, column: Column)
  | material(index: Size, field: Field)

// A row becomes a part once it has both of its sizes.
pub data Row {
  name: Name = "",
  length: Length? = none,
  width: Length? = none,
  quantity: Quantity = 1,
  grain: Grain = :length,
  edging: Edging = Edging {},
  material: Size = 0,
}

// A row of the list of materials becomes a material once it has a name.
pub data MaterialRow {
  name: MaterialName? = none,
  sheet: Shape = Setup {}.sheet,
  strip: Thickness = Setup {}.strip,
}

// `new_row` is the row below the job's parts, if anything has been typed in it. `new_material` is
// the one below its materials.
pub data Table { job: Job, new_row: Row? = none, new_material: MaterialRow = MaterialRow {} }

pub table Refusal | message: Str {
  bad_name        | "A name can't have a control character."
  bad_length      | "A size is from 0.01 to 99999.99 mm, with at most two decimals."
  bad_thickness   | "A thickness is from 0 to 99.99 mm, with at most two decimals."
  bad_quantity    | "A quantity is a whole number from 1 to 99999."
  bad_grain       | "Press L, W or F."
  bad_edge        | "Press 1, 2, 3 or 4."
  bad_material    | "No material has that number. Ctrl-T lists them."
  no_wood_left    | "That would leave a part no larger than its strips."
  no_name         | "A material needs a name."
  name_taken      | "Another material has that name."
  no_room         | "A job has nine materials at most."
  only_material   | "That's the only material, and a job needs one."
  material_in_use | "A row uses that material. Erase the row or move it to another first."
}

pub fn Cell.row(self) -> Size? {
  if self is :entry(row, _) { row } else { none }
}

// The cell that's in the same column and another row. The settings have just the one line.
pub fn Cell.in_row(self, row: Size) -> Cell {
  match self {
    :setting(_) => self
    :entry(_, column) => :entry(row, column)
    :material(_, field) => :material(row, field)
  }
}

pub fn Cell.is_name(self) -> Bool { self is :entry(_, :part) | :material(_, :name) }

// In these cells each key is a choice by itself, and not a piece of the value.
pub fn Cell.takes_single_keys(self) -> Bool { self is :entry(_, :grain | :edges | :material) }

// With several materials, sheets and strips are set in the list of materials.
pub fn Table.settings(self) -> List<Setting> {
  if @job.has_several_materials() { return [:blade] }
  [:field(:length), :field(:width), :blade, :field(:strip)]
}

pub fn Table.columns(self) -> List<Column> {
  Column.all.filter(column => column is not :material or @job.has_several_materials())
}

// The cells that are on a line with this one, from left to right.
pub fn Table.line_of(self, cell: Cell) -> List<Cell> {
  match cell {
    :setting(_) => @settings().map(setting => Cell.setting(setting))
    :entry(row, _) => @columns().map(column => Cell.entry(row, column))
    :material(index, _) => Field.all.map(field => Cell.material(index, field))
  }
}

// The last row as it is before anything is typed in it.
fn Table.blank_row(self) -> Row { Row { material: @job.parts.last()?.material else 0 } }

// A last row that's no different from a blank one isn't unfinished.
fn Table.tidied(take self) -> Table {
  if @new_row == @blank_row() { @new_row = none }
  self
}

pub fn Table.row(self, index: Size) -> Row {
  if index == @job.parts.size { return @new_row else @blank_row() }
  Part { name, finished, quantity, grain, edging, material } = @job.parts[index]
  Row { name, length: finished.length, width: finished.width, quantity, grain, edging, material }
}

pub fn Table.has_unfinished_row(self) -> Bool { @new_row is not none }

fn Table.material_row(self, index: Size) -> MaterialRow {
  if index == @job.materials.size { return @new_material }
  Material { name, sheet, strip } = @job.materials[index]
  MaterialRow { name, sheet, strip }
}

fn Row.part(self) -> Part? {
  finished = Shape { length: try @length, width: try @width }
  Part {
    name: @name,
    finished,
    quantity: @quantity,
    grain: @grain,
    edging: @edging,
    material: @material,
  }
}

fn MaterialRow.material(self) -> Material? {
  Material { name: try @name, sheet: @sheet, strip: @strip }
}

pub fn Table.text_at(self, cell: Cell) -> Text {
  match cell {
    :setting(:blade) => measure.show(@job.blade)
    :setting(:field(field)) => field_text(@material_row(0), field)
    :entry(index, column) => column_text(@row(index), column)
    :material(index, field) => field_text(@material_row(index), field)
  }
}

fn column_text(row: Row, column: Column) -> Text {
  match column {
    :part => row.name
    :length => row.length.map(size => measure.show(size)) else ""
    :width => row.width.map(size => measure.show(size)) else ""
    :quantity => "{row.quantity}"
    :grain => row.grain.name
    :edges => "{row.edging}"
    :material => "{row.material + 1}"
  }
}

table field_text(row: MaterialRow, field: Field) -> Text {
  _ | :name   => row.name else ""
  _ | :length => measure.show(row.sheet.length)
  _ | :width  => measure.show(row.sheet.width)
  _ | :strip  => measure.show(row.strip)
}

// Returns the table as it is once `typed` has been typed in the cell. Only a part's name can be
// emptied.
pub fn Table.with_typed(self, cell: Cell, typed: Str) -> Table {
  // Typing never loses a part or changes another row.
  claim if succeeds {
    result.job.parts.size >= @job.parts.size
      and every row, part in @job.parts { cell.row() == row or result.job.parts[row] == part }
  }

  // Only a setting changes the blade, and only a material's own cells change that material.
  claim if succeeds {
    (cell is :setting(_) or result.job.blade == @job.blade)
      and (cell is :material(_, _) or result.job.materials.size == @job.materials.size)
      and result.job.materials.size >= @job.materials.size
      and every index, material in @job.materials {
        result.job.materials[index] == material
          or (cell is :material(own, _) and own == index)
          or (cell is :setting(_) and index == 0)
      }
  }

  if typed.is_empty() and not cell.is_name() { return self }
  changed = match cell {
    :setting(:blade) => Table { ..self, job: Job { ..@job, blade: read_thickness(typed) } }
    :setting(:field(field)) => @with_field(0, field, typed)
    :entry(index, column) => @with_column(index, column, typed)
    :material(index, field) => @with_field(index, field, typed)
  }

  changed.tidied()
}

fn Table.with_column(self, index: Size, column: Column, typed: Str) -> Table {
  var row = @row(index)
  set_column(edit row, column, typed, @job.materials.size)
  part = row.part() else return Table { ..self, new_row: row }

  parts = with_item(@job.parts, index, part)
  changed = Job.checked(@job.blade, @job.materials, parts) else fail Refusal.no_wood_left
  new_row = if index == @job.parts.size { none } else { @new_row }
  Table { job: changed, new_row, new_material: @new_material }
}

fn Table.with_field(self, index: Size, field: Field, typed: Str) -> Table {
  if index == max_materials { fail Refusal.no_room }
  var row = @material_row(index)
  set_field(edit row, field, typed)
  material = row.material() else return Table { ..self, new_material: row }

  materials = with_item(@job.materials, index, material)
  if not job.have_different_names(materials) { fail Refusal.name_taken }
  changed = Job.checked(@job.blade, materials, @job.parts) else fail Refusal.no_wood_left
  new_material = if index == @job.materials.size { MaterialRow {} } else { @new_material }
  Table { job: changed, new_row: @new_row, new_material }
}

// Replaces the item at this index, or adds one if the index is just past the end.
fn with_item<T: Copy>(items: [T], index: Size, take item: T) -> List<T> {
  var changed = copy items
  if index < items.size { changed[index] = item } else { changed.push(item) }
  changed
}

pub fn Table.without_row(self, index: Size) -> Table {
  if index == @job.parts.size { return Table { ..self, new_row: none } }
  parts = @job.parts[..index] + @job.parts[index + 1..]
  Table { ..self, job: Job { ..@job, parts } }.tidied()
}

pub fn Table.without_material(self, index: Size) -> Table {
  // A material goes unless it's the only one, or some row uses it.
  claim if index < @job.materials.size {
    is_used = @new_row?.material == index or any part in @job.parts { part.material == index }
    fails == (is_used or @job.materials.size == 1)
      and if succeeds {
        result.job.materials == @job.materials[..index] + @job.materials[index + 1..]
      }
  }

  // Every part stays as it is, in the material that it had, whatever that's numbered now.
  claim if succeeds {
    result.job.blade == @job.blade
      and result.job.parts.size == @job.parts.size
      and every row, part in @job.parts {
        result.job.parts[row] == Part { ..part, material: result.job.parts[row].material }
          and result.job.materials[result.job.parts[row].material] == @job.materials[part.material]
      }
  }

  if index == @job.materials.size { return Table { ..self, new_material: MaterialRow {} } }
  if not @job.has_several_materials() { fail Refusal.only_material }
  if @job.uses_material(index) or @new_row?.material == index { fail Refusal.material_in_use }

  materials = @job.materials[..index] + @job.materials[index + 1..]
  parts = @job.parts.map(part => Part { ..part, material: renumbered(part.material, index) })
  new_row = @new_row.map(row => Row { ..row, material: renumbered(row.material, index) })
  Table { ..self, job: Job { ..@job, materials, parts }, new_row }.tidied()
}

fn renumbered(material: Size, erased: Size) -> Size {
  if material > erased { material - 1 } else { material }
}

fn set_column(edit row: Row, column: Column, typed: Str, material_count: Size) {
  match column {
    :part => row.name = Name.of(typed) else fail Refusal.bad_name
    :length => row.length = read_length(typed)
    :width => row.width = read_length(typed)
    :quantity => row.quantity = read_quantity(typed)
    :grain => for key in typed.chars { row.grain = grain_for(key) else fail Refusal.bad_grain }
    :edges => for key in typed.chars { toggle_edge(edit row.edging, key) }
    :material => for key in typed.chars { row.material = read_material(key, material_count) }
  }
}

fn set_field(edit row: MaterialRow, field: Field, typed: Str) {
  match field {
    :name => row.name = read_material_name(typed)
    :length => row.sheet.length = read_length(typed)
    :width => row.sheet.width = read_length(typed)
    :strip => row.strip = read_thickness(typed)
  }
}

fn read_material_name(typed: Str) -> MaterialName {
  name = Name.of(unicode.trim(typed)) else fail Refusal.bad_name
  MaterialName.of(name) else fail Refusal.no_name
}

fn read_length(typed: Str) -> Length {
  Length.of(measure.parse(typed) else fail Refusal.bad_length) else fail Refusal.bad_length
}

fn read_thickness(typed: Str) -> Thickness {
  size = measure.parse(typed) else fail Refusal.bad_thickness
  Thickness.of(size) else fail Refusal.bad_thickness
}

fn read_quantity(typed: Str) -> Quantity {
  number = typed.parse_digits(10) else fail Refusal.bad_quantity
  Quantity.of(number) else fail Refusal.bad_quantity
}

fn read_material(key: Char, material_count: Size) -> Size {
  number = Int(key.to_digit(10) else fail Refusal.bad_material)
  if not (1 <= number <= material_count) { fail Refusal.bad_material }
  number - 1
}

// A Vietnamese keyboard in Telex mode turns W into Ư.
table grain_for(key: Char) -> Grain? {
  'l' or 'L'               => :length
  'w' or 'W' or 'ư' or 'Ư' => :width
  'f' or 'F'               => :free
  else                     => none
}

fn toggle_edge(edit edging: Edging, key: Char) {
  match key {
    '1' => edging.first_side = not edging.first_side
    '2' => edging.second_side = not edging.second_side
    '3' => edging.first_end = not edging.first_end
    '4' => edging.second_end = not edging.second_end
    else => fail Refusal.bad_edge
  }
}
