import ./measure { Length }
import ./samples { job_of, part_of, three_materials }

// Types each text in a cell of its own, and moves on from all but the last.
fn Editor.type_cells(edit self, texts: [Str]) {
  for index, text in texts {
    if index > 0 { @move(:right) }
    for char in text.chars { @type_text("{char}") }
  }
}

// The cursor is on the length of the only part.
fn on_length() -> Editor {
  var editor = Editor.new(job_of([part_of(720, 400)]))
  editor.move(:up)
  editor.move(:right)
  editor
}

fn Editor.value(self) -> Text { @table.text_at(@cursor) }

test "parts are entered cell by cell, and count before the last cell is left" {
  var editor = Editor.new(Job {})
  editor.type_cells(["", "720", "560", "2", "f", "", "", "600", "3"])
  expect editor.table.job == job_of([part_of(720, 560, 2, :free), part_of(600, 3)])

  editor.backspace()
  expect editor.table.job.parts.size == 1 and editor.table.new_row?.length == 600
}

test "typing replaces a value, and Backspace edits it" {
  var editor = on_length()
  editor.backspace()
  editor.type_text("5")
  expect editor.value() == "725" and editor.finish_typing()
  editor.type_text("9")
  expect editor.value() == "9"
}

test "a refused number holds the cursor, and the old value stands" {
  var editor = on_length()
  editor.type_cells(["6x", ""])
  expect editor.cursor == :entry(0, :length) and editor.refusal == :bad_length
  expect editor.typed() == "6x" and editor.value() == "720"
  editor.backspace()
  expect editor.refusal is none and editor.value() == "6"
}

test "a refused choice is dropped, and the ones before it are kept" {
  var editor = on_length()
  editor.type_cells(["", "", "", "", "19"])
  expect editor.refusal == :bad_edge
  editor.type_text("3")
  expect editor.refusal is none and editor.value() == "L·W·"
}

test "undo goes back a cell or a removed row at a time" {
  var editor = on_length()
  editor.type_cells(["800", "450"])
  editor.remove_row()
  expect editor.table.job.parts.is_empty()
  for expected in [part_of(800, 450), part_of(800, 400), part_of(720, 400), part_of(720, 400)] {
    editor.undo()
    expect editor.table.job.parts == [expected]
  }
}

test "the settings are above the first row" {
  var editor = Editor.new(Job {})
  editor.move(:up)
  editor.type_cells(["2500", "1250", "4", "0,45", ""])
  setup = editor.table.job.setup(0)
  expect "{setup.sheet}" == "2500 × 1250" and setup.blade == 4 and setup.strip == 0.45
  expect editor.cursor == :entry(0, :part)
}

test "Esc puts back a material's cell, and then goes back to where the cursor was" {
  var editor = on_length()
  editor.open_materials()
  editor.type_cells(["Oak", "2000"])
  editor.escape()
  expect editor.cursor == :material(1, :length) and editor.value() == "2440"
  editor.escape()
  expect editor.cursor == :entry(0, :length) and editor.table.job.materials.size == 2

  editor.undo()
  expect editor.cursor == :material(1, :name) and editor.table == on_length().table
}

test "a name may pass through another material's on the way to its own" {
  var editor = Editor.new(three_materials())
  editor.open_materials()
  editor.type_cells(["Oak", ""])
  expect editor.refusal == :name_taken and editor.table.job == three_materials()
  editor.type_cells([" veneer", ""])
  expect editor.table.job.materials[3].name == "Oak veneer"
}

test "the cursor doesn't go back to a cell that has gone" {
  var editor = Editor.new(Job {})
  editor.move(:up)
  editor.open_materials()
  editor.type_cells(["Oak", ""])
  editor.escape()
  expect editor.cursor == :setting(:blade)

  editor.move(:down)
  for _ in 0..6 { editor.move(:right) }
  expect editor.cursor == :entry(0, :material)
  editor.open_materials()
  editor.move(:up)
  editor.remove_row()
  editor.escape()
  expect editor.cursor == :entry(0, :edges) and editor.table.job == Job {}
}

type Step =
  | digit(u8)
  | other(Char)
  | backspace
  | cancel
  | materials
  | undo
  | remove
  | move(Direction)
  | jump(i8)
  | reduce([Bool; 6])

// Takes a little off those of the first six sizes that are chosen, as a saving does.
fn Editor.reduce(edit self, chosen: [Bool]) {
  if not @finish_typing() { return }
  var parts = copy @table.job.parts
  for row in 0..min(parts.size, 3) {
    edit size = parts[row].finished
    if chosen[2 * row] { size.length = Length.of(size.length - 1) else return }
    if chosen[2 * row + 1] { size.width = Length.of(size.width - 1) else return }
  }

  @replace_job(Job.checked(@table.job.blade, @table.job.materials, parts) else return)
}

fn Editor.take_step(edit self, step: Step) {
  match step {
    :digit(digit) => @type_text("{digit % 10}")
    :other(char) => @type_text("{char}")
    :backspace => @backspace()
    :cancel => @escape()
    :materials => @open_materials()
    :undo => @undo()
    :remove => @remove_row()
    :move(direction) => @move(direction)
    :jump(rows) => @jump(rows)
    :reduce(chosen) => @reduce(chosen)
  }
}

test "whatever is pressed, the cursor stays on the table and all of it can be undone" (
  steps: List<Step>,
  has_materials: Bool,
) {
  var editor = if has_materials { Editor.new(three_materials()) } else { on_length() }
  start = editor.table
  for step in steps {
    editor.take_step(step)

    table = editor.table
    expect table.row(table.job.parts.size).material < table.job.materials.size
    match editor.cursor {
      :setting(setting) => expect table.settings().has(setting)
      :entry(row, column) => expect row <= table.job.parts.size and table.columns().has(column)
      :material(index, _) => expect index <= table.job.materials.size
    }
  }

  for _ in steps { editor.undo() }
  expect editor.table == start
}

// The cells of the parts that read differently, from the top left. The tables have the same cells.
fn changed_cells(one: Table, other: Table) -> List<Cell> {
  var cells = List<Cell>()
  for row in 0..one.job.parts.size {
    cells.append(one.columns().map(column => Cell.entry(row, column)))
  }

  cells.filter(cell => one.text_at(cell) != other.text_at(cell))
}

test "whatever was done, undo puts the cursor on the first of the parts' cells that it changes" (
  steps: List<Step>,
) {
  var editor = Editor.new(three_materials())
  for step in steps { editor.take_step(step) }
  for _ in steps {
    before = editor.table
    editor.undo()
    after = editor.table

    // A row that comes or goes moves those below it, so there it's the row that counts.
    if after.job.materials.size != before.job.materials.size {
      expect editor.is_in_materials()
    } else if after.job.parts.size != before.job.parts.size {
      row = editor.cursor.row() else panic("the cursor is in the table")
      expect after.without_row(row).job == before.job or before.without_row(row).job == after.job
    } else if changed_cells(before, after).first() is some(cell) {
      expect editor.cursor == cell
    }
  }
}
