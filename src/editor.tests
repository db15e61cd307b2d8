import ./samples { job_of, plain_part }

// Types each text in a cell of its own, and moves on from all but the last.
fn Editor.type_cells(edit self, texts: [Str]) {
  for index, text in texts {
    if index > 0 { @move(:right) }
    for char in text.chars { @type_text("{char}") }
  }
}

// The cursor is on the length of the only part.
fn on_length() -> Editor {
  var editor = Editor.new(job_of([plain_part(720, 400)]))
  editor.move(:up)
  editor.move(:right)
  editor
}

fn Editor.value(self) -> Text { @table.text_at(@cursor) }

test "parts are entered cell by cell, and count before the last cell is left" {
  var editor = Editor.new(Job {})
  editor.type_cells(["", "720", "560", "2", "f", "", "", "600", "3"])
  expect editor.table.job == job_of([plain_part(720, 560, 2, :free), plain_part(600, 3)])

  editor.backspace()
  expect editor.table.job.parts.size == 1 and editor.table.new_row?.length == 600
}

test "typing replaces a value, and Backspace edits it" {
  var editor = on_length()
  editor.backspace()
  editor.type_text("5")
  expect editor.value() == "725" and editor.finish_typing()
  editor.type_text("9")
  expect editor.value() == "9"
}

test "a refused number holds the cursor, and the old value stands" {
  var editor = on_length()
  editor.type_cells(["6x", ""])
  expect editor.cursor == :entry(0, :length) and editor.refusal == :bad_length
  expect editor.typed() == "6x" and editor.value() == "720"
  editor.backspace()
  expect editor.refusal is none and editor.value() == "6"
}

test "a refused choice is dropped, and the ones before it are kept" {
  var editor = on_length()
  editor.type_cells(["", "", "", "", "19"])
  expect editor.refusal == :bad_edge
  editor.type_text("3")
  expect editor.refusal is none and editor.value() == "L·W·"
}

test "undo goes back a cell or a removed row at a time" {
  var editor = on_length()
  editor.type_cells(["800", "450"])
  editor.remove_row()
  expect editor.table.job.parts.is_empty()
  for expected in [
    plain_part(800, 450),
    plain_part(800, 400),
    plain_part(720, 400),
    plain_part(720, 400),
  ] {
    editor.undo()
    expect editor.table.job.parts == [expected]
  }
}

test "the settings are above the first row" {
  var editor = Editor.new(Job {})
  editor.move(:up)
  editor.type_cells(["2500", "1250", "4", "0,45", ""])
  setup = editor.table.job.setup(0)
  expect "{setup.sheet}" == "2500 × 1250" and setup.blade == 4 and setup.strip == 0.45
  expect editor.cursor == :entry(0, :part)
}

type Step =
  | digit(u8)
  | other(Char)
  | backspace
  | cancel
  | undo
  | remove
  | move(Direction)
  | jump(i8)

test "whatever is pressed, the cursor stays on the table and all of it can be undone" (
  steps: List<Step>,
) {
  var editor = on_length()
  start = editor.table
  for step in steps {
    match step {
      :digit(digit) => editor.type_text("{digit % 10}")
      :other(char) => editor.type_text("{char}")
      :backspace => editor.backspace()
      :cancel => editor.cancel_typing()
      :undo => editor.undo()
      :remove => editor.remove_row()
      :move(direction) => editor.move(direction)
      :jump(rows) => editor.jump(rows)
    }

    if editor.cursor is :entry(row, _) { expect row <= editor.table.job.parts.size }
  }

  for _ in steps { editor.undo() }
  expect editor.table == start
}
