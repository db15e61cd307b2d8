// The table of parts with the settings above it, the list of materials, and the keys that edit
// them.
import unicode
import extra/term_ui as ui
import extra/tui { Event, Style }
import ./app { App }
import ./cells { Cell, Column, Field, Setting, Table }
import ./editor { Editor }

const page_rows = 10

// Any wider, and a name is too far from its sizes to read across.
const max_table_width = 80

// A title, and how it and the cells that it names are aligned.
type Heading = (Str, ui.Align)

table column_heading(column: Column) -> Heading {
  :part     => ("Part", :left)
  :length   => ("Length", :right)
  :width    => ("Width", :right)
  :quantity => ("Qty", :right)
  :grain    => ("Grain ", :left)
  :edges    => ("Edges", :left)
  :material => ("Mat", :left)
}

table field_heading(field: Field) -> Heading {
  :name   => ("Material", :left)
  :length => ("Length", :right)
  :width  => ("Width", :right)
  :strip  => ("Strip", :right)
}

// The line reads as in "Sheet 2440 × 1220 Blade 3.2 Strip 1".
table setting_title(setting: Setting) -> Str {
  :blade          => "Blade"
  :field(:length) => "Sheet"
  :field(:width)  => "×"
  :field(field)   => field_heading(field).0
}

table heading(place: Cell) -> Heading {
  :setting(setting)   => (setting_title(setting), :left)
  :entry(_, column)   => column_heading(column)
  :material(_, field) => field_heading(field)
}

pub fn settings_line(editor: Editor) {
  ui.row(gap: 1, padding: (1, 0), () => {
    for place in editor.table.line_of(:setting(:blade)) {
      (title, align) = heading(place)
      ui.label(title, style: Style { dim: true })
      cell(editor, place, align)
    }

    ui.label("(all in mm)", style: Style { dim: true })
    ui.label("ctrl+t materials", style: Style { dim: true }, align: :right, width: :fill)
  })
}

pub fn parts_table(editor: Editor) {
  grid(editor, :entry(0, :part), ("Cutting size", :left), row => cutting_size(editor.table, row))
}

pub fn materials_table(editor: Editor, sheet_counts: [Int]) {
  grid(editor, :material(0, :name), ("Sheets", :right), row => {
    count = sheet_counts.get(row).map(each => each.with_commas()) else ""
    ui.label(count, style: Style { color: :cyan }, align: :right)
  })
}

// Numbered rows of the cells that begin at `corner`, and then a column of what's worked out from
// each row. The library's table highlights a whole row, and this one has a cursor on a single cell.
fn grid(editor: Editor, corner: Cell, result_heading: Heading, draw_result: fn(Size)) {
  ui.with_size((room, height) => ui.row(width: :fixed(min(room, max_table_width)), gap: 1, () => {
    rows = visible_rows(editor, max(height - 1, 0))
    table_column(("#", :right), :fit, rows, row => row_number(editor, row))
    for top in editor.table.line_of(corner) {
      (title, align) = heading(top)
      width: ui.Length = if top.is_name() { :fill } else { :fit }
      table_column((title, align), width, rows, row => cell(editor, top.in_row(row), align))
    }

    table_column(result_heading, :fit, rows, draw_result)
  }))
}

// Returns the first row and the one after the last. The cursor stays near the middle.
fn visible_rows(editor: Editor, room: Size) -> (Size, Size) {
  count = editor.last_row() + 1
  if count <= room { return (0, count) }
  selected = if editor.cursor is :entry(row, _) | :material(row, _) { row } else { 0 }
  first = (selected - room / 2).clamp(0, count - room)
  (first, first + room)
}

fn table_column(header: Heading, width: ui.Length, rows: (Size, Size), draw: fn(Size)) {
  (title, align) = header
  ui.column(width: width, () => {
    ui.label(title, style: Style { bold: true }, align: align)
    for row in rows.0..rows.1 { draw(row) }
  })
}

fn row_number(editor: Editor, row: Size) {
  text = if row == editor.last_row() { "+" } else { "{row + 1}" }
  ui.label(text, style: Style { dim: true }, align: :right)
}

fn cutting_size(table: Table, row: Size) {
  if row == table.job.parts.size {
    ui.label(if table.has_unfinished_row() { "needs a size" } else { "" }, style: Style {
      color: :yellow,
    })
  } else if table.job.is_too_large(row) {
    ui.label("too large", style: Style { color: :red, bold: true })
  } else {
    ui.label("{table.job.cutting_size(row)}", style: Style { color: :cyan })
  }
}

fn cell(editor: Editor, place: Cell, align: ui.Align) {
  if place != editor.cursor {
    is_new = place is :entry(row, _) | :material(row, _) and row == editor.last_row()
    return ui.label(editor.table.text_at(place), style: Style { dim: is_new }, align: align)
  }

  text = if editor.typed() is some(typed) { "{typed}_" } else { editor.table.text_at(place) }
  style = Style { reverse: true, color: if editor.refusal is none { :usual } else { :red } }

  // The other columns are as wide as what's in them, but a name's may be too narrow for it.
  if place.is_name() and editor.typed() is not none {
    return ui.with_size(height: :fixed(1), (room, _) => {
      ui.label(unicode.truncate_start(text, room), style: style)
    })
  }

  ui.label(if text.is_empty() { "_" } else { text }, style: style, align: align)
}

pub fn hint(editor: Editor) -> Text {
  :entry(row, :material) = editor.cursor else return cell_help(editor.cursor)
  name = editor.table.job.material_label(editor.table.row(row).material)
  "{name}. {cell_help(editor.cursor)}"
}

table cell_help(place: Cell) -> Str {
  :setting(:blade)         => "The width of the wood that a cut removes."
  :setting(:field(:strip)) => "The thickness of an edging strip."
  :setting(:field(field))  => field_help(field)
  :entry(_, :part)         => "Type a name. Enter goes on to the next cell, and the arrows move."
  :entry(_, :length)       => "The finished length, with its strips."
  :entry(_, :width)        => "The finished width, with its strips."
  :entry(_, :quantity)     => "How many of this part the order needs."
  :entry(_, :grain)        => "L: grain along the length. W: along the width. F: free to be turned."
  :entry(_, :edges)        => "1, 2: strips along the length (L). 3, 4: strips along the width (W)."
  :entry(_, :material)     => "A digit chooses another material, and Ctrl-T lists them."
  :material(_, field)      => field_help(field)
}

table field_help(field: Field) -> Str {
  :name   => "Type a name. A material in the last row exists once it has one."
  :length => "The sheet's length, along its grain."
  :width  => "The sheet's width, across its grain."
  :strip  => "The thickness of this material's edging strip."
}

// Returns false for an event that doesn't edit the table.
pub fn handle(edit app: App, event: Event) -> Bool {
  match event {
    :key(:char(char), :plain) => app.change(editor => editor.type_text("{char}"))
    :paste(text) => app.change(editor => editor.type_text(text.trim()))
    :key(:backspace, _) => app.change(editor => editor.backspace())
    :key(:escape, _) => app.change(editor => editor.escape())
    :key(:left, _) | :key(:tab, :shift) => app.change(editor => editor.move(:left))
    :key(:right | :tab | :enter, _) => app.change(editor => editor.move(:right))
    :key(:up, _) => app.change(editor => editor.move(:up))
    :key(:down, _) => app.change(editor => editor.move(:down))
    :key(:page_up, _) => app.change(editor => editor.jump(-page_rows))
    :key(:page_down, _) => app.change(editor => editor.jump(page_rows))
    :key(:home, _) => app.change(editor => editor.jump(-editor.last_row()))
    :key(:end, _) => app.change(editor => editor.jump(editor.last_row()))
    else => return false
  }

  true
}
