// The cursor, typing and undo. Each key changes the table at once, so that the layout can follow
// it.
import ./cells { Cell, Refusal, Table }
import ./job { Job }

pub type Direction = up | down | left | right

// `before` is the table without `text`, and is what's shown while `text` is refused.
data Typing { before: Frozen<Table>, text: Text }

// `cursor` is where undo puts the cursor, so that what it changes is in view.
data UndoStep { table: Frozen<Table>, cursor: Cell }

// `table_cursor` is where the cursor was when it went to the list of materials.
pub type Editor {
  pub readonly table: Table,
  pub readonly cursor: Cell,
  pub readonly refusal: Refusal? = none,
  table_cursor: Cell = :entry(0, :part),
  typing: Typing? = none,
  undo_steps: List<UndoStep> = [],
}

pub fn Editor.new(take job: Job) -> Editor {
  Editor { cursor: :entry(job.parts.size, :part), table: Table { job } }
}

// What the cursor's cell shows in place of its value, if the estimator is partway through typing.
pub fn Editor.typed(self) -> Text? {
  if @cursor.takes_single_keys() { none } else { @typing?.text }
}

// The first key in a cell replaces its value.
pub fn Editor.type_text(edit self, text: Str) { @retype((@typing?.text else "") + text) }

pub fn Editor.backspace(edit self) {
  var text: Text = @typing?.text
    else if @cursor.takes_single_keys() { "" } else { @table.text_at(@cursor) }
  _ = text.pop()
  @retype(text)
}

fn Editor.retype(edit self, take text: Text) {
  before = @typing?.before else Frozen.of(@table)
  @refusal = none
  @table = before.value.with_typed(@cursor, text) catch refusal {
    @refusal = refusal

    // A wrong choice is dropped, but a number may yet come right, as 0 does on the way to 0.5.
    if @cursor.takes_single_keys() { return }
    before.value
  }

  @typing = Typing { before, text }
}

// Whether the cursor's cell shows something that isn't in the table. A wrong choice doesn't stay.
pub fn Editor.has_refused_cell(self) -> Bool { @refusal is not none and @typed() is not none }

// Keeps what was typed. Returns false, and changes nothing, if that has been refused.
pub fn Editor.finish_typing(edit self) -> Bool {
  if @has_refused_cell() { return false }
  @refusal = none
  if @typing.take() is some(typing) and typing.before.value != @table {
    @undo_steps.push(UndoStep { table: typing.before, cursor: @cursor })
  }

  true
}

pub fn Editor.cancel_typing(edit self) {
  @refusal = none
  if @typing.take() is some(typing) { @table = typing.before.value }
}

pub fn Editor.undo(edit self) {
  if @typing is not none { return @cancel_typing() }
  @refusal = none
  step = @undo_steps.pop() else return
  @table = step.table.value
  @go_to(step.cursor)
}

pub fn Editor.is_in_materials(self) -> Bool { @cursor is :material(_, _) }

fn Editor.go_to(edit self, cell: Cell) {
  if not @is_in_materials() { @table_cursor = @cursor }
  @cursor = cell
}

pub fn Editor.open_materials(edit self) {
  if @finish_typing() { @go_to(:material(@table.job.materials.size, :name)) }
}

// Puts back the cell that's being typed. If there's none, it leaves the list of materials.
pub fn Editor.escape(edit self) {
  if @typing is none and @is_in_materials() { @cursor = nearest(@table, @table_cursor) }
  @cancel_typing()
}

// The table may have lost a cell while the cursor was in the list of materials.
fn nearest(table: Table, cell: Cell) -> Cell {
  match cell {
    :setting(setting) if not table.settings().has(setting) => :setting(:blade)
    :entry(row, column) => :entry(
      min(row, table.job.parts.size),
      if table.columns().has(column) { column } else { :edges },
    )
    else => cell
  }
}

pub fn Editor.remove_row(edit self) {
  if @cursor is :setting(_) or not @finish_typing() { return }
  if @cursor is :entry(row, _) { @change_to(@table.without_row(row), @cursor) }
  if @cursor is :material(index, _) {
    table = @table.without_material(index) catch refusal {
      @refusal = refusal
      return
    }

    @change_to(table, @cursor)
  }
}

// This is one step for undo. The job has to have the same rows.
pub fn Editor.replace_job(edit self, take job: Job) {
  require job.parts.size == @table.job.parts.size

  if not @finish_typing() { @cancel_typing() }
  changed = first_resized(@table.job, job) else @cursor
  @change_to(Table { ..@table, job }, changed)
}

// The first size that differs, going down the rows, with a row's length before its width.
fn first_resized(before: Job, after: Job) -> Cell? {
  for row, part in before.parts {
    size = after.parts[row].finished
    if size.length != part.finished.length { return :entry(row, :length) }
    if size.width != part.finished.width { return :entry(row, :width) }
  }

  none
}

fn Editor.change_to(edit self, take table: Table, changed: Cell) {
  if table == @table { return }
  @undo_steps.push(UndoStep { table: Frozen.of(replace(edit @table, table)), cursor: changed })
}

// Left and right go round to the neighboring line.
pub fn Editor.move(edit self, direction: Direction) {
  if not @finish_typing() { return }
  line = @table.line_of(@cursor)
  at = line.find(@cursor) else panic("the cursor is on a cell that's shown")
  @cursor = match direction {
    :up => @cell_above() else return
    :down => @cell_below()
    :left if at > 0 => line[at - 1]
    :left => @table.line_of(@cell_above() else return).last() else panic("a line has cells")
    :right if at + 1 < line.size => line[at + 1]
    :right => @table.line_of(@cell_below())[0]
  }
}

// The settings are the line above the first part. There's none above the first material.
fn Editor.cell_above(self) -> Cell? {
  match @cursor {
    :setting(_) | :material(0, _) => none
    :entry(0, _) => :setting(@table.settings()[0])
    :entry(row, _) | :material(row, _) => @cursor.in_row(row - 1)
  }
}

// In the last row, this is the cursor's own cell.
fn Editor.cell_below(self) -> Cell {
  match @cursor {
    :setting(_) => :entry(0, :part)
    :entry(row, _) | :material(row, _) => @cursor.in_row(min(row + 1, @last_row()))
  }
}

// The row for a new part, or for a new material while the cursor is in their list.
pub fn Editor.last_row(self) -> Size {
  if @is_in_materials() { @table.job.materials.size } else { @table.job.parts.size }
}

// Moves down this many rows, or up if it's negative, as far as the table goes.
pub fn Editor.jump(edit self, rows: Int) {
  if not @finish_typing() { return }
  if @cursor is :entry(row, _) | :material(row, _) {
    @cursor = @cursor.in_row((row + rows).clamp(0, @last_row()))
  }
}
