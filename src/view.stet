// What the screen shows, and the commands. Letters are typed into the table, so each command is a
// letter with Ctrl.
import extra/term_ui as ui
import extra/tui { Style }
import ./app { App }
import ./cuts_view
import ./diagram
import ./editor { Editor }
import ./report
import ./savings_view
import ./search_timer
import ./sheets_view
import ./table_view

// `warning` is about the job's file.
pub fn show(edit app: App, warning: Str = "") {
  // These two have to come first, so that they see every key.
  search_timer.watch_keys(edit app)
  cancel_quit_at_other_keys(edit app)

  // This comes before the screen is chosen, since Esc may leave the list of materials.
  ui.intercept_keys(event => {
    if app.mode is :editing { return table_view.handle(edit app, event) }

    // Someone who means to undo would be startled if Ctrl-Z suspended the program.
    event is :key(:char('z'), :ctrl)
  })

  if app.mode is :cuts(index, lines) {
    cuts_view.show(edit app, index, lines)
  } else if app.editor.is_in_materials() {
    materials_screen(edit app)
  } else {
    main_screen(edit app)
  }

  if not warning.is_empty() { warn(warning) }
  if is_command('q', "quit") and app.ask_to_quit() { ui.quit() }
  if app.is_quit_pending { warn(quit_warning(app.editor)) }
  ui.key_help()
}

// Only a second Ctrl-Q straight after its warning quits.
fn cancel_quit_at_other_keys(edit app: App) {
  ui.intercept_keys(event => {
    if event is not :key(:char('q'), :ctrl) { app.is_quit_pending = false }
    false
  })
}

fn quit_warning(editor: Editor) -> Str {
  match (editor.has_refused_cell(), editor.table.has_unfinished_row()) {
    (true, true) => "This cell is refused, and the last row needs a size. Ctrl-Q again drops both."
    (true, false) => "This cell is refused. Ctrl-Q again drops what you typed."
    (false, _) => "The last row needs a size. Ctrl-Q again drops it."
  }
}

fn warn(message: Str) { ui.text(message, style: Style { color: :red, bold: true }) }

fn main_screen(edit app: App) {
  search_timer.run(edit app)
  table_view.settings_line(app.editor)
  ui.row(height: :fill, () => {
    ui.panel("Parts", width: :fill, () => table_view.parts_table(app.editor))
    sheets_view.panel(app.quote.value)
  })

  ui.row(height: :percent(42), () => {
    preview(app)
    savings_view.panel(app.search)
  })

  status_line(app)
  if is_command('k', "cuts") and app.pattern_at_cursor() is some(index) { app.open_cuts(index) }
  if is_command('r', "reduce") { app.open(:savings(0)) }

  // The top line has this key's help, since the bottom one is full on the smallest screen.
  if is_command('t', "") { app.change(editor => editor.open_materials()) }
  editing_commands(edit app)
  if app.mode is :savings(selected) { savings_view.dialog(edit app, selected) }
}

fn materials_screen(edit app: App) {
  quote = app.quote.value
  ui.row(height: :fill, () => {
    ui.panel("Materials (all in mm)", width: :fill, () => {
      table_view.materials_table(app.editor, quote.sheet_counts())
    })

    sheets_view.panel(quote)
  })

  status_line(app)

  // This only lists the key. The editor handles it, since it may be for a cell that's being typed.
  _ = ui.is_pressed(:escape, help: "back")
  editing_commands(edit app)
}

fn editing_commands(edit app: App) {
  if is_command('d', "erase") { app.change(editor => editor.remove_row()) }
  if is_command('z', "undo") { app.change(editor => editor.undo()) }
}

pub fn is_command(letter: Char, help: Str) -> Bool {
  ui.is_pressed(:char(letter), mods: :ctrl, help: help)
}

// Shows a message in the corner for a few seconds, and then clears it.
pub fn flash(edit message: Text) {
  if message.is_empty() { return }
  ui.overlay(:bottom_right, () => ui.panel("", () => ui.text(message, style: Style { bold: true })))
  if ui.after(message, 4s) { message.clear() }
}

fn preview(app: App) {
  index = app.pattern_at_cursor() else return ui.panel(
    "Layout",
    width: :fill,
    () => ui.text("Parts appear here as you type them."),
  )

  ui.panel(report.heading(app.quote.value, index), width: :fill, () => ui.canvas((edit frame) => {
    sheet = app.quote.value.pattern(index).sheet
    diagram.draw(edit frame, app.quote.job, sheet, app.editor.cursor.row())
  }))
}

fn status_line(app: App) {
  if app.editor.refusal is some(refusal) {
    undo = if app.editor.typed() is none { "" } else { " Esc cancels." }
    ui.label(refusal.message + undo, style: Style { color: :red })
  } else {
    ui.label(table_view.hint(app.editor))
  }
}
