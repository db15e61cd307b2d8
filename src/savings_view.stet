// The reductions that save a sheet: a panel that fills as they're found, and a dialog to make one.
import extra/term_ui as ui
import extra/tui { Style }
import ./app { App }
import ./savings { Saving, Search }

// The smallest screen shows more of a saving's details than this, so none is skipped.
const scroll_rows = 4

pub fn panel(search: Search) {
  ui.panel(
    if search.is_done() { "Savings" } else { "Savings (still looking)" },
    width: :fill,
    () => {
      if search.is_done() and search.found.is_empty() {
        ui.text("Found no small reduction that saves a sheet.", style: Style { dim: true })
      }

      for saving in search.found {
        ui.text(search.describe(saving), style: Style { color: :yellow })
      }
    },
  )
}

pub fn dialog(edit app: App, selected: Size) {
  ui.dialog("savings", "Make a reduction", width: :percent(90), height: :percent(75), () => {
    found = app.search.found
    if found.is_empty() { ui.text("None has been found.") }
    if not app.search.is_done() {
      ui.text("The search will go on when this is closed.", style: Style { dim: true })
    }

    chosen =
      ui.list("found", found.size, selected, index => ui.label(app.search.describe(found[index])))
    app.mode = :savings(chosen)

    if chosen < found.size {
      details("details {chosen}", app.search, found[chosen])
      if ui.is_pressed(:enter, help: "change the table") { app.make_saving(chosen) }
    }

    if ui.is_pressed(:escape, help: "back") { app.mode = :editing }
    ui.key_help()
  })
}

// A size may be shared by more parts than there's room for, so they scroll.
fn details(name: Str, search: Search, saving: Saving) {
  var heading = "It changes:", lines = search.name_places(saving)

  // The materials' names may have crowded the rest out of the saving's line above.
  if search.job.has_several_materials() {
    heading = "It saves:"
    lines = search.name_sheets_saved(saving) + ["It changes {saving.reduction}:"] + lines
  }

  ui.separator()
  ui.label(heading, style: Style { dim: true })
  ui.scroll_list(name, lines.size, takes_focus: false, index => ui.text(lines[index]))
  if ui.is_pressed(:left, help: "scroll back") { ui.scroll_by(name, -scroll_rows) }
  if ui.is_pressed(:right, help: "more") { ui.scroll_by(name, scroll_rows) }
}
