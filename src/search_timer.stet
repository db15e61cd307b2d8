// When the search for savings runs, which is a step at a time between keys.
import extra/term_ui as ui
import ./app { App }

// Keys are read between the steps of the search.
const step_interval = 5ms

// A step may lay out a much slower material than the one that's being typed in. So with several
// materials, the search waits until there has been no key for this long.
const typing_pause = 500ms

// This has to come before anything that takes a key, so that it sees them all.
pub fn watch_keys(edit app: App) {
  ui.intercept_keys(_ => {
    if app.editor.table.job.has_several_materials() { app.last_key_time = ui.elapsed() }
    false
  })
}

// The search only goes on while the screen calls this.
pub fn run(edit app: App) {
  if app.last_key_time is some(time) and ui.after("pause {time}", typing_pause) {
    app.last_key_time = none
  }

  // It also waits while the dialog is open, so that the list doesn't move under the cursor.
  is_waiting = app.last_key_time is not none or app.mode is :savings(_)
  if not is_waiting and not app.search.is_done() and ui.every("search", step_interval) {
    app.search_further()
  }
}
