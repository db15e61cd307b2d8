// The screen with no terminal, for the tests that press keys and read what it shows.
import extra/term_ui as ui
import extra/tui
import ./app { App }
import ./job { Job }
import ./view

// How many columns or rows a generated screen has beyond the smallest.
pub type Spare = Int where 0 <= it <= 40

pub data Screen { app: App, session: ui.Session }

pub fn Screen.new(take job: Job, size: (Int, Int) = (80, 24)) -> Screen {
  Screen { app: App.new(job), session: ui.Session.new(size) }
}

pub fn Screen.frame(edit self) -> tui.Frame {
  @session.render((edit provider) => with ui.View = edit provider { view.show(edit @app) })
}

// Returns the text on the screen after these keys.
pub fn Screen.press(edit self, keys: Str) -> Text {
  @session.send_keys(keys, uses_alt: false)
  @frame().text()
}

pub fn Screen.wait_for_savings(edit self) -> Text {
  while @press("").contains("still looking") { @session.advance(1s) }
  @press("")
}

// The lines of the panel that's titled Sheets, with single spaces between their words.
pub fn sheets_panel(screen: Str) -> List<Text> {
  lines = screen.lines()
  top = lines.find_where(line => line.contains(" Sheets ─")) else panic("there's no panel")
  var panel = List<Text>()
  for line in lines[top + 1..] {
    if line.starts_with("╰") { break }
    cells = line.split_text("│")
    words = cells[cells.size - 2].words().list()
    if not words.is_empty() { panel.push(words.join(" ")) }
  }

  panel
}

// The number on that panel's first line.
pub fn shown_count(screen: Str) -> Int? {
  sheets_panel(screen)[0].cut(' ').0.replace(",", "").to_int()
}
