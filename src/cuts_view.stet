// A screen with one pattern's picture, and its cuts in order.
import extra/term_ui as ui
import ./app { App }
import ./diagram
import ./report

pub fn show(edit app: App, index: Size, lines: Frozen<List<Text>>) {
  quote = app.quote.value
  sheet = quote.pattern(index).sheet
  ui.panel(report.heading(quote, index), height: :percent(55), () => {
    ui.canvas((edit frame) => diagram.draw(edit frame, quote.job, sheet, none))
  })

  // Each pattern's list has its own name, so that it starts at the top.
  ui.panel("Cuts in order", height: :fill, () => {
    ui.scroll_list("cuts {index}", lines.size, line => ui.text(lines[line]))
  })

  count = quote.pattern_count()
  if ui.is_pressed(:left, help: "previous") { app.open_cuts((index + count - 1) % count) }
  if ui.is_pressed(:right, help: "next pattern") { app.open_cuts((index + 1) % count) }
  if ui.is_pressed(:escape, help: "back") { app.mode = :editing }
}
