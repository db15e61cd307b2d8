// The panel that says how many sheets the job takes, in all and of each material.
import extra/term_ui as ui
import extra/tui { Style }
import ./quote { Quote }

pub fn panel(quote: Quote) {
  // A fifth of the smallest screen is 16 columns, and a wider one shows more of each name.
  width: ui.Length = if quote.job.has_several_materials() { :percent(20) } else { :fixed(16) }
  ui.panel("Sheets", width: width, () => ui.with_size((_, height) => {
    ui.label(quote.sheet_count().with_noun("sheet", "sheets"), style: Style {
      color: :green,
      bold: true,
    })

    // This comes next, so that even a small screen shows that the count is short. It leaves a line
    // for the materials.
    too_large = quote.job.too_large().map(row => "#{row + 1}")
    ui.column(height: :at_most(max(height - 2, 0)), () => if not too_large.is_empty() {
      ui.text("Too large, not counted: {too_large.join(" ")}", style: Style { color: :red })
    })

    ui.with_size((_, room) => material_counts(quote, room))
  }))
}

// If `room` is too few lines, the last one says how many materials are left out.
fn material_counts(quote: Quote, room: Size) {
  counts = quote.sheet_counts()
  shown = if counts.size <= room { counts.size } else { max(room - 1, 0) }
  for material in 0..shown {
    ui.row(height: :fixed(1), gap: 1, () => {
      ui.label(quote.job.material_label(material), width: :fill)
      ui.label(counts[material].with_commas())
    })
  }

  if shown < counts.size {
    ui.label("{counts.size - shown} more: Ctrl-T", style: Style { color: :yellow })
  } else if shown < room and quote.sheet_count() > 0 {
    ui.label("{(100.0 * quote.used_share()).to_fixed(0)}% used")
  }
}
