import ./samples { all_edges, job_m, job_of, plain_part }

fn door() -> Table {
  Table { job: job_of([Part { ..plain_part(720, 400), edging: all_edges }]) }
}

fn shown_after(cell: Cell, typed: Str) -> Text { door().with_typed(cell, typed).text_at(cell) }

test "each cell shows what was typed in it" {
  expect shown_after(:entry(0, :part), "Cánh tủ") == "Cánh tủ"
  expect shown_after(:entry(0, each(Column.length, Column.width, Column.quantity)), "18") == "18"
  expect shown_after(:setting(each(Setting.all)), "18,5") == "18.5"
}

test "the last key chooses the grain, and each key toggles an edge" {
  expect shown_after(:entry(0, :grain), "fw") == "width"
  expect shown_after(:entry(0, :grain), "F") == "free"
  expect shown_after(:entry(0, :edges), "2344") == "L··W"
}

test "only a name can be emptied" {
  expect shown_after(:entry(0, :length), "") == "720"
  expect door().with_typed(:entry(0, :part), "Door").with_typed(:entry(0, :part), "") == door()
}

test "a value outside its range is refused" {
  expect shown_after(:entry(0, :length), each("0", "100000", "7o0")) fails :bad_length
  expect shown_after(:entry(0, :quantity), each("0", "100000", "1.5", "-1")) fails :bad_quantity
  expect shown_after(:setting(:blade), "100") fails :bad_thickness
  expect shown_after(:entry(0, :part), "\x1b[2J") fails :bad_name
}

test "neither a size nor a strip may leave a part with no wood" {
  expect shown_after(:entry(0, :width), "2") fails :no_wood_left
  narrow = door().with_typed(:entry(0, :width), "10")
  expect narrow.with_typed(:setting(:strip), "5") fails :no_wood_left
}

test "the new row joins the job when it has both sizes" {
  half = door().with_typed(:entry(1, :quantity), "6").with_typed(:entry(1, :width), "300")
  expect half.job == door().job and half.text_at(:entry(1, :width)) == "300"
  whole = half.with_typed(:entry(1, :length), "500")
  expect whole.job.parts[1] == plain_part(500, 300, quantity: 6) and whole.row(2) == Row {}
}

test "removing a row leaves the others" {
  table = Table { job: job_of([plain_part(1, 1), plain_part(2, 2)]), new_row: Row { name: "Top" } }
  expect table.without_row(0) == Table { ..table, job: job_of([plain_part(2, 2)]) }
  expect table.without_row(2) == Table { job: table.job }
}

fn table_m() -> Table { Table { job: job_m() } }

test "a digit chooses a row's material, if there is one with that number" {
  expect table_m().with_typed(:entry(0, :material), "32").job.parts[0].material == 1
  expect table_m().with_typed(:entry(0, :material), each("0", "4", "x")) fails :bad_material
}

test "the last row follows the material of the row above, until something is typed in it" {
  moved = table_m().with_typed(:entry(2, :material), "2")
  expect table_m().row(3).material == 2 and moved.row(3).material == 1
  expect not moved.has_unfinished_row() and moved.without_row(2).without_row(1).row(1) == Row {}
  expect moved.with_typed(:entry(3, :material), "2") == moved

  named = table_m().with_typed(:entry(3, :part), "Top").with_typed(:entry(2, :material), "2")
  whole = named.with_typed(:entry(3, :length), "500").with_typed(:entry(3, :width), "300")
  expect whole.job.parts[3].material == 2
}

// M with a part of 100 × 4 in Carcass, which has strips on both of its sides.
fn with_batten() -> Table {
  table_m()
    .with_typed(:entry(3, :material), "1")
    .with_typed(:entry(3, :length), "100")
    .with_typed(:entry(3, :width), "4")
    .with_typed(:entry(3, :edges), "12")
}

test "a part can't move to a material whose strips would leave it no wood" {
  expect "{with_batten().job.cutting_size(3)}" == "100 × 2"
  expect with_batten().with_typed(:entry(3, :material), "3") fails :no_wood_left
}
