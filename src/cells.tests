import ./samples { all_edges, job_of, part_of, three_materials }

fn door() -> Table {
  Table { job: job_of([part_of(720, 400, edging: all_edges)]) }
}

fn shown_after(cell: Cell, typed: Str) -> Text { door().with_typed(cell, typed).text_at(cell) }

test "each cell shows what was typed in it" {
  expect shown_after(:entry(0, :part), "Cánh tủ") == "Cánh tủ"
  expect shown_after(:entry(0, each(Column.length, Column.width, Column.quantity)), "18") == "18"
  expect shown_after(:setting(each(door().settings())), "18,5") == "18.5"
}

test "the last key chooses the grain, and each key toggles an edge" {
  expect shown_after(:entry(0, :grain), "fw") == "width"
  expect shown_after(:entry(0, :grain), "F") == "free"
  expect shown_after(:entry(0, :edges), "2344") == "L··W"
}

test "only a name can be emptied" {
  expect shown_after(:entry(0, :length), "") == "720"
  expect door().with_typed(:entry(0, :part), "Door").with_typed(:entry(0, :part), "") == door()
}

test "a value outside its range is refused" {
  expect shown_after(:entry(0, :length), each("0", "100000", "7o0")) fails :bad_length
  expect shown_after(:entry(0, :quantity), each("0", "100000", "1.5", "-1")) fails :bad_quantity
  expect shown_after(:setting(:blade), "100") fails :bad_thickness
  expect shown_after(:entry(0, :part), "\x1b[2J") fails :bad_name
}

test "neither a size nor a strip may leave a part with no wood" {
  expect shown_after(:entry(0, :width), "2") fails :no_wood_left
  narrow = door().with_typed(:entry(0, :width), "10")
  expect narrow.with_typed(:setting(:field(:strip)), "5") fails :no_wood_left
}

test "the new row joins the job when it has both sizes" {
  half = door().with_typed(:entry(1, :quantity), "6").with_typed(:entry(1, :width), "300")
  expect half.job == door().job and half.text_at(:entry(1, :width)) == "300"
  whole = half.with_typed(:entry(1, :length), "500")
  expect whole.job.parts[1] == part_of(500, 300, quantity: 6) and whole.row(2) == Row {}
}

test "removing a row leaves the others" {
  table = Table { job: job_of([part_of(1, 1), part_of(2, 2)]), new_row: Row { name: "Top" } }
  expect table.without_row(0) == Table { ..table, job: job_of([part_of(2, 2)]) }
  expect table.without_row(2) == Table { job: table.job }
}

fn mixed_table() -> Table { Table { job: three_materials() } }

test "a digit chooses a row's material, if there is one with that number" {
  expect mixed_table().with_typed(:entry(0, :material), "32").job.parts[0].material == 1
  expect mixed_table().with_typed(:entry(0, :material), each("0", "4", "x")) fails :bad_material
}

test "the last row follows the material of the row above, until something is typed in it" {
  moved = mixed_table().with_typed(:entry(2, :material), "2")
  expect mixed_table().row(3).material == 2 and moved.row(3).material == 1
  expect not moved.has_unfinished_row() and moved.without_row(2).without_row(1).row(1) == Row {}
  expect moved.with_typed(:entry(3, :material), "2") == moved

  named = mixed_table().with_typed(:entry(3, :part), "Top").with_typed(:entry(2, :material), "2")
  whole = named.with_typed(:entry(3, :length), "500").with_typed(:entry(3, :width), "300")
  expect whole.job.parts[3].material == 2
}

// That table with a part of 100 × 4 in Carcass, which has strips on both of its sides.
fn with_batten() -> Table {
  mixed_table()
    .with_typed(:entry(3, :material), "1")
    .with_typed(:entry(3, :length), "100")
    .with_typed(:entry(3, :width), "4")
    .with_typed(:entry(3, :edges), "12")
}

test "a part can't move to a material whose strips would leave it no wood" {
  expect "{with_batten().job.cutting_size(3)}" == "100 × 2"
  expect with_batten().with_typed(:entry(3, :material), "3") fails :no_wood_left
}

fn named(index: Size, typed: Str) -> Table {
  mixed_table().with_typed(:material(index, :name), typed)
}

test "each cell of a material shows what was typed in it, and changes no other material" {
  cell: Cell = :material(1, each(Field.all))
  table = mixed_table().with_typed(cell, "18.5")
  expect table.text_at(cell) == "18.5" and table.job.materials[1] != three_materials().materials[1]
  expect table.job.materials[0] == three_materials().materials[0]
}

test "a new material exists once it has a name, and keeps the sizes that were typed before that" {
  expect named(3, " Walnut ").job.materials[3]
    == Material { name: "Walnut", sheet: Shape { length: 2440, width: 1220 }, strip: 1 }

  unnamed = mixed_table().with_typed(:material(3, :strip), "0.5")
  expect unnamed.job == three_materials() and unnamed.without_material(3) == mixed_table()
  table = unnamed.with_typed(:material(3, :name), "Walnut")
  expect table.job.materials[3].strip == 0.5 and table.new_material == MaterialRow {}
}

test "a material's name can't be empty or another's" {
  expect named(each(0, 3), each("", "  ", "\u{a0}")) fails :no_name
  expect named(each(0, 3), each("oak ", " OAK")) fails :name_taken
  expect named(2, "OAK").job.materials[2].name == "OAK"

  // Vietnamese may be sent with its marks apart.
  expect named(0, "Gỗ sồi")
    .with_typed(:material(3, :name), "GO\u{302}\u{303} SỒI") fails :name_taken
}

test "a job has nine materials at most" {
  var table = mixed_table()
  for index in 3..9 {
    table = table.with_typed(:material(index, :name), "M{index}")
  }

  expect table.job.materials.size == 9
  expect table.with_typed(:material(9, each(Field.all)), "18") fails :no_room
}

test "a material's strip only has to leave wood on its own parts" {
  expect with_batten().with_typed(:material(0, :strip), "2") fails :no_wood_left
  expect with_batten().with_typed(:material(1, :strip), "2").job.materials[1].strip == 2
}

test "the only material can't be erased, and nor can one that a part or the last row uses" {
  expect Table { job: Job {} }.without_material(0) fails :only_material
  expect mixed_table().without_material(1) fails :material_in_use
  expect mixed_table()
    .without_row(1)
    .with_typed(:entry(2, :material), "2")
    .without_material(1) fails :material_in_use

  unused = Table { job: Job { ..three_materials(), parts: [] } }
  expect unused.without_material(0).job.materials == three_materials().materials[1..]
}

test "an unfinished row keeps its material when an earlier one is erased" {
  table = mixed_table().without_row(1).with_typed(:entry(2, :part), "Top").without_material(1)
  expect table.job.materials[table.row(2).material].name == "Oak"
}
