import ./job { Job, Material }
import ./keyboard {
  backspace, ctrl_d, ctrl_t, ctrl_z, down, end, escape, home, left, page_down, page_up, pasted,
  right, up,
}
import ./report
import ./samples { job_of, kitchens, part_of, three_materials }
import ./screen { Screen, Spare, shown_count }

// Letters of one column, of two, and with a mark that takes none, as Vietnamese may be sent.
table Letter | text: Str {
  plain      | "a"
  accented   | "ủ"
  combining  | "e\u{323}"
  wide       | "柜"
  space      | " "
}

type Letters = List<Letter> where it.size <= 60

test "the cutting size follows the strips" {
  var screen = Screen.new(Job {})
  expect screen.press("\r720\r400\r\r\r134").contains("718 × 399")
  expect screen.press("{up}\r\r\r0,5").contains("719 × 399.5")
}

test "a part that's too large is shown in its row and beside the count" {
  var screen = Screen.new(job_of([part_of(700, 400), part_of(600, 2000)]))
  text = screen.press("")
  expect text.contains("too large") and text.contains("counted: #2")
  expect not screen.press("{up}\r\r\r\rf").lower_ascii().contains("too large")
}

test "L fixes the grain along the length, even if the part then doesn't fit" {
  var screen = Screen.new(job_of([part_of(600, 2000, grain: :free)]))
  expect screen.press("{up}\r\r\r\r" + each("l", "L")).contains("too large")
  expect screen.app.editor.table.job.parts[0].grain == :length
}

test "a Vietnamese keyboard's W puts the grain along the width" {
  var screen = Screen.new(Job {})
  expect screen.press("Front\r600\r2000\r1\r").contains("too large")
  expect shown_count(screen.press(each("ư", "Ư"))) == 1
  expect screen.app.editor.table.job.parts[0].grain == :width
}

test "a digit moves a part to another material, which the hint names" {
  var screen = Screen.new(three_materials())
  expect screen.press(left).contains("\nOak. A digit chooses")

  text = screen.press("1")
  expect text.contains("LLWW  1   1198 × 610") and text.contains("\nCarcass. A digit chooses")
  expect screen.app.quote.value.sheet_counts() == [4, 1, 0]
  expect not report.cutting_list(screen.app.quote.value).contains("Oak")

  expect shown_count(screen.press(ctrl_z)) == 4
  expect screen.press("4").contains("No material has that number")
  expect screen.app.editor.table.job == three_materials()
}

test "pasted text goes in one cell, and can't run over into the next" {
  var screen = Screen.new(job_of([part_of(700, 400)]))
  _ = screen.press("{up}\r" + pasted(" 650,25\r\n"))
  expect screen.app.editor.table.job == job_of([part_of(650.25, 400)])
  expect screen.press("\r" + pasted("300\t5")).contains("at most two decimals")
  expect screen.app.editor.table.job == job_of([part_of(650.25, 400)])
}

test "a refusal says why" {
  var screen = Screen.new(Job {})
  expect screen.press("\r1.200\r").contains("at most two decimals. Esc cancels.")
}

test "a row can be deleted and brought back" {
  var screen = Screen.new(kitchens(1))
  expect not screen.press(home + ctrl_d).contains("720 × 559")
  expect screen.press(ctrl_z).contains("720 × 559")
}

test "the cursor moves by a page, to either end and back a cell" {
  var screen = Screen.new(job_of(List.filled(25, part_of(2440, 1220))))
  moves: List<(Text, Cell)> = [
    (page_up, :entry(15, :part)),
    (home, :entry(0, :part)),
    (page_down, :entry(10, :part)),
    (left, :entry(9, :edges)),
    (end, :entry(25, :edges)),
  ]

  for (key, cell) in moves {
    _ = screen.press(key)
    expect screen.app.editor.cursor == cell
  }
}

test "with several materials, the top line has just the blade, and the cursor goes round by it" {
  var screen = Screen.new(three_materials())
  text = screen.press("")
  expect text.starts_with(" Blade 3.2 (all in mm)  ") and text.contains("Edges Mat Cutting")

  moves: List<(Text, Cell)> = [
    (left, :entry(2, :material)),
    (left, :entry(2, :edges)),
    ("\r\r", :entry(3, :part)),
    (home + up, :setting(:blade)),
    (left, :setting(:blade)),
    (right, :entry(0, :part)),
    (left, :setting(:blade)),
  ]

  for (keys, cell) in moves {
    _ = screen.press(keys)
    expect screen.app.editor.cursor == cell
  }
}

test "only the cursor's cell is highlighted in the table, and a long one scrolls to it" {
  var screen = Screen.new(job_of(List.filled_by(60, row => part_of(700, 400, row + 1))))
  expect screen.press("{up}\r\r\r").contains("│60 ")

  // The picture highlights the part too.
  expect ui.highlighted_text(screen.frame()).words().filter(word => word != "#60") == ["60"]
}

test "a long name shows its end while it's typed, and its start afterward" {
  var screen = Screen.new(Job {})
  name = "Left side panel of the tall wardrobe"
  expect screen.press(name).contains("wardrobe")
  after = screen.press("\r")
  expect after.contains("Left side") and not after.contains("wardrobe")
  expect screen.app.editor.table.new_row?.name == name
  expect screen.press(left + backspace).contains("tall wardrob")
}

test "the cell shows the last letters that were typed or left by Backspace, however long the name is" (
  letters: Letters,
  is_new_row: Bool,
  spare_columns: Spare,
) {
  var screen = Screen.new(job_of([part_of(2440, 1220, 99_999)]), (80 + spare_columns, 24))
  if not is_new_row { _ = screen.press(up) }
  texts = List.filled(8, "x") + letters.map(letter => letter.text)
  _ = screen.press(texts.join("") + "!")
  expect ui.highlighted_text(screen.frame()).contains(texts.last_items(5).join("") + "!_")
  _ = screen.press(backspace)
  expect ui.highlighted_text(screen.frame()).contains(texts.last_items(5).join("") + "_")
}

test "the list of materials has room for all nine, with their sheet counts" {
  materials = List.filled_by(9, index => Material { name: "M{index}" })
  parts = List.filled_by(9, material => part_of(2440, 1220, material + 1, material: material))
  var screen = Screen.new(Job { materials, parts })
  lines = screen.press(ctrl_t).lines().map(line => line.words().list().join(" "))
  for index in 0..9 {
    expect lines[2 + index].starts_with("│{index + 1} M{index} 2440 1220 1 {index + 1}│")
  }

  expect screen.press("x").contains("nine materials at most. Esc cancels.")
  expect screen.press(escape + escape).contains(" Parts ")
}

test "Esc goes back from the list of materials in a job with more parts than materials" {
  var screen = Screen.new(kitchens(1))
  expect screen.press(ctrl_t).contains(" Materials ")
  expect screen.press(escape).contains(" Parts ")
}

test "the top line and the list of materials edit the same sheet and strip" {
  var screen = Screen.new(Job {})
  list = screen.press("{up}2500\r1250\r4\r0,5\r{ctrl_t}")
  lines = list.lines().map(line => line.words().list().join(" "))
  expect lines[2].starts_with("│1 Plywood 2500 1250 0.5 ")
  expect lines[3].starts_with("│+ _ 2440 1220 1 ")

  _ = screen.press(up + left + left)
  expect screen.app.editor.cursor == :material(0, :name)
  expect screen.press("\r2800\r2070\r{escape}").starts_with(" Sheet 2800 × 2070 Blade 4 Strip 0.5 ")

  expect screen.press(ctrl_z).contains(" Materials ")
  expect screen.app.editor.cursor == :material(0, :width)
  expect ui.highlighted_text(screen.frame()).words().list() == ["1250"]
}

test "a material can be erased once no row uses it, and both can be undone" {
  var screen = Screen.new(three_materials())
  erase_back = ctrl_t + home + down + ctrl_d
  expect screen.press(erase_back).contains("A row uses that material.")
  expect screen.app.editor.table.job == three_materials()

  _ = screen.press(escape + up + up + ctrl_d)
  expect screen.press(erase_back).contains("│2 Oak ")
  text = screen.press(escape)
  expect text.contains("LLWW  2   1196 × 608") and shown_count(text) == 3

  expect screen.press(ctrl_z).contains("│2 Back ")
  expect shown_count(screen.press(ctrl_z)) == 4 and screen.app.editor.table.job == three_materials()
}

test "a name that's taken is refused in the list of materials, and Ctrl-T waits for a refused cell" {
  var screen = Screen.new(three_materials())
  expect screen.press(ctrl_t + "oak \r").contains("Another material has that name.")
  expect screen.app.editor.table.job == three_materials()
  expect screen.press("{escape}{escape}\r0{ctrl_t}").contains(" Parts ")
}

test "a material's long name shows its end while it's typed" {
  var screen = Screen.new(Job {})
  expect screen.press(ctrl_t + "Veneered birch ".repeat(4) + "18 mm").contains("18 mm_")
}
