import ./cells { Cell }
import ./job { Job, Material, Part }
import ./keyboard {
  backspace, ctrl_d, ctrl_k, ctrl_q, ctrl_r, ctrl_t, ctrl_z, down, end, escape, f5, home, left,
  page_down, page_up, pasted, right, up,
}
import ./quote { Quote }
import ./samples { job_m, job_of, kitchens, plain_part }
import ./screen { Screen, Spare, shown_count }

test "the cutting size follows the strips" {
  var screen = Screen.new(Job {})
  expect screen.press("\r720\r400\r\r\r134").contains("718 × 399")
  expect screen.press("{up}\r\r\r0,5").contains("719 × 399.5")
}

test "a part that's too large is shown in its row and beside the count" {
  var screen = Screen.new(job_of([plain_part(700, 400), plain_part(600, 2000)]))
  text = screen.press("")
  expect text.contains("too large") and text.contains("counted: #2")
  expect not screen.press("{up}\r\r\r\rf").lower_ascii().contains("too large")
}

test "L fixes the grain along the length, even if the part then doesn't fit" {
  var screen = Screen.new(job_of([plain_part(600, 2000, grain: :free)]))
  expect screen.press("{up}\r\r\r\r" + each("l", "L")).contains("too large")
  expect screen.app.editor.table.job.parts[0].grain == :length
}

test "pasted text goes in one cell, and can't run over into the next" {
  var screen = Screen.new(job_of([plain_part(700, 400)]))
  _ = screen.press("{up}\r" + pasted(" 650,25\r\n"))
  expect screen.app.editor.table.job == job_of([plain_part(650.25, 400)])
  expect screen.press("\r" + pasted("300\t5")).contains("at most two decimals")
  expect screen.app.editor.table.job == job_of([plain_part(650.25, 400)])
}

test "the cursor moves by a page, to either end and back a cell" {
  var screen = Screen.new(job_of(List.filled(25, plain_part(2440, 1220))))
  moves: List<(Text, Cell)> = [
    (page_up, :entry(15, :part)),
    (home, :entry(0, :part)),
    (page_down, :entry(10, :part)),
    (left, :entry(9, :edges)),
    (end, :entry(25, :edges)),
  ]

  for (key, cell) in moves {
    _ = screen.press(key)
    expect screen.app.editor.cursor == cell
  }
}

test "a refusal says why" {
  var screen = Screen.new(Job {})
  expect screen.press("\r1.200\r").contains("at most two decimals. Esc cancels.")
}

test "a row can be deleted and brought back" {
  var screen = Screen.new(kitchens(1))
  expect not screen.press(home + ctrl_d).contains("720 × 559")
  expect screen.press(ctrl_z).contains("720 × 559")
}

test "only the cursor's cell is highlighted in the table, and a long one scrolls to it" {
  var screen = Screen.new(job_of(List.filled_by(60, row => plain_part(700, 400, row + 1))))
  expect screen.press("{up}\r\r\r").contains("│60 ")

  // The picture highlights the part too.
  expect ui.highlighted_text(screen.frame()).words().filter(word => word != "#60") == ["60"]
}

test "a screen of any size can be drawn" (columns: u8, rows: u8) {
  job = each(job_of([plain_part(700, 400, 3), plain_part(600, 2000)]), job_m())
  var screen = Screen.new(job, (Int(columns), Int(rows)))
  _ = screen.frame()
  _ = screen.press(ctrl_t)
}

test "the picture is of a sheet with the cursor's part on it" {
  var screen = Screen.new(job_of([plain_part(2440, 1220, 3), plain_part(2400, 1200)]))
  expect screen.press(up).contains(" of 2: 1 sheet ")
  expect ui.highlighted_text(screen.frame()).contains("#2")
  expect screen.press(up).contains(" of 2: 3 sheets ")
}

test "no keys leave a count on the screen out of step with the table" (choices: [u8; 25]) {
  shared_keys: List<Text> = [
    up,
    down,
    "\r",
    backspace,
    "1",
    "2",
    escape,
    ctrl_k,
    ctrl_r,
    ctrl_d,
    ctrl_z,
  ]
  more_parts = [plain_part(700, 400), plain_part(600, 2000)]

  // The first job has time for its savings to be found and made, and the second has materials.
  (job, own_keys, pause): (Job, List<Text>, Duration) = each(
    (job_of([plain_part(2400, 612, 2)]), [right, "6", "f"], 1s),
    (Job { ..job_m(), parts: job_m().parts + more_parts }, [left, "3", ctrl_t], 0s),
  )

  keys = shared_keys + own_keys
  var screen = Screen.new(job)
  var afresh = Quote.new(job)
  for choice in choices {
    text = screen.press(keys[choice % keys.size])
    screen.session.advance(pause)

    // The layouts and the count are what the table would get if it were opened afresh.
    if afresh.job != screen.app.editor.table.job { afresh = Quote.new(screen.app.editor.table.job) }
    expect screen.app.quote.value == afresh
    if screen.app.mode is :editing { expect shown_count(text) == afresh.sheet_count() }
  }
}

test "Ctrl-Q only drops what was typed straight after warning of it, and changes nothing else" (
  choices: [u8; 12],
) {
  keys = [
    ctrl_q,
    ctrl_q,
    ctrl_q,
    "\r",
    "5",
    "x",
    backspace,
    up,
    escape,
    ctrl_k,
    ctrl_r,
    ctrl_d,
    ctrl_z,
    ctrl_t,
    f5,
  ]
  var screen = Screen.new(job_of([plain_part(700, 400)]))
  _ = screen.press(each("Side\r1", "{up}\r\r\r", "{up}{up}", "{ctrl_t}plywood"))
  var is_warned = false
  for choice in choices {
    key = keys[choice % keys.size]
    before = screen.app.editor

    // The dialog only takes its own keys.
    is_quit = key == ctrl_q and screen.app.mode is not :savings(_)

    // These are the two things that Ctrl-P stops for.
    var printing = copy screen.app
    (is_refused, is_unfinished) = (not printing.finish_typing(), before.table.has_unfinished_row())
    should_warn = is_quit and (is_refused or is_unfinished) and not is_warned
    text = screen.press(key)
    expect screen.session.has_quit() == (is_quit and not should_warn)
    if screen.session.has_quit() { return }

    if key == ctrl_q { expect screen.app.editor == before }
    expect text.count("Ctrl-Q again drops") == if should_warn { 1 } else { 0 }
    expect text.contains("cell is refused") == (should_warn and is_refused)
    expect text.contains("last row needs a size") == (should_warn and is_unfinished)
    is_warned = should_warn

    // Time that passes isn't a key.
    screen.session.advance(10s)
    expect screen.press("").contains("Ctrl-Q again drops") == should_warn
  }
}

test "a long name shows its end while it's typed, and its start afterward" {
  var screen = Screen.new(Job {})
  name = "Left side panel of the tall wardrobe"
  expect screen.press(name).contains("wardrobe")
  after = screen.press("\r")
  expect after.contains("Left side") and not after.contains("wardrobe")
  expect screen.app.editor.table.new_row?.name == name
  expect screen.press(left + backspace).contains("tall wardrob")
}

// Letters of one column, of two, and with a mark that takes none, as Vietnamese may be sent.
table Letter | text: Str {
  plain      | "a"
  accented   | "ủ"
  combining  | "e\u{323}"
  wide       | "柜"
  space      | " "
}

type Letters = List<Letter> where it.size <= 60

test "the cell shows the last letters that were typed or left by Backspace, however long the name is" (
  letters: Letters,
  is_new_row: Bool,
  spare_columns: Spare,
) {
  var screen = Screen.new(job_of([plain_part(2440, 1220, 99_999)]), (80 + spare_columns, 24))
  if not is_new_row { _ = screen.press(up) }
  texts = List.filled(8, "x") + letters.map(letter => letter.text)
  _ = screen.press(texts.join("") + "!")
  expect ui.highlighted_text(screen.frame()).contains(texts.last_items(5).join("") + "!_")
  _ = screen.press(backspace)
  expect ui.highlighted_text(screen.frame()).contains(texts.last_items(5).join("") + "_")
}

test "with several materials, the top line has just the blade, and the cursor goes round by it" {
  var screen = Screen.new(job_m())
  text = screen.press("")
  expect text.starts_with(" Blade 3.2 (all in mm)  ") and text.contains("Edges Mat Cutting")

  moves: List<(Text, Cell)> = [
    (left, :entry(2, :material)),
    (left, :entry(2, :edges)),
    ("\r\r", :entry(3, :part)),
    (home + up, :setting(:blade)),
    (left, :setting(:blade)),
    (right, :entry(0, :part)),
    (left, :setting(:blade)),
  ]

  for (keys, cell) in moves {
    _ = screen.press(keys)
    expect screen.app.editor.cursor == cell
  }
}

test "a digit moves a part to another material, which the hint names" {
  var screen = Screen.new(job_m())
  expect screen.press(left).contains("\nOak. A digit chooses")

  text = screen.press("1")
  expect text.contains("LLWW  1   1198 × 610") and text.contains("\nCarcass. A digit chooses")
  expect screen.app.quote.value.sheet_counts() == [4, 1, 0]
  expect not report.cutting_list(screen.app.quote.value).contains("Oak")

  expect shown_count(screen.press(ctrl_z)) == 4
  expect screen.press("4").contains("No material has that number")
  expect screen.app.editor.table.job == job_m()
}

test "the list of materials has room for all nine, with their sheet counts" {
  materials = List.filled_by(9, index => Material { name: "M{index}" })
  parts = List.filled_by(9, material => Part { ..plain_part(2440, 1220, material + 1), material })
  var screen = Screen.new(Job { materials, parts })
  lines = screen.press(ctrl_t).lines().map(line => line.words().list().join(" "))
  for index in 0..9 {
    expect lines[2 + index].starts_with("│{index + 1} M{index} 2440 1220 1 {index + 1}│")
  }

  expect screen.press("x").contains("nine materials at most. Esc cancels.")
  expect screen.press(escape + escape).contains(" Parts ")
}

test "a material can be erased once no row uses it, and both can be undone" {
  var screen = Screen.new(job_m())
  erase_back = ctrl_t + home + down + ctrl_d
  expect screen.press(erase_back).contains("A row uses that material.")
  expect screen.app.editor.table.job == job_m()

  _ = screen.press(escape + up + up + ctrl_d)
  expect screen.press(erase_back).contains("│2 Oak ")
  text = screen.press(escape)
  expect text.contains("LLWW  2   1196 × 608") and shown_count(text) == 3

  expect screen.press(ctrl_z).contains("│2 Back ")
  expect shown_count(screen.press(ctrl_z)) == 4 and screen.app.editor.table.job == job_m()
}

test "a name that's taken is refused in the list of materials, and Ctrl-T waits for a refused cell" {
  var screen = Screen.new(job_m())
  expect screen.press(ctrl_t + "oak \r").contains("Another material has that name.")
  expect screen.app.editor.table.job == job_m()
  expect screen.press("{escape}{escape}\r0{ctrl_t}").contains(" Parts ")
}

test "a material's long name shows its end while it's typed" {
  var screen = Screen.new(Job {})
  expect screen.press(ctrl_t + "Veneered birch ".repeat(4) + "18 mm").contains("18 mm_")
}

test "Esc goes back from the list of materials in a job with more parts than materials" {
  var screen = Screen.new(kitchens(1))
  expect screen.press(ctrl_t).contains(" Materials ")
  expect screen.press(escape).contains(" Parts ")
}

test "the top line and the list of materials edit the same sheet and strip" {
  var screen = Screen.new(Job {})
  list = screen.press("{up}2500\r1250\r4\r0,5\r{ctrl_t}")
  lines = list.lines().map(line => line.words().list().join(" "))
  expect lines[2].starts_with("│1 Plywood 2500 1250 0.5 ")
  expect lines[3].starts_with("│+ _ 2440 1220 1 ")

  _ = screen.press(up + left + left)
  expect screen.app.editor.cursor == :material(0, :name)
  expect screen.press("\r2800\r2070\r{escape}").starts_with(" Sheet 2800 × 2070 Blade 4 Strip 0.5 ")

  expect screen.press(ctrl_z).contains(" Materials ")
  expect screen.app.editor.cursor == :material(0, :width)
  expect ui.highlighted_text(screen.frame()).words().list() == ["1250"]
}

test "a Vietnamese keyboard's W puts the grain along the width" {
  var screen = Screen.new(Job {})
  expect screen.press("Front\r600\r2000\r1\r").contains("too large")
  expect shown_count(screen.press(each("ư", "Ư"))) == 1
  expect screen.app.editor.table.job.parts[0].grain == :width
}
