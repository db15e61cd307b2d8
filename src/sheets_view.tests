import ./job { Job, Material }
import ./keyboard { escape, up }
import ./samples { job_of, part_of, three_materials }
import ./screen { Screen, Spare, sheets_panel, shown_count }

type MaterialCount = Int where 1 <= it <= 9
type TooLargeCount = Int where 0 <= it <= 40

test "the sheet count follows each key" {
  var screen = Screen.new(Job {})
  expect screen.press("Cánh tủ\r1200\r").contains("needs a size")
  expect screen.press("").contains("0 sheets")
  expect screen.press("600\r4").contains("1 sheet ")
  expect screen.press("0").contains("10 sheets")
  expect screen.press(escape).contains("1 sheet ")
}

test "the count of a large order is shown in full" {
  var screen = Screen.new(job_of(List.filled(11, part_of(2440, 1220, 99_999))))
  expect shown_count(screen.press("")) == 11 * 99_999
}

test "200 sides and 200 tops are shown as 134 sheets" {
  var screen = Screen.new(job_of([samples.side(200), samples.top(200)]))
  expect shown_count(screen.press("")) == 134
}

test "the Sheets panel has the total, the parts that are too large, and each material's count" {
  var screen = Screen.new(three_materials())
  expect sheets_panel(screen.press("")) == ["4 sheets", "Carcass 2", "Back 1", "Oak 1", "65% used"]
  expect sheets_panel(screen.press("{up}{up}\r1900"))
    == ["3 sheets", "Too large, not", "counted: #2", "Carcass 2", "Back 0", "Oak 1", "65% used"]
}

test "a long name doesn't crowd out its material's count" {
  materials = [Material { name: "Birch plywood, 18 mm" }]
  var screen = Screen.new(Job { materials, parts: [part_of(2440, 1220, 99_999)] })
  expect sheets_panel(screen.press(""))[1] == "Birch … 99,999"
}

test "the Sheets panel shows each material, or says how many it leaves out" (
  count: MaterialCount,
  too_large: TooLargeCount,
  spare_rows: Spare,
) {
  materials = List.filled_by(count, index => Material { name: "M{index}" })
  parts = List.filled_by(count, material => part_of(2440, 1220, material + 1, material: material))
    + List.filled(too_large, part_of(3000, 100))

  var screen = Screen.new(Job { materials, parts }, (80, 24 + spare_rows))
  panel = sheets_panel(screen.press(""))
  expect panel.has("Too large, not") == (too_large > 0)

  shown = panel.filter(line => line.starts_with("M"))
  expect shown == List.filled_by(shown.size, index => "M{index} {index + 1}")
  expect shown.size == count or panel.last() == "{count - shown.size} more: Ctrl-T"
  if too_large == 0 and count <= 8 { expect shown.size == count }
}
