import ./measure { Shape }
import ./sheet { Sheet }

fn new_sheet() -> Sheet { Sheet.new(Shape { length: 2440, width: 1220 }, 3.2) }

test "the first cut is a setting, and so is each change of size, however small" {
  var sheet = new_sheet()
  expect count_settings(sheet.cuts) == 0

  sizes: List<Length> = [600, 600, 600.5, 600]
  for size in sizes { _ = sheet.cut(0, :length, size) }
  expect count_settings(sheet.cuts) == 3
}

test "a rip and a crosscut of one size share a setting" {
  var sheet = new_sheet()
  _ = sheet.cut(sheet.cut(0, :length, 600), :width, 600)
  expect sheet.cuts.size == 2 and count_settings(sheet.cuts) == 1
}
