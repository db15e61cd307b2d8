import ./drawn/names { Fragments, spell }
import ./job { Job, Material, Part }
import ./keyboard { ctrl_d, ctrl_r, ctrl_t, ctrl_z, down, escape, left, right, up }
import ./samples { job_of, part_of, three_materials }
import ./screen { Screen, Spare, sheets_panel, shown_count }

fn pegs(rows: Size) -> List<Part> { List.filled(rows, part_of(10, 10, name: "Peg")) }

// Makes the first saving that changes this many sizes to 608, with the cursor in the last row.
fn Screen.reduce_to_608(edit self, size_count: Size) {
  loop {
    index = @app.search.found.find_where(saving => {
      saving.reduction.to() == 608 and saving.reduction.places.size == size_count
    })

    if index is some(at) {
      _ = @press(ctrl_r)
      _ = @press(down.repeat(at) + "\r")
      return
    }

    expect not @app.search.is_done()
    @app.search_further()
  }
}

// The words in the dialog of savings, without the screen that shows above and below it.
fn dialog_words(screen: Str) -> List<Text> {
  (_, some(below_title)) = screen.cut_text("Make a reduction") else panic("there's no dialog")
  below_title.cut_text("escape back").0.replace(",", " ").words().map(word => Text(word))
}

// Two of these just miss sharing a sheet, so each row takes two.
fn wardrobe_sides(rows: Size) -> Job {
  job_of(List.filled_by(rows, row => part_of(2400, 612, 2, name: "Wardrobe side")))
}

type Sharers = Int where 1 <= it <= 60

test "a saving is pointed out, can be made, and can be undone" {
  var screen = Screen.new(job_of([part_of(2400, 612, 2), part_of(1225, 1220, 4)]))
  text = screen.wait_for_savings()
  expect text.contains("6 sheets") and text.contains("Saves 2: 1225 → 1218, length of #2")
  expect text.contains("Saves 1: 612 → 608, width of #1")

  _ = screen.press(ctrl_r)
  reduced = screen.press(down + "\r")
  expect reduced.contains("│5 sheets") and reduced.contains("2400 × 608")
  expect screen.press(ctrl_z).contains("│6 sheets")
}

test "a saving closes its dialog, can be undone from the list of materials, and is found again" {
  var screen = Screen.new(Job {})
  _ = screen.press("Side\r1200\r612\r4")
  expect screen.wait_for_savings().contains("Saves 1: 612 → 608")
  reduced = screen.press(ctrl_r + "\r")
  expect not reduced.contains("Make a reduction") and shown_count(reduced) == 1

  undone = screen.press(ctrl_t + ctrl_z)
  expect undone.contains(" Parts ") and shown_count(undone) == 2
  expect screen.app.editor.cursor == :entry(0, :width)
  expect ui.highlighted_text(screen.frame()).words().has("612")
  expect screen.wait_for_savings().contains("Saves 1: 612 → 608")
}

test "a saving across materials is read, made and gives the counts that it promised" {
  var screen = Screen.new(three_materials())
  _ = screen.press("{ctrl_t}{left}1\r{escape}")
  text = screen.wait_for_savings()
  expect sheets_panel(text).first_items(4) == ["5 sheets", "Carcass 2", "Back 1", "Oak 2"]
  expect text.contains("Saves 1 of Carcass and 1 of Oak: 612")

  dialog = screen.press(ctrl_r)
  for line in [
    "1 of Carcass",
    "1 of Oak",
    "It changes 612 → 609:",
    "width of #1 Side",
    "width of #3 Door",
  ] {
    expect dialog.contains("│ {line} ")
  }

  expect sheets_panel(screen.press("\r")).first_items(4)
    == ["3 sheets", "Carcass 1", "Back 1", "Oak 1"]
}

test "an edit withdraws the savings that were found before it" {
  var screen = Screen.new(job_of([part_of(2400, 612, 2)]))
  expect screen.wait_for_savings().contains("Saves 1")
  expect not screen.press("{up}\r\r700").contains("Saves")
  expect screen.wait_for_savings().contains("Found no small reduction")
}

test "with several materials, the search waits for a pause in the typing" {
  var screen = Screen.new(three_materials())
  for _ in 0..50 {
    expect not screen.press(up).contains("Saves")
    screen.session.advance(300ms)
  }

  expect screen.wait_for_savings().contains("Saves 1 of Carcass")
}

test "making a saving isn't typing, so the next search doesn't wait for a pause" {
  var screen = Screen.new(Job { ..three_materials(), parts: [part_of(1200, 612, 4)] })
  expect screen.wait_for_savings().contains("Saves 1")
  expect screen.press(ctrl_r + "\r").contains("still looking")
  for _ in 0..4 {
    screen.session.advance(100ms)
    _ = screen.frame()
  }

  expect screen.press("").contains("Found no small reduction")
}

test "the search waits while the dialog is open, and says so" {
  var screen = Screen.new(job_of([part_of(2400, 612, 2)]))
  expect screen.press(ctrl_r).contains("The search will go on")
  for _ in 0..20 {
    screen.session.advance(1s)
    expect not screen.press("").contains("Saves")
  }

  _ = screen.press(escape)
  expect screen.wait_for_savings().contains("Saves 1")
}

test "the table is left alone while the dialog is open" {
  var screen = Screen.new(job_of([part_of(700, 400)]))
  _ = screen.press(up + ctrl_r)
  expect screen.press("x\r" + ctrl_d).contains("None has been found.")
  expect not screen.press(escape).contains("Make a reduction")
  expect screen.app.editor.table.job == job_of([part_of(700, 400)])
}

test "in a full panel, a saving that needs many parts doesn't read like one that needs the first" {
  var screen = Screen.new(wardrobe_sides(7))
  while screen.app.search.found.size < 8 { screen.app.search_further() }
  best = screen.press("").lines().first_where(line => line.contains("Saves 7: 612 → 602"))
  expect (best else "").contains("7 places")
}

test "the last of many parts that a saving changes can be read before it's made" {
  var screen = Screen.new(wardrobe_sides(30))
  screen.app.search_further()
  expect screen.press(ctrl_r).contains("Saves 30: 612 → 602")
  expect dialog_words(screen.press(right.repeat(30))).has("#30")
}

test "every size that a saving changes can be read in the dialog first, and no other" (
  rows: Sharers,
  name: Fragments,
  is_turned: Bool,
  spare_columns: Spare,
  spare_rows: Spare,
) {
  side = if is_turned { part_of(612, 2440, 2, :width) } else { part_of(2440, 612, 2) }
  named = Part { ..side, name: spell(name).replace("#", "") }
  before = job_of([part_of(2440, 1220)] + List.filled(rows, named))
  var screen = Screen.new(before, (80 + spare_columns, 24 + spare_rows))
  while screen.app.search.found.is_empty() { screen.app.search_further() }

  var read = Set.of(dialog_words(screen.press(ctrl_r)))
  for _ in 0..rows { read.extend(dialog_words(screen.press(right))) }

  _ = screen.press("\r")
  after = screen.app.editor.table.job
  expect after != before
  for row, part in before.parts { expect read.has("#{row + 1}") == (after.parts[row] != part) }
}

test "what a saving saves of nine materials with long names can be read before it's made" {
  materials = List.filled_by(9, index => Material { name: "{"Veneered birch ".repeat(6)}M{index}" })
  parts = List.filled_by(9, material => part_of(2400, 612, 2 * (material + 1), material: material))
  var screen = Screen.new(Job { materials, parts })
  while screen.app.search.found.is_empty() { screen.app.search_further() }

  var seen = screen.press(ctrl_r)
  for _ in 0..9 { seen.add(screen.press(right)) }
  expect seen.contains("It changes 612 → 602:")
  for material in 0..9 {
    expect seen.contains("│ {material + 1} of Veneered") and seen.contains("birch M{material}")
    expect seen.contains("│ width of #{material + 1}")
  }

  _ = screen.press("\r")
  expect screen.app.quote.value.sheet_counts() == [1, 2, 3, 4, 5, 6, 7, 8, 9]
}

test "undoing a saving brings its size into view, under the cursor" {
  var screen = Screen.new(job_of([part_of(1200, 612, 4, name: "Side")] + pegs(20)))
  screen.reduce_to_608(1)
  expect not screen.press("").contains("│1 Side")

  text = screen.press(ctrl_z)
  expect text.contains("│1 Side") and shown_count(text) == 2
  expect screen.app.editor.cursor == :entry(0, :width)
  expect ui.highlighted_text(screen.frame()).words().has("612")
}

test "undoing a saving in two rows puts the cursor in the first" {
  sides = ["Left", "Right"].map(name => part_of(1200, 612, 2, name: name))
  job = job_of(pegs(3) + sides + pegs(20))
  var screen = Screen.new(job)
  screen.reduce_to_608(2)
  expect screen.press(ctrl_z).contains("│4 Left")
  expect screen.app.editor.cursor == :entry(3, :width) and screen.app.editor.table.job == job
}
