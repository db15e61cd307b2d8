// A model of the workshop. It sees only the printed words and the table, and shares no code with
// the program.
import ./job { Grain, Job, Part }
import ./measure { Mm }

// A board is its size along the grain and its size across it.
type Board = (Mm, Mm)

// `boards` has those that are waiting for the saw, by their letters. `material` is the one
// that's being sawn, and `sheets` has how many of each have been taken from the store. `settings`
// has each size that the fence has been moved to for this pattern.
type Workshop {
  job: Job,
  boards: Map<Text, Board> = Map(),
  made: Map<Int, Int> = Map(),
  sheets: Map<Int, Int> = Map(),
  material: Size = 0,
  repeats: Int = 0,
  settings: List<Mm> = [],
  last_letter: Text = "",
}

// Expects that each line of the list is true, and that its cuts make exactly the job's parts.
pub fn follow(list: Str, job: Job) {
  sections = list.trim_suffix("\n").split_text("\n\n").map(section => section.lines())
  [summary, parts_table, _, ..] = sections else panic("the list has no table of parts")
  patterns = sections[3..]

  var workshop = Workshop { job }
  for index, lines in patterns {
    workshop.cut_pattern(lines, "Pattern {index + 1} of {patterns.size}: ")
  }

  workshop.check_summary(summary)
  expect parts_table.size == 1 + job.parts.size
  for row, part in job.parts {
    workshop.check_table_line(parts_table[1 + row], row)
    expect (workshop.made.get(row) else 0) == if workshop.fits(part) { part.quantity } else { 0 }
  }
}

fn number(text: Str) -> Mm { Mm.read(text) else panic("{text} isn't a size") }

// Reads "24,999" in "24,999 sheets".
fn sheet_count(count: Str, noun: Str) -> Int {
  expect noun == if count == "1" { "sheet" } else { "sheets" }
  count.replace(",", "").to_int() else panic("{count} isn't a count")
}

fn Workshop.whole_sheet(self, material: Size) -> Board {
  (@job.materials[material].sheet.length, @job.materials[material].sheet.width)
}

// The part's length and width before its strips go on.
fn Workshop.bare(self, part: Part) -> Board {
  ends = [part.edging.first_end, part.edging.second_end].count(is_covered => is_covered)
  sides = [part.edging.first_side, part.edging.second_side].count(is_covered => is_covered)
  strip: Mm = @job.materials[part.material].strip
  (part.finished.length - strip * ends, part.finished.width - strip * sides)
}

// The boards that are the finished part, with its grain the right way, once its strips are on.
fn Workshop.boards_for(self, part: Part) -> List<Board> {
  (length, width) = @bare(part)
  match part.grain {
    :length => [(length, width)]
    :width => [(width, length)]
    :free => [(length, width), (width, length)]
  }
}

fn Workshop.fits(self, part: Part) -> Bool {
  sheet = @whole_sheet(part.material)
  @boards_for(part).any(board => board.0 <= sheet.0 and board.1 <= sheet.1)
}

// Outside quotes, the list's own words and marks are taken to mean what they usually do.
fn read_name(text: Str) -> Text {
  if text.strip_prefix("“")?.strip_suffix("”") is some(quoted) {
    expect not quoted.replace("””", "").contains("”")
    return quoted.replace("””", "”")
  }

  expect not ["#", "rest:", "→", "“", "”"].any(mark => text.contains(mark))
  expect not ["board", "offcut"].any(word => text.words().has(word))
  text
}

// Splits at the first "; rest: " that's outside quotes. Inside them, each ” is doubled.
fn cut_at_rest(outcomes: Str) -> (Text, Text?) {
  stretches = outcomes.split_text("; rest: ")
  for count in 1..stretches.size {
    head = stretches[..count].join("; rest: ")
    if not head.contains("“") or head.count("”") % 2 == 1 {
      return (head, stretches[count..].join("; rest: "))
    }
  }

  (outcomes, none)
}

// Returns the row that a label such as "#3 Shelf" stands for. The name has to be that row's.
fn Workshop.row_of(self, label: Str) -> Size {
  (mark, name) = label.cut(' ')
  row = (mark.strip_prefix("#")?.to_int() else panic("{label} isn't a part")) - 1
  expect read_name(name else "").trim() == @job.parts[row].name.trim()
  row
}

// Returns the one material that has this name.
fn Workshop.material_named(self, label: Str) -> Size {
  name = read_name(label)
  @job.materials.find_where(material => material.name == name) else panic("there's no {label}")
}

fn Workshop.check_summary(self, lines: [Str]) {
  ["Cutting", "list:", count, noun] = lines[0].words().list() else panic("{lines[0]} isn't a total")
  expect sheet_count(count, noun) == @sheets.values().sum()

  ["Blade", blade] = lines[1].words().list() else panic("there's no blade")
  expect number(blade) == @job.blade

  used = Set.of(@job.parts.map(part => part.material)).keys().sorted()
  for index, material in used { @check_material_line(lines[2 + index], material) }

  listed = lines[2 + used.size..].map(
    line => @row_of(line.trim_prefix("TOO LARGE for a sheet, and not counted: "))
  )
  for row, part in @job.parts {
    expect listed.count(each => each == row) == if @fits(part) { 0 } else { 1 }
  }
}

fn Workshop.check_material_line(self, line: Str, material: Size) {
  (label, some(needs)) = line.cut_last(':') else panic("{line} isn't a material")
  expect @material_named(label.trim_prefix("Material {material + 1}, ")) == material

  [count, noun, "of", length, "×", width, "strips", strip, metres, "m"] =
    needs.words().list() else panic("{needs} isn't what a material takes")
  expect sheet_count(count, noun) == (@sheets.get(material) else 0)
  expect (number(length), number(width.trim_suffix(";"))) == @whole_sheet(material)
  expect number(strip.trim_suffix(",")) == @job.materials[material].strip

  // The strip that's bought covers each part that was made, with less than 100 mm left over.
  expect metres.cut('.').1?.size == 1
  var left = number(metres) * 1000
  for row, count_made in @made {
    Part { finished, edging, material: own, .. } = @job.parts[row]
    if own != material { continue }
    if edging.first_side { left -= finished.length * count_made }
    if edging.second_side { left -= finished.length * count_made }
    if edging.first_end { left -= finished.width * count_made }
    if edging.second_end { left -= finished.width * count_made }
  }

  expect 0 <= left < 100
}

// A name may have any number of words, so the line is read from its end.
fn Workshop.check_table_line(self, whole_line: Str, row: Size) {
  material = @job.parts[row].material
  columns = whole_line.split_text("  {material + 1} ")
  expect @material_named(columns[columns.size - 1]) == material

  line = columns[..columns.size - 1].join("  {material + 1} ")
  var label = line.trim_end()
  for _ in 0..9 { label = label.cut_last(' ').0.trim_end() }
  expect @row_of(label) == row

  [quantity, length, "×", width, grain, edges, cut_length, "×", cut_width] =
    line[label.size..].words().list() else panic("{line} isn't a row of the table")
  part = @job.parts[row]
  expect quantity.to_int() == part.quantity and Grain.from_name(grain) == part.grain
  expect number(length) == part.finished.length and number(width) == part.finished.width
  expect (number(cut_length), number(cut_width)) == @bare(part)

  marks = edges.char_list()
  expect marks.size == 4
  expect (marks[0] == 'L', marks[1] == 'L') == (part.edging.first_side, part.edging.second_side)
  expect (marks[2] == 'W', marks[3] == 'W') == (part.edging.first_end, part.edging.second_end)
}

fn Workshop.cut_pattern(edit self, lines: [Str], heading: Str) {
  (amount, some(label)) =
    lines[0].trim_prefix(heading).cut_text(" of ") else panic("{lines[0]} has no material")
  [count, noun] = amount.words().list() else panic("{lines[0]} is misplaced")
  @repeats = sheet_count(count, noun)

  // The workshop never goes back to an earlier material.
  expect @material_named(label) >= @material
  @material = @material_named(label)
  @sheets.get_or_insert(@material, 0) += @repeats

  if lines[1].strip_prefix("No cuts: the whole sheet is ") is some(outcome) {
    expect lines.size == 2
    return @put(@whole_sheet(@material), outcome)
  }

  @boards["A"] = @whole_sheet(@material)
  @last_letter = "A"
  @settings.clear()
  for step in 1..lines.size - 1 { @saw(lines[step], step) }
  expect @boards.is_empty()
  expect lines.last() == "Fence settings: {@settings.size}"
}

fn Workshop.saw(edit self, line: Str, step: Int) {
  (action, some(outcomes)) = line.cut_text("→ ") else panic("{line} has no outcome")
  [numeral, letter, length, "×", width, kind, "at", fence] =
    action.words().list() else panic("{line} isn't a cut")
  board = @boards.swap_remove(letter) else panic("there's no board {letter}")
  expect numeral == "{step}." and board == (number(length), number(width))

  size = number(fence)
  if @settings.last() != size { @settings.push(size) }

  (near, rest): (Board, Board) = match kind {
    "rip" => ((board.0, size), (board.0, board.1 - size - @job.blade))
    "crosscut" => ((size, board.1), (board.0 - size - @job.blade, board.1))
    else => panic("{kind} isn't a cut")
  }

  expect near.0 <= board.0 and near.1 <= board.1 and near != board
  (for_near, for_rest) = cut_at_rest(outcomes)

  // A board that's only trimmed keeps its letter, and a new one takes the next.
  if for_near.strip_prefix("board ") is some(given) and given != letter {
    expect given == letter_after(@last_letter)
    @last_letter = given
  }

  @put(near, for_near)
  if for_rest is some(outcome) {
    @put(rest, outcome)
  } else if rest.0 > 0 and rest.1 > 0 {
    @put(rest, "board {letter}")
  }
}

fn letter_after(letter: Str) -> Text {
  last = letter.bytes.last() else return "A"
  start = letter[..letter.size - 1]
  if last == 'Z' { letter_after(start) + "A" } else { "{start}{Char(last + 1)}" }
}

// Puts a board where these words say that it goes.
fn Workshop.put(edit self, board: Board, outcome: Str) {
  expect board.0 > 0 and board.1 > 0
  match outcome.words().list() {
    ["board", letter] => {
      expect not @boards.has(letter)
      @boards[letter] = board
    }
    ["offcut", length, "×", width] => expect board == (number(length), number(width))
    else => {
      row = @row_of(outcome)
      expect @job.parts[row].material == @material
      expect @boards_for(@job.parts[row]).has(board)
      @made.get_or_insert(row, 0) += @repeats
    }
  }
}
