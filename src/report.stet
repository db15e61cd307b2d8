// The cutting list, in the words that the person at the saw reads.
import unicode
import ./fence
import ./job { Job, Material }
import ./list_file { total_heading }
import ./measure { Dimension, Mm }
import ./quote { Quote }
import ./sheet { Sheet }

type Metres = Decimal(1)

const tenth_of_a_metre: Mm = 100

const how_to_read = """
  Sizes are in mm. A board's first size runs with the grain, and so does a rip.
  Set the fence to the size given, so that the blade eats into the rest.
  Each sheet starts as board A, and the rest of a board keeps its letter.
  """

pub fn cutting_list(quote: Quote) -> Text {
  var sections: List<Text> = [summary(quote), parts_table(quote.job), how_to_read]
  for index in 0..quote.pattern_count() {
    sections.push(([heading(quote, index)] + pattern_lines(quote, index)).join("\n"))
  }

  sections.join("\n\n") + "\n"
}

fn sheets(count: Int) -> Text { count.with_noun("sheet", "sheets") }

// This has to come first, since its first line is one of the two that mark a list's file.
fn summary(quote: Quote) -> Text {
  var text = "{total_heading}{sheets(quote.sheet_count())}\nBlade {measure.show(quote.job.blade)}"
  for material, count in quote.sheet_counts() {
    if quote.job.uses_material(material) {
      text.add("\n{material_line(quote.job, material, count)}")
    }
  }

  for row in quote.job.too_large() {
    text.add("\nTOO LARGE for a sheet, and not counted: {quote.job.label(row)}")
  }

  text
}

// As in "Material 1, Carcass: 2 sheets of 2440 × 1220; strips 1, 4.8 m".
fn material_line(job: Job, material: Size, count: Int) -> Text {
  Material { sheet, strip, .. } = job.materials[material]
  strips = "strips {measure.show(strip)}, {strip_to_buy(job, material)} m"
  "Material {material + 1}, {job.material_label(material)}: {sheets(count)} of {sheet}; {strips}"
}

// This is rounded up, so that the workshop never runs short.
fn strip_to_buy(job: Job, material: Size) -> Metres {
  counted = job.rows_cut_from(material)
  total = counted.sum(row => job.parts[row].quantity * job.parts[row].strip_length().units)
  Metres.units(total.ceil_div(tenth_of_a_metre.units))
}

fn parts_table(job: Job) -> Text {
  var rows: List<List<Text>> = [
    ["Part", "Quantity", "Finished", "Grain", "Edges", "Cutting size", "Material"],
  ]
  for row, part in job.parts {
    rows.push([
      job.label(row),
      "{part.quantity}",
      "{part.finished}",
      part.grain.name,
      "{part.edging}",
      "{job.cutting_size(row)}",
      "{part.material + 1} {job.material_label(part.material)}",
    ])
  }

  unicode.format_table(rows, [:left, :right]).trim_end()
}

pub fn heading(quote: Quote, index: Size) -> Text {
  pattern = quote.pattern(index)
  material = quote.job.material_label(pattern.material)
  "Pattern {index + 1} of {quote.pattern_count()}: {sheets(pattern.repeats)} of {material}"
}

// What follows a pattern's heading, on paper and on the screen. Its cuts are only put in order
// here, so that typing never waits for that.
pub fn pattern_lines(quote: Quote, index: Size) -> List<Text> {
  cut_lines(quote.job, fence.arrange(quote.pattern(index).sheet))
}

table cut_name(dimension: Dimension) -> Str {
  :length => "crosscut"
  :width  => "rip"
}

// A line for each cut, in order, and one for how often they have the fence set.
fn cut_lines(job: Job, sheet: Sheet) -> List<Text> {
  if sheet.cuts.is_empty() {
    return ["No cuts: the whole sheet is {final_use(job, sheet, 0)}"]
  }

  var last_cut_of = Map<Size, Size>()
  for index, cut in sheet.cuts { last_cut_of[cut.from] = index }

  // Only a piece that goes back to the saw gets a letter, and they're given out as the pieces are
  // made, which is the order of their numbers.
  var letters = Map<Size, Text>()
  for number in last_cut_of.keys().sorted() { letters[number] = board_letter(letters.size) }

  var rows = List<List<Text>>()
  for index, cut in sheet.cuts {
    is_cut_again = last_cut_of.get(cut.made) is some(last) and last > index
    var outcome: Text = if is_cut_again {
      "board {letters[cut.made]}"
    } else {
      final_use(job, sheet, cut.made)
    }

    if cut.made != cut.from and last_cut_of[cut.from] == index {
      outcome.add("; rest: {final_use(job, sheet, cut.from)}")
    }

    action = "{cut_name(cut.dimension)} at {measure.show(cut.size)}"
    rows.push(["{index + 1}.", letters[cut.from], "{cut.board.shape}", action, "→ {outcome}"])
  }

  unicode.format_table(rows, [:right]).lines().map(line => Text(line))
    + ["Fence settings: {fence.count_settings(sheet.cuts)}"]
}

// What a piece is once it has had its last cut.
fn final_use(job: Job, sheet: Sheet, number: Size) -> Text {
  piece = sheet.pieces[number]
  if piece.row is some(row) { job.label(row) } else { "offcut {piece.rect.shape}" }
}

// Counts A to Z, and then AA, AB and so on.
fn board_letter(index: Size) -> Text {
  letter = "{Char(u8('A' + index % 26))}"
  if index < 26 { letter } else { board_letter(index / 26 - 1) + letter }
}
