import ./drawn/mixed_jobs { RealMixedJob, SmallMixedJob }
import ./drawn/real_jobs { RealJob }
import ./drawn/small_jobs { SmallJob }
import ./job { Name, Part, Quantity }
import ./measure { Length }
import ./samples {
  all_edges, doors, job_of, kitchens, one_side, part_of, side, three_materials, top,
}
import ./workshop

test "the list has the count, the parts and each cut in order" {
  job = job_of([
    part_of(1220.4, 1222, quantity: 5, edging: all_edges, name: "Cánh tủ"),
    part_of(2500, 600, name: "Worktop"),
  ])

  expected = """
    Cutting list: 3 sheets
    Blade 3.2
    Material 1, Plywood: 3 sheets of 2440 × 1220; strips 1, 24.5 m
    TOO LARGE for a sheet, and not counted: #2 Worktop

    Part        Quantity  Finished       Grain   Edges  Cutting size   Material
    #1 Cánh tủ         5  1220.4 × 1222  length  LLWW   1218.4 × 1220  1 Plywood
    #2 Worktop         1  2500 × 600     length  ····   2500 × 600     1 Plywood

    {how_to_read}

    Pattern 1 of 2: 2 sheets of Plywood
    1.  A  2440 × 1220  crosscut at 1218.4  → #1 Cánh tủ; rest: #1 Cánh tủ
    Fence settings: 1

    Pattern 2 of 2: 1 sheet of Plywood
    1.  A  2440 × 1220  crosscut at 1218.4  → #1 Cánh tủ; rest: offcut 1218.4 × 1220
    Fence settings: 1

    """

  expect cutting_list(Quote.new(job)) == expected
}

test "a part that's a whole sheet needs no cuts" {
  expect cutting_list(Quote.new(job_of([part_of(2440, 1220)])))
    .ends_with("No cuts: the whole sheet is #1\n")
}

test "boards are lettered as they're made, and not as they come back to the saw" {
  var sheet = Sheet.new(Job {}.setup(0).sheet, 0)
  strips = [sheet.cut(0, :width, 600), sheet.cut(0, :width, 400)]
  for strip in reverse strips { _ = sheet.cut(strip, :length, 1000) }
  lines = cut_lines(Job {}, sheet)
  expect lines[0].ends_with("→ board B") and lines[1].contains("→ board C;")
  expect lines[2].starts_with("3.  C  2440 × 400") and lines[3].starts_with("4.  B  2440 × 600")
}

expect [0, 25, 26, 27, 702].map(index => board_letter(Size(index))) == ["A", "Z", "AA", "AB", "AAA"]

fn expect_workshop_can_make(job: Job) { workshop.follow(cutting_list(Quote.new(job)), job) }

test "following the printed cuts makes exactly the kitchens' parts" {
  expect_workshop_can_make(kitchens(each(1, 3, 20)))
}

test "following the printed cuts makes exactly any job's parts" (small: SmallJob) {
  expect_workshop_can_make(small.job())
}

test "following the printed cuts makes exactly the parts of a job of real sizes" (real: RealJob) {
  expect_workshop_can_make(real.job())
}

test "the printed cuts can be followed past board Z, and for thousands of sheets" {
  job = job_of([
    part_of(70.25, 35.55, quantity: 99_999),
    part_of(1200.01, 600.99, quantity: 99_999),
  ])
  list = cutting_list(Quote.new(job))
  expect list.contains("board AA") and list.lines()[0].contains(",")
  workshop.follow(list, job)
}

test "a name isn't mistaken for the list's own words" {
  name: Name = each("Side; rest: #2", "rest: #2", "board B", "offcut 5 × 5", "a”; rest: #2 “b")

  // The first part's cut leaves a rest, leaves none or isn't needed, or the part is too large.
  width: Length = each(600, 1218, 1220, 1221)
  expect_workshop_can_make(job_of([part_of(2440, width, name: name), part_of(2000, 1000)]))
}

test "following the printed cuts makes each part from its own material" (mixed: SmallMixedJob) {
  expect_workshop_can_make(mixed.job())
}

test "following the printed cuts makes each real part from its own material" (mixed: RealMixedJob) {
  expect_workshop_can_make(mixed.job())
}

test "a part is too large for its own material's sheet, and takes no strip" {
  var parts = copy three_materials().parts
  parts[1].finished.length = 1900
  lines = cutting_list(Quote.new(Job { ..three_materials(), parts })).lines()
  expect lines[0] == "Cutting list: 3 sheets"
  expect lines[3] == "Material 2, Back: 0 sheets of 1830 × 915; strips 1, 0.0 m"
  expect lines[5] == "TOO LARGE for a sheet, and not counted: #2 Panel"
}

fn metres_for(length: Length) -> Text {
  part = part_of(length, 100, quantity: 2, edging: one_side)
  "{strip_to_buy(job_of([part]), 0)}"
}

test metres_for {
  499.99 => "1.0"
  500    => "1.0"
  500.01 => "1.1"
}

test "a material's name is quoted as a part's is" {
  job = Job { materials: [Material { name: "MDF board" }], parts: [part_of(700, 400)] }
  list = cutting_list(Quote.new(job))
  expect list.contains("Material 1, “MDF board”: 1 sheet of") and list.contains("  1 “MDF board”\n")
  expect list.contains("Pattern 1 of 1: 1 sheet of “MDF board”\n")
}

const door_cuts = """
  1.  A  2440 × 1220    crosscut at 1196  → board B
  2.  A  1240.8 × 1220  crosscut at 1196  → board C; rest: offcut 41.6 × 1220
  3.  B  1196 × 1220    rip at 608        → #1 Door
  4.  B  1196 × 608.8   rip at 608        → #1 Door
  5.  C  1196 × 1220    rip at 608        → #1 Door
  6.  C  1196 × 608.8   rip at 608        → #1 Door
  Fence settings: 2
  """

test "doors have the fence set twice, however many sheets they take" {
  (quantity, amount): (Quantity, Str) = each((4, "1 sheet"), (40, "10 sheets"))
  expect cutting_list(Quote.new(doors(quantity)))
    .ends_with("\nPattern 1 of 1: {amount} of Plywood\n{door_cuts}\n")
}

// The first pattern's lines, with each cut shortened as in "rip A at 350".
fn outline(job: Job) -> Text {
  lines = pattern_lines(Quote.new(job), 0).map(line => match line.words().list() {
    [_, letter, _, "×", _, kind, "at", size, ..] => "{kind} {letter} at {size}"
    else => line
  })

  lines.join(", ")
}

test "the settings go by their first cuts" {
  expect outline(job_of([part_of(700, 200, 2), part_of(1900, 350, 2)]))
    == "rip A at 350, rip A at 350, crosscut B at 1900, crosscut C at 1900, crosscut A at 700, "
      + "rip D at 200, rip D at 200, Fence settings: 4"
}

test "600 isn't 600.5" {
  expect outline(job_of([part_of(1200, 600, 2), part_of(1200, 600.5, 2)]))
    == "crosscut A at 1200, crosscut A at 1200, rip B at 600.5, rip B at 600.5, "
      + "rip C at 600, rip C at 600, Fence settings: 3"
}

test "rips and crosscuts at one setting stay in turn" {
  expect outline(job_of([part_of(600, 600, 4)]))
    == "crosscut A at 600, rip B at 600, rip B at 600, crosscut A at 600, "
      + "rip C at 600, rip C at 600, Fence settings: 1"
}

test "each material's pattern has its own settings" {
  job = Job {
    materials: [Material { name: "Carcass" }, Material { name: "Oak", strip: 2 }],
    parts: [three_materials().parts[0], Part { ..three_materials().parts[2], material: 1 }],
  }

  list = cutting_list(Quote.new(job))
  expect list.starts_with("Cutting list: 3 sheets\n")
  expect outline(job) == "rip A at 611, crosscut B at 1200, crosscut B at 1200, Fence settings: 2"
  expect list.ends_with("1 sheet of Oak\n{door_cuts.replace("#1", "#2")}\n")
}

test "twenty kitchens have the fence set 95 times, where the layout's own order takes 126" {
  quote = Quote.new(kitchens(20))
  sheets = List.filled_by(quote.pattern_count(), index => quote.pattern(index).sheet)
  expect sheets.size == 13 and sheets.sum(sheet => fence.count_settings(sheet.cuts)) == 126

  counts =
    cutting_list(quote).lines().filter_map(line => line.strip_prefix("Fence settings: ")?.to_int())
  expect counts.size == 13 and counts.sum() == 95
}

// What each cut does and gives, without the numbers and letters that depend on the order.
fn unordered(lines: [Text]) -> List<Text> {
  cuts = lines.filter(line => not line.starts_with("Fence settings: ")).map(line => {
    words = line.words().list()[2..]
    List
      .filled_by(words.size, at => if at > 0 and words[at - 1] == "board" { "" } else { words[at] })
      .join(" ")
  })

  cuts.sorted()
}

test "each pattern's lines are those of the layout's own cuts" (real: RealJob) {
  quote = Quote.new(real.job())
  for index in 0..quote.pattern_count() {
    own = cut_lines(quote.job, quote.pattern(index).sheet)
    expect unordered(pattern_lines(quote, index)) == unordered(own)
  }
}

test "sides and tops are listed on 134 sheets, however they're split into rows" {
  (left, right) = (Part { ..side(100), name: "Left" }, Part { ..side(100), name: "Right" })
  parts: List<Part> = each(
    [side(200), top(200)],
    [left, right, top(200)],
    [right, top(200), left],
    [top(200), left, right],
    List.filled(40, side(5)) + List.filled(25, top(8)),
  )

  list = cutting_list(Quote.new(job_of(parts)))
  expect list.lines()[0] == "Cutting list: 134 sheets"
  workshop.follow(list, job_of(parts))
}

// Above thirty rows of two kinds the search is skipped, so the patterns come from elsewhere.
test "thirty rows of two kinds are listed in full, and so are thirty-one" {
  (rows, sheet_count, pattern_count): (Size, Int, Int) = each((30, 27, 25), (31, 28, 28))
  kinds = [part_of(720, 560, 8), part_of(564, 560, 4)]
  quote = Quote.new(job_of(List.filled_by(rows, row => kinds[row % 2])))
  expect quote.sheet_count() == sheet_count and quote.pattern_count() == pattern_count
  workshop.follow(cutting_list(quote), quote.job)
}
