import ./job { Grain, Part }
import ./measure { Mm }
import ./packing { lay_out }
import ./samples { SmallJob, all_edges, job_of, kitchens, plain_part }

test "the list has the count, the parts and each cut in order" {
  job = job_of([
    Part { ..plain_part(1220.4, 1222, quantity: 5), name: "Cánh tủ", edging: all_edges },
    Part { ..plain_part(2500, 600), name: "Worktop" },
  ])

  expected = """
    Cutting list: 3 sheets of 2440 × 1220
    Blade 3.2, strips 1
    TOO LARGE for a sheet, and not counted: #2 Worktop

    Part        Quantity  Finished       Grain   Edges  Cutting size
    #1 Cánh tủ         5  1220.4 × 1222  length  LLWW   1218.4 × 1220
    #2 Worktop         1  2500 × 600     length  ····   2500 × 600

    {how_to_read}

    Pattern 1 of 2: 2 sheets
    1.  A  2440 × 1220  crosscut at 1218.4  → #1 Cánh tủ; rest: #1 Cánh tủ

    Pattern 2 of 2: 1 sheet
    1.  A  2440 × 1220  crosscut at 1218.4  → #1 Cánh tủ; rest: offcut 1218.4 × 1220

    """

  expect cutting_list(lay_out(job)) == expected
}

test "a part that's a whole sheet needs no cuts" {
  expect cutting_list(lay_out(job_of([plain_part(2440, 1220)])))
    .ends_with("No cuts: the whole sheet is #1\n")
}

expect [0, 25, 26, 27, 702].map(index => board_letter(Size(index))) == ["A", "Z", "AA", "AB", "AAA"]

// What follows is a model of the workshop. It sees only the printed words and the table, and shares
// no code with the program. A board is its size along the grain and its size across it.
type Board = (Mm, Mm)

fn number(text: Str) -> Mm { Mm.read(text) else panic("{text} isn't a size") }

// Whether the board, once its strips are on, is the finished part with its grain the right way.
fn makes(board: Board, part: Part, strip: Mm) -> Bool {
  ends = [part.edging.first_end, part.edging.second_end].count(is_covered => is_covered)
  sides = [part.edging.first_side, part.edging.second_side].count(is_covered => is_covered)
  length: Mm = part.finished.length - strip * ends
  width: Mm = part.finished.width - strip * sides
  (part.grain != Grain.width and board == (length, width))
    or (part.grain != Grain.length and board == (width, length))
}

type Workshop {
  job: Job,
  boards: Map<Text, Board> = Map(),
  made: Map<Int, Int> = Map(),
  sheets: Int = 0,
  repeats: Int = 0,
}

// Puts a board where these words say that it goes.
fn Workshop.put(edit self, board: Board, words: [Str]) {
  expect board.0 > 0 and board.1 > 0
  match words {
    ["board", letter, ..] => {
      expect not @boards.has(letter)
      @boards[letter] = board
    }
    ["offcut", length, "×", width] => expect board == (number(length), number(width))
    else => {
      row = (words[0].trim_prefix("#").to_int() else panic("{words} isn't a part")) - 1
      expect makes(board, @job.parts[row], @job.setup.strip)
      @made.get_or_insert(row, 0) += @repeats
    }
  }
}

fn Workshop.saw(edit self, words: [Str]) {
  [_, letter, length, "×", width, kind, "at", fence, "→", ..] =
    words else panic("{words} isn't a cut")
  board = @boards.swap_remove(letter) else panic("there's no board {letter}")
  expect board == (number(length), number(width))

  size = number(fence)
  (near, rest): (Board, Board) = match kind {
    "rip" => ((board.0, size), (board.0, board.1 - size - @job.setup.blade))
    "crosscut" => ((size, board.1), (board.0 - size - @job.setup.blade, board.1))
    else => panic("{kind} isn't a cut")
  }

  expect near.0 <= board.0 and near.1 <= board.1 and near != board
  @put(near, words[9..])
  if words.find_last_where(word => word == "rest:") is some(at) {
    @put(rest, words[at + 1..])
  } else if rest.0 > 0 and rest.1 > 0 {
    @put(rest, ["board", letter])
  }
}

fn Workshop.read(edit self, line: Str) {
  plain = line.replace(";", "")
  words = plain.words().list()
  whole: Board = (@job.setup.sheet.length, @job.setup.sheet.width)
  match words {
    ["Pattern", _, "of", _, count, _] => {
      expect @boards.is_empty()
      @repeats = count.to_int() else panic("{count} isn't a count")
      @sheets += @repeats
      @boards["A"] = whole
    }
    ["No", "cuts:", ..] => {
      @boards.clear()
      @put(whole, words[6..])
    }
    [step, ..] if step.trim_suffix(".").to_int() is not none => @saw(words)
    else => {}
  }
}

fn expect_workshop_can_make(job: Job) {
  list = cutting_list(lay_out(job))
  var workshop = Workshop { job }
  for line in list.lines() { workshop.read(line) }

  expect workshop.boards.is_empty() and list.starts_with("Cutting list: {workshop.sheets} sheet")
  for row, part in job.parts {
    is_listed =
      list.lines().any(line => line.starts_with("TOO LARGE") and line.words().has("#{row + 1}"))
    expect (workshop.made.get(row) else 0) == if is_listed { 0 } else { part.quantity }
  }
}

test "following the printed cuts makes exactly the kitchens' parts" {
  expect_workshop_can_make(kitchens(each(1, 3, 20)))
}

test "following the printed cuts makes exactly any job's parts" (small: SmallJob) {
  expect_workshop_can_make(small.job())
}
