import ./job { Job, Part }
import ./keyboard { ctrl_d, ctrl_k, down, escape, home, left, right, up }
import ./quote { Quote }
import ./samples { doors, job_of, kitchens, part_of, three_materials }
import ./screen { Screen }

// The lines that show in the panel of cuts, without its border or scroll bar.
fn cuts_panel(screen: Str) -> List<Text> {
  (_, some(below)) = screen.cut_text("Cuts in order") else panic("there's no panel")
  lines = below.cut_text("\n╰").0.lines()[1..].map(line => {
    inside = line.char_list()[1..78]
    inside.map(letter => "{letter}").join("")
  })

  lines.filter(line => not line.is_blank()).map(line => Text(line.trim_end()))
}

// The lines that are printed under a pattern's heading.
fn printed_cuts(job: Job, index: Size) -> List<Text> {
  report.cutting_list(Quote.new(job))
    .split_text("\n\n")[3 + index]
    .lines()[1..]
    .map(line => Text(line))
}

// Scrolls down until nothing moves, and returns the words of every line that came into view.
fn Screen.read_cuts(edit self) -> List<Text> {
  var shown = cuts_panel(@press("")), read = copy shown
  loop {
    next = cuts_panel(@press(down))
    if next == shown { return read.join(" ").words().map(word => Text(word)) }
    expect next[..next.size - 1] == shown[1..]
    read.push(next[next.size - 1])
    shown = next
  }
}

test "the cuts of each pattern can be read in turn" {
  var screen = Screen.new(job_of([part_of(2440, 1220, 3), part_of(2440, 700)]))
  expect screen.press(up + ctrl_k).contains("1.  A  2440 × 1220  rip at 700  → #2")
  expect screen.press(right).contains("No cuts: the whole sheet is #1")
  expect screen.press(right).contains("rip at 700")
  expect screen.press("x{ctrl_d}{escape}").contains("│4 sheets")
}

test "Left goes round from the first pattern to the last" {
  parts = [part_of(2440, 1220, 3), part_of(2440, 700), part_of(2440, 900, 2)]
  var screen = Screen.new(job_of(parts))
  expect screen.press(home + ctrl_k).contains("Pattern 1 of 3: 3 sheets of Plywood")
  text = screen.press(left)
  expect text.contains("Pattern 3 of 3: 2 sheets of Plywood")
  expect cuts_panel(text)
    == ["1.  A  2440 × 1220  rip at 900  → #3; rest: offcut 2440 × 316.8", "Fence settings: 1"]
}

test "the picture and the cuts are of the cursor's material, and name it" {
  var screen = Screen.new(three_materials())
  expect screen.press(up).contains("Pattern 3 of 3: 1 sheet of Oak")
  expect ui.highlighted_text(screen.frame()).contains("#3 Door")
  text = screen.press(ctrl_k + left)
  expect text.contains("Pattern 2 of 3: 1 sheet of Back") and text.contains("1830 × 915")
  expect text.contains("→ #2 Panel")
}

test "a long list of cuts scrolls" {
  var screen = Screen.new(job_of([part_of(2440, 50, 20)]))
  expect not screen.press(ctrl_k).contains("20.")
  expect screen.press(down.repeat(20)).contains("20.")
}

test "the doors' cuts and settings all show at once, as they're printed" {
  job = doors(each(4, 40))
  var screen = Screen.new(job)
  shown = cuts_panel(screen.press(ctrl_k))
  expect shown == printed_cuts(job, 0) and shown.size == 7 and shown[6] == "Fence settings: 2"
}

test "a pattern with no cuts has no line for the fence" {
  var screen = Screen.new(job_of([part_of(2440, 1220, name: "Top")]))
  expect cuts_panel(screen.press(ctrl_k)) == ["No cuts: the whole sheet is #1 Top"]
}

test "every word of each pattern's printed lines can be read in order, however long they are" {
  name = List.filled_by(each(0, 12, 150), number => "w{number}").join(" ")
  parts = kitchens(1).parts.map(part => Part { ..part, name })
  var screen = Screen.new(job_of(parts))
  sections = report.cutting_list(screen.app.quote.value).split_text("\n\n")[3..]
  _ = screen.press(ctrl_k)
  for section in sections {
    (heading, some(lines)) = section.cut('\n') else panic("a pattern has lines")
    expect screen.press("").contains(heading)
    expect screen.read_cuts() == lines.words().map(word => Text(word))
    _ = screen.press(right)
  }
}

test "the cuts are for the table as it is, after an edit" {
  var screen = Screen.new(doors(4))
  _ = screen.press(ctrl_k + escape + up + "\r\r600")
  expect cuts_panel(screen.press(ctrl_k)) == printed_cuts(screen.app.editor.table.job, 0)
  expect screen.press("").contains(" at 600 ")
}
