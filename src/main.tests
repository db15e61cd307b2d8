// Whole runs of the program, on the fake machine in main.fakes.
import tasks
import ./keyboard {
  backspace, ctrl_d, ctrl_k, ctrl_p, ctrl_q, ctrl_r, ctrl_t, ctrl_z, down, escape, left, shift_tab,
  up,
}
import ./samples { three_materials }
import ./workshop

with main

// Ctrl-R isn't here, since what it offers rightly depends on how long the search has had.
const typing_keys: List<Text> = [
  "5",
  "f",
  "1",
  "\r",
  shift_tab,
  up,
  backspace,
  escape,
  ctrl_k,
  ctrl_d,
  ctrl_z,
  ctrl_t,
]

type TypingKey = Int where 0 <= it < typing_keys.size

// Enters two parts in a new job, and then sends each of these in a read of its own. Returns the
// file.
fn job_after(reads: [Text]) -> Text {
  io.remove("order.json")
  Stdin.after(1s, "Shelf\r500\r300\r\r\r\r" + door_keys)
  for index, keys in reads { Stdin.after(3s + 200ms * index, keys) }
  Stdin.after(4s + 200ms * reads.size, ctrl_q + ctrl_q)
  expect run_main() == 0
  io.read_text("order.json")
}

// README.md walks through this order, so change it there too.
test "a first order is typed, reduced and printed" {
  run_as_written()
  Stdin.after(1s, "Side\r1200\r612\r4\r\r1\r")
  Stdin.after(3s, ctrl_r + "\r")
  Stdin.after(4s, ctrl_p + ctrl_q)
  code = main_beside(() => {
    _ = tasks.sleep(2s)
    for shown in ["1200 × 611", "│2 sheets ", "Saves 1: 612 → 609, width of #1 Side"] {
      expect screen_text().contains(shown)
    }
  })

  list = io.read_text("cuts.txt")
  expect code == 0 and list.starts_with("Job: order.json\nCutting list: 1 sheet\n")
  expect list.contains("#1 Side         4  1200 × 609  length  L···   1200 × 608    1 Plywood")
  expect list.ends_with("6.  C  1200 × 608.8   rip at 608        → #1 Side\nFence settings: 2\n")
}

test "a job in three materials is typed, quoted, saved and printed" {
  run_as_written()
  materials = "{ctrl_t}{up}Carcass\r\r\r\rBack\r1830\r915\r\rOak\r\r\r2\r{escape}"
  parts = "Side\r1200\r612\r4\r\r1\r\rPanel\r1200\r450\r2\r\r3\r2\rDoor\r1200\r612\r4\r\r1234\r3\r"
  Stdin.after(1s, materials + parts)
  Stdin.after(3s, ctrl_q)
  code = main_beside(() => {
    _ = tasks.sleep(2s)
    for shown in ["1200 × 611", "1199 × 450", "1196 × 608", "····  3 ", "│4 sheets "] {
      expect screen_text().contains(shown)
    }
  })

  expect code == 0 and not Stdout.out.contains("Ctrl-Q again") and saved_job() == three_materials()
  expect screen_after(ctrl_p).contains("│Carcass      2│")

  list = io.read_text("cuts.txt")
  expect list.lines()[..7] == [
    "Job: order.json",
    "Cutting list: 4 sheets",
    "Blade 3.2",
    "Material 1, Carcass: 2 sheets of 2440 × 1220; strips 1, 4.8 m",
    "Material 2, Back: 1 sheet of 1830 × 915; strips 1, 0.9 m",
    "Material 3, Oak: 1 sheet of 2440 × 1220; strips 2, 14.5 m",
    "",
  ]

  expect list.lines().last_where(line => line.starts_with("Pattern"))
    == "Pattern 3 of 3: 1 sheet of Oak"
  workshop.follow(list.trim_prefix("Job: order.json\n"), three_materials())
}

test "a job from before there were materials is in Plywood, and a look leaves its file alone" {
  run_as_written()
  file = """
    \{"setup": \{"sheet": \{"length": 2800, "width": 2070}, "blade": 3.2, "strip": 2},
     "parts": [\{"name": "Side", "finished": \{"length": 1200, "width": 612}, "quantity": 4,
                "grain": "length", "edging": \{"first_side": true}}]}
    """

  io.save("order.json", file)
  screen = screen_after(ctrl_p)
  expect screen.contains("1200 × 610") and screen.contains("Edges Cutting size")
  expect io.read_text("cuts.txt")
    .lines()
    .has("Material 1, Plywood: 1 sheet of 2800 × 2070; strips 2, 4.8 m")
  expect io.read_text("order.json") == file
}

test "it says so if there's no terminal" {
  Terminal.attached = false
  expect run_main() == 1 and Log.lines.any(line => line.contains("can't use the terminal"))
}

// Keys that are pressed while a large job is being laid out are read together afterward.
test "Esc puts a size back even if the next key is read with it" {
  run_as_written()
  (next_keys, length) = each(("\r", "720"), (down, "720"), ("500", "500"))
  Stdin.after(1s, door_keys + left)
  Stdin.after(2s, "850{escape}" + next_keys)
  Stdin.after(3s, ctrl_q)
  expect run_main() == 0
  expect "{saved_job().parts[0].finished}" == "{length} × 400"
}

test "keys that have had to wait do just what they would have done one at a time" (
  choices: [TypingKey; 16],
) {
  run_as_written()
  singly = choices.map(choice => typing_keys[choice])
  expect job_after([singly.join("")]) == job_after(singly)
}
