// Whole runs of the program, on the fake machine in main.fakes.
import json
import sim
import tasks
import ./job { Job, Material, Part }
import ./keyboard {
  backspace, ctrl_c, ctrl_d, ctrl_k, ctrl_p, ctrl_q, ctrl_t, ctrl_z, down, escape, left, shift_tab,
  up,
}
import ./samples { job_m, job_of, order_a, order_b, plain_part }
import ./workshop

with main

test "Ctrl-Q quits, the terminal is put back, and the next run carries on" {
  // If the key were lost, the program would rightly keep running.
  run_as_written()
  Stdin.after(1s, door_keys + ctrl_q)
  expect run_main() == 0 and Terminal.mode is :normal

  Stdin.after(1s, "Shelf\r500\r300")
  Stdin.after(2s, ctrl_q)
  expect run_main() == 0 and saved_names() == ["Door", "Shelf"]
  expect Stdout.out.contains("1 sheet")
}

test "Ctrl-C isn't a success, but keeps the work" {
  run_as_written()
  Stdin.after(1s, door_keys + ctrl_c)
  expect run_main() == 130 and saved_names() == ["Door"]
}

test "after SIGTERM, the terminal is put back and the work is kept" {
  run_as_written()  // If the signal were lost, the program would rightly keep running.
  Stdin.after(900ms, door_keys)
  Signals.after(1s, :term)
  _ = run_main()
  expect Terminal.mode is :normal and Signals.exit_signal == :term and saved_names() == ["Door"]
}

test "a job that can't be saved gets a warning, and is printed at the end" {
  run_as_written()
  Fs.free_bytes = 0
  Stdin.after(1s, door_keys)
  Stdin.after(5s, ctrl_q)
  expect run_main() == 1
    and Stdout.out.contains("Not saved")
    and Stdout.out.contains(`"name": "Door"`)
}

test "a new job's warning goes once the disk has room, even if its part was erased meanwhile" {
  run_as_written()
  Fs.free_bytes = 0
  Stdin.after(1s, door_keys)
  Stdin.after(4s, ctrl_d)
  Stdin.after(10s, ctrl_q)
  code = main_beside(() => {
    _ = tasks.sleep(5s)
    expect screen_text().contains("Not saved")
    Fs.free_bytes = 1_000_000
    _ = tasks.sleep(3s)
    expect screen_text().contains("0 sheets") and not screen_text().contains("Not saved")
  })

  expect code == 0
}

test "a file that isn't a job is left alone" {
  run_as_written()
  Fs.files["order.json"] = copy "shopping list".bytes
  expect run_main() == 1 and Fs.files["order.json"] == "shopping list"
}

test "it says so if there's no terminal" {
  Terminal.attached = false
  expect run_main() == 1 and Log.lines.any(line => line.contains("can't use the terminal"))
}

test "a change is saved within about a second, even while the typing goes on" {
  run_as_written()
  Stdin.after(1s, door_keys + "\r")
  for count in 1..=20 { Stdin.after(1s + 300ms * count, "{left}\r{count}") }

  Stdin.after(10s, ctrl_q)
  code = main_beside(() => {
    _ = tasks.sleep(2.4s)
    for count in 1..=20 {
      expect saved_quantity() >= count
      _ = tasks.sleep(300ms)
    }
  })

  expect code == 0
}

test "what another program saves meanwhile is kept, and the job is printed in its place" {
  run_as_written()
  theirs = each("shopping list", `{"parts": []}`)
  Stdin.after(1s, door_keys)
  Stdin.after(5s, "\r3")
  Stdin.after(8s, ctrl_q)
  code = main_beside(() => {
    _ = tasks.sleep(4s)
    expect saved_names() == ["Door"]
    io.save("order.json", theirs)
  })

  expect code == 1 and io.read_text("order.json") == theirs
  expect Stdout.out.contains("another program") and Stdout.out.contains(`"quantity": 3`)
}

// Keys that are pressed while a large job is being laid out are read together afterward.
test "Esc puts a size back even if the next key is read with it" {
  run_as_written()
  (next_keys, length) = each(("\r", "720"), (down, "720"), ("500", "500"))
  Stdin.after(1s, door_keys + left)
  Stdin.after(2s, "850{escape}" + next_keys)
  Stdin.after(3s, ctrl_q)
  expect run_main() == 0
  expect "{saved_job().parts[0].finished}" == "{length} × 400"
}

// Ctrl-R isn't here, since what it offers rightly depends on how long the search has had.
const typing_keys: List<Text> = [
  "5",
  "f",
  "1",
  "\r",
  shift_tab,
  up,
  backspace,
  escape,
  ctrl_k,
  ctrl_d,
  ctrl_z,
  ctrl_t,
]

type TypingKey = Int where 0 <= it < typing_keys.size

// Enters two parts in a new job, and then sends each of these in a read of its own. Returns the
// file.
fn job_after(reads: [Text]) -> Text {
  io.remove("order.json")
  Stdin.after(1s, "Shelf\r500\r300\r\r\r\r" + door_keys)
  for index, keys in reads { Stdin.after(3s + 200ms * index, keys) }
  Stdin.after(4s + 200ms * reads.size, ctrl_q + ctrl_q)
  expect run_main() == 0
  io.read_text("order.json")
}

test "keys that have had to wait do just what they would have done one at a time" (
  choices: [TypingKey; 16],
) {
  run_as_written()
  singly = choices.map(choice => typing_keys[choice])
  expect job_after([singly.join("")]) == job_after(singly)
}

// Types the part in a new job, calls `disturb` once it's saved, and quits. Returns the exit code.
fn quit_after<E>(disturb: fn() fails E) -> u8 {
  Stdin.after(1s, side_keys)
  Stdin.after(5s, ctrl_q)
  main_beside(() => {
    _ = tasks.sleep(4s)
    expect saved_names() == ["Side"]
    disturb()
  })
}

// The job on standard output, after the screen has been left.
fn printed_job() -> Job? {
  (_, after_screen) = Stdout.out.cut_bytes("\x1b[?1049l")
  text = (try after_screen).utf8_lossy()
  json.try_decode<Job>(text[try text.find('{')..])
}

test "a job whose file was removed after its last change is written again at the end" {
  run_as_written()
  expect quit_after(() => io.remove("order.json")) == 0
  expect saved_names() == ["Side"] and saved_quantity() == 4 and printed_job() is none
}

test "a job whose file was replaced after its last change is printed at the end" {
  run_as_written()
  theirs = job_file.encode(order_b())
  expect quit_after(() => io.save("order.json", theirs)) == 1
  expect io.read_text("order.json") == theirs
  expect printed_job()?.parts == [Part { ..plain_part(1200, 612, 4), name: "Side" }]
}

test "a job that was only looked at isn't printed if its file is replaced" {
  run_as_written()
  sim.set_max_delay(0ms)
  io.save("order.json", job_file.encode(order_a()))
  Stdin.after(4ms, ctrl_q)
  code = main_beside(() => {
    _ = tasks.sleep(2ms)
    expect screen_text().contains("1384 × 451")
    io.save("order.json", job_file.encode(order_b()))
  })

  expect code == 0 and printed_job() is none and saved_job() == order_b()
}

type Happening = add_part | erase_part | look | wait | file_removed | file_replaced
type Exit = ctrl_q | ctrl_c | terminated | hung_up | input_ends

fn end_run_after(time: Duration, exit: Exit) {
  match exit {
    :ctrl_q => Stdin.after(time, ctrl_q)
    :ctrl_c => Stdin.after(time, ctrl_c)
    :terminated => Signals.after(time, :term)
    :hung_up => Signals.after(time, :hup)
    :input_ends => {
      Stdin.after(time, up)
      Stdin.stays_open = false
    }
  }
}

fn Happening.duration(self) -> Duration {
  if self is :wait { 2s } else { 200ms }
}

// What has been typed. The fakes only keep time for keys and signals that are set up before the
// run.
data Typing { part_count: Size, has_changed: Bool = false, time: Duration = 1s }

fn Typing.schedule(edit self, happening: Happening) {
  match happening {
    :add_part => {
      Stdin.after(@time, "\r5\r3\r\r\r\r")
      (@part_count, @has_changed) = (@part_count + 1, true)
    }
    :erase_part if @part_count > 0 => {
      Stdin.after(@time, "{up}{ctrl_d}")
      (@part_count, @has_changed) = (@part_count - 1, true)
    }
    :look => Stdin.after(@time, "{up}{down}")
    else => {}
  }

  @time += happening.duration()
}

// Plays the other program. Returns what it left in the file, or else what was there at first.
fn disturb_file(happenings: [Happening]) -> List<u8>? {
  var contents: List<u8>? = Fs.files.get("order.json")
  _ = tasks.sleep(1s)
  for happening in happenings {
    if happening is :file_removed {
      io.remove("order.json")
      contents = none
    } else if happening is :file_replaced {
      io.update("order.json", _ => copy "theirs".bytes)
      contents = copy "theirs".bytes
    }

    _ = tasks.sleep(happening.duration())
  }

  contents
}

test "however a run ends, a job that it changed is in its file or printed, and no other is" (
  is_new: Bool,
  happenings: [Happening; 5],
  exit: Exit,
) {
  run_as_written()
  sim.set_max_delay(0ms)
  part = plain_part(5, 3)
  if not is_new { io.save("order.json", job_file.encode(job_of([part]))) }

  var typing = Typing { part_count: if is_new { 0 } else { 1 } }
  for happening in happenings { typing.schedule(happening) }
  end_run_after(typing.time, exit)
  (code, contents) = tasks.all(() => run_main(), () => disturb_file(happenings))

  mine = job_of(List.filled(typing.part_count, part))
  is_printed = typing.has_changed and contents == "theirs"
  expect printed_job() == if is_printed { mine } else { none }
  expect code == if is_printed { 1 } else if exit is :ctrl_q { 0 } else { 130 }
  if typing.has_changed and not is_printed {
    expect saved_job() == mine
  } else {
    expect Fs.files.get("order.json") == contents
  }
}

const quit_warning = "The last row needs a size. Ctrl-Q again drops it."

test "Ctrl-Q stays and warns of a half-entered part, and quits the second time" {
  run_as_written()
  expect screen_after("Side\r1200\r" + ctrl_q).contains(quit_warning)
}

test "a part that's finished after the warning is saved by one Ctrl-Q" {
  run_as_written()
  expect not screen_after("Side\r1200\r{ctrl_q}612").contains(quit_warning)
  expect saved_names() == ["Side"]
}

test "the warning isn't hidden by Ctrl-P's message" {
  run_as_written()
  expect screen_after("Side\r1200\r" + ctrl_p + ctrl_q).contains(quit_warning)
}

const refused_warning = "This cell is refused. Ctrl-Q again drops what you typed."
const refused_quantity = "Side\r1200\r612\r1.000"

test "Ctrl-Q stays and warns of a refused quantity, and the second time saves the old one" {
  run_as_written()
  expect screen_after(refused_quantity + ctrl_q).contains(refused_warning)
  expect saved_quantity() == 1
}

test "a quantity that's corrected after the warning is saved by one Ctrl-Q" {
  run_as_written()
  expect not screen_after("{refused_quantity}{ctrl_q}{escape}1000").contains("Ctrl-Q again")
  expect saved_quantity() == 1000
}

test "one warning tells of a refused cell and of its unfinished row" {
  run_as_written()
  expect screen_after("Side\r1200\r1.200" + each("", ctrl_p) + ctrl_q)
    .contains("This cell is refused, and the last row needs a size. Ctrl-Q again drops both.")
}

test "Ctrl-Q warns of a material's name that's refused" {
  run_as_written()
  expect screen_after("{ctrl_t}plywood" + ctrl_q).contains(refused_warning)
}

test "Ctrl-C and signals don't wait for a half-entered part or a refused cell" {
  run_as_written()
  Stdin.after(1s, each("Side\r1200\r", refused_quantity))
  if each(true, false) { Stdin.after(2s, ctrl_c) } else { Signals.after(2s, :term) }
  expect run_main() == 130
}

test "a job from before there were materials is in Plywood, and a look leaves its file alone" {
  run_as_written()
  file = """
    \{"setup": \{"sheet": \{"length": 2800, "width": 2070}, "blade": 3.2, "strip": 2},
     "parts": [\{"name": "Side", "finished": \{"length": 1200, "width": 612}, "quantity": 4,
                "grain": "length", "edging": \{"first_side": true}}]}
    """

  io.save("order.json", file)
  screen = screen_after(ctrl_p)
  expect screen.contains("1200 × 610") and screen.contains("Edges Cutting size")
  expect io.read_text("cuts.txt")
    .lines()
    .has("Material 1, Plywood: 1 sheet of 2800 × 2070; strips 2, 4.8 m")
  expect io.read_text("order.json") == file
}

test "a job in three materials is typed, quoted, saved and printed" {
  run_as_written()
  materials = "{ctrl_t}{up}Carcass\r\r\r\rBack\r1830\r915\r\rOak\r\r\r2\r{escape}"
  parts = "Side\r1200\r612\r4\r\r1\r\rPanel\r1200\r450\r2\r\r3\r2\rDoor\r1200\r612\r4\r\r1234\r3\r"
  Stdin.after(1s, materials + parts)
  Stdin.after(3s, ctrl_q)
  code = main_beside(() => {
    _ = tasks.sleep(2s)
    for shown in ["1200 × 611", "1199 × 450", "1196 × 608", "····  3 ", "│4 sheets "] {
      expect screen_text().contains(shown)
    }
  })

  expect code == 0 and not Stdout.out.contains("Ctrl-Q again") and saved_job() == job_m()
  expect screen_after(ctrl_p).contains("│Carcass      2│")

  list = io.read_text("cuts.txt")
  expect list.lines()[..7] == [
    "Job: order.json",
    "Cutting list: 4 sheets",
    "Blade 3.2",
    "Material 1, Carcass: 2 sheets of 2440 × 1220; strips 1, 4.8 m",
    "Material 2, Back: 1 sheet of 1830 × 915; strips 1, 0.9 m",
    "Material 3, Oak: 1 sheet of 2440 × 1220; strips 2, 14.5 m",
    "",
  ]

  expect list.lines().last_where(line => line.starts_with("Pattern"))
    == "Pattern 3 of 3: 1 sheet of Oak"
  workshop.follow(list.trim_prefix("Job: order.json\n"), job_m())
}

test "one Ctrl-Q drops the sizes of a material that has no name" {
  run_as_written()
  Stdin.after(1s, side_keys + "{ctrl_t}\r1830\r915")
  Stdin.after(2s, ctrl_q)
  expect run_main() == 0 and not Stdout.out.contains("Ctrl-Q again")
  expect saved_job().materials == [Material { name: "Plywood" }]
}
