// Keeping the job in its file, through a run and at its end.
import io
import json
import sim
import tasks
import ./job { Job }
import ./job_file
import ./keyboard { ctrl_c, ctrl_d, ctrl_q, down, left, up }
import ./main {
  door_keys, main_beside, run_main, saved_job, saved_names, saved_quantity, screen_text, side_keys,
}
import ./samples { job_of, order_a, order_b, part_of }

with main

// Types the part in a new job, calls `disturb` once it's saved, and quits. Returns the exit code.
fn quit_after<E>(disturb: fn() fails E) -> u8 {
  Stdin.after(1s, side_keys)
  Stdin.after(5s, ctrl_q)
  main_beside(() => {
    _ = tasks.sleep(4s)
    expect saved_names() == ["Side"]
    disturb()
  })
}

// The job on standard output, after the screen has been left.
fn printed_job() -> Job? {
  (_, after_screen) = Stdout.out.cut_bytes("\x1b[?1049l")
  text = (try after_screen).utf8_lossy()
  json.try_decode<Job>(text[try text.find('{')..])
}

type Happening = add_part | erase_part | look | wait | file_removed | file_replaced
type Exit = ctrl_q | ctrl_c | terminated | hung_up | input_ends

fn end_run_after(time: Duration, exit: Exit) {
  match exit {
    :ctrl_q => Stdin.after(time, ctrl_q)
    :ctrl_c => Stdin.after(time, ctrl_c)
    :terminated => Signals.after(time, :term)
    :hung_up => Signals.after(time, :hup)
    :input_ends => {
      Stdin.after(time, up)
      Stdin.stays_open = false
    }
  }
}

fn Happening.duration(self) -> Duration {
  if self is :wait { 2s } else { 200ms }
}

// What has been typed. The fakes only keep time for keys and signals that are set up before the
// run.
data Typing { part_count: Size, has_changed: Bool = false, time: Duration = 1s }

fn Typing.schedule(edit self, happening: Happening) {
  match happening {
    :add_part => {
      Stdin.after(@time, "\r5\r3\r\r\r\r")
      (@part_count, @has_changed) = (@part_count + 1, true)
    }
    :erase_part if @part_count > 0 => {
      Stdin.after(@time, "{up}{ctrl_d}")
      (@part_count, @has_changed) = (@part_count - 1, true)
    }
    :look => Stdin.after(@time, "{up}{down}")
    else => {}
  }

  @time += happening.duration()
}

// Plays the other program. Returns what it left in the file, or else what was there at first.
fn disturb_file(happenings: [Happening]) -> List<u8>? {
  var contents: List<u8>? = Fs.files.get("order.json")
  _ = tasks.sleep(1s)
  for happening in happenings {
    if happening is :file_removed {
      io.remove("order.json")
      contents = none
    } else if happening is :file_replaced {
      io.update("order.json", _ => copy "theirs".bytes)
      contents = copy "theirs".bytes
    }

    _ = tasks.sleep(happening.duration())
  }

  contents
}

test "a change is saved within about a second, even while the typing goes on" {
  run_as_written()
  Stdin.after(1s, door_keys + "\r")
  for count in 1..=20 { Stdin.after(1s + 300ms * count, "{left}\r{count}") }

  Stdin.after(10s, ctrl_q)
  code = main_beside(() => {
    _ = tasks.sleep(2.4s)
    for count in 1..=20 {
      expect saved_quantity() >= count
      _ = tasks.sleep(300ms)
    }
  })

  expect code == 0
}

test "a job that can't be saved gets a warning, and is printed at the end" {
  run_as_written()
  Fs.free_bytes = 0
  Stdin.after(1s, door_keys)
  Stdin.after(5s, ctrl_q)
  expect run_main() == 1
    and Stdout.out.contains("Not saved")
    and Stdout.out.contains(`"name": "Door"`)
}

test "a new job's warning goes once the disk has room, even if its part was erased meanwhile" {
  run_as_written()
  Fs.free_bytes = 0
  Stdin.after(1s, door_keys)
  Stdin.after(4s, ctrl_d)
  Stdin.after(10s, ctrl_q)
  code = main_beside(() => {
    _ = tasks.sleep(5s)
    expect screen_text().contains("Not saved")
    Fs.free_bytes = 1_000_000
    _ = tasks.sleep(3s)
    expect screen_text().contains("0 sheets") and not screen_text().contains("Not saved")
  })

  expect code == 0
}

test "a file that isn't a job is left alone" {
  run_as_written()
  Fs.files["order.json"] = copy "shopping list".bytes
  expect run_main() == 1 and Fs.files["order.json"] == "shopping list"
}

test "what another program saves meanwhile is kept, and the job is printed in its place" {
  run_as_written()
  theirs = each("shopping list", `{"parts": []}`)
  Stdin.after(1s, door_keys)
  Stdin.after(5s, "\r3")
  Stdin.after(8s, ctrl_q)
  code = main_beside(() => {
    _ = tasks.sleep(4s)
    expect saved_names() == ["Door"]
    io.save("order.json", theirs)
  })

  expect code == 1 and io.read_text("order.json") == theirs
  expect Stdout.out.contains("another program") and Stdout.out.contains(`"quantity": 3`)
}

test "a job whose file was removed after its last change is written again at the end" {
  run_as_written()
  expect quit_after(() => io.remove("order.json")) == 0
  expect saved_names() == ["Side"] and saved_quantity() == 4 and printed_job() is none
}

test "a job whose file was replaced after its last change is printed at the end" {
  run_as_written()
  theirs = job_file.encode(order_b())
  expect quit_after(() => io.save("order.json", theirs)) == 1
  expect io.read_text("order.json") == theirs
  expect printed_job()?.parts == [part_of(1200, 612, 4, name: "Side")]
}

test "a job that was only looked at isn't printed if its file is replaced" {
  run_as_written()
  sim.set_max_delay(0ms)
  io.save("order.json", job_file.encode(order_a()))
  Stdin.after(4ms, ctrl_q)
  code = main_beside(() => {
    _ = tasks.sleep(2ms)
    expect screen_text().contains("1384 × 451")
    io.save("order.json", job_file.encode(order_b()))
  })

  expect code == 0 and printed_job() is none and saved_job() == order_b()
}

test "however a run ends, a job that it changed is in its file or printed, and no other is" (
  is_new: Bool,
  happenings: [Happening; 5],
  exit: Exit,
) {
  run_as_written()
  sim.set_max_delay(0ms)
  part = part_of(5, 3)
  if not is_new { io.save("order.json", job_file.encode(job_of([part]))) }

  var typing = Typing { part_count: if is_new { 0 } else { 1 } }
  for happening in happenings { typing.schedule(happening) }
  end_run_after(typing.time, exit)
  (code, contents) = tasks.all(() => run_main(), () => disturb_file(happenings))

  mine = job_of(List.filled(typing.part_count, part))
  is_printed = typing.has_changed and contents == "theirs"
  expect printed_job() == if is_printed { mine } else { none }
  expect code == if is_printed { 1 } else if exit is :ctrl_q { 0 } else { 130 }
  if typing.has_changed and not is_printed {
    expect saved_job() == mine
  } else {
    expect Fs.files.get("order.json") == contents
  }
}
