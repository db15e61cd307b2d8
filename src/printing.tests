// Ctrl-P and --print, and which files a list may replace.
import file_details
import io
import tasks
import ./job { Job }
import ./job_file
import ./keyboard { ctrl_k, ctrl_p, ctrl_q }
import ./list_file
import ./main {
  door_keys, main_beside, run_main, saved_job, saved_names, screen_after, screen_text,
}
import ./quote { Quote }
import ./samples { job_of, order_a, order_b, part_of }
import ./workshop

with main

// Opens a.json, which holds order A, and presses Ctrl-P. Returns the screen as it is after that.
fn print_order_a(take options: List<Text> = []) -> Text {
  io.save("a.json", job_file.encode(order_a()))
  Env.arguments = ["a.json"] + options
  screen_after(ctrl_p)
}

// A file's lines are made of these, so that many begin almost as a list does, or have its headings
// later on.
table Scrap  | bytes: [u8] {
  heading    | "Job: "
  no_space   | "Job:"
  lower_case | "job: "
  cut_short  | "Jo"
  total      | "Cutting list: "
  no_colon   | "Cutting list"
  space      | " "
  carriage   | "\r"
  job        | `{"parts": []}`
  not_text   | [0xff, 0]
}

type Scraps = List<Scrap> where it.size <= 3
type ScrapLines = List<Scraps> where it.size <= 3

test "Ctrl-P saves the cutting list, and --print gives the same one later" {
  run_as_written()
  Stdin.after(1s, door_keys + ctrl_p)
  Stdin.after(2s, ctrl_q)
  expect run_main() == 0 and Stdout.out.contains("The cutting list is in cuts.txt")
  list = io.read_text("cuts.txt")
  expect list.starts_with("Job: order.json\nCutting list: 1 sheet") and list.contains("→ #1 Door")

  Stdout.out.clear()
  Env.arguments = ["order.json", "--print"]
  expect run_main() == 0 and Stdout.out == list
}

test "--print needs a job that exists" {
  run_as_written()
  Env.arguments = ["order.json", "--print"]
  expect run_main() == 1 and Stdout.out.is_empty()
}

test "--print takes no --out" {
  run_as_written()
  io.save("order.json", job_file.encode(job_of([part_of(720, 400)])))
  Env.arguments = ["order.json", "--print", "--out", "list.txt"]
  expect run_main() == 2 and Stdout.out.is_empty() and not io.exists("list.txt")
  expect Log.lines.any(
    line => line.contains("--print writes to standard output, and takes no --out")
  )
}

test "the list that Ctrl-P writes is for the last key, and can be followed" {
  run_as_written()
  Stdin.after(1s, "board B\r720,25\r400,5\r30\r\r134\rrest: #1\r1200\r598,99\r7" + ctrl_p)
  Stdin.after(2s, ctrl_q)
  expect run_main() == 0
  job = saved_job()
  expect job.parts.map(part => part.quantity) == [30, 7]
  workshop.follow(io.read_text("cuts.txt").trim_prefix("Job: order.json\n"), job)
}

test "a part that's too large is listed with no pattern, and Ctrl-P's message goes by itself" {
  run_as_written()
  Stdin.after(1s, "Plinth\r3000\r100\r1{ctrl_k}")
  Stdin.after(3s, ctrl_p)
  Stdin.after(9s, ctrl_q)
  code = main_beside(() => {
    _ = tasks.sleep(2s)
    expect screen_text().contains(" Parts ")
    _ = tasks.sleep(2s)
    expect screen_text().contains("The cutting list is in cuts.txt")
    _ = tasks.sleep(4s)
    expect not screen_text().contains("The cutting list is in")
  })

  list = io.read_text("cuts.txt")
  expect code == 0 and list.lines().has("Cutting list: 0 sheets") and not list.contains("Pattern")
  expect list.lines().has("TOO LARGE for a sheet, and not counted: #1 Plinth")
}

test "Ctrl-P says that there are no parts" {
  run_as_written()
  expect screen_after(ctrl_p).contains("Not printed: there are no parts.")
}

test "an empty table doesn't replace the last list" {
  run_as_written()
  last_list = list_file.encode(Quote.new(job_of([part_of(720, 400)])), "b.json")
  io.save("cuts.txt", last_list)
  Stdin.after(1s, ctrl_p)
  Stdin.after(2s, ctrl_q)
  expect run_main() == 0 and io.read_text("cuts.txt") == last_list
}

test "a list isn't printed while it would leave out something that's been typed" {
  run_as_written()
  Stdin.after(1s, each("Door\r720", "Door\r720\r400\r2x") + ctrl_p)
  Stdin.after(2s, ctrl_q + ctrl_q)
  expect run_main() == 0 and Stdout.out.contains("Not printed") and not io.exists("cuts.txt")
}

test "a list that can't be written isn't said to be printed" {
  run_as_written()
  Env.arguments = ["order.json", "--out", "missing/cuts.txt"]
  Stdin.after(1s, door_keys + ctrl_p)
  Stdin.after(2s, ctrl_q)
  expect run_main() == 0
    and Stdout.out.contains("Not printed")
    and not Stdout.out.contains("list is in")
}

test "Ctrl-P writes the list if its file is missing, is empty or has another order's list" {
  run_as_written()
  if each(none, "", list_file.encode(Quote.new(each(order_b(), Job {})), "b.json"))
      is some(before) {
    io.save("cuts.txt", before)
  }

  expect print_order_a().contains("The cutting list is in cuts.txt")
  expect io.read_text("cuts.txt") == list_file.encode(Quote.new(order_a()), "a.json")
}

test "Ctrl-P replaces its own list, whatever the job's file is called" {
  run_as_written()
  Env.arguments = [each("bếp Tran.json", "two\nlines.json")]
  expect screen_after(door_keys + ctrl_p + "\r7" + ctrl_p)
    .contains("The cutting list is in cuts.txt")
  expect io.read_text("cuts.txt").lines()[1] == "Cutting list: 1 sheet"
}

test "the list never replaces the job" {
  run_as_written()
  Env.arguments = ["order.json", "--out", "order.json"]
  Stdin.after(1s, door_keys + each("", ctrl_p))
  Stdin.after(3s, ctrl_p)
  Stdin.after(4s, ctrl_q)
  expect run_main() == 0
    and Stdout.out.contains("would replace the job")
    and saved_names() == ["Door"]
}

test "Ctrl-P doesn't replace another order" {
  run_as_written()
  io.save("b.json", job_file.encode(order_b()))
  expect print_order_a(["--out", "b.json"]).contains(`Not printed: "b.json"`)
  expect io.read_text("b.json") == job_file.encode(order_b())
}

test "Ctrl-P doesn't replace a note that's called cuts.txt" {
  run_as_written()
  io.save("cuts.txt", "Call the customer")
  expect print_order_a().contains(`Not printed: "cuts.txt"`)
  expect io.read_text("cuts.txt") == "Call the customer"
}

test "Ctrl-P doesn't replace a note that begins as a list does" {
  run_as_written()
  note =
    each("Job: Mr Tran kitchen\nDeposit paid\n", "Job: Mr Tran kitchen\n", "Job: Mr Tran kitchen")
  io.save("cuts.txt", note)
  expect print_order_a().contains(`Not printed: "cuts.txt": it isn't a cutting list`)
  expect io.read_text("cuts.txt") == note
}

test "Ctrl-P replaces a file just if it can be read, and is empty or has a list's first two lines" (
  drawn: ScrapLines,
  is_readable: Bool,
  is_linked: Bool,
) {
  run_as_written()

  // By chance alone, few files would get either line right.
  var lines = copy drawn
  if each(false, true) and lines.size > 0 { lines[0] = [Scrap.heading] + lines[0].first_items(2) }
  if each(false, true) and lines.size > 1 { lines[1] = [Scrap.total] + lines[1].first_items(2) }
  before = lines.map(line => concat(line.map(scrap => scrap.bytes))).join("\n")
  name: Path = if is_linked { "linked.txt" } else { "cuts.txt" }
  io.save(name, before)
  if is_linked { file_details.make_symlink("linked.txt", "cuts.txt") }
  if not is_readable { file_details.chmod(name, 0o200) }

  screen = screen_after(door_keys + ctrl_p)
  after = Fs.files[name.display()]
  is_list = lines.size > 1
    and (lines[0].first() == :heading or lines[0].first_items(2) == [:no_space, :space])
    and lines[1].first() == :total

  if is_readable and (before.is_empty() or is_list) {
    expect screen.contains("The cutting list is in cuts.txt") and after.contains("→ #1 Door")
  } else {
    expect screen.contains(`Not printed: "cuts.txt": `) and after == before
  }
}
