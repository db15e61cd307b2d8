// The ways out of the program, and what Ctrl-Q warns of first.
import ./job { Material }
import ./keyboard {
  backspace, ctrl_c, ctrl_d, ctrl_k, ctrl_p, ctrl_q, ctrl_r, ctrl_t, ctrl_z, escape, f5, up,
}
import ./main {
  door_keys, run_main, saved_job, saved_names, saved_quantity, screen_after, side_keys,
}
import ./samples { job_of, part_of }
import ./screen { Screen }

with main

const quit_warning = "The last row needs a size. Ctrl-Q again drops it."
const refused_warning = "This cell is refused. Ctrl-Q again drops what you typed."
const refused_quantity = "Side\r1200\r612\r1.000"

test "Ctrl-Q quits, the terminal is put back, and the next run carries on" {
  // If the key were lost, the program would rightly keep running.
  run_as_written()
  Stdin.after(1s, door_keys + ctrl_q)
  expect run_main() == 0 and Terminal.mode is :normal

  Stdin.after(1s, "Shelf\r500\r300")
  Stdin.after(2s, ctrl_q)
  expect run_main() == 0 and saved_names() == ["Door", "Shelf"]
  expect Stdout.out.contains("1 sheet")
}

test "Ctrl-C isn't a success, but keeps the work" {
  run_as_written()
  Stdin.after(1s, door_keys + ctrl_c)
  expect run_main() == 130 and saved_names() == ["Door"]
}

test "after SIGTERM, the terminal is put back and the work is kept" {
  run_as_written()  // If the signal were lost, the program would rightly keep running.
  Stdin.after(900ms, door_keys)
  Signals.after(1s, :term)
  _ = run_main()
  expect Terminal.mode is :normal and Signals.exit_signal == :term and saved_names() == ["Door"]
}

test "Ctrl-C and signals don't wait for a half-entered part or a refused cell" {
  run_as_written()
  Stdin.after(1s, each("Side\r1200\r", refused_quantity))
  if each(true, false) { Stdin.after(2s, ctrl_c) } else { Signals.after(2s, :term) }
  expect run_main() == 130
}

test "Ctrl-Q stays and warns of a half-entered part, and quits the second time" {
  run_as_written()
  expect screen_after("Side\r1200\r" + ctrl_q).contains(quit_warning)
}

test "a part that's finished after the warning is saved by one Ctrl-Q" {
  run_as_written()
  expect not screen_after("Side\r1200\r{ctrl_q}612").contains(quit_warning)
  expect saved_names() == ["Side"]
}

test "the warning isn't hidden by Ctrl-P's message" {
  run_as_written()
  expect screen_after("Side\r1200\r" + ctrl_p + ctrl_q).contains(quit_warning)
}

test "Ctrl-Q stays and warns of a refused quantity, and the second time saves the old one" {
  run_as_written()
  expect screen_after(refused_quantity + ctrl_q).contains(refused_warning)
  expect saved_quantity() == 1
}

test "a quantity that's corrected after the warning is saved by one Ctrl-Q" {
  run_as_written()
  expect not screen_after("{refused_quantity}{ctrl_q}{escape}1000").contains("Ctrl-Q again")
  expect saved_quantity() == 1000
}

test "one warning tells of a refused cell and of its unfinished row" {
  run_as_written()
  expect screen_after("Side\r1200\r1.200" + each("", ctrl_p) + ctrl_q)
    .contains("This cell is refused, and the last row needs a size. Ctrl-Q again drops both.")
}

test "Ctrl-Q warns of a material's name that's refused" {
  run_as_written()
  expect screen_after("{ctrl_t}plywood" + ctrl_q).contains(refused_warning)
}

test "one Ctrl-Q drops the sizes of a material that has no name" {
  run_as_written()
  Stdin.after(1s, side_keys + "{ctrl_t}\r1830\r915")
  Stdin.after(2s, ctrl_q)
  expect run_main() == 0 and not Stdout.out.contains("Ctrl-Q again")
  expect saved_job().materials == [Material { name: "Plywood" }]
}

test "Ctrl-Q only drops what was typed straight after warning of it, and changes nothing else" (
  choices: [u8; 12],
) {
  keys = [
    ctrl_q,
    ctrl_q,
    ctrl_q,
    "\r",
    "5",
    "x",
    backspace,
    up,
    escape,
    ctrl_k,
    ctrl_r,
    ctrl_d,
    ctrl_z,
    ctrl_t,
    f5,
  ]
  var screen = Screen.new(job_of([part_of(700, 400)]))
  _ = screen.press(each("Side\r1", "{up}\r\r\r", "{up}{up}", "{ctrl_t}plywood"))
  var is_warned = false
  for choice in choices {
    key = keys[choice % keys.size]
    before = screen.app.editor

    // The dialog only takes its own keys.
    is_quit = key == ctrl_q and screen.app.mode is not :savings(_)

    // These are the two things that Ctrl-P stops for.
    var printing = copy screen.app
    (is_refused, is_unfinished) = (not printing.finish_typing(), before.table.has_unfinished_row())
    should_warn = is_quit and (is_refused or is_unfinished) and not is_warned
    text = screen.press(key)
    expect screen.session.has_quit() == (is_quit and not should_warn)
    if screen.session.has_quit() { return }

    if key == ctrl_q { expect screen.app.editor == before }
    expect text.count("Ctrl-Q again drops") == if should_warn { 1 } else { 0 }
    expect text.contains("cell is refused") == (should_warn and is_refused)
    expect text.contains("last row needs a size") == (should_warn and is_unfinished)
    is_warned = should_warn

    // Time that passes isn't a key.
    screen.session.advance(10s)
    expect screen.press("").contains("Ctrl-Q again drops") == should_warn
  }
}
