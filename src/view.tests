import ./job { Job }
import ./keyboard {
  backspace, ctrl_d, ctrl_k, ctrl_r, ctrl_t, ctrl_z, down, escape, left, right, up,
}
import ./quote { Quote }
import ./samples { job_of, part_of, three_materials }
import ./screen { Screen, shown_count }

test "a screen of any size can be drawn" (columns: u8, rows: u8) {
  job = each(job_of([part_of(700, 400, 3), part_of(600, 2000)]), three_materials())
  var screen = Screen.new(job, (Int(columns), Int(rows)))
  _ = screen.frame()
  _ = screen.press(ctrl_t)
}

test "the picture is of a sheet with the cursor's part on it" {
  var screen = Screen.new(job_of([part_of(2440, 1220, 3), part_of(2400, 1200)]))
  expect screen.press(up).contains(" of 2: 1 sheet ")
  expect ui.highlighted_text(screen.frame()).contains("#2")
  expect screen.press(up).contains(" of 2: 3 sheets ")
}

test "no keys leave a count on the screen out of step with the table" (choices: [u8; 25]) {
  shared_keys: List<Text> = [
    up,
    down,
    "\r",
    backspace,
    "1",
    "2",
    escape,
    ctrl_k,
    ctrl_r,
    ctrl_d,
    ctrl_z,
  ]
  more_parts = [part_of(700, 400), part_of(600, 2000)]

  // The first job has time for its savings to be found and made, and the second has materials.
  (job, own_keys, pause): (Job, List<Text>, Duration) = each(
    (job_of([part_of(2400, 612, 2)]), [right, "6", "f"], 1s),
    (
      Job { ..three_materials(), parts: three_materials().parts + more_parts },
      [left, "3", ctrl_t],
      0s,
    ),
  )

  keys = shared_keys + own_keys
  var screen = Screen.new(job)
  var afresh = Quote.new(job)
  for choice in choices {
    text = screen.press(keys[choice % keys.size])
    screen.session.advance(pause)

    // The layouts and the count are what the table would get if it were opened afresh.
    if afresh.job != screen.app.editor.table.job { afresh = Quote.new(screen.app.editor.table.job) }
    expect screen.app.quote.value == afresh
    if screen.app.mode is :editing { expect shown_count(text) == afresh.sheet_count() }
  }
}
