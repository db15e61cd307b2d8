// The fake machine that tests run the real main on, by saying `with main`. Time is simulated, so
// waiting takes no time.
import sim
import sockets { FakeSignals }
import system { FakeDisk, FakeEnv, FakeLog, FakeStdin, FakeStdout }
import tasks
import unix { FakeTerminal }
import extra/tui
import ./job { Job }
import ./keyboard { ctrl_q }

with Env = FakeEnv { vars: Map(), arguments: ["order.json"] },
  Fs, Disk, FileInfo, FileControl = FakeDisk.new(),
  Log = FakeLog.new(),
  Signals = FakeSignals.new(),
  Stdin = FakeStdin { input: [], stays_open: true },
  Stdout, Console = FakeStdout.new(),
  Terminal = FakeTerminal.new()

// Each of these types a part in a new row.
pub const door_keys = "Door\r720\r400"
pub const side_keys = "Side\r1200\r612\r4"

// Returns the exit code.
pub fn run_main() -> u8 { main() }

// Runs the program, and something else beside it. Returns the program's exit code.
pub fn main_beside<E>(other: fn() fails E) -> u8 {
  (code, _) = tasks.all(() => main(), () => other())
  code
}

// What a terminal would be showing now.
pub fn screen_text() -> Text {
  var screen = tui.Pane.new(80, 24, 0)
  _ = screen.push(Stdout.out)
  screen.frame(0).text()
}

// Runs the program, and returns what it shows after these keys. It's over before the search for
// savings has begun, since that's slow. Each key takes a little simulated time, so this only
// suits about twenty of them.
pub fn screen_after(keys: Str) -> Text {
  sim.set_max_delay(0ms)
  Stdin.after(1ms, keys)
  Stdin.after(4ms, ctrl_q)
  (code, screen) = tasks.all(
    () => main(),
    () => {
      _ = tasks.sleep(3ms)
      screen_text()
    },
  )

  expect code == 0
  screen
}

pub fn saved_job() -> Job { JobFile.load("order.json").job() }
pub fn saved_names() -> List<Text> { saved_job().parts.map(part => Text(part.name)) }
pub fn saved_quantity() -> Int { saved_job().parts[0].quantity }
