// cutlist FILE
//
// Lays out furniture parts on sheets of plywood as they're typed. The table is saved in FILE as it
// changes.
import cli
import io
import screen_io { ScreenIo }
import terminal
import extra/term_ui as ui
import ./app { App }
import ./job_file { JobFile }
import ./view

// Lays out furniture parts on sheets of plywood, and keeps the table in FILE.
data Options { file: cli.File }

Options is cli.Cli { file as "FILE" }

// How long the program has to finish after a signal such as SIGTERM.
const time_to_stop = 5s
const save_interval = 1s

type Failure { message: LogLine }

// `warning` says why the last save failed, if it did.
type State { app: App, file: JobFile, warning: Text = "" }

fn open(path: Path) -> JobFile {
  JobFile.load(path) catch e {
    if e is io.Error(problem) and problem.reason is :missing { return JobFile.empty() }
    fail Failure { message: "can't read the job: {e}" }
  }
}

// Work goes on after a failure, and the save is tried again.
fn autosave(edit state: State, path: Path) {
  if state.file.is_current(state.app.layout.job) { return }
  if ui.every("save", save_interval) {
    state.warning.clear()
    state.file.save(path, state.app.layout.job) catch e { state.warning = "Not saved: {e}" }
  }
}

fn edit_job(path: Path) -> ui.Ending {
  file = open(path)
  var state = State { app: App.new(file.job()), file }
  options = ui.Options { uses_mouse: false }
  (ending, received) = terminal.full_screen(time_to_stop, screen => with ScreenIo = screen.io() {
    ui.run(edit state, options, (edit draft, edit provider) => with ui.View = edit provider {
      view.show(edit draft.app, draft.warning)
      autosave(edit draft, path)
    })
  }) catch e {
    fail Failure { message: "can't use the terminal: {e}" }
  }

  // If a signal stopped the program, it exits by that signal once main has returned.
  if received is some(signal) { Signals.exit_with_signal(signal) }

  state.file.save(path, state.app.layout.job) catch e {
    Console.print(job_file.encode(state.app.layout.job))
    fail Failure { message: "can't save the job, so it's printed above: {e}" }
  }

  ending
}

fn main() -> u8 {
  options = cli.read<Options>("cutlist") catch e { return cli.report(e) }
  ending = edit_job(options.file.path()) catch e { return io.report(1, "cutlist: {e.message}") }
  match ending {
    :quit => 0
    :interrupted => 130  // as a shell reports Ctrl-C
  }
}
