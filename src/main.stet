// cutlist FILE [--out LIST] [--print]
//
// Lays out furniture parts on sheets of plywood as they're typed. The table is saved in FILE as it
// changes.
import cli
import io
import screen_io { ScreenIo }
import terminal
import extra/term_ui as ui
import ./app { App }
import ./job_file { JobFile }
import ./list_file
import ./quote { Quote }
import ./view

// Lays out furniture parts on sheets of plywood, and keeps the table in FILE.
data Options {
  file: cli.File,
  out: cli.File?,  // where Ctrl-P saves the cutting list, in place of cuts.txt
  print: Bool,     // print the cutting list for FILE, and exit
} where out is none or not print, "--print writes to standard output, and takes no --out"

Options is cli.Cli { file as "FILE", out as "--out LIST" }

// How long the program has to finish after a signal such as SIGTERM.
const time_to_stop = 5s
const save_interval = 1s

type Failure { message: LogLine }

// `warning` says why the last save failed, if it did, and `notice` says how printing went.
type State { app: App, file: JobFile, warning: Text = "", notice: Text = "" }

fn open(path: Path) -> JobFile {
  JobFile.load(path) catch e {
    if e is io.Error(problem) and problem.reason is :missing { return JobFile.empty() }
    fail Failure { message: "can't read the job: {e}" }
  }
}

// Work goes on after a failure, and the save is tried again.
fn save_job(edit state: State, path: Path) {
  if not state.app.has_changed { return }
  state.warning.clear()
  state.file.save(path, state.app.quote.job) catch e { state.warning = "Not saved: {e}" }
}

fn autosave(edit state: State, path: Path) {
  if not state.file.is_current(state.app.quote.job) and ui.every("save", save_interval) {
    save_job(edit state, path)
  }
}

// A run that only looked at the job leaves its file to others.
fn save_or_print_job(edit state: State, path: Path) {
  // A job that has changed is saved, or else it's printed and the run fails.
  claim if (old state).app.has_changed {
    if succeeds {
      any JobFile.save(_, file, job) returned _ { file == path and job == state.app.quote.job }
    } else {
      any Console.print(text) returned _ { text == job_file.encode(state.app.quote.job) }
    }
  }

  claim if not (old state).app.has_changed {
    JobFile.save never called and Console.print never called
  }

  if not state.app.has_changed { return }
  state.file.save(path, state.app.quote.job) catch e {
    Console.print(job_file.encode(state.app.quote.job))
    fail Failure { message: "can't save the job, so it's printed above: {e}" }
  }
}

// Returns what to tell the estimator.
fn save_list(edit state: State, path: Path, out: Path) -> Text {
  // The list is only written once its file is known not to be the job's.
  claim before list_file.write(written, _) { io.is_same_file(path, written) returned false }
  claim never uses files except [files.read, save_job, list_file.write]

  if not state.app.finish_typing() { return "Not printed: correct this cell first." }
  table = state.app.editor.table
  if table.has_unfinished_row() { return "Not printed: the last row needs a size." }
  if table.job.parts.is_empty() { return "Not printed: there are no parts." }

  // A new job's file has to exist before it can be told apart from the list's.
  save_job(edit state, path)
  is_job_file = io.is_same_file(path, out) catch e { return "Not printed: {e}" }
  if is_job_file { return "Not printed: the list would replace the job." }

  list = list_file.encode(state.app.quote.value, path)
  list_file.write(out, list) catch e { return "Not printed: {e}" }
  "The cutting list is in {out.display()}"
}

fn print_list(path: Path) {
  file = JobFile.load(path) catch e { fail Failure { message: "can't read the job: {e}" } }
  Console.print(list_file.encode(Quote.new(file.job()), path).trim_end())
}

fn edit_job(path: Path, out: Path) -> ui.Ending {
  // No way out skips the last save.
  claim after terminal.full_screen(_, _) returned _ { save_or_print_job called }
  claim after terminal.full_screen(_, _) failed { save_or_print_job called }

  file = open(path)
  var state = State { app: App.new(file.job()), file }

  // Keys wait while a job is laid out, so an Esc that's read with the next key isn't an Alt.
  options = ui.Options { uses_mouse: false, uses_alt: false }
  (ending, received) = terminal.full_screen(time_to_stop, screen => with ScreenIo = screen.io() {
    ui.run(edit state, options, (edit draft, edit provider) => with ui.View = edit provider {
      view.show(edit draft.app, draft.warning)
      if view.is_command('p', "print") { draft.notice = save_list(edit draft, path, out) }

      // The notice would cover the warning about quitting.
      if draft.app.is_quit_pending { draft.notice.clear() }
      view.flash(edit draft.notice)
      autosave(edit draft, path)
    })
  }) catch e {
    save_or_print_job(edit state, path)
    fail Failure { message: "can't use the terminal: {e}" }
  }

  save_or_print_job(edit state, path)

  // If a signal stopped the program, it exits by that signal once main has returned.
  if received is some(signal) { Signals.exit_with_signal(signal) }

  ending
}

fn run(options: Options) -> u8 {
  path = options.file.path()
  if options.print {
    print_list(path)
    return 0
  }

  out: Path = if options.out is some(file) { file.path() } else { "cuts.txt" }
  match edit_job(path, out) {
    :quit => 0
    :interrupted => 130  // as a shell reports Ctrl-C
  }
}

fn main() -> u8 {
  options = cli.read<Options>("cutlist") catch e { return cli.report(e) }
  run(options) catch e { io.report(1, "cutlist: {e.message}") }
}
