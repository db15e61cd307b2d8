// The program's state: the table that's being edited, and what has been worked out from it.
import ./editor { Editor }
import ./job { Job }
import ./measure { Length }
import ./quote { Quote }
import ./report
import ./savings { Search }

// What's in front. `savings` holds the one that's selected, and `cuts` the pattern that's shown,
// with its lines, so that scrolling doesn't search for their order again.
pub type Mode = editing | savings(Size) | cuts(Size, Frozen<List<Text>>)

// The state is copied for every event, which `Frozen` makes cheap.
pub type App {
  pub readonly editor: Editor,
  pub readonly quote: Frozen<Quote>,
  pub readonly search: Search,
  // Whether the job has changed in this run, even if that has since been undone.
  pub readonly has_changed: Bool = false,
  pub mode: Mode = :editing,
  // Whether the last key asked to quit, and was answered with a warning.
  pub is_quit_pending: Bool = false,
  // When the last key was pressed in a job with several materials, until the typing pauses.
  pub last_key_time: Duration? = none,
}
  // The quote is for the table as it is now.
  claim @quote.job == @editor.table.job
  // The savings are for that table too, and are measured against the counts on the screen.
  claim @search.job == @editor.table.job and @search.sheet_counts == @quote.value.sheet_counts()

pub fn App.new(take job: Job) -> App {
  quote = Quote.new(job)
  App { editor: Editor.new(job), search: Search.new(quote), quote: Frozen.of(quote) }
}

// All edits go through here, so that the layout follows them.
pub fn App.change(edit self, action: fn(edit Editor)) {
  // No change to the job goes unnoticed.
  claim @has_changed == (old @has_changed or @editor.table.job != (old @editor).table.job)

  action(edit @editor)
  if @editor.table.job == @quote.job { return }
  quote = @quote.value.updated(@editor.table.job)
  @search = Search.new(quote)
  @quote = Frozen.of(quote)
  @has_changed = true
}

pub fn App.search_further(edit self) { @search.step() }

// Returns false while the cursor's cell holds something that's refused, and so isn't in the layout.
pub fn App.finish_typing(edit self) -> Bool {
  @change(editor => _ = editor.finish_typing())
  @editor.refusal is none
}

pub fn App.open(edit self, mode: Mode) {
  if @finish_typing() { @mode = mode }
}

pub fn App.open_cuts(edit self, pattern: Size) {
  if not @finish_typing() { return }
  @mode = :cuts(pattern, Frozen.of(report.pattern_lines(@quote.value, pattern)))
}

// Returns whether to quit. A refused cell or an unfinished row would be lost, so then it takes
// asking twice.
pub fn App.ask_to_quit(edit self) -> Bool {
  would_lose = @editor.has_refused_cell() or @editor.table.has_unfinished_row()
  if @is_quit_pending or not would_lose { return true }
  @is_quit_pending = true
  false
}

// Whether `size` is short of `ordered` by no more than 10 mm, and no more than 5%.
spec fn is_nearly(size: Length, ordered: Length) -> Bool {
  ordered - 10 <= size <= ordered and 100 * size.units >= 95 * ordered.units
}

// Changes the table as this saving says, and closes the dialog.
pub fn App.make_saving(edit self, index: Size) {
  require index < @search.found.size
  claim @editor.table.job
    == savings.reduce((old @editor).table.job, (old @search).found[index].reduction)
  claim @quote.value.sheet_counts() == (old @search).found[index].sheet_counts
  claim every material, count in (old @quote).value.sheet_counts() {
    @quote.value.sheet_counts()[material] <= count
  }

  claim @quote.value.sheet_count() < (old @quote).value.sheet_count()
  claim @has_changed

  // The customer never gets a part that's much smaller than was ordered, or any larger.
  claim every row, part in (old @editor).table.job.parts {
    is_nearly(@editor.table.job.parts[row].finished.length, part.finished.length)
      and is_nearly(@editor.table.job.parts[row].finished.width, part.finished.width)
  }

  // No sheet is saved by leaving a part out of the count.
  claim every row in 0..(old @editor).table.job.parts.size {
    @editor.table.job.can_cut(row) == (old @editor).table.job.can_cut(row)
  }

  job = savings.reduce(@search.job, @search.found[index].reduction) else panic("it has been tried")
  @change(editor => editor.replace_job(job))
  @mode = :editing

  // The keys that chose the saving weren't typing, so the next search needn't wait for a pause.
  @last_key_time = none
}

// The first pattern with the cursor's part on it, or else the first of all.
pub fn App.pattern_at_cursor(self) -> Size? {
  if @quote.value.pattern_count() == 0 { return none }
  row = @editor.cursor.row() else return 0
  @quote.value.pattern_with(row) else 0
}
