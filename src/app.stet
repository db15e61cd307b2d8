// The program's state: the table that's being edited, and what has been worked out from it.
import ./editor { Editor }
import ./job { Job }
import ./layout { Layout }
import ./packing

// The state is copied for every event, which `Frozen` makes cheap.
pub type App { pub readonly editor: Editor, pub readonly layout: Frozen<Layout> }
  // The layout is for the table as it is now, and leaves out no part that fits.
  claim @layout.job == @editor.table.job and @layout.value.is_complete()

pub fn App.new(take job: Job) -> App {
  App { layout: Frozen.of(packing.lay_out(job)), editor: Editor.new(job) }
}

// All edits go through here, so that the layout follows them.
pub fn App.change(edit self, action: fn(edit Editor)) {
  action(edit @editor)
  if @editor.table.job != @layout.job { @layout = Frozen.of(packing.lay_out(@editor.table.job)) }
}

// The first pattern with the cursor's part on it, or else the first of all.
pub fn App.pattern_at_cursor(self) -> Size? {
  if @layout.patterns.is_empty() { return none }
  row = @editor.cursor.row() else return 0
  @layout.patterns.find_where(pattern => pattern.sheet.count(row) > 0) else 0
}
