// A job and the sheets that it takes. The screen and the printed list are both drawn from this.
import ./job { Job }
import ./layout { Layout, Pattern }
import ./packing

pub type Quote { pub readonly job: Job, layout: Layout }
  claim @layout == packing.lay_out(@job)

pub fn Quote.new(take job: Job) -> Quote { Quote { layout: packing.lay_out(job), job } }

pub fn Quote.sheet_count(self) -> Int { @layout.sheet_count() }

pub fn Quote.pattern_count(self) -> Size { @layout.patterns.size }

pub fn Quote.pattern(self, index: Size) -> Pattern { @layout.patterns[index] }

// The first pattern that has the part in this row on it.
pub fn Quote.pattern_with(self, row: Size) -> Size? {
  @layout.patterns.find_where(pattern => pattern.sheet.count(row) > 0)
}

// How much of the sheets becomes parts, from 0 to 1. There has to be a sheet.
pub fn Quote.used_share(self) -> F64 { @layout.used_share() }
