// The file that the cutting list is written to.
import io
import ./job_file
import ./quote { Quote }
import ./report

// A list's first two lines begin with these. They're all that tells it from the estimator's own
// notes, which may well begin with "Job: " too. If either changes, earlier lists are refused.
const job_heading = "Job: "
pub const total_heading = "Cutting list: "

pub type NotAList { path: Text }

NotAList is Shown {
  fn text(self) -> Text { "\"{@path}\": it isn't a cutting list" }
}

// The list is headed by its job's file, so that two orders aren't mixed up at the saw. A line
// break in that name would move the second line, which `is_list` reads.
pub fn encode(quote: Quote, job_path: Path) -> Text {
  name = job_path.display().replace("\n", "\u{fffd}")
  "{job_heading}{name}\n{report.cutting_list(quote)}"
}

fn is_list(contents: [u8]) -> Bool {
  (first_line, some(rest)) = contents.cut('\n') else return false
  first_line.starts_with(job_heading) and rest.starts_with(total_heading)
}

// Fails rather than replace anything but an earlier list or an empty file.
pub fn write(path: Path, list: Str) {
  io.update(path, wait: job_file.max_wait, had => {
    if had is some(found) and not found.is_empty() and not is_list(found) {
      fail NotAList { path: path.display() }
    }

    copy list.bytes
  })
}
