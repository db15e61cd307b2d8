// The file that a job is kept in.
import io
import json
import ./job { Job }

// How long to wait for another run that's saving the same file.
pub const max_wait = 2s

pub type ChangedElsewhere {}

ChangedElsewhere is Shown {
  fn text(self) -> LogLine { "another program has changed the file" }
}

// `versions` has what the file may hold if nobody else has changed it. It's in doubt after a save
// has failed, since that may have got as far as replacing the file.
pub type JobFile { saved: Job, versions: List<List<u8>>, is_in_doubt: Bool = false }

pub fn JobFile.empty() -> JobFile { JobFile { saved: Job {}, versions: [] } }

pub fn JobFile.load(path: Path) -> JobFile {
  contents = io.read(path)
  JobFile { saved: json.decode_saved<Job>(contents), versions: [contents] }
}

pub fn JobFile.job(self) -> Job { @saved }

pub fn JobFile.is_current(self, job: Job) -> Bool { @saved == job and not @is_in_doubt }

pub fn encode(job: Job) -> Text { json.pretty(json.encode(job)) + "\n" }

// A file that can't be read isn't known to be intact.
fn JobFile.is_intact(self, path: Path) -> Bool {
  found = io.read(path) catch _ { return false }
  @versions.has(found)
}

// Writes the job unless it's in the file now. Fails rather than overwrite what someone else has
// saved.
pub fn JobFile.save(edit self, path: Path, job: Job) {
  // A save that fails may have changed the file, so no job counts as saved until one succeeds.
  claim every other: Job { @is_current(other) == (succeeds and other == job) }

  if @is_current(job) and @is_intact(path) { return }
  contents = encode(job).into_bytes()
  @versions.push_unique(contents)
  @is_in_doubt = true
  io.update(path, wait: max_wait, had => {
    if had is some(found) and not @versions.any(version => version == found) {
      fail ChangedElsewhere {}
    }

    copy contents
  })

  self = JobFile { saved: job, versions: [contents] }
}
