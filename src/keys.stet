// How the store, the schedule and the ledger refer to jobs and to copies of their files.
import ./job { Job }
import ./names { Name }

// Jobs are numbered in order of arrival, and a number is never used again.
pub type JobNumber = Int

// Each planner has names of its own, so it can't refer to another's job.
pub type JobKey = (Text, Name)

// A job, a file's position in it, and the number of bad copies of that file before this one. The
// store saves these as keys, so a record in its place would mean rewriting every saved piece.
pub type CopyKey = (JobNumber, Size, Size)

// The copy that the file is on now. Claims spell this out, so that they don't share a slip in it.
pub fn copy_key_of(number: JobNumber, job: Job, file: Size) -> CopyKey {
  (number, file, job.transfers[file].bad_copies)
}
