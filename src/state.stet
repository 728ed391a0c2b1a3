// The saved data, and the changes that can be made to it. A change that fails is discarded whole.
import server/saved_state
import server/store
import ./manifest { Manifest }
import ./names { Name }
import ./refusal { Refusal }

// A job counts against its planner's quota until it's deleted.
const max_jobs_per_planner = 1_000

// Each planner has names of its own, so it can't refer to another's job.
pub type JobKey = (Text, Name)

pub type State { pub readonly jobs: store.Table<JobKey, Manifest> = store.Table() }

pub State is store.Tables

pub const database = saved_state.Database<State>.new()

pub State is saved_state.Stored {
  fn rules(_before: State, _after: State, edit _tx: saved_state.Tx) {}
}

// Submitting the same job again changes nothing, so it's safe to retry.
pub fn State.submit(edit self, key: JobKey, manifest: Manifest) {
  if manifest.has_repeated_file() { fail Refusal.repeated_file }
  if @jobs.get(key) is some(existing) {
    if existing != manifest { fail Refusal.exists }
    return
  }

  @jobs.insert(key, manifest)
  if @jobs.count_under(key.0) > max_jobs_per_planner { fail Refusal.over_quota }
}
