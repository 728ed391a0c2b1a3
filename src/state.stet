// The saved data, and the changes that can be made to it. A change that fails is discarded whole.
import server/rules
import server/saved_state
import server/store
import ./job { Job }
import ./manifest { Manifest }
import ./names { Name }
import ./refusal { Refusal }

// A job counts against its planner's quota until it's deleted.
const max_jobs_per_planner = 1_000

// Jobs are numbered in order of arrival, and a number is never used again.
pub type JobNumber = Int

// Each planner has names of its own, so it can't refer to another's job.
pub type JobKey = (Text, Name)

data JobIndexes { key: store.Index<JobKey> }

JobIndexes is store.Indexes<JobNumber, Job> {
  fn add_keys(edit self, _number: JobNumber, job: Job) { @key.add_unique((job.planner, job.name)) }
}

pub type State {
  jobs: store.Table<JobNumber, Job, store.InMemory, JobIndexes> = store.Table(),
  jobs_submitted: Int = 0,

  // The state's own clock, in milliseconds, and the machine's time when that was last moved.
  pub readonly now: Size = 0,
  clock_moved_at: Moment = Moment.epoch(),
}

pub State is store.Tables

pub const database = saved_state.Database<State>.new()

pub State is saved_state.Stored {
  fn rules(before: State, after: State, edit tx: saved_state.Tx) {
    tx.guard_rule("the clock never goes back", after.now >= before.now)
  }
}

// Moves the state's clock, runs `apply`, and waits until its edits are on disk.
pub fn change<E: Copy + Owned>(apply: pure fn(edit State) fails E uses nothing) {
  database.change(rules.no_caller(), (state, tx) => {
    state.move_clock(tx.now)
    apply(edit state)
  })
}

// ## The clock

// The state's clock follows the machine's, except when that's set back. So a job that's overdue
// stays overdue.
pub fn State.clock_at(self, time: Moment) -> Size { @now + max((time - @clock_moved_at).ms(), 0) }

fn State.move_clock(edit self, time: Moment) {
  @now = @clock_at(time)
  @clock_moved_at = time
}

// ## Planners' jobs

pub fn State.find(self, key: JobKey) -> (JobNumber, Job) {
  @jobs.find(it => it.key, key) else fail Refusal.unknown_job
}

// Submitting the same job again changes nothing, so it's safe to retry.
pub fn State.submit(edit self, key: JobKey, manifest: Manifest) {
  if manifest.has_repeated_file() { fail Refusal.repeated_file }
  if @jobs.find(it => it.key, key) is some((_, existing)) {
    if existing.manifest() != manifest { fail Refusal.exists }
    return
  }

  (planner, name) = key
  if @jobs.all_by(it => it.key).under(planner).count() >= max_jobs_per_planner {
    fail Refusal.over_quota
  }

  @jobs_submitted += 1
  @jobs.insert(@jobs_submitted, Job(planner, name, manifest, @now))
}
