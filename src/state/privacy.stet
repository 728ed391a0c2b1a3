// Proves that a planner's replies don't depend on anyone else's job. Each function makes a request,
// then adds, replaces or removes another planner's job, and makes the request again. Nothing calls
// them.
part of state

type Outcome<T> = replied(T) | refused(Refusal)

fn outcome<T: Owned>(f: fn() -> T fails Refusal) -> Outcome<T> {
  :replied(f() catch refusal { return :refused(refusal) })
}

// This does nothing if the job at that number, or the new one, is the planner's own.
fn State.change_other_job(edit self, planner: Str, number: JobNumber, other: Job?) {
  if @jobs.get(number)?.planner == planner or other?.planner == planner { return }
  if other is some(job) { @jobs.put(number, job) } else { @jobs.remove(number) }
}

// Whether every other planner's jobs are just as they were.
pub spec fn State.changes_only_jobs_of(self, planner: Str, before: State) -> Bool {
  every number: JobNumber {
    @jobs.row(number) == before.jobs.row(number)
      or (@jobs.row(number) is none and before.jobs.row(number)?.planner == planner)
      or (before.jobs.row(number) is none and @jobs.row(number)?.planner == planner)
  }
}

// STATUS and WAIT give this report.
pub fn report_is_private(edit state: State, key: JobKey, number: JobNumber, other: Job?) -> Bool
    fails nothing {
  claim result

  before = outcome(() => report.details(state.job(state.find(key).0), state.time()))
  state.change_other_job(key.0, number, other)
  before == outcome(() => report.details(state.job(state.find(key).0), state.time()))
}

pub fn list_is_private(edit state: State, planner: Str, number: JobNumber, other: Job?) -> Bool
    fails nothing {
  claim result

  spec numbers = state.numbers_of(planner)
  before = state.map_jobs_of(planner, report.summary)
  state.change_other_job(planner, number, other)
  proof same_members_sorted(numbers, state.numbers_of(planner), (a, b) => a < b)
  before == state.map_jobs_of(planner, report.summary)
}

// `released_file` has its own claim about the bytes that are then read.
pub fn fetch_is_private(
  edit state: State,
  key: JobKey,
  warehouse: Name,
  file: Name,
  number: JobNumber,
  other: Job?,
) -> Bool fails nothing {
  claim result

  before = outcome(() => state.released_file(key, warehouse, file))
  state.change_other_job(key.0, number, other)
  before == outcome(() => state.released_file(key, warehouse, file))
}

// This leaves out `over_quota`, since a proof can't follow the store's totals. It's only tested. It
// also leaves out `server_full`, which counts everyone's jobs.
pub fn submit_is_private(
  edit state: State,
  key: JobKey,
  manifest: Manifest,
  quota: Size,
  max_slots: Size,
  number: JobNumber,
  other: Job?,
) -> Bool fails nothing {
  claim result

  before = reply_to_submit(copy state, key, manifest, quota, max_slots)
  state.change_other_job(key.0, number, other)
  before == reply_to_submit(copy state, key, manifest, quota, max_slots)
}

fn reply_to_submit(
  take state: State,
  key: JobKey,
  manifest: Manifest,
  quota: Size,
  max_slots: Size,
) -> Refusal? {
  // allow(lost-edit): only the reply is wanted
  state.submit(key, manifest, quota, max_slots) catch refusal {
    return if refusal is :over_quota | :server_full { none } else { refusal }
  }

  none
}

pub fn limit_is_private(
  edit state: State,
  key: JobKey,
  limit_ms: Size,
  number: JobNumber,
  other: Job?,
) -> Bool fails nothing {
  claim result

  before = reply_to_limit(copy state, key, limit_ms)
  state.change_other_job(key.0, number, other)
  before == reply_to_limit(copy state, key, limit_ms)
}

fn reply_to_limit(take state: State, key: JobKey, limit_ms: Size) -> Refusal? {
  // allow(lost-edit): only the reply is wanted
  state.change_limit(key, limit_ms) catch refusal { return refusal }
  none
}

pub fn delete_is_private(edit state: State, key: JobKey, number: JobNumber, other: Job?) -> Bool
    fails nothing {
  claim result

  before = reply_to_delete(copy state, key)
  state.change_other_job(key.0, number, other)
  before == reply_to_delete(copy state, key)
}

fn reply_to_delete(take state: State, key: JobKey) -> Refusal? {
  // allow(lost-edit): only the reply is wanted
  state.delete(key) catch refusal { return refusal }
  none
}
