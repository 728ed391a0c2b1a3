// Finds jobs, and makes the changes that their planners ask for.
part of state

// A job counts against its planner's quotas until it's deleted.
const max_jobs_per_planner = 1_000

pub fn State.find(self, key: JobKey) -> (JobNumber, Job) {
  @jobs.find(it => it.key, key) else fail Refusal.unknown_job
}

pub fn State.job(self, number: JobNumber) -> Job { @jobs.get(number) else fail Refusal.unknown_job }

// Submitting the same job again changes nothing, so it's safe to retry.
pub fn State.submit(edit self, key: JobKey, manifest: Manifest, quota: Size, max_slots: Size) {
  // A job that's accepted is stored with the files and the limit that were given.
  claim if succeeds {
    any number: JobNumber {
      @jobs.row(number) is some(job)
        and job.is_for(key.0, key.1, manifest)
        and ((old @jobs).row(number) is not none or job.changed_limit is none)
    }
  }

  claim @changes_only_jobs_of(key.0, old self) and @writes_few_jobs(old self)
  claim if (old self).is_valid() { @is_valid() and @keeps_released_files(old self) }

  if manifest.has_repeated_file() { fail Refusal.repeated_file }
  if @jobs.find(it => it.key, key) is some((_, existing)) {
    if existing.manifest() != manifest { fail Refusal.exists }
    return
  }

  (planner, name) = key
  job = Job(planner, name, manifest, @now)
  if @jobs.count_by(it => it.planner, planner) >= max_jobs_per_planner
      or @jobs.sum_by(it => it.planner, planner) + job.reserved_size() > quota {
    fail Refusal.over_quota
  }

  if @slots_taken() + job.slots() > max_slots { fail Refusal.server_full }
  @jobs_submitted += 1
  @jobs.insert(@jobs_submitted, job)
  prove @writes_only([@jobs_submitted], old self)
}

pub fn State.slots_taken(self) -> Size { @jobs.sum_by(it => it.slots, true) }

// In order of arrival.
pub fn State.map_jobs_of<T: Owned>(self, planner: Str, f: fn(Job) -> T) -> List<T> {
  @numbers_of(planner).map(number => @jobs.read(number, f) else panic("the index is up to date"))
}

fn State.numbers_of(self, planner: Str) -> List<JobNumber> {
  claim every number: JobNumber {
    result.has(number) == (@jobs.row(number)?.planner == planner)
  }

  claim every later in 0..result.size {
    every first in 0..later { result[first] < result[later] }
  }

  @jobs.all_with_key(it => it.planner, planner).keys()
}

pub fn State.change_limit(edit self, key: JobKey, limit_ms: Size) {
  // **Changing a limit.** The planner's own job of that name gets the limit, and no other changes.
  claim if succeeds {
    any number: JobNumber {
      (old @jobs).row(number) is some(was)
        and (was.planner, was.name) == key
        and @jobs.row(number) is some(job)
        and job.is_given_limit(was, limit_ms, @now)
        and @writes_only([number], old self)
    }
  }

  // It's only refused if the planner has no such job that's waiting.
  claim every number: JobNumber {
    if (old @jobs).row(number) is some(was) and (was.planner, was.name) == key {
      succeeds == (was.status is :waiting)
    }
  }

  claim @writes_few_jobs(old self)
  claim if (old self).is_valid() { @is_valid() and @keeps_released_files(old self) }

  (number, job) = @find(key)
  if job.status is not :waiting { fail Refusal.not_waiting }
  now = @now
  _ = @jobs.update(number, it => it.change_limit(limit_ms, now))
  prove @writes_only([number], old self)
}

pub fn State.delete(edit self, key: JobKey) {
  claim @changes_only_jobs_of(key.0, old self) and @writes_few_jobs(old self)
  claim if (old self).is_valid() { @is_valid() and @keeps_released_files(old self) }

  (number, job) = @find(key)
  @jobs.remove(number)
  for file, transfer in job.transfers {
    if transfer.received > 0 { @discards.put(copy_key_of(number, job, file), Discard {}) }
  }

  prove @writes_only([number], old self)
}

pub fn State.is_waiting(self, number: JobNumber) -> Bool {
  @jobs.read(number, job => job.status is :waiting) == true
}

pub fn State.waiting_jobs(self) -> Map<JobNumber, Job> {
  claim every number: JobNumber {
    result.get(number)
      == if @jobs.row(number)?.status == :waiting { @jobs.row(number) } else { none }
  }

  @jobs.all_with_key(it => it.is_waiting, true).to_map()
}
