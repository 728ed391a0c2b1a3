// The rules that every change to the store has to keep.
part of state

pub State is saved_state.Stored {
  fn rules(before: State, after: State, edit tx: saved_state.Tx) {
    kept_clock = tx.keeps_rule("the clock never goes back", after.now >= before.now)
    proved require kept_clock

    // These are only proved, since checking them as the server runs would slow every upload.
    if not tx.skips_proof {
      proved require after.counts_lateness(before)
      proved require after.keeps_jobs(before) or after.changes_one_limit(before)
      proved require after.reuses_no_number(before)
      proved require after.writes_few_jobs(before)
      proved require if before.is_valid() { after.is_valid() }
      proved require if before.is_valid() { after.keeps_released_files(before) }
    }
  }
}

// Of the time that a change adds to the clock, just the part before `late_from` is on time.
spec fn State.counts_lateness(self, before: State) -> Bool {
  on_time = (@now - @late_ms) - (before.now - before.late_ms)
  on_time == min(@now - before.now, max(before.late_from - before.now, 0))
}

// A job may be deleted at any time, but otherwise only changes as `may_become` allows.
spec fn State.keeps_jobs(self, before: State) -> Bool {
  every number: JobNumber {
    if before.jobs.row(number) is some(was) and @jobs.row(number) is some(job) {
      was.may_become(job)
    }
  }
}

// A change that alters a limit alters nothing else in any job.
spec fn State.changes_one_limit(self, before: State) -> Bool {
  any number: JobNumber {
    before.jobs.row(number) is some(was)
      and @jobs.row(number) is some(job)
      and job.is_given_limit(was, job.wait_limit_ms(), @now)
      and @writes_only([number], before)
  }
}

// Open credit and unswept pieces refer to a job by its number, and can outlive it.
spec fn State.reuses_no_number(self, before: State) -> Bool {
  @jobs_submitted >= before.jobs_submitted and every number: JobNumber {
    if before.jobs.row(number) is none and @jobs.row(number) is not none {
      before.jobs_submitted < number <= @jobs_submitted
    }
  }
}

// However many jobs there are, no change is too large to save.
spec fn State.writes_few_jobs(self, before: State) -> Bool {
  any numbers: [JobNumber] {
    numbers.size <= max_jobs_per_change and @writes_only(numbers, before)
  }
}

spec fn State.writes_only(self, numbers: [JobNumber], before: State) -> Bool {
  every number: JobNumber {
    numbers.has(number) or @jobs.row(number) == before.jobs.row(number)
  }
}
