// Saves what's delaying each job in its account, after an interval or an outage.
part of state

pub data NewCause { job: JobNumber, cause: Cause }

// Saves an interval's new causes, each of which applies from then on. Call it even if there are
// none, to record that the interval began.
pub fn save_causes(causes: [NewCause], interval_ms: Size) {
  var rest = causes[..]
  while rest.size > max_jobs_per_change {
    change(state => state.change_causes(rest[..max_jobs_per_change], state.time()))
    rest = rest[max_jobs_per_change..]
  }

  change(state => {
    state.change_causes(rest, state.time())

    // Every interval runs a little over, and up to a tenth isn't worth reporting.
    state.late_from = state.now + interval_ms + interval_ms / 10
  })
}

fn State.change_causes(edit self, causes: [NewCause], since: Time) {
  proved require causes.size <= max_jobs_per_change
  claim @writes_few_jobs(old self) and @keeps_jobs(old self)
  claim if (old self).is_valid() { @is_valid() and @keeps_released_files(old self) }

  for new in causes {
    _ = @jobs.update(new.job, job => job.change_cause(new.cause, since))
  }

  prove @writes_only(causes.map(new => new.job), old self)
}

// The jobs that the last run left waiting, and where it left the clock.
pub type Outage { jobs: List<JobNumber>, since: Time }

// Call this at startup, before any change.
pub fn State.outage(self) -> Outage {
  Outage { jobs: @jobs.all_with_key(it => it.is_waiting, true).keys(), since: @time() }
}

// This has to succeed before the first round, and is safe to repeat until then.
pub fn Outage.charge(self) {
  if @jobs.is_empty() { return }

  // The clock is moved last, so that after a crash partway, the next run finds the same outage.
  causes = @jobs.map(job => NewCause { job, cause: :server_down })
  for batch in causes.chunks(max_jobs_per_change) {
    commit((state, _) => state.change_causes(batch, @since))
  }

  change(_ => {})
}
