// Runs a round of credit in each interval.
import shared_state
import tasks
import ./credits { Credits }
import ./links { Links }
import ./round
import ./state { database, NewCause, Outage, State }
import ./wants
import ./warehouse

// Tries again in each interval until the outage is in the jobs' accounts, or the server stops. No
// upload could be saved meanwhile either.
pub fn charge_when_possible(outage: Outage, links: Links) {
  while tasks.sleep(links.interval()) is :woke {
    outage.charge() catch _ { continue }
    return
  }
}

// A whole interval passes before each round, so no stretch of that length has two of them. That
// holds across a restart, and after a late round, which is never made up for.
pub fn run(links: Links) {
  claim before run_round(given, _) { given == links }

  var interval = 0, due = Clock.monotonic() + links.interval(), is_failing = false
  while tasks.sleep(max(due - Clock.monotonic(), 0s)) is :woke {
    interval += 1
    new_causes = tasks.isolated(() => run_round(links, interval)) catch e {
      Log.line("interval {interval} has no credit: {e}")
      none
    }

    due = Clock.monotonic() + links.interval()

    causes = new_causes else continue
    state.save_causes(causes, links.interval_ms) catch e {
      if not is_failing and not tasks.is_canceled() { Log.line("can't update jobs' accounts: {e}") }
      is_failing = true
      continue
    }

    is_failing = false
  }
}

// Returns the causes of delay that have changed, or none if no job is waiting.
fn run_round(links: Links, interval: Int) -> List<NewCause>? {
  // The round is given the operator's limits, and the jobs and the time from the latest state.
  claim before round.run(_, given, jobs, _, now) {
    given == links
      and (last State.waiting_jobs(_) returned waiting and identical(jobs, waiting))
      and (last State.clock_at(_, _) returned time and now == time)
  }

  saved = database.state()
  jobs = saved.waiting_jobs()
  if jobs.is_empty() { return none }

  now = saved.clock_at(Clock.now())
  causes = shared_state.change(Credits, (ledger, tx) => {
    tx.wake_all(warehouse.lines_queued)
    wants.issue(edit ledger, links, jobs)
    round.run(edit ledger, links, jobs, interval, now)
  })

  causes.filter_map((job, cause) => {
    if cause == jobs[job].cause() { none } else { NewCause { job, cause } }
  })
}
