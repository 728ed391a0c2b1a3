// Runs a round of credit in each interval.
import shared_state
import tasks
import ./credits { Credits }
import ./links { Links }
import ./round
import ./state { database }
import ./warehouse

// A whole interval passes before each round, so no stretch of that length has two of them. That
// holds across a restart, and after a late round, which is never made up for.
pub fn run(links: Links) {
  var interval = 0
  while tasks.sleep(links.interval()) is :woke {
    interval += 1
    tasks.isolated(() => run_round(links, interval)) catch e {
      Log.line("interval {interval} wasn't completed: {e}")
    }
  }
}

fn run_round(links: Links, interval: Int) {
  saved = database.state()
  jobs = saved.waiting_jobs()
  if jobs.is_empty() { return }

  now = saved.clock_at(Clock.now())
  shared_state.change(Credits, (ledger, tx) => {
    tx.wake_all(warehouse.credit_issued)
    round.run(edit ledger, links, jobs, interval, now)
  })
}
