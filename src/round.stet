// One interval's work: finds what the waiting jobs still need, has it scheduled, and issues the
// credit.
import ./account { Cause, NamedLink }
import ./batches { are_addressed, are_files_of, batches_for }
import ./capacity { Capacity, Link }
import ./credits { total_size, trial_window, Credit, Ledger }
import ./job { Job }
import ./keys { JobNumber }
import ./links { Links }
import ./needs { demands_of, find_frontiers, is_for_needs, same_files_meet_needs }
import ./overtaking {
  is_timed_right, no_job_is_overtaken, are_paces_of, respects_limits_on_waiting,
}
import ./schedule { Turn }

// `jobs` has the waiting jobs, and the result says what's delaying each of them.
pub fn run(
  edit ledger: Ledger,
  links: Links,
  jobs: Map<JobNumber, Job>,
  interval: Int,
  now: Size,
) -> Map<JobNumber, Cause> {
  proved require every _, job in jobs { job.status is :waiting }

  // **Limits.** The credit that's issued is within each warehouse's limit, and the server's.
  claim are_within_limits(issued(old ledger, ledger, links), links)

  // Two intervals' credit is never waiting to be sent together.
  claim every warehouse: Size {
    if (old ledger).unsent_credit(warehouse).size > 0 or warehouse >= links.warehouses.size {
      ledger.unsent_credit(warehouse) == (old ledger).unsent_credit(warehouse)
    }
  }

  // **Silence.** All of the credit comes out of its warehouse's allowance.
  claim every number, warehouse in links.warehouses {
    spent = total_size(issued(old ledger, ledger, links)[number])
    ledger.allows_no_more(old ledger, number, warehouse.limit, -spent)
  }

  // Credit asks for part of a waiting job's file, and only from the warehouse that has it.
  claim are_addressed(issued(old ledger, ledger, links), jobs, links, interval)

  // **No overtaking.** Once a job has reached its limit, a later one only gets credit at a
  // warehouse where it has enough. It counts as on pace only if its account is told so.
  claim respects_limits_on_waiting(
    issued(old ledger, ledger, links),
    result,
    jobs,
    find_frontiers(old ledger, jobs),
    links,
    now,
  )

  limits = Capacity {
    server: links.server_limit,
    uplinks: links.warehouses.map(warehouse => Size(warehouse.limit)),
  }

  available = Capacity {
    server: links.server_limit,
    uplinks: List.filled_by(links.warehouses.size, i => ledger.room(i, links.warehouses[i].limit)),
  }

  frontiers = find_frontiers(ledger, jobs)
  demands = demands_of(jobs, frontiers, links, now)
  turns = schedule.plan(limits, available, demands)

  // Each turn is for just what its job needs.
  prove every turn in turns { is_timed_right(turn, jobs, now) }
  prove every turn in turns {
    every demand in demands {
      if turn.serves(demand) { is_for_needs(turn.job, turn.flows, jobs, frontiers, links) }
    }
  } by {
    same_files_meet_needs(turn, demand, jobs, frontiers, links)
  }

  credit = batches_for(turns, jobs, links, interval)
  spec all = credit
  ledger.issue(credit)

  // The ledger has gained just that credit, which keeps the schedule's rules.
  prove every at in 0..all.size { total_size(all[at]) <= available.uplinks[at] }
  prove issued(old ledger, ledger, links) == all

  causes = causes_of(turns, jobs, ledger, links)
  proof no_job_is_overtaken(turns, causes, all, jobs, frontiers, limits, links, now)
  causes
}

fn causes_of(
  turns: [Turn],
  jobs: Map<JobNumber, Job>,
  ledger: Ledger,
  links: Links,
) -> Map<JobNumber, Cause> {
  claim every number, _ in jobs { result.has(number) }
  claim are_paces_of(result, turns)

  var causes = Map<JobNumber, Cause>()
  warehouses = links.numbers()
  for turn in turns {
    causes[turn.job] =
      cause_of(turn, ledger, links) else cause_in_files(jobs[turn.job], ledger, warehouses)
  }

  for number, job in jobs {
    if not causes.has(number) { causes[number] = cause_in_files(job, ledger, warehouses) }
  }

  causes
}

// Returns none if no link is to blame.
fn cause_of(turn: Turn, ledger: Ledger, links: Links) -> Cause? {
  match turn.constraint {
    :bottleneck(link) => :bottleneck(name_link(link, links))
    :behind(link) => match trial_holding_up(turn, ledger) {
      some(warehouse) => :awaiting(links.warehouses[warehouse].name)
      none => :behind(name_link(link, links))
    }
    :lacks_room(:uplink(warehouse)) => {
      name = links.warehouses[warehouse].name
      if ledger.is_connected(warehouse) { :awaiting(name) } else { :offline(name) }
    }
    :lacks_room(:server) => panic("all of the server's link is available in every interval")
    :undescribed => none
  }
}

// Finds a warehouse on trial whose byte went to an earlier job, or would be too little for this one
// even if it went first. Earlier jobs aren't to blame for either.
fn trial_holding_up(turn: Turn, ledger: Ledger) -> Size? {
  for load in turn.loads {
    :uplink(warehouse) = load.link else continue
    is_too_little = load.bytes > turn.alone.intervals() * trial_window
    if ledger.is_on_trial(warehouse) and (turn.constraint == :behind(load.link) or is_too_little) {
      return warehouse
    }
  }

  none
}

fn name_link(link: Link, links: Links) -> NamedLink {
  match link {
    :server => :server
    :uplink(warehouse) => :uplink(links.warehouses[warehouse].name)
  }
}

// The cause for a job that has an undescribed file, or can't use any more credit.
fn cause_in_files(job: Job, ledger: Ledger, warehouses: Map<Text, Size>) -> Cause {
  needed = job.transfers.filter(it => not it.is_verified()).map(it => it.entry.warehouse)
  if needed.first_where(name => not warehouses.has(name)) is some(name) { return :offline(name) }
  if job.transfers.first_where(it => not it.is_described()) is some(transfer) {
    name = transfer.entry.warehouse
    return if ledger.is_connected(warehouses[name]) { :not_ready(name) } else { :offline(name) }
  }

  :awaiting(needed.first() else panic("a job with every file verified isn't waiting"))
}

// ## The claims' terms

// What has been added to each warehouse's unsent credit.
spec fn issued(was: Ledger, ledger: Ledger, links: Links) -> [[Credit]] {
  range_list(0, links.warehouses.size).map(warehouse => {
    unsent = ledger.unsent_credit(warehouse)
    unsent[min(was.unsent_credit(warehouse).size, unsent.size)..]
  })
}

spec fn are_within_limits(batches: [[Credit]], links: Links) -> Bool {
  batches.size == links.warehouses.size
    and batches.sum(batch => total_size(batch)) <= links.server_limit
    and every number, warehouse in links.warehouses {
      total_size(batches[number]) <= warehouse.limit
    }
}
