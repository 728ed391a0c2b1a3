// One interval's work: finds what the waiting jobs still need, has it scheduled, and issues the
// credit.
import ./account { Cause, NamedLink }
import ./capacity { Capacity, Flow, Link }
import ./credits { Credit, Ledger }
import ./job { Job }
import ./links { Links }
import ./manifest { FileSize }
import ./schedule { Constraint, Demand, Turn }
import ./state { JobNumber }

// For each job and file that has open credit, the offset at which that ends.
type Frontiers = Map<(JobNumber, Size), FileSize>

// `jobs` has the waiting jobs, and the result says what's delaying each of them.
pub fn run(
  edit ledger: Ledger,
  links: Links,
  jobs: Map<JobNumber, Job>,
  interval: Int,
  now: Size,
) -> Map<JobNumber, Cause> {
  limits = Capacity {
    server: links.server_limit,
    uplinks: links.warehouses.map(warehouse => Size(warehouse.limit)),
  }

  available = Capacity {
    server: links.server_limit,
    uplinks: List.filled_by(links.warehouses.size, i => ledger.room(i, links.warehouses[i].limit)),
  }

  frontiers = find_frontiers(ledger, jobs)
  warehouses = links.numbers()
  demands = jobs.filter_map((number, job) => demand_of(number, job, frontiers, warehouses, now))
  var causes = Map<JobNumber, Cause>()
  for turn in schedule.plan(limits, available, demands) {
    issue_credit(edit ledger, turn, jobs[turn.job], interval)
    causes[turn.job] = cause_of(turn.constraint, ledger, links)
  }

  for number, job in jobs {
    if not causes.has(number) { causes[number] = cause_without_demand(job, warehouses) }
  }

  causes
}

fn issue_credit(edit ledger: Ledger, turn: Turn, job: Job, interval: Int) {
  for flow in turn.flows {
    if flow.granted == 0 { continue }
    entry = job.transfers[flow.file].entry
    ledger.issue(flow.warehouse, Credit {
      interval,
      job: turn.job,
      file: flow.file,
      name: entry.name,
      offset: entry.size - flow.bytes,
      size: flow.granted,
    })
  }
}

// Only credit that carries on from what has been received counts. Any other is left over from a
// copy that was thrown away, and its answer will be ignored.
fn find_frontiers(ledger: Ledger, jobs: Map<JobNumber, Job>) -> Frontiers {
  var frontiers = Frontiers()
  ledger.each_open(credit => {
    job = jobs.get(credit.job) else return
    edit frontier =
      frontiers.get_or_insert((credit.job, credit.file), job.transfers[credit.file].received)
    if credit.offset <= frontier { frontier = max(frontier, credit.offset + credit.size) }
  })

  frontiers
}

// Returns none if the job has credit for everything, or needs a warehouse that the operator has
// removed.
fn demand_of(
  number: JobNumber,
  job: Job,
  frontiers: Frontiers,
  warehouses: Map<Text, Size>,
  now: Size,
) -> Demand? {
  var flows = List<Flow>()
  for file, transfer in job.transfers {
    bytes = transfer.entry.size - (frontiers.get((number, file)) else transfer.received)
    if bytes == 0 { continue }
    flows.push(Flow { file, warehouse: try warehouses.get(transfer.entry.warehouse), bytes })
  }

  if flows.is_empty() { return none }
  Demand { job: number, flows, overdue_since: job.overdue_since(now) }
}

fn cause_of(constraint: Constraint, ledger: Ledger, links: Links) -> Cause {
  match constraint {
    :bottleneck(link) => :bottleneck(name_link(link, links))
    :behind(link) => :behind(name_link(link, links))
    :unready(:uplink(warehouse)) => {
      name = links.warehouses[warehouse].name
      if ledger.is_connected(warehouse) { :awaiting(name) } else { :offline(name) }
    }
    :unready(:server) => panic("all of the server's link is available in every interval")
  }
}

fn name_link(link: Link, links: Links) -> NamedLink {
  match link {
    :server => :server
    :uplink(warehouse) => :uplink(links.warehouses[warehouse].name)
  }
}

fn cause_without_demand(job: Job, warehouses: Map<Text, Size>) -> Cause {
  needed = job.transfers.filter(it => not it.is_verified()).map(it => it.entry.warehouse)
  if needed.first_where(name => not warehouses.has(name)) is some(name) { return :offline(name) }
  :awaiting(needed.first() else panic("a job with every file verified isn't waiting"))
}
