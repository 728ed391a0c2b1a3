// One interval's work: finds what the waiting jobs still need, has it scheduled, and issues the
// credit.
import ./account { Cause, NamedLink }
import ./capacity { granted_to, total_granted, Capacity, Flow, Link }
import ./credits { total_size, Batch, Credit, Ledger }
import ./job { Job }
import ./links { Links }
import ./manifest { FileSize }
import ./schedule { Constraint, Demand, Turn }
import ./state { JobNumber }

// For each job and file that has open credit, the offset at which that ends.
type Frontiers = Map<(JobNumber, Size), FileSize>

// `jobs` has the waiting jobs, and the result says what's delaying each of them.
pub fn run(
  edit ledger: Ledger,
  links: Links,
  jobs: Map<JobNumber, Job>,
  interval: Int,
  now: Size,
) -> Map<JobNumber, Cause> {
  // **Limits.** The credit that's issued is within each warehouse's limit, and the server's.
  claim are_within_limits(issued(old ledger, ledger, links), links)

  // Two intervals' credit is never waiting to be sent together.
  claim every warehouse: Size {
    if (old ledger).unsent(warehouse).size > 0 or warehouse >= links.warehouses.size {
      ledger.unsent(warehouse) == (old ledger).unsent(warehouse)
    }
  }

  // Credit asks for part of a waiting job's file, and only from the warehouse that has it.
  claim are_addressed(issued(old ledger, ledger, links), jobs, links, interval)

  limits = Capacity {
    server: links.server_limit,
    uplinks: links.warehouses.map(warehouse => Size(warehouse.limit)),
  }

  available = Capacity {
    server: links.server_limit,
    uplinks: List.filled_by(links.warehouses.size, i => ledger.room(i, links.warehouses[i].limit)),
  }

  frontiers = find_frontiers(ledger, jobs)
  warehouses = links.numbers()
  demands = jobs.filter_map((number, job) => demand_of(number, job, frontiers, warehouses, now))
  turns = schedule.plan(limits, available, demands)
  prove every turn in turns { are_files_of(turn.flows, turn.job, jobs, links) }

  batches = batches_for(turns, jobs, links, interval)
  spec all = batches
  ledger.issue(batches)
  prove every warehouse in 0..all.size {
    total_size(all[warehouse]) <= available.uplinks[warehouse]
  }

  prove issued(old ledger, ledger, links) == all

  var causes = Map<JobNumber, Cause>()
  for turn in turns { causes[turn.job] = cause_of(turn.constraint, ledger, links) }

  for number, job in jobs {
    if not causes.has(number) { causes[number] = cause_without_demand(job, warehouses) }
  }

  causes
}

// Turns the grants into credit, and returns each warehouse's.
fn batches_for(
  turns: [Turn],
  jobs: Map<JobNumber, Job>,
  links: Links,
  interval: Int,
) -> List<Batch> {
  proved require every turn in turns { are_files_of(turn.flows, turn.job, jobs, links) }
  claim result.size == links.warehouses.size and are_addressed(result, jobs, links, interval)
  claim result.sum(batch => total_size(batch)) == turns.sum(turn => total_granted(turn.flows))
  claim every warehouse, batch in result {
    total_size(batch) == turns.sum(turn => granted_to(turn.flows, warehouse))
  }

  var batches = List.filled(links.warehouses.size, Batch())
  for at, turn in turns {
    invariant batches.size == links.warehouses.size
      and are_addressed(batches, jobs, links, interval)
    invariant batches.sum(batch => total_size(batch))
      == turns[..at].sum(turn => total_granted(turn.flows))
    invariant every warehouse, batch in batches {
      total_size(batch) == turns[..at].sum(turn => granted_to(turn.flows, warehouse))
    }

    add_credit(edit batches, turn, jobs, links, interval)
  }

  batches
}

fn add_credit(
  edit batches: List<Batch>,
  turn: Turn,
  jobs: Map<JobNumber, Job>,
  links: Links,
  interval: Int,
) {
  proved require are_files_of(turn.flows, turn.job, jobs, links)
  proved require batches.size == links.warehouses.size
    and are_addressed(batches, jobs, links, interval)
  claim batches.size == links.warehouses.size and are_addressed(batches, jobs, links, interval)
  claim batches.sum(batch => total_size(batch))
    == (old batches).sum(batch => total_size(batch)) + total_granted(turn.flows)
  claim every warehouse, batch in batches {
    total_size(batch) == total_size((old batches)[warehouse]) + granted_to(turn.flows, warehouse)
  }

  job = jobs[turn.job]
  for at, flow in turn.flows {
    invariant batches.size == links.warehouses.size
      and are_addressed(batches, jobs, links, interval)
    invariant batches.sum(batch => total_size(batch))
      == (old batches).sum(batch => total_size(batch)) + total_granted(turn.flows[..at])
    invariant every warehouse, batch in batches {
      total_size(batch)
        == total_size((old batches)[warehouse]) + granted_to(turn.flows[..at], warehouse)
    }

    if flow.granted == 0 { continue }
    entry = job.transfers[flow.file].entry
    grant = Credit {
      interval,
      job: turn.job,
      file: flow.file,
      name: entry.name,
      offset: entry.size - flow.bytes,
      size: flow.granted,
    }

    batches[flow.warehouse].append(grant.split())
  }
}

// Only credit that carries on from what has been received counts. Any other is left over from a
// copy that was thrown away, and its answer will be ignored.
fn find_frontiers(ledger: Ledger, jobs: Map<JobNumber, Job>) -> Frontiers {
  var frontiers = Frontiers()
  ledger.each_open(credit => {
    job = jobs.get(credit.job) else return
    edit frontier =
      frontiers.get_or_insert((credit.job, credit.file), job.transfers[credit.file].received)
    if credit.offset <= frontier { frontier = max(frontier, credit.offset + credit.size) }
  })

  frontiers
}

// Returns none if the job has credit for everything, or needs a warehouse that the operator has
// removed.
fn demand_of(
  number: JobNumber,
  job: Job,
  frontiers: Frontiers,
  warehouses: Map<Text, Size>,
  now: Size,
) -> Demand? {
  claim if result is some(demand) {
    demand.job == number and every flow in demand.flows {
      job.transfers.get(flow.file) is some(transfer)
        and warehouses.get(transfer.entry.warehouse) == flow.warehouse
    }
  }

  var flows = List<Flow>()
  for file, transfer in job.transfers {
    bytes = transfer.entry.size - (frontiers.get((number, file)) else transfer.received)
    if bytes == 0 { continue }
    flows.push(Flow { file, warehouse: try warehouses.get(transfer.entry.warehouse), bytes })
  }

  if flows.is_empty() { return none }
  Demand { job: number, flows, overdue_since: job.overdue_since(now) }
}

fn cause_of(constraint: Constraint, ledger: Ledger, links: Links) -> Cause {
  match constraint {
    :bottleneck(link) => :bottleneck(name_link(link, links))
    :behind(link) => :behind(name_link(link, links))
    :unready(:uplink(warehouse)) => {
      name = links.warehouses[warehouse].name
      if ledger.is_connected(warehouse) { :awaiting(name) } else { :offline(name) }
    }
    :unready(:server) => panic("all of the server's link is available in every interval")
  }
}

fn name_link(link: Link, links: Links) -> NamedLink {
  match link {
    :server => :server
    :uplink(warehouse) => :uplink(links.warehouses[warehouse].name)
  }
}

fn cause_without_demand(job: Job, warehouses: Map<Text, Size>) -> Cause {
  needed = job.transfers.filter(it => not it.is_verified()).map(it => it.entry.warehouse)
  if needed.first_where(name => not warehouses.has(name)) is some(name) { return :offline(name) }
  :awaiting(needed.first() else panic("a job with every file verified isn't waiting"))
}

// ## The claims' terms

// What has been added to each warehouse's unsent credit.
spec fn issued(was: Ledger, ledger: Ledger, links: Links) -> [[Credit]] {
  range_list(0, links.warehouses.size).map(warehouse => {
    unsent = ledger.unsent(warehouse)
    unsent[min(was.unsent(warehouse).size, unsent.size)..]
  })
}

spec fn are_within_limits(batches: [[Credit]], links: Links) -> Bool {
  batches.size == links.warehouses.size
    and batches.sum(batch => total_size(batch)) <= links.server_limit
    and every number, warehouse in links.warehouses {
      total_size(batches[number]) <= warehouse.limit
    }
}

spec fn is_for_file_at(credit: Credit, warehouse: Str, jobs: Map<JobNumber, Job>) -> Bool {
  jobs.get(credit.job) is some(job)
    and job.transfers.get(credit.file) is some(transfer)
    and transfer.entry.warehouse == warehouse
    and transfer.entry.name == credit.name
    and 1 <= credit.size <= 512 * 1_024
    and credit.offset + credit.size <= transfer.entry.size
}

spec fn are_addressed(
  batches: [[Credit]],
  jobs: Map<JobNumber, Job>,
  links: Links,
  interval: Int,
) -> Bool {
  every number in 0..min(batches.size, links.warehouses.size) {
    every credit in batches[number] {
      credit.interval == interval and is_for_file_at(credit, links.warehouses[number].name, jobs)
    }
  }
}

// Whether each flow is one of the job's files, and has that file's warehouse.
spec fn are_files_of(
  flows: [Flow],
  number: JobNumber,
  jobs: Map<JobNumber, Job>,
  links: Links,
) -> Bool {
  jobs.get(number) is some(job) and every flow in flows {
    job.transfers.get(flow.file) is some(transfer)
      and links.warehouses.get(flow.warehouse) is some(warehouse)
      and warehouse.name == transfer.entry.warehouse
  }
}
