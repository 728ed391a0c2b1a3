// Works out what each waiting job has yet to be given credit for.
import ./capacity { bytes_from, bytes_over, Capacity, Flow }
import ./credits { Ledger }
import ./job { Job }
import ./keys { JobNumber }
import ./links { Links }
import ./manifest { FileSize }
import ./schedule { Demand, Turn }

// For each job and file that has open credit, the offset at which that ends.
pub type Frontiers = Map<(JobNumber, Size), FileSize>

// Only credit that carries on from what has been received, and isn't for an earlier export, counts.
// Any other is left over from a copy that was thrown away, and its answer will be ignored.
pub fn find_frontiers(ledger: Ledger, jobs: Map<JobNumber, Job>) -> Frontiers {
  var frontiers = Frontiers()
  ledger.each_open(credit => {
    (number, file, bad_copies) = credit.copy_key
    job = jobs.get(number) else return
    transfer = job.transfers[file]
    if transfer.ignores_copy(bad_copies) { return }
    edit frontier = frontiers.get_or_insert((number, file), transfer.received)
    if credit.offset <= frontier { frontier = max(frontier, credit.offset + credit.size) }
  })

  frontiers
}

pub fn demands_of(
  jobs: Map<JobNumber, Job>,
  frontiers: Frontiers,
  links: Links,
  now: Size,
) -> List<Demand> {
  proved require every _, job in jobs { job.status is :waiting }

  // **Demands.** Each is just what its job needs, and no job that needs credit is left out.
  claim every demand in result {
    jobs.get(demand.job) is some(job)
      and demand.overdue_since == job.overdue_since(now)
      and demand.is_described == job.is_described()
      and are_flows_of(demand.flows, job, uncredited(demand.job, job, frontiers), links)
  }

  claim every number, job in jobs {
    left = uncredited(number, job, frontiers)
    if can_be_served(job, left, links) and left.any(bytes => bytes != 0) {
      any demand in result { demand.job == number }
    }
  }

  warehouses = links.numbers()
  var demands = List<Demand>()
  for number, job in jobs {
    flows = flows_of(number, job, frontiers, warehouses, proof_only(links)) else continue
    if flows.is_empty() { continue }
    demands.push(Demand {
      job: number,
      flows,
      overdue_since: job.overdue_since(now),
      is_described: job.is_described(),
    })
  }

  demands
}

// Returns none if the job needs a warehouse that the operator has removed.
fn flows_of(
  number: JobNumber,
  job: Job,
  frontiers: Frontiers,
  warehouses: Map<Text, Size>,
  links: ProofOnly<Links>,
) -> List<Flow>? {
  proved require links.is_numbered_by(warehouses)
  spec left = uncredited(number, job, frontiers)
  claim if result is some(flows) {
    are_flows_of(flows, job, left, links)
  } else {
    not can_be_served(job, left, links)
  }

  var flows = List<Flow>()
  for file, transfer in job.transfers {
    invariant are_flows_so_far(flows, job, left, links, file)

    if not transfer.is_described() and not warehouses.has(transfer.entry.warehouse) { return none }
    bytes = transfer.known_size() - (frontiers.get((number, file)) else transfer.received)
    if bytes == 0 { continue }
    flows.push(Flow { file, warehouse: try warehouses.get(transfer.entry.warehouse), bytes })
  }

  flows
}

// ## The claims' terms

// How many bytes of each of a job's files have neither arrived nor been asked for.
pub spec fn uncredited(number: JobNumber, job: Job, frontiers: Frontiers) -> [Int] {
  claim result.size == job.transfers.size

  range_list(0, job.transfers.size).map(file => {
    transfer = job.transfers[file]
    transfer.known_size() - (frontiers.get((number, file)) else transfer.received)
  })
}

// Whether the operator lists the warehouse of every file that has bytes `left`, or is undescribed.
pub spec fn can_be_served(job: Job, left: [Int], links: Links) -> Bool {
  every file, transfer in job.transfers {
    (left.get(file) == 0 and transfer.is_described())
      or any warehouse in links.warehouses { warehouse.name == transfer.entry.warehouse }
  }
}

// Whether the job could send what's `left` in that many intervals, if it had every link to itself.
pub spec fn could_finish_in(job: Job, left: [Int], links: Links, intervals: Int) -> Bool {
  left.sum() <= intervals * links.server_limit and every warehouse in links.warehouses {
    left_at(job, left, warehouse.name, left.size) <= intervals * warehouse.limit
  }
}

// What's left of the job's first `count` files at one warehouse.
pub spec fn left_at(job: Job, left: [Int], warehouse: Str, count: Int) -> Int {
  range_list(0, count).sum(file => {
    if job.transfers.get(file) is some(transfer) and transfer.entry.warehouse == warehouse {
      left.get(file) else 0
    } else {
      0
    }
  })
}

// Whether the flows are just what's left of the job's files, each at its own warehouse.
pub spec fn are_flows_of(flows: [Flow], job: Job, left: [Int], links: Links) -> Bool {
  are_flows_so_far(flows, job, left, links, left.size)
}

spec fn are_flows_so_far(flows: [Flow], job: Job, left: [Int], links: Links, count: Int) -> Bool {
  0 <= count <= left.size
    and (every flow in flows {
      job.transfers.get(flow.file) is some(transfer)
        and links.warehouses.get(flow.warehouse) is some(warehouse)
        and warehouse.name == transfer.entry.warehouse
        and left.get(flow.file) == flow.bytes
    })
    and (every file in 0..count {
      left[file] == 0 or any flow in flows { flow.file == file }
    })
    and bytes_over(flows, :server) == left[..count].sum()
    and every number, warehouse in links.warehouses {
      bytes_from(flows, number) == left_at(job, left, warehouse.name, count)
    }
}

// Whether the flows are just what a waiting job has yet to be given credit for.
pub spec fn is_for_needs(
  number: JobNumber,
  flows: [Flow],
  jobs: Map<JobNumber, Job>,
  frontiers: Frontiers,
  links: Links,
) -> Bool {
  jobs.get(number) is some(job)
    and are_flows_of(flows, job, uncredited(number, job, frontiers), links)
}

pub proof fn same_files_meet_needs(
  turn: Turn,
  demand: Demand,
  jobs: Map<JobNumber, Job>,
  frontiers: Frontiers,
  links: Links,
) {
  require turn.serves(demand), is_for_needs(demand.job, demand.flows, jobs, frontiers, links)
  claim is_for_needs(turn.job, turn.flows, jobs, frontiers, links)
}

// Whether these are the operator's limits.
pub spec fn are_limits_of(limits: Capacity, links: Links) -> Bool {
  limits.server == links.server_limit
    and limits.uplinks.size == links.warehouses.size
    and every number, warehouse in links.warehouses { limits.uplinks[number] == warehouse.limit }
}

pub proof fn limits_carry_flows(
  limits: Capacity,
  flows: [Flow],
  job: Job,
  left: [Int],
  links: Links,
  intervals: Int,
) {
  require are_limits_of(limits, links), are_flows_of(flows, job, left, links)
  claim limits.carries(flows, intervals) == could_finish_in(job, left, links, intervals)

  prove every number, warehouse in links.warehouses {
    bytes_over(flows, :uplink(number)) == left_at(job, left, warehouse.name, left.size)
      and limits.rate(:uplink(number)) == warehouse.limit
  }
}
