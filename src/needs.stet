// Works out what each waiting job has yet to be given credit for.
import ./capacity { Flow }
import ./credits { Ledger }
import ./job { Job }
import ./manifest { FileSize }
import ./schedule { Demand }
import ./state { JobNumber }

// For each job and file that has open credit, the offset at which that ends.
pub type Frontiers = Map<(JobNumber, Size), FileSize>

// Only credit that carries on from what has been received counts. Any other is left over from a
// copy that was thrown away, and its answer will be ignored.
pub fn find_frontiers(ledger: Ledger, jobs: Map<JobNumber, Job>) -> Frontiers {
  var frontiers = Frontiers()
  ledger.each_open(credit => {
    job = jobs.get(credit.job) else return
    edit frontier =
      frontiers.get_or_insert((credit.job, credit.file), job.transfers[credit.file].received)
    if credit.offset <= frontier { frontier = max(frontier, credit.offset + credit.size) }
  })

  frontiers
}

// Returns none if the job has credit for everything, or needs a warehouse that the operator has
// removed.
pub fn demand_of(
  number: JobNumber,
  job: Job,
  frontiers: Frontiers,
  warehouses: Map<Text, Size>,
  now: Size,
) -> Demand? {
  claim if result is some(demand) {
    demand.job == number and every flow in demand.flows {
      job.transfers.get(flow.file) is some(transfer)
        and warehouses.get(transfer.entry.warehouse) == flow.warehouse
    }
  }

  var flows = List<Flow>()
  for file, transfer in job.transfers {
    bytes = transfer.entry.size - (frontiers.get((number, file)) else transfer.received)
    if bytes == 0 { continue }
    flows.push(Flow { file, warehouse: try warehouses.get(transfer.entry.warehouse), bytes })
  }

  if flows.is_empty() { return none }
  Demand { job: number, flows, overdue_since: job.overdue_since(now) }
}
