// Turns a schedule's grants into the credit that each warehouse is sent.
import ./capacity { granted_to, total_granted, Flow }
import ./credits { total_size, Batch, Credit }
import ./job { Job }
import ./links { Links }
import ./schedule { Turn }
import ./state { JobNumber }

// Returns each warehouse's credit, in the order of the turns.
pub fn batches_for(
  turns: [Turn],
  jobs: Map<JobNumber, Job>,
  links: Links,
  interval: Int,
) -> List<Batch> {
  proved require every turn in turns { are_files_of(turn.flows, turn.job, jobs, links) }
  claim result.size == links.warehouses.size and are_addressed(result, jobs, links, interval)
  claim result.sum(batch => total_size(batch)) == turns.sum(turn => total_granted(turn.flows))
  claim every warehouse, batch in result {
    total_size(batch) == turns.sum(turn => granted_to(turn.flows, warehouse))
  }

  var batches = List.filled(links.warehouses.size, Batch())
  for at, turn in turns {
    invariant batches.size == links.warehouses.size
      and are_addressed(batches, jobs, links, interval)
    invariant batches.sum(batch => total_size(batch))
      == turns[..at].sum(turn => total_granted(turn.flows))
    invariant every warehouse, batch in batches {
      total_size(batch) == turns[..at].sum(turn => granted_to(turn.flows, warehouse))
    }

    add_credit(edit batches, turn, jobs, links, interval)
  }

  batches
}

fn add_credit(
  edit batches: List<Batch>,
  turn: Turn,
  jobs: Map<JobNumber, Job>,
  links: Links,
  interval: Int,
) {
  proved require are_files_of(turn.flows, turn.job, jobs, links)
  proved require batches.size == links.warehouses.size
    and are_addressed(batches, jobs, links, interval)
  claim batches.size == links.warehouses.size and are_addressed(batches, jobs, links, interval)
  claim batches.sum(batch => total_size(batch))
    == (old batches).sum(batch => total_size(batch)) + total_granted(turn.flows)
  claim every warehouse, batch in batches {
    total_size(batch) == total_size((old batches)[warehouse]) + granted_to(turn.flows, warehouse)
  }

  job = jobs[turn.job]
  for at, flow in turn.flows {
    invariant batches.size == links.warehouses.size
      and are_addressed(batches, jobs, links, interval)
    invariant batches.sum(batch => total_size(batch))
      == (old batches).sum(batch => total_size(batch)) + total_granted(turn.flows[..at])
    invariant every warehouse, batch in batches {
      total_size(batch)
        == total_size((old batches)[warehouse]) + granted_to(turn.flows[..at], warehouse)
    }

    if flow.granted == 0 { continue }
    entry = job.transfers[flow.file].entry
    grant = Credit {
      interval,
      job: turn.job,
      file: flow.file,
      name: entry.name,
      offset: entry.size - flow.bytes,
      size: flow.granted,
    }

    batches[flow.warehouse].append(grant.split())
  }
}

// ## The claims' terms

spec fn is_for_file_at(credit: Credit, warehouse: Str, jobs: Map<JobNumber, Job>) -> Bool {
  jobs.get(credit.job) is some(job)
    and job.transfers.get(credit.file) is some(transfer)
    and transfer.entry.warehouse == warehouse
    and transfer.entry.name == credit.name
    and 1 <= credit.size <= 512 * 1_024
    and credit.offset + credit.size <= transfer.entry.size
}

pub spec fn are_addressed(
  batches: [[Credit]],
  jobs: Map<JobNumber, Job>,
  links: Links,
  interval: Int,
) -> Bool {
  every number in 0..min(batches.size, links.warehouses.size) {
    every credit in batches[number] {
      credit.interval == interval and is_for_file_at(credit, links.warehouses[number].name, jobs)
    }
  }
}

// Whether each flow is one of the job's files, and has that file's warehouse.
pub spec fn are_files_of(
  flows: [Flow],
  number: JobNumber,
  jobs: Map<JobNumber, Job>,
  links: Links,
) -> Bool {
  jobs.get(number) is some(job) and every flow in flows {
    job.transfers.get(flow.file) is some(transfer)
      and links.warehouses.get(flow.warehouse) is some(warehouse)
      and warehouse.name == transfer.entry.warehouse
  }
}
