// Turns a schedule's grants into the credit that each warehouse is sent.
import ./capacity { granted_to, total_granted, Flow }
import ./credits { total_size, Batch, Credit }
import ./job { Job }
import ./keys { copy_key_of, JobNumber }
import ./links { Links }
import ./schedule { Turn }

// Returns each warehouse's credit, in the order of the turns.
pub fn batches_for(
  turns: [Turn],
  jobs: Map<JobNumber, Job>,
  links: Links,
  interval: Int,
) -> List<Batch> {
  proved require every turn in turns { are_files_of(turn.flows, turn.job, jobs, links) }
  claim are_addressed(result, jobs, links, interval)

  // **Credit.** It adds up to exactly what was granted, for each file and on each link.
  claim are_grants_of(result, turns) and have_totals_of(result, turns)

  var batches = List.filled(links.warehouses.size, Batch())
  for at, turn in turns {
    invariant are_grants_of(batches, turns[..at]) and have_totals_of(batches, turns[..at])

    add_credit(edit batches, turn, jobs, links, interval)
  }

  batches
}

fn add_credit(
  edit batches: List<Batch>,
  turn: Turn,
  jobs: Map<JobNumber, Job>,
  links: Links,
  interval: Int,
) {
  proved require are_files_of(turn.flows, turn.job, jobs, links)
  proved require are_addressed(batches, jobs, links, interval)
  claim are_addressed(batches, jobs, links, interval)
  claim have_gained(batches, old batches, turn.job, turn.flows)

  job = jobs[turn.job]
  for at, flow in turn.flows {
    invariant have_gained(batches, old batches, turn.job, turn.flows[..at])

    if flow.granted == 0 { continue }
    transfer = job.transfers[flow.file]
    grant = Credit {
      interval,
      copy_key: copy_key_of(turn.job, job, flow.file),
      name: transfer.entry.name,
      offset: transfer.known_size() - flow.bytes,
      size: flow.granted,
    }

    parts = grant.split()
    prove every number: JobNumber {
      every file: Size {
        credit_for(parts, number, file)
          == if number == turn.job and file == flow.file { flow.granted } else { 0 }
      }
    }

    prove every number: JobNumber {
      credit_for_job(parts, number) == if number == turn.job { flow.granted } else { 0 }
    }

    batches[flow.warehouse].append(parts)
  }
}

// ## The claims' terms

pub spec fn credit_for(credits: [Credit], job: JobNumber, file: Int) -> Int {
  credits.sum(credit => if credit.job() == job and credit.file() == file { credit.size } else { 0 })
}

pub spec fn credit_for_job(credits: [Credit], job: JobNumber) -> Int {
  credits.sum(credit => if credit.job() == job { credit.size } else { 0 })
}

pub spec fn grant_for(flows: [Flow], warehouse: Int, file: Int) -> Int {
  flows.sum(flow => if flow.warehouse == warehouse and flow.file == file {
    flow.granted
  } else {
    0
  })
}

pub spec fn granted_in(turns: [Turn], job: JobNumber, warehouse: Int, file: Int) -> Int {
  turns.sum(turn => if turn.job == job { grant_for(turn.flows, warehouse, file) } else { 0 })
}

pub spec fn are_grants_of(batches: [[Credit]], turns: [Turn]) -> Bool {
  every warehouse, batch in batches {
    every job: JobNumber {
      credit_for_job(batch, job)
          == turns.sum(turn => if turn.job == job { granted_to(turn.flows, warehouse) } else { 0 })
        and every file: Size {
          credit_for(batch, job, file) == granted_in(turns, job, warehouse, file)
        }
    }
  }
}

pub spec fn have_totals_of(batches: [[Credit]], turns: [Turn]) -> Bool {
  batches.sum(batch => total_size(batch)) == turns.sum(turn => total_granted(turn.flows))
    and every warehouse, batch in batches {
      total_size(batch) == turns.sum(turn => granted_to(turn.flows, warehouse))
    }
}

// Whether the batches have gained just what one job's flows were granted.
spec fn have_gained(batches: [[Credit]], was: [[Credit]], job: JobNumber, flows: [Flow]) -> Bool {
  batches.size == was.size
    and batches.sum(batch => total_size(batch))
      == was.sum(batch => total_size(batch)) + total_granted(flows)
    and (every warehouse, batch in batches {
      total_size(batch) == total_size(was[warehouse]) + granted_to(flows, warehouse)
    })
    and (every warehouse, batch in batches {
      every number: JobNumber {
        gain = if number == job { granted_to(flows, warehouse) } else { 0 }
        credit_for_job(batch, number) == credit_for_job(was[warehouse], number) + gain
      }
    })
    and every warehouse, batch in batches {
      every number: JobNumber {
        every file: Size {
          gain = if number == job { grant_for(flows, warehouse, file) } else { 0 }
          credit_for(batch, number, file) == credit_for(was[warehouse], number, file) + gain
        }
      }
    }
}

spec fn is_for_file_at(credit: Credit, warehouse: Str, jobs: Map<JobNumber, Job>) -> Bool {
  jobs.get(credit.job()) is some(job)
    and job.transfers.get(credit.file()) is some(transfer)
    and transfer.entry.warehouse == warehouse
    and transfer.entry.name == credit.name
    and transfer.bad_copies == credit.copy_key.2
    and 1 <= credit.size <= 512 * 1_024
    and credit.offset + credit.size <= transfer.known_size()
}

pub spec fn are_addressed(
  batches: [[Credit]],
  jobs: Map<JobNumber, Job>,
  links: Links,
  interval: Int,
) -> Bool {
  batches.size == links.warehouses.size and every number in 0..batches.size {
    every credit in batches[number] {
      credit.interval == interval and is_for_file_at(credit, links.warehouses[number].name, jobs)
    }
  }
}

// Whether each flow is one of the job's files, and has that file's warehouse.
pub spec fn are_files_of(
  flows: [Flow],
  number: JobNumber,
  jobs: Map<JobNumber, Job>,
  links: Links,
) -> Bool {
  jobs.get(number) is some(job) and every flow in flows {
    job.transfers.get(flow.file) is some(transfer)
      and links.warehouses.get(flow.warehouse) is some(warehouse)
      and warehouse.name == transfer.entry.warehouse
  }
}

pub proof fn credit_has_a_turn(
  batches: [[Credit]],
  turns: [Turn],
  warehouse: Size,
  credit: Credit,
) {
  require are_grants_of(batches, turns), warehouse < batches.size
  require batches[warehouse].has(credit), credit.size > 0
  claim any turn in turns {
    turn.job == credit.job() and granted_to(turn.flows, warehouse) > 0
  }

  prove credit_for(batches[warehouse], credit.job(), credit.file()) > 0
}

pub proof fn grant_has_credit(batches: [[Credit]], turns: [Turn], turn: Turn) {
  require are_grants_of(batches, turns), turns.has(turn)
  claim every flow in turn.flows {
    flow.warehouse >= batches.size
      or credit_for(batches[flow.warehouse], turn.job, flow.file) >= flow.granted
  }

  claim every warehouse, batch in batches {
    credit_for_job(batch, turn.job) >= granted_to(turn.flows, warehouse)
  }
}
