// Gives booked files the descriptions in their warehouses' READY lines.
part of state

// The copies for which the first of these READY lines is empty or too large.
pub fn State.copies_in_doubt(self, warehouse: Name, readies: [Ready]) -> List<CopyKey> {
  @jobs_wanting(warehouse, readies).flat_map(number => {
    @jobs.read(number, job => {
      job.files_in_doubt(warehouse, readies).map(file => copy_key_of(number, job, file))
    }) else panic("the index is up to date")
  })
}

fn confirmed_files(number: JobNumber, job: Job, confirmed: Set<CopyKey>) -> List<Size> {
  files = List.filled_by(job.transfers.size, file => Size(file))
  files.filter(file => confirmed.has(copy_key_of(number, job, file)))
}

// Gives them to the jobs that want them now, and to none that's submitted while they're being
// saved. One that's empty or too large only counts for the copies that are `confirmed`.
pub fn save_descriptions(warehouse: Name, readies: [Ready], confirmed: Set<CopyKey>) {
  // **Describing.** The jobs are found once, before anything is saved, and no others are described.
  claim before describe_jobs(numbers, describer, given, copies) {
    describer == warehouse
      and copies == confirmed
      and given == readies
      and State.jobs_to_describe.calls.size == 1
      and last State.jobs_to_describe(_, _, _, _) returned found
      and found == numbers
  }

  numbers = database.state().jobs_to_describe(warehouse, readies, confirmed)
  describe_jobs(numbers, warehouse, readies, confirmed)
}

fn describe_jobs(numbers: [JobNumber], warehouse: Name, readies: [Ready], confirmed: Set<CopyKey>) {
  claim before State.describe(_, batch, describer, given, copies) {
    describer == warehouse
      and given == readies
      and copies == confirmed
      and every number in batch { numbers.has(number) }
  }

  for batch in numbers.chunks(max_jobs_per_change) {
    change(state => state.describe(batch, warehouse, readies, confirmed))
    for number in batch { job_progressed.derive(number).wake_all() }
  }
}

// This leaves out the jobs for which no READY counts. Saving those would only keep the next line
// from being read, perhaps until their new WANT had been sent.
fn State.jobs_to_describe(
  self,
  warehouse: Name,
  readies: [Ready],
  confirmed: Set<CopyKey>,
) -> List<JobNumber> {
  claim every number in result { @jobs.row(number) is not none }

  @jobs_wanting(warehouse, readies).filter(number => {
    @jobs.read(number, job => {
      files = confirmed_files(number, job, confirmed)
      readies.any(ready => job.file_for(warehouse, ready, files) is not none)
    }) else panic("the index is up to date")
  })
}

fn State.jobs_wanting(self, warehouse: Name, readies: [Ready]) -> List<JobNumber> {
  claim every number in result { @jobs.row(number) is not none }

  var numbers = Set<JobNumber>()
  for ready in readies {
    numbers.extend(@jobs.all_with_key(it => it.wanted, (warehouse, ready.name)).keys())
  }

  numbers.keys()
}

fn State.describe(
  edit self,
  numbers: [JobNumber],
  warehouse: Name,
  readies: [Ready],
  confirmed: Set<CopyKey>,
) {
  proved require numbers.size <= max_jobs_per_change
  claim @writes_few_jobs(old self) and @keeps_jobs(old self)
  claim if (old self).is_valid() { @is_valid() and @keeps_released_files(old self) }

  // A file only gets what its own warehouse sent for its name, and only in a job that's listed.
  claim @writes_only(numbers, old self)
  claim every number: JobNumber {
    if (old @jobs).row(number) is some(was) {
      @jobs.row(number) is some(job) and job.is_described_from(was, warehouse, readies)
    }
  }

  // **Doubt.** No READY verifies a file or fails its job, unless that copy is confirmed.
  claim every number: JobNumber {
    if (old @jobs).row(number) is some(was) and @jobs.row(number) is some(job) {
      every file, transfer in was.transfers {
        confirmed.has((number, file, transfer.bad_copies)) or job.is_unsettled_since(was, file)
      }
    }
  }

  now = @time()
  for number in numbers {
    _ = @jobs.update(number, job => {
      files = confirmed_files(number, job, confirmed)
      job.take_descriptions(warehouse, readies, files, now)
    })
  }

  prove @writes_only(numbers, old self)
}
