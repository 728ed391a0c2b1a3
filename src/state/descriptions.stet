// Gives booked files the descriptions in their warehouses' READY lines.
//
// That takes two steps. `match_readies` finds the jobs that want the lines when they're read, and
// `save_readies` then changes those jobs. In between, the connection's inquiries say which copies
// are `confirmed`, since a READY that's empty or too large only counts for those.
part of state

// What some READY lines offer one job.
pub data Match {
  has_trusted_line: Bool = false,       // One of them counts without being confirmed.
  doubtful_copies: List<CopyKey> = [],  // The first line for each is empty or too large.
}

pub fn Match.counts(self, confirmed: Set<CopyKey>) -> Bool {
  @has_trusted_line or @doubtful_copies.any(copy_key => confirmed.has(copy_key))
}

// Finds the jobs that are waiting for the warehouse to describe any of these files.
pub fn State.match_readies(self, warehouse: Name, readies: [Ready]) -> Map<JobNumber, Match> {
  claim every number, _ in result { @jobs.row(number) is not none }

  // The lines are gathered by job first, since it's slower to go back to a large job for each one.
  lines_by_name = readies.group_by(ready => ready.name)
  var wanted = Map<JobNumber, List<[Ready]>>()
  for name, lines in lines_by_name {
    for number in @jobs.all_with_key(it => it.wanted, (warehouse, name)).keys() {
      wanted.get_or_insert(number, []).push(lines)
    }
  }

  var matches = Map<JobNumber, Match>()
  for number, groups in wanted {
    matches[number] = @jobs.read(number, job => match_job(number, job, warehouse, groups))
      else panic("the index is up to date")
  }

  matches
}

// Each group has the lines for one file that the job wants, in the order that they came.
fn match_job(number: JobNumber, job: Job, warehouse: Name, groups: [[Ready]]) -> Match {
  var found = Match {}
  for lines in groups {
    file = job.undescribed_file(warehouse, lines[0].name) else panic("the index is up to date")
    transfer = job.transfers[file]
    if lines.any(it => not transfer.is_settled_by(it.description)) { found.has_trusted_line = true }
    if transfer.is_settled_by(lines[0].description) {
      found.doubtful_copies.push(copy_key_of(number, job, file))
    }
  }

  found
}

// Saves the lines in those jobs, as many at a time as fit in a change.
pub fn save_readies(
  numbers: [JobNumber],
  warehouse: Name,
  readies: [Ready],
  confirmed: Set<CopyKey>,
) {
  claim before State.take_readies(_, batch, describer, given, copies) {
    describer == warehouse
      and given == readies
      and copies == confirmed
      and every number in batch { numbers.has(number) }
  }

  for batch in numbers.chunks(max_jobs_per_change) {
    change(state => state.take_readies(batch, warehouse, readies, confirmed))
    for number in batch { job_progressed.derive(number).wake_all() }
  }
}

fn State.take_readies(
  edit self,
  numbers: [JobNumber],
  warehouse: Name,
  readies: [Ready],
  confirmed: Set<CopyKey>,
) {
  proved require numbers.size <= max_jobs_per_change
  claim @writes_few_jobs(old self) and @keeps_jobs(old self)
  claim if (old self).is_valid() { @is_valid() and @keeps_released_files(old self) }

  // A file only gets what its own warehouse sent for its name, and only in a job that's listed.
  claim @writes_only(numbers, old self)
  claim every number: JobNumber {
    if (old @jobs).row(number) is some(was) {
      @jobs.row(number) is some(job) and job.is_described_from(was, warehouse, readies)
    }
  }

  // **Doubt.** No READY verifies a file or fails its job, unless that copy is confirmed.
  claim every number: JobNumber {
    if (old @jobs).row(number) is some(was) and @jobs.row(number) is some(job) {
      settles_only(confirmed, number, was, job)
    }
  }

  now = @time()
  for number in numbers {
    _ = @jobs.update(number, job => fill_in(edit job, number, warehouse, readies, confirmed, now))
  }

  prove @writes_only(numbers, old self)
}

// Gives each of the job's undescribed files the first READY that counts for it.
fn fill_in(
  edit job: Job,
  number: JobNumber,
  warehouse: Name,
  readies: [Ready],
  confirmed: Set<CopyKey>,
  now: Time,
) {
  claim (old job).may_become(job) and job.is_described_from(old job, warehouse, readies)
  claim settles_only(confirmed, number, old job, job)

  for ready in readies {
    invariant (old job).may_become(job) and job.is_described_from(old job, warehouse, readies)
    invariant settles_only(confirmed, number, old job, job)

    file = job.undescribed_file(warehouse, ready.name) else continue
    is_trusted = not job.transfers[file].is_settled_by(ready.description)
    if is_trusted or confirmed.has(copy_key_of(number, job, file)) {
      job.take_description(file, ready.description, now)
    }
  }
}

// Whether only the job's confirmed copies have been verified, or have failed it, since `was`.
spec fn settles_only(confirmed: Set<CopyKey>, number: JobNumber, was: Job, job: Job) -> Bool {
  every file, transfer in was.transfers {
    confirmed.has((number, file, transfer.bad_copies)) or job.is_unsettled_since(was, file)
  }
}
