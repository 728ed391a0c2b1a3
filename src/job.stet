// One job, from its submission until it's released or fails. Times are in milliseconds on the
// state's clock.
import server/store
import ./account { Account, Cause, Charge, Time, total_for }
import ./manifest { Description, Manifest, Ready }
import ./names { Name }
import ./transfer { Transfer }

// Without a limit, a file whose digest can never match would be sent forever.
const max_bad_copies = 3

pub type Fault = missing | corrupt | too_large
pub type Status = waiting | released | failed(fault: Fault, file: Size)

// A limit that a planner has given a job since submitting it. `reached_at` may be in the future,
// and gives the job its place among overdue ones.
pub data ChangedLimit { ms: Size, reached_at: Int }

pub type Job {
  pub readonly planner: Text,
  pub readonly name: Name,
  pub readonly submitted_limit_ms: Size,
  pub readonly transfers: List<Transfer>,
  pub readonly status: Status,
  pub readonly ended_at: Size?,
  account: Account,
  pub readonly changed_limit: ChangedLimit? = none,
}
  // **Release.** A job is released when every one of its files is verified, and never before.
  claim (@status is :released) == @transfers.all(transfer => transfer.is_verified())
  claim (@status is :waiting) == (@ended_at is none)
  claim every method except [change_limit] { @changed_limit == old @changed_limit }

pub Job is store.Row { submitted_limit_ms as "wait_limit_ms" }
pub Job is Equal

pub fn Job.new(planner: Str, name: Name, manifest: Manifest, now: Size) -> Job {
  claim result.is_for(planner, name, manifest) and result.submitted_at() == now
  claim result.changed_limit is none
  claim every transfer in result.transfers { transfer.has_taken([]) and transfer.bad_copies == 0 }
  claim every transfer in result.transfers { transfer.is_described() != transfer.entry.is_booked() }

  transfers = manifest.entries.map(entry => Transfer(entry, now))
  is_complete = transfers.all(transfer => transfer.is_verified())
  Job {
    planner,
    name,
    submitted_limit_ms: manifest.wait_limit_ms,
    transfers,
    status: if is_complete { :released } else { :waiting },
    ended_at: if is_complete { now } else { none },
    account: Account(now),
  }
}

// Whether the job is just what the planner submitted.
pub spec fn Job.is_for(self, planner: Str, name: Str, manifest: Manifest) -> Bool {
  @planner == planner
    and @name == name
    and @submitted_limit_ms == manifest.wait_limit_ms
    and @transfers.size == manifest.entries.size
    and every file in 0..@transfers.size { @transfers[file].entry == manifest.entries[file] }
}

// What was submitted, whatever has changed since.
pub fn Job.manifest(self) -> Manifest {
  Manifest {
    wait_limit_ms: @submitted_limit_ms,
    entries: @transfers.map(transfer => transfer.entry),
  }
}

// A job that has been released or has failed never changes, and a waiting one keeps its terms. A
// change of limit has its own rule, `is_given_limit`.
pub fn Job.may_become(self, later: Job) -> Bool {
  later == self or (@status is :waiting and later.has_terms_of(self))
}

// Whether the two have the same planner, name, files, limit and time of submission, and no file
// counts for more of the quota than it does in `other`.
fn Job.has_terms_of(self, other: Job) -> Bool {
  @planner == other.planner
    and @name == other.name
    and @submitted_limit_ms == other.submitted_limit_ms
    and @changed_limit == other.changed_limit
    and @submitted_at() == other.submitted_at()
    and @transfers.size == other.transfers.size
    and every file, transfer in @transfers {
      transfer.entry == other.transfers[file].entry
        and transfer.reserved_size() <= other.transfers[file].reserved_size()
    }
}

// What the job counts as against its planner's quota.
pub fn Job.reserved_size(self) -> Size { @transfers.sum(transfer => transfer.reserved_size()) }

// What the job counts as against the server's memory, whatever its status.
pub fn Job.slots(self) -> Size { 1 + @transfers.size }

pub fn Job.is_described(self) -> Bool { @transfers.all(transfer => transfer.is_described()) }

pub fn Job.submitted_at(self) -> Size { @account.opened_at }

pub fn Job.waited_ms(self, now: Size) -> Int { (@ended_at else now) - @submitted_at() }

pub fn Job.wait_limit_ms(self) -> Size { @changed_limit?.ms else @submitted_limit_ms }

// When the job reached its limit on waiting, or will.
pub fn Job.reaches_limit_at(self) -> Int {
  @changed_limit?.reached_at else (@submitted_at() + @submitted_limit_ms)
}

// Returns the time at which the job reached its limit on waiting, if it has.
pub fn Job.overdue_since(self, now: Size) -> Int? {
  claim if @status is :waiting {
    (result is not none) == (now >= @submitted_at() + @wait_limit_ms())
  }

  claim if result is some(since) { since == @reaches_limit_at() }

  if @waited_ms(now) >= @wait_limit_ms() { @reaches_limit_at() } else { none }
}

// The new limit counts from submission. But it isn't reached any earlier than now, or than the old
// one was, since the job would then pass others that are already overdue.
pub fn Job.change_limit(edit self, limit_ms: Size, now: Size) {
  require @status is :waiting
  claim @is_given_limit(old self, limit_ms, now)

  reached_at = max(@submitted_at() + limit_ms, min(@reaches_limit_at(), now))
  @changed_limit = ChangedLimit { ms: limit_ms, reached_at }
}

// Whether this is the waiting job `was`, after its limit has been changed at `now`.
pub spec fn Job.is_given_limit(self, was: Job, limit_ms: Int, now: Int) -> Bool {
  reached_at = @reaches_limit_at()
  waited_out_at = was.submitted_at() + limit_ms
  was.status is :waiting
    and @wait_limit_ms() == limit_ms
    // It loses none of its uploads, descriptions or account.
    and @planner == was.planner
    and @name == was.name
    and @submitted_limit_ms == was.submitted_limit_ms
    and @transfers == was.transfers
    and @status == was.status
    and @account == was.account
    // It passes no job that reached its limit before now, and was ahead of it.
    and reached_at >= min(was.reaches_limit_at(), now)
    // It reaches the limit no earlier than it has waited that long, and no later than it has to.
    and reached_at >= waited_out_at
    and reached_at <= max(waited_out_at, now)
    and reached_at <= max(waited_out_at, was.reaches_limit_at())
}

pub fn Job.cause(self) -> Cause { @account.cause }

pub fn Job.change_cause(edit self, cause: Cause, now: Time) {
  if @ended_at is none { @account.change_cause(cause, now) }
}

// What delayed the job, longest first.
pub fn Job.delays(self, now: Time) -> List<Charge> {
  // **Accounts.** The delays add up to exactly the time that the job has waited.
  claim result.sum(charge => charge.ms) == @waited_ms(now.ms)

  // Each cause is shown with the time for which it applied.
  claim every cause: Cause {
    total_for(result, cause) == @account.time_on(cause, @end_or(now))
  }

  @account.charges_at(@end_or(now)).sorted_by(charge => -charge.ms)
}

fn Job.end_or(self, now: Time) -> Time {
  if @ended_at is some(ms) { Time { ms, late_ms: @account.late_ms } } else { now }
}

// Returns the file's position, if the job is waiting for that warehouse to describe it.
pub fn Job.undescribed_file(self, warehouse: Name, name: Name) -> Size? {
  if @status is not :waiting { return none }
  file = try @transfers.find_where(it => it.entry.name == name and it.entry.warehouse == warehouse)
  if @transfers[file].is_described() { none } else { file }
}

// A description that's over the booking's largest size fails the job.
pub fn Job.take_description(edit self, file: Size, description: Description, now: Time) {
  require @status is :waiting, file < @transfers.size, not @transfers[file].is_described()

  if description.size > @transfers[file].entry.max_size() { return @give_up(:too_large, file, now) }
  var transfer = copy @transfers[file]
  transfer.describe(description, now.ms)
  @put_transfer(file, transfer, now)
}

// Whether each file is as it was, or has just been given the description that its own warehouse
// sent for its name.
pub spec fn Job.is_described_from(self, was: Job, warehouse: Name, readies: [Ready]) -> Bool {
  @transfers.size == was.transfers.size and every file, transfer in @transfers {
    transfer == was.transfers[file]
      or (transfer.is_newly_described(was.transfers[file])
        and transfer.entry.warehouse == warehouse
        and any ready in readies {
          transfer.entry.name == ready.name and transfer.description() == ready.description
        })
  }
}

// Whether the file has neither been verified nor failed the job since `was`.
pub spec fn Job.is_unsettled_since(self, was: Job, file: Size) -> Bool {
  @transfers.get(file)?.verified_at == was.transfers.get(file)?.verified_at
    and (@status == was.status or not (@status is :failed(_, failed) and failed == file))
}

// Takes the next bytes of one file.
pub fn Job.receive(edit self, file: Size, bytes: [u8], now: Time) {
  require @status is :waiting, file < @transfers.size
  claim @has_terms_of(old self) and @transfers[file].follows((old @transfers)[file], bytes)
  claim every other in 0..@transfers.size {
    other == file or @transfers[other] == (old @transfers)[other]
  }

  var transfer = copy @transfers[file]
  transfer.receive(bytes, now.ms)
  @put_transfer(file, transfer, now)
  if @status is :waiting and @transfers[file].bad_copies >= max_bad_copies {
    @give_up(:corrupt, file, now)
  }
}

// A booked file may have been exported again, so it only loses its copy.
pub fn Job.report_missing(edit self, file: Size, now: Time) {
  require @status is :waiting, file < @transfers.size, not @transfers[file].is_verified()

  if not @transfers[file].entry.is_booked() { return @give_up(:missing, file, now) }
  @transfers[file].start_over(now.ms)
  if @transfers[file].bad_copies >= max_bad_copies { @give_up(:missing, file, now) }
}

// Releases the job if that leaves every file verified.
fn Job.put_transfer(edit self, file: Size, take transfer: Transfer, now: Time) {
  require @status is :waiting, file < @transfers.size

  @transfers[file] = transfer
  if @transfers.all(it => it.is_verified()) {
    @status = :released
    @ended_at = now.ms
    @account.close(now)
  }
}

pub fn Job.give_up(edit self, fault: Fault, file: Size, now: Time) {
  require @status is :waiting, file < @transfers.size

  @status = :failed(fault, file)
  @ended_at = now.ms
  @account.close(now)
}
