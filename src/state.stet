// The saved data, and the changes that can be made to it. A change that fails is discarded whole.
part privacy, stored_files

import error
import tasks
import server/marks
import server/rules
import server/saved_state
import server/store
import ./account { Cause, Time }
import ./credits { Answer, Credit }
import ./job { Job }
import ./manifest { FileSize, Manifest, Ready }
import ./names { Name }
import ./refusal { Refusal }
import ./report
import ./transfer { Transfer }

// A job counts against its planner's quotas until it's deleted.
const max_jobs_per_planner = 1_000

// The store refuses a change that writes over 64 MiB, however often it's tried. Each job that's
// touched is written whole, and can take 100 KB.
pub const max_jobs_per_change = 500

const max_pieces_per_sweep = 32

// Jobs are numbered in order of arrival, and a number is never used again.
pub type JobNumber = Int

// Each planner has names of its own, so it can't refer to another's job.
pub type JobKey = (Text, Name)

// A job, a file's position in it, and the number of bad copies of that file before this one.
pub type CopyKey = (JobNumber, Size, Size)

// A file is kept in the pieces that it arrived in, each under its copy's key and its offset. A
// piece is saved in the same change as the hash that covers it.
type PieceKey = (JobNumber, Size, Size, Int)
data Piece { bytes: List<u8> }
type Pieces = store.Table<PieceKey, Piece, store.OnDisk>

// Marks a copy whose pieces have yet to be removed. There may be too many for one change.
data Discard {}

data JobIndexes {
  key: store.Index<JobKey>,
  planner: store.Index<Text>,
  slots: store.Index<Bool>,  // Every job is under `true`, so that there's one total.
  is_waiting: store.Index<Bool>,
  wanted: store.Index<(Name, Name)>,  // the warehouse and name of each undescribed file
}

JobIndexes is store.Indexes<JobNumber, Job> {
  fn add_keys(edit self, _number: JobNumber, job: Job) {
    // A proof can't see through the loop below without these.
    claim every key: JobKey {
      @key.has(key) == ((old @key).has(key) or key == (job.planner, job.name))
    }

    claim every name: Text {
      @planner.has(name) == ((old @planner).has(name) or name == job.planner)
    }

    claim @is_waiting.has(true) == ((old @is_waiting).has(true) or job.status is :waiting)

    @key.add_unique((job.planner, job.name))
    @planner.add_amount(job.planner, job.reserved_size())
    @slots.add_amount(true, job.slots())
    if job.status is not :waiting { return }
    @is_waiting.add(true)
    for transfer in job.transfers {
      if not transfer.is_described() {
        @wanted.add((transfer.entry.warehouse, transfer.entry.name))
      }
    }
  }
}

pub type State {
  jobs: store.Table<JobNumber, Job, store.InMemory, JobIndexes> = store.Table(),
  jobs_submitted: Int = 0,
  pieces: store.Table<PieceKey, Piece, store.OnDisk> = store.Table(),
  discards: store.Table<CopyKey, Discard> = store.Table(),

  // The state's own clock, in milliseconds, and the machine's time when that was last moved.
  pub readonly now: Size = 0,
  clock_moved_at: Moment = Moment.epoch(),

  // Jobs' causes are only true until the next interval is due. If the clock passes `late_from`
  // before another is saved, the server is late, and `late_ms` adds up all such time.
  late_from: Size = 0,
  late_ms: Size = 0,
}

pub State is store.Tables

pub const database = saved_state.Database<State>.new()

// Derive a key from a job's number to hear of the answers and descriptions that are saved for it.
pub const job_progressed = tasks.Notify.new()

pub State is saved_state.Stored {
  fn rules(before: State, after: State, edit tx: saved_state.Tx) {
    kept_clock = tx.keeps_rule("the clock never goes back", after.now >= before.now)
    proved require kept_clock

    // These are only proved, since checking them as the server runs would slow every upload.
    if not tx.skips_proof {
      proved require after.counts_lateness(before)
      proved require after.keeps_jobs(before) or after.changes_one_limit(before)
      proved require after.reuses_no_number(before)
      proved require after.writes_few_jobs(before)
      proved require if before.is_valid() { after.is_valid() }
      proved require if before.is_valid() { after.keeps_released_files(before) }
    }
  }
}

// Of the time that a change adds to the clock, just the part before `late_from` is on time.
spec fn State.counts_lateness(self, before: State) -> Bool {
  on_time = (@now - @late_ms) - (before.now - before.late_ms)
  on_time == min(@now - before.now, max(before.late_from - before.now, 0))
}

// A job may be deleted at any time, but otherwise only changes as `may_become` allows.
spec fn State.keeps_jobs(self, before: State) -> Bool {
  every number: JobNumber {
    if before.jobs.row(number) is some(was) and @jobs.row(number) is some(job) {
      was.may_become(job)
    }
  }
}

// A change that alters a limit alters nothing else in any job.
spec fn State.changes_one_limit(self, before: State) -> Bool {
  any number: JobNumber {
    before.jobs.row(number) is some(was)
      and @jobs.row(number) is some(job)
      and job.is_given_limit(was, job.wait_limit_ms(), @now)
      and @writes_only([number], before)
  }
}

// Open credit and unswept pieces refer to a job by its number, and can outlive it.
spec fn State.reuses_no_number(self, before: State) -> Bool {
  @jobs_submitted >= before.jobs_submitted and every number: JobNumber {
    if before.jobs.row(number) is none and @jobs.row(number) is not none {
      before.jobs_submitted < number <= @jobs_submitted
    }
  }
}

// However many jobs there are, no change is too large to save.
spec fn State.writes_few_jobs(self, before: State) -> Bool {
  any numbers: [JobNumber] {
    numbers.size <= max_jobs_per_change and @writes_only(numbers, before)
  }
}

spec fn State.writes_only(self, numbers: [JobNumber], before: State) -> Bool {
  every number: JobNumber {
    numbers.has(number) or @jobs.row(number) == before.jobs.row(number)
  }
}

// The store stops the task that makes a change if it can't read a row, as on a damaged disk. So the
// change has a task of its own, and the caller gets an error.
fn commit<E: Copy + Owned>(apply: saved_state.Edit<State, (), E>) {
  tasks.isolated(() => database.change(rules.no_caller(), apply)) catch tasks.StopReport(stop) {
    fail error.other("the change was stopped: {stop}").as_partly_done()
  }
}

// Moves the state's clock, runs `apply`, and waits until its edits are on disk.
pub fn change<E: Copy + Owned>(apply: pure fn(edit State) fails E allowing marks.Rows) {
  commit((state, _) => {
    // `tx.now` would stop every job's wait for as long as a minute if the clock were set back.
    state.move_clock(Clock.now())
    apply(edit state)
  })
}

// Like `change`, but it's allowed on a full disk.
pub fn change_to_free_space<E: Copy + Owned>(
  apply: pure fn(edit State) fails E allowing marks.Rows,
) {
  commit((state, tx) => {
    tx.allow_when_full()
    apply(edit state)
  })
}

// ## The clock

// The state's clock follows the machine's, except when that's set back. So a job that's overdue
// stays overdue.
pub fn State.clock_at(self, time: Moment) -> Size { @now + max((time - @clock_moved_at).ms(), 0) }

pub fn State.time(self) -> Time { Time { ms: @now, late_ms: @late_ms } }

fn State.move_clock(edit self, time: Moment) {
  now = @clock_at(time)
  @late_ms += max(now - max(@now, @late_from), 0)
  @now = now
  @clock_moved_at = time.round_down(1ms)  // The rest counts toward the next move.
}

// ## Planners' jobs

pub fn State.find(self, key: JobKey) -> (JobNumber, Job) {
  @jobs.find(it => it.key, key) else fail Refusal.unknown_job
}

pub fn State.job(self, number: JobNumber) -> Job { @jobs.get(number) else fail Refusal.unknown_job }

// Submitting the same job again changes nothing, so it's safe to retry.
pub fn State.submit(edit self, key: JobKey, manifest: Manifest, quota: Size, max_slots: Size) {
  // A job that's accepted is stored with the files and the limit that were given.
  claim if succeeds {
    any number: JobNumber {
      @jobs.row(number) is some(job)
        and job.is_for(key.0, key.1, manifest)
        and ((old @jobs).row(number) is not none or job.changed_limit is none)
    }
  }

  claim @changes_only_jobs_of(key.0, old self) and @writes_few_jobs(old self)
  claim if (old self).is_valid() { @is_valid() and @keeps_released_files(old self) }

  if manifest.has_repeated_file() { fail Refusal.repeated_file }
  if @jobs.find(it => it.key, key) is some((_, existing)) {
    if existing.manifest() != manifest { fail Refusal.exists }
    return
  }

  (planner, name) = key
  job = Job(planner, name, manifest, @now)
  if @jobs.count_by(it => it.planner, planner) >= max_jobs_per_planner
      or @jobs.sum_by(it => it.planner, planner) + job.reserved_size() > quota {
    fail Refusal.over_quota
  }

  if @slots_taken() + job.slots() > max_slots { fail Refusal.server_full }
  @jobs_submitted += 1
  @jobs.insert(@jobs_submitted, job)
  prove @writes_only([@jobs_submitted], old self)
}

pub fn State.slots_taken(self) -> Size { @jobs.sum_by(it => it.slots, true) }

// In order of arrival.
pub fn State.map_jobs_of<T: Owned>(self, planner: Str, f: fn(Job) -> T) -> List<T> {
  @numbers_of(planner).map(number => @jobs.read(number, f) else panic("the index is up to date"))
}

fn State.numbers_of(self, planner: Str) -> List<JobNumber> {
  claim every number: JobNumber {
    result.has(number) == (@jobs.row(number)?.planner == planner)
  }

  claim every later in 0..result.size {
    every first in 0..later { result[first] < result[later] }
  }

  @jobs.all_with_key(it => it.planner, planner).keys()
}

pub fn State.change_limit(edit self, key: JobKey, limit_ms: Size) {
  // **Changing a limit.** The planner's own job of that name gets the limit, and no other changes.
  claim if succeeds {
    any number: JobNumber {
      (old @jobs).row(number) is some(was)
        and (was.planner, was.name) == key
        and @jobs.row(number) is some(job)
        and job.is_given_limit(was, limit_ms, @now)
        and @writes_only([number], old self)
    }
  }

  // It's only refused if the planner has no such job that's waiting.
  claim every number: JobNumber {
    if (old @jobs).row(number) is some(was) and (was.planner, was.name) == key {
      succeeds == (was.status is :waiting)
    }
  }

  claim @writes_few_jobs(old self)
  claim if (old self).is_valid() { @is_valid() and @keeps_released_files(old self) }

  (number, job) = @find(key)
  if job.status is not :waiting { fail Refusal.not_waiting }
  now = @now
  _ = @jobs.update(number, it => it.change_limit(limit_ms, now))
  prove @writes_only([number], old self)
}

pub fn State.delete(edit self, key: JobKey) {
  claim @changes_only_jobs_of(key.0, old self) and @writes_few_jobs(old self)
  claim if (old self).is_valid() { @is_valid() and @keeps_released_files(old self) }

  (number, job) = @find(key)
  @jobs.remove(number)
  for file, transfer in job.transfers {
    if transfer.received > 0 {
      @discards.put((number, file, transfer.bad_copies), Discard {})
    }
  }

  prove @writes_only([number], old self)
}

pub fn State.is_waiting(self, number: JobNumber) -> Bool {
  @jobs.read(number, job => job.status is :waiting) == true
}

// ## Released files

// Only `released_file` makes one, and `read_file` needs one, so nothing is read before its job's
// release.
pub type ReleasedFile { copy_key: CopyKey, pub readonly size: FileSize }

pub fn State.released_file(self, key: JobKey, warehouse: Name, name: Name) -> ReleasedFile {
  // **Fetching.** It's the named file of the planner's own released job, and its pieces make up
  // bytes with the size and the SHA-256 that it was described with.
  claim if succeeds {
    @jobs.row(result.copy_key.0) is some(job)
      and (job.planner, job.name) == key
      and job.status is :released
      and job.transfers.get(result.copy_key.1) is some(transfer)
      and transfer.entry.warehouse == warehouse
      and transfer.entry.name == name
      and result.size == transfer.known_size()
      and result.size <= transfer.entry.max_size()
      and (not @is_valid() or any bytes: [u8] {
        transfer.is_matched_by(bytes) and make_up(@pieces, result.copy_key, bytes)
      })
  }

  (number, job) = @find(key)
  if job.status is not :released { fail Refusal.not_released }
  file = job.transfers.find_where(it => it.entry.warehouse == warehouse and it.entry.name == name)
    else fail Refusal.unknown_file
  transfer = job.transfers[file]
  ReleasedFile { copy_key: (number, file, transfer.bad_copies), size: transfer.known_size() }
}

// Returns whole pieces from `offset` on, until it has `wanted` bytes or the next piece isn't there.
pub fn State.read_file(self, file: ReleasedFile, offset: Size, wanted: Size) -> List<u8> {
  // It never returns a wrong byte, even while a deleted job is being swept.
  claim every whole: [u8] {
    if come_from(@pieces, file.copy_key, whole) and offset <= whole.size {
      appears_at(whole, result, offset)
    }
  }

  // If no piece is missing, it returns all that's wanted, and ends where the next read can begin.
  claim every whole: [u8] {
    if make_up(@pieces, file.copy_key, whole)
        and is_boundary(@pieces, file.copy_key, whole, offset) {
      is_boundary(@pieces, file.copy_key, whole, offset + result.size)
        and (result.size >= wanted or offset + result.size == whole.size)
    }
  }

  (number, position, attempt) = file.copy_key
  var bytes = List<u8>()
  while bytes.size < wanted {
    piece = @pieces.get((number, position, attempt, offset + bytes.size)) else break
    bytes.extend(piece.bytes)
  }

  bytes
}

// ## Warehouses' answers

pub fn State.waiting_jobs(self) -> Map<JobNumber, Job> {
  claim every number: JobNumber {
    result.get(number)
      == if @jobs.row(number)?.status == :waiting { @jobs.row(number) } else { none }
  }

  @jobs.all_with_key(it => it.is_waiting, true).to_map()
}

pub fn State.take_answers(edit self, answers: [Answer]) {
  proved require answers.size <= max_jobs_per_change
  claim @writes_few_jobs(old self) and @keeps_jobs(old self)
  claim if (old self).is_valid() { @is_valid() and @keeps_released_files(old self) }

  for answer in answers {
    credit = answer.credit
    if @is_out_of_date(credit) { continue }
    match answer.bytes {
      some(bytes) => @receive(credit.job, credit.file, credit.offset, bytes)
      none => @report_missing(credit.job, credit.file)
    }
  }

  prove @writes_only(answers.map(answer => answer.credit.job), old self)
}

fn State.is_out_of_date(self, credit: Credit) -> Bool {
  @jobs.read(credit.job, job => job.transfers[credit.file].ignores_copy(credit.bad_copies)) == true
}

// Keeps whatever part of `bytes` carries on from what the file already has. An answer may be out of
// date, since its job can end, and a warehouse's new connection can overlap its old one.
fn State.receive(edit self, number: JobNumber, file: Size, offset: FileSize, bytes: [u8]) {
  claim if (old self).is_valid() { @is_valid() and @keeps_released_files(old self) }

  var job = @jobs.get(number) else return
  transfer = job.transfers[file]
  if job.status is not :waiting or not (offset <= transfer.received < offset + bytes.size) {
    return
  }

  fresh = bytes[transfer.received - offset..]
  @pieces.put((number, file, transfer.bad_copies, transfer.received), Piece { bytes: fresh })
  job.receive(file, fresh, @time())
  if job.transfers[file].bad_copies > transfer.bad_copies {
    @discards.put((number, file, transfer.bad_copies), Discard {})
  }

  @jobs.put(number, job)
}

fn State.report_missing(edit self, number: JobNumber, file: Size) {
  claim if (old self).is_valid() { @is_valid() and @keeps_released_files(old self) }

  var job = @jobs.get(number) else return
  transfer = job.transfers[file]
  if job.status is not :waiting or transfer.is_verified() { return }
  job.report_missing(file, @time())
  if job.transfers[file].bad_copies > transfer.bad_copies {
    @discards.put((number, file, transfer.bad_copies), Discard {})
  }

  @jobs.put(number, job)
}

// ## Warehouses' descriptions

// The copies for which the first of these READY lines is empty or too large.
pub fn State.copies_in_doubt(self, warehouse: Name, readies: [Ready]) -> List<CopyKey> {
  @jobs_wanting(warehouse, readies).flat_map(number => {
    @jobs.read(number, job => {
      job.files_in_doubt(warehouse, readies).map(file => copy_key_of(number, job, file))
    }) else panic("the index is up to date")
  })
}

fn copy_key_of(number: JobNumber, job: Job, file: Size) -> CopyKey {
  (number, file, job.transfers[file].bad_copies)
}

fn confirmed_files(number: JobNumber, job: Job, confirmed: Set<CopyKey>) -> List<Size> {
  files = List.filled_by(job.transfers.size, file => Size(file))
  files.filter(file => confirmed.has(copy_key_of(number, job, file)))
}

// Gives them to the jobs that want them now, and to none that's submitted while they're being
// saved. One that's empty or too large only counts for the copies that are `confirmed`.
pub fn save_descriptions(warehouse: Name, readies: [Ready], confirmed: Set<CopyKey>) {
  // **Describing.** The jobs are found once, before anything is saved, and no others are described.
  claim before describe_jobs(numbers, describer, given, copies) {
    describer == warehouse
      and copies == confirmed
      and given == readies
      and State.jobs_to_describe.calls.size == 1
      and last State.jobs_to_describe(_, _, _, _) returned found
      and found == numbers
  }

  numbers = database.state().jobs_to_describe(warehouse, readies, confirmed)
  describe_jobs(numbers, warehouse, readies, confirmed)
}

fn describe_jobs(numbers: [JobNumber], warehouse: Name, readies: [Ready], confirmed: Set<CopyKey>) {
  claim before State.describe(_, batch, describer, given, copies) {
    describer == warehouse
      and given == readies
      and copies == confirmed
      and every number in batch { numbers.has(number) }
  }

  for batch in numbers.chunks(max_jobs_per_change) {
    change(state => state.describe(batch, warehouse, readies, confirmed))
    for number in batch { job_progressed.derive(number).wake_all() }
  }
}

// This leaves out the jobs for which no READY counts. Saving those would only keep the next line
// from being read, perhaps until their new WANT had been sent.
fn State.jobs_to_describe(
  self,
  warehouse: Name,
  readies: [Ready],
  confirmed: Set<CopyKey>,
) -> List<JobNumber> {
  claim every number in result { @jobs.row(number) is not none }

  @jobs_wanting(warehouse, readies).filter(number => {
    @jobs.read(number, job => {
      files = confirmed_files(number, job, confirmed)
      readies.any(ready => job.file_for(warehouse, ready, files) is not none)
    }) else panic("the index is up to date")
  })
}

fn State.jobs_wanting(self, warehouse: Name, readies: [Ready]) -> List<JobNumber> {
  claim every number in result { @jobs.row(number) is not none }

  var numbers = Set<JobNumber>()
  for ready in readies {
    numbers.extend(@jobs.all_with_key(it => it.wanted, (warehouse, ready.name)).keys())
  }

  numbers.keys()
}

fn State.describe(
  edit self,
  numbers: [JobNumber],
  warehouse: Name,
  readies: [Ready],
  confirmed: Set<CopyKey>,
) {
  proved require numbers.size <= max_jobs_per_change
  claim @writes_few_jobs(old self) and @keeps_jobs(old self)
  claim if (old self).is_valid() { @is_valid() and @keeps_released_files(old self) }

  // A file only gets what its own warehouse sent for its name, and only in a job that's listed.
  claim @writes_only(numbers, old self)
  claim every number: JobNumber {
    if (old @jobs).row(number) is some(was) {
      @jobs.row(number) is some(job) and job.is_described_from(was, warehouse, readies)
    }
  }

  // **Doubt.** No READY verifies a file or fails its job, unless that copy is confirmed.
  claim every number: JobNumber {
    if (old @jobs).row(number) is some(was) and @jobs.row(number) is some(job) {
      every file, transfer in was.transfers {
        confirmed.has((number, file, transfer.bad_copies)) or job.is_unsettled_since(was, file)
      }
    }
  }

  now = @time()
  for number in numbers {
    _ = @jobs.update(number, job => {
      files = confirmed_files(number, job, confirmed)
      job.take_descriptions(warehouse, readies, files, now)
    })
  }

  prove @writes_only(numbers, old self)
}

// ## Accounts

pub data NewCause { job: JobNumber, cause: Cause }

// Saves an interval's new causes, each of which applies from then on. Call it even if there are
// none, to record that the interval began.
pub fn save_causes(causes: [NewCause], interval_ms: Size) {
  var rest = causes[..]
  while rest.size > max_jobs_per_change {
    change(state => state.change_causes(rest[..max_jobs_per_change], state.time()))
    rest = rest[max_jobs_per_change..]
  }

  change(state => {
    state.change_causes(rest, state.time())

    // Every interval runs a little over, and up to a tenth isn't worth reporting.
    state.late_from = state.now + interval_ms + interval_ms / 10
  })
}

fn State.change_causes(edit self, causes: [NewCause], since: Time) {
  proved require causes.size <= max_jobs_per_change
  claim @writes_few_jobs(old self) and @keeps_jobs(old self)
  claim if (old self).is_valid() { @is_valid() and @keeps_released_files(old self) }

  for new in causes {
    _ = @jobs.update(new.job, job => job.change_cause(new.cause, since))
  }

  prove @writes_only(causes.map(new => new.job), old self)
}

// The jobs that the last run left waiting, and where it left the clock.
pub type Outage { jobs: List<JobNumber>, since: Time }

// Call this at startup, before any change.
pub fn State.outage(self) -> Outage {
  Outage { jobs: @jobs.all_with_key(it => it.is_waiting, true).keys(), since: @time() }
}

// This has to succeed before the first round, and is safe to repeat until then.
pub fn Outage.charge(self) {
  if @jobs.is_empty() { return }

  // The clock is moved last, so that after a crash partway, the next run finds the same outage.
  causes = @jobs.map(job => NewCause { job, cause: :server_down })
  for batch in causes.chunks(max_jobs_per_change) {
    commit((state, _) => state.change_causes(batch, @since))
  }

  change(_ => {})
}

// ## Discarded copies

pub fn State.has_discards(self) -> Bool { @discards.size() > 0 }

// Removes a few discarded pieces.
pub fn State.sweep(edit self) {
  claim if (old self).is_valid() { @is_valid() and @keeps_released_files(old self) }

  var allowance = max_pieces_per_sweep
  for copy_key in @discards.all().limit(max_pieces_per_sweep).keys() {
    invariant identical(@jobs, old @jobs) and @jobs_submitted == old @jobs_submitted
    invariant every key: CopyKey {
      @discards.row(key) is none or (old @discards).row(key) is not none
    }

    invariant every key: PieceKey {
      identical(@pieces.row(key), (old @pieces).row(key))
        or (@pieces.row(key) is none and (old @discards).row((key.0, key.1, key.2)) is not none)
    }

    allowance -= @pieces.remove_range(:under(copy_key), limit: allowance).size
    if allowance == 0 { return }
    @discards.remove(copy_key)
  }
}
