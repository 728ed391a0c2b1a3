// The saved data, and the way to change it. A change that fails is discarded whole. Each subject's
// reads and changes are in a part of their own.
part state/clock, state/jobs, state/answers, state/descriptions
part state/causes, state/fetching, state/sweeping

// What every change has to keep true, and what's proved from that.
part state/rules, state/stored_files, state/privacy

import error
import tasks
import server/marks
import server/rules
import server/saved_state
import server/store
import ./account { Cause, Time }
import ./credits { Answer, Credit }
import ./job { Job }
import ./keys { copy_key_of, CopyKey, JobKey, JobNumber }
import ./manifest { FileSize, Manifest, Ready }
import ./names { Name }
import ./refusal { Refusal }
import ./report
import ./transfer { Transfer }

// The store refuses a change that writes over 64 MiB, however often it's tried. Each job that's
// touched is written whole, and can take 100 KB.
pub const max_jobs_per_change = 500

// A file is kept in the pieces that it arrived in, each under its copy's key and its offset. A
// piece is saved in the same change as the hash that covers it.
type PieceKey = (JobNumber, Size, Size, Int)
data Piece { bytes: List<u8> }
type Pieces = store.Table<PieceKey, Piece, store.OnDisk>

fn piece_key_of(copy_key: CopyKey, offset: Int) -> PieceKey {
  (number, file, bad_copies) = copy_key
  (number, file, bad_copies, offset)
}

// Marks a copy whose pieces have yet to be removed. There may be too many for one change.
data Discard {}

data JobIndexes {
  key: store.Index<JobKey>,
  planner: store.Index<Text>,
  slots: store.Index<Bool>,  // Every job is under `true`, so that there's one total.
  is_waiting: store.Index<Bool>,
  wanted: store.Index<(Name, Name)>,  // the warehouse and name of each undescribed file
}

JobIndexes is store.Indexes<JobNumber, Job> {
  fn add_keys(edit self, _number: JobNumber, job: Job) {
    // A proof can't see through the loop below without these.
    claim every key: JobKey {
      @key.has(key) == ((old @key).has(key) or key == (job.planner, job.name))
    }

    claim every name: Text {
      @planner.has(name) == ((old @planner).has(name) or name == job.planner)
    }

    claim @is_waiting.has(true) == ((old @is_waiting).has(true) or job.status is :waiting)

    @key.add_unique((job.planner, job.name))
    @planner.add_amount(job.planner, job.reserved_size())
    @slots.add_amount(true, job.slots())
    if job.status is not :waiting { return }
    @is_waiting.add(true)
    for transfer in job.transfers {
      if not transfer.is_described() {
        @wanted.add((transfer.entry.warehouse, transfer.entry.name))
      }
    }
  }
}

pub type State {
  jobs: store.Table<JobNumber, Job, store.InMemory, JobIndexes> = store.Table(),
  jobs_submitted: Int = 0,
  pieces: store.Table<PieceKey, Piece, store.OnDisk> = store.Table(),
  discards: store.Table<CopyKey, Discard> = store.Table(),

  // The state's own clock, in milliseconds, and the machine's time when that was last moved.
  pub readonly now: Size = 0,
  clock_moved_at: Moment = Moment.epoch(),

  // Jobs' causes are only true until the next interval is due. If the clock passes `late_from`
  // before another is saved, the server is late, and `late_ms` adds up all such time.
  late_from: Size = 0,
  late_ms: Size = 0,
}

pub State is store.Tables

pub const database = saved_state.Database<State>.new()

// Derive a key from a job's number to hear of the answers and descriptions that are saved for it.
pub const job_progressed = tasks.Notify.new()

// The store stops the task that makes a change if it can't read a row, as on a damaged disk. So the
// change has a task of its own, and the caller gets an error.
fn commit<E: Copy + Owned>(apply: saved_state.Edit<State, (), E>) {
  tasks.isolated(() => database.change(rules.no_caller(), apply)) catch tasks.StopReport(stop) {
    fail error.other("the change was stopped: {stop}").as_partly_done()
  }
}

// Moves the state's clock, runs `apply`, and waits until its edits are on disk.
pub fn change<E: Copy + Owned>(apply: pure fn(edit State) fails E allowing marks.Rows) {
  commit((state, _) => {
    // `tx.now` would stop every job's wait for as long as a minute if the clock were set back.
    state.move_clock(Clock.now())
    apply(edit state)
  })
}

// Like `change`, but it's allowed on a full disk.
pub fn change_to_free_space<E: Copy + Owned>(
  apply: pure fn(edit State) fails E allowing marks.Rows,
) {
  commit((state, tx) => {
    tx.allow_when_full()
    apply(edit state)
  })
}
