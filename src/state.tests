import random
import sha256
import ./manifest { Entry }

fn manifest_of(contents: Str) -> Manifest {
  entry = Entry {
    warehouse: "leeds",
    name: "a",
    size: contents.size,
    digest: sha256.sha256(contents),
  }

  Manifest { wait_limit_ms: 50, entries: [entry] }
}

test "the clock carries on from where it was when the machine's is set back" {
  var state = State {}
  for (machine, expected) in [(500, 500), (100, 500), (130, 530)] {
    state.move_clock(Moment.from_ms(machine))
    expect state.now == expected
  }
}

test "the clock loses no time when it's moved more than once in a millisecond" {
  var state = State {}
  for step in 1..=100 { state.move_clock(Moment.epoch() + 700us * step) }

  expect state.now == 70
}

test "one planner's full quota of jobs doesn't stop a retry, or another planner" {
  var state = State {}
  for i in 0..1_000 {
    state.submit(("ann", "job-{i}"), manifest_of("pears"), 1 << 20)
  }

  expect state.submit(("ann", "extra"), manifest_of("pears"), 1 << 20) fails :over_quota
  state.submit(("ann", "job-7"), manifest_of("pears"), 1 << 20)
  state.submit(("anna", "extra"), manifest_of("pears"), 1 << 20)
}

test "only the part of an answer that carries on from what's received is kept" {
  var state = State {}
  state.submit(("ann", "monday"), manifest_of("pears"), 1 << 20)
  for (offset, bytes) in [(0, "pe"), (3, "XX"), (0, "XX"), (1, "Xar"), (4, "s"), (0, "XXXXX")] {
    state.receive(1, 0, offset, bytes)
  }

  state.report_missing(1, 0)
  expect state.find(("ann", "monday")).1.status is :released
  expect state.pieces.all().values().map(piece => piece.bytes).join("") == "pears"
}

test "a planner's jobs count against its quota of bytes until they're deleted" {
  var state = State {}
  for name in ["one", "two"] { state.submit(("ann", Name(name)), manifest_of("pears"), 10) }

  expect state.submit(("ann", "three"), manifest_of("x"), 10) fails :over_quota
  state.submit(("bo", "three"), manifest_of("x"), 10)
  state.delete(("ann", "one"))
  state.submit(("ann", "three"), manifest_of("x"), 10)
}

test "sweeping removes bad copies and deleted jobs' files, and nothing else" {
  var state = State {}
  contents = "0123456789".repeat(5)
  for name in ["kept", "deleted"] {
    state.submit(("ann", Name(name)), manifest_of(contents), 100)
  }

  for (job, sent) in [(1, "X".repeat(50)), (1, contents), (2, contents)] {
    for at in 0..50 { state.receive(job, 0, at, sent[at..at + 1]) }
  }

  state.delete(("ann", "deleted"))
  while state.has_discards() { state.sweep() }

  expect state.pieces.all().count() == 50
  file = state.released_file(("ann", "kept"), "leeds", "a")
  expect state.read_file(file, 0, 50) == contents.bytes
}

// ## The rules

// Makes an edit to a state in which job 1 is released, 2 has failed, 3 is waiting and 4 has been
// deleted. Returns the rule that it breaks.
fn rule_broken_by(make_edit: fn(edit State)) -> Text? {
  var before = State { now: 10 }
  for name in ["one", "two", "three", "four"] {
    before.submit(("ann", Name(name)), manifest_of("pears"), 100)
  }

  before.receive(1, 0, 0, "pears")
  before.report_missing(2, 0)
  before.delete(("ann", "four"))

  var after = copy before, tx = saved_state.fake_tx("", Moment.epoch())
  make_edit(edit after)
  saved_state.run_rules(before, after, edit tx)
  tx.broken_rule.map(broken => "{broken}")
}

fn new_job(name: Name, manifest: Manifest = manifest_of("pears")) -> Job {
  Job("ann", name, manifest, 10)
}

test "the rules allow a job to be added, filled or deleted" {
  expect rule_broken_by(state => state.submit(("bo", "one"), manifest_of(""), 100)) is none
  expect rule_broken_by(state => state.receive(3, 0, 0, each("pe", "pears", "bears"))) is none
  expect rule_broken_by(state => state.delete(("ann", each("one", "two", "three")))) is none
}

test "the rules refuse to reopen a job that has ended" {
  (number, name) = each((1, Name("one")), (2, Name("two")))
  expect rule_broken_by(state => state.jobs.put(number, new_job(name)))
    == "a job that has been released or has failed never changes"
}

test "the rules refuse to change what a job is for" {
  job = each(
    new_job("other"),
    new_job("three", manifest_of("bears")),
    new_job("three", Manifest { ..manifest_of("pears"), wait_limit_ms: 51 }),
    Job("bo", "three", manifest_of("pears"), 10),
    Job("ann", "three", manifest_of("pears"), 11),
  )
  expect rule_broken_by(state => state.jobs.put(3, job))
    == "a job keeps its planner, name, files and limit"
}

test "the rules refuse to use a number again, or to turn the clock back" {
  reused = "a job's number is never used again"
  expect rule_broken_by(state => state.jobs.put(each(4, 5), new_job("five"))) == reused
  expect rule_broken_by(state => state.jobs_submitted = 3) == reused
  expect rule_broken_by(state => state.now = 9) == "the clock never goes back"
}

// ## Privacy

// Does something to one of a planner's jobs, or to the whole state, and returns the reply. Both
// planners use the same few names, and a quota that two jobs can fill.
fn take_step(edit state: State, planner: Str, step: Int, name: Name, contents: Str) -> Text {
  key = (Text(planner), name)
  match step {
    0 | 1 => state.submit(key, manifest_of(contents), 9)
    2..=5 => {
      (number, job) = state.find(key)
      received = job.transfers[0].received
      state.receive(
        number,
        0,
        received,
        contents.bytes[min(received, contents.size)..].first_items(
          min(3, job.total_size() - received)
        ),
      )
    }
    6 => state.delete(key)
    7 => state.sweep()
    8 => return report.listing(state.map_jobs_of(planner, report.summary))
    9 => return report.describe(state.find(key).1, state.now)
    else => return state.read_file(state.released_file(key, "leeds", "a"), 0, 9).utf8_lossy()
  }

  "OK"
}

test "a planner gets the same replies as it would with the server to itself" (seed: u64) {
  var rng = random.new(seed), together = State {}, alone = State {}
  for _ in 0..150 {
    (step, pick) = (rng.below(11), rng.below(3))
    name = Name(["one", "two", "three"][pick])
    contents = ["pears", "figs", "bears"][if rng.below(6) == 0 { rng.below(3) } else { pick }]
    if rng.below(2) == 0 {
      _ = outcome(() => take_step(edit together, "anna", step, name, contents.upper_ascii()))
    } else {
      expect outcome(() => take_step(edit together, "ann", step, name, contents))
        == outcome(() => take_step(edit alone, "ann", step, name, contents))
    }
  }
}
