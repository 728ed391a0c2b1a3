import random
import sha256
import sim
import system { FakeDisk }
import server/saved_state_disk
import ./manifest { Description, Entry }

const no_limit: Size = 1 << 40

fn manifest_of(contents: Str) -> Manifest {
  description = Description { size: contents.size, digest: sha256.sha256(contents) }
  entry = Entry { warehouse: "leeds", name: "a", terms: :ordinary(description) }
  Manifest { wait_limit_ms: 50, entries: [entry] }
}

test "the clock carries on from where it was when the machine's is set back" {
  var state = State {}
  for (machine, expected) in [(500, 500), (100, 500), (130, 530)] {
    state.move_clock(Moment.from_ms(machine))
    expect state.now == expected
  }
}

test "the clock loses no time when it's moved more than once in a millisecond" {
  var state = State {}
  for step in 1..=100 { state.move_clock(Moment.epoch() + 700us * step) }

  expect state.now == 70
}

test "one planner's full quota of jobs doesn't stop a retry, or another planner" {
  var state = State {}
  for i in 0..1_000 {
    state.submit(("ann", "job-{i}"), manifest_of("pears"), 1 << 20, no_limit)
  }

  expect state.submit(("ann", "extra"), manifest_of("pears"), 1 << 20, no_limit) fails :over_quota
  state.submit(("ann", "job-7"), manifest_of("pears"), 1 << 20, no_limit)
  state.submit(("anna", "extra"), manifest_of("pears"), 1 << 20, no_limit)
}

test "only the part of an answer that carries on from what's received is kept" {
  var state = State {}
  state.submit(("ann", "monday"), manifest_of("pears"), 1 << 20, no_limit)
  for (offset, bytes) in [(0, "pe"), (3, "XX"), (0, "XX"), (1, "Xar"), (4, "s"), (0, "XXXXX")] {
    state.receive(1, 0, offset, bytes)
  }

  state.report_missing(1, 0)
  expect state.find(("ann", "monday")).1.status is :released
  expect state.pieces.all().values().map(piece => piece.bytes).join("") == "pears"
}

test "a planner's jobs count against its quota of bytes until they're deleted" {
  var state = State {}
  for name in ["one", "two"] {
    state.submit(("ann", Name(name)), manifest_of("pears"), 10, no_limit)
  }

  expect state.submit(("ann", "three"), manifest_of("x"), 10, no_limit) fails :over_quota
  state.submit(("bo", "three"), manifest_of("x"), 10, no_limit)
  state.delete(("ann", "one"))
  state.submit(("ann", "three"), manifest_of("x"), 10, no_limit)
}

test "other refusals come before server_full, and a job can still be repeated" {
  var state = State {}
  state.submit(("ann", "one"), manifest_of("pears"), 9, 2)
  max_slots = each(2, 0)
  state.submit(("ann", "one"), manifest_of("pears"), 9, max_slots)
  expect state.submit(("ann", "one"), manifest_of("figs"), 9, max_slots) fails :exists
  expect state.submit(("ann", "two"), manifest_of("pears"), 9, max_slots) fails :over_quota
  twice = Manifest {
    wait_limit_ms: 0,
    entries: manifest_of("x").entries + manifest_of("x").entries,
  }

  expect state.submit(("ann", "two"), twice, 9, max_slots) fails :repeated_file
  expect state.submit(("ann", "two"), manifest_of("figs"), 9, max_slots) fails :server_full
}

test "a job fits just if everyone's jobs and files do, whatever their names, contents and status" (
  seed: u64,
) {
  var rng = random.new(seed), state = State {}, held = Map<JobKey, Int>()
  for step in 0..40 {
    if rng.below(4) == 0 and rng.choice(held.keys()) is some(key) {
      state.delete(key)
      _ = held.swap_remove(key)
      continue
    }

    terms = [manifest_of("").entries[0].terms, manifest_of("pears").entries[0].terms, :booked(9)]
    entries = List.filled_by(1 + rng.below(4), file => Entry {
      warehouse: "leeds",
      name: Name(file.zero_pad(1 + rng.below(128))),
      terms: terms[rng.below(3)],
    })

    key = (Text(["ann", "bo"][rng.below(2)]), Name(step.zero_pad(1 + rng.below(128))))
    submitted = Manifest { wait_limit_ms: 0, entries }
    if held.size + 1 + held.values().sum() + entries.size <= 20 {
      state.submit(key, submitted, 1 << 20, 20)
      held[key] = entries.size
    } else {
      expect state.submit(key, submitted, 1 << 20, 20) fails :server_full
    }

    expect state.jobs.size() == held.size
  }
}

test "sweeping removes bad copies and deleted jobs' files, and nothing else" {
  var state = State {}
  contents = "0123456789".repeat(5)
  for name in ["kept", "deleted"] {
    state.submit(("ann", Name(name)), manifest_of(contents), 100, no_limit)
  }

  for (job, sent) in [(1, "X".repeat(50)), (1, contents), (2, contents)] {
    for at in 0..50 { state.receive(job, 0, at, sent[at..at + 1]) }
  }

  state.delete(("ann", "deleted"))
  while state.has_discards() { state.sweep() }

  expect state.pieces.all().count() == 50
  file = state.released_file(("ann", "kept"), "leeds", "a")
  expect state.read_file(file, 0, 50) == contents.bytes
}

fn ready_with(contents: Str) -> Ready {
  description = Description { size: contents.size, digest: sha256.sha256(contents) }
  Ready { name: "a", description }
}

fn answer_for(bad_copies: Size, offset: FileSize, bytes: Str?) -> Answer {
  size = FileSize(bytes?.size else 1)
  credit = Credit { interval: 1, copy_key: (1, 0, bad_copies), name: "a", offset, size }
  Answer { credit, bytes: bytes.map(it => copy it.bytes) }
}

test "nothing of a booked file's bad copy is kept, even if its answers come after the next READY" {
  var state = State {}
  entry = Entry { warehouse: "leeds", name: "a", terms: :booked(9) }
  state.submit(("ann", "monday"), Manifest { wait_limit_ms: 50, entries: [entry] }, 9, no_limit)
  state.take_readies([1], "leeds", [ready_with("bananas")], Set())
  state.take_answers([answer_for(0, 0, "ban"), answer_for(0, 3, each(none, some("XXXX")))])

  stale = [answer_for(0, 0, "bananas"), answer_for(0, 0, none), answer_for(0, 0, "ba")]
  state.take_answers(stale)
  state.take_readies([1], "leeds", [ready_with("figs")], Set())
  state.take_answers(stale + [answer_for(1, 0, "figs")])
  expect state.job(1).transfers[0].bad_copies == 1

  while state.has_discards() { state.sweep() }

  expect state.pieces.all().count() == 1
  expect state.read_file(state.released_file(("ann", "monday"), "leeds", "a"), 0, 9) == "figs"
}

// ## The rules

test "the rules refuse to turn the clock back" {
  (now, is_allowed) = each((9, false), (10, true), (11, true))
  var tx = saved_state.fake_tx("", Moment.epoch())
  saved_state.run_rules(State { now: 10 }, State { now }, edit tx)
  expect (tx.broken_rule is none) == is_allowed
}

fn new_job(name: Name, manifest: Manifest = manifest_of("pears")) -> Job {
  Job("ann", name, manifest, 10)
}

test "a waiting job may be filled, released or failed" {
  var job = new_job("one")
  job.receive(0, each("pe", "pears", "bears"), Time { ms: 20 })
  if job.status is :waiting and each(true, false) { job.give_up(:missing, 0, Time { ms: 30 }) }
  expect new_job("one").may_become(job) and job.may_become(job)
}

test "a job that has ended may not be reopened, or end in another way" {
  var released = new_job("one"), later = new_job("one"), failed = new_job("one")
  released.receive(0, "pears", Time { ms: 20 })
  later.receive(0, "pears", Time { ms: 21 })
  failed.give_up(:missing, 0, Time { ms: 20 })
  expect not released.may_become(each(new_job("one"), later, failed))
  expect not failed.may_become(each(new_job("one"), released))
}

test "a job may not change what it's for" {
  expect not new_job("one").may_become(
    each(
      new_job("other"),
      new_job("one", manifest_of("bears")),
      new_job("one", Manifest { ..manifest_of("pears"), wait_limit_ms: 51 }),
      Job("bo", "one", manifest_of("pears"), 10),
      Job("ann", "one", manifest_of("pears"), 11),
    )
  )
}

const largest_file = Description { size: 1 << 40, digest: [255; 32] }

// It has the longest names, and has had every cause at each of its 100 warehouses.
fn largest_job(terms: manifest.Terms, is_described: Bool) -> Job {
  names = List.filled_by(100, i => Name(i.zero_pad(128)))
  entries = names.map(name => Entry { warehouse: name, name, terms })
  var now: Size = 1 << 42
  var job = Job("p".repeat(128), names[0], Manifest { wait_limit_ms: now, entries }, now)
  for name in names {
    link = account.NamedLink.uplink(name)
    for cause in [
      Cause.bottleneck(link),
      :behind(link),
      :offline(name),
      :awaiting(name),
      :not_ready(name),
    ] {
      now += 1 << 32
      job.change_cause(cause, Time { ms: now })
    }

    if is_described and job.undescribed_file(name, name) is some(file) {
      job.take_description(file, largest_file, Time { ms: now })
    }
  }

  job.change_limit(1 << 56, now)
  job
}

test "the largest job takes no more than its share of what a change may write"
    with Fs, Disk, FileInfo, FileControl = FakeDisk.new() {
  // Answers' bytes take up to 1 MiB of a change. The change below fails if it's over the share.
  share = (saved_state.Options {}.max_change_bytes - (1 << 20)) / max_jobs_per_change
  options = saved_state.Options { max_change_bytes: share }
  job = largest_job(each(:ordinary(largest_file), :booked(1 << 40)), each(false, true))
  with saved_state.Store = saved_state_disk.open_in(database, "data", options) {
    change(state => {
      state.jobs_submitted += 1
      state.jobs.put(state.jobs_submitted, job)
    })
  }
}

test "a change that's stopped fails, and its caller and the store carry on"
    with Fs, Disk, FileInfo, FileControl = FakeDisk.new() {
  sim.allow_panics(1)
  with saved_state.Store = saved_state_disk.open_in(database, "data") {
    expect commit((state, _) => {
      state.jobs_submitted = 1
      panic("the store stops a change this way if it can't read a row")
    }) fails error.Error { .. }

    change(state => { state.jobs_submitted += 2 })
    expect database.state().jobs_submitted == 2
  }
}

// ## Privacy

// Does something to one of a planner's jobs, or to the whole state, and returns the reply. Both
// planners use the same few names, and a quota that two jobs can fill.
fn take_step(edit state: State, planner: Str, step: Int, name: Name, contents: Str) -> Text {
  key = (Text(planner), name)
  match step {
    0 | 1 => state.submit(key, manifest_of(contents), 9, no_limit)
    2..=5 => {
      (number, job) = state.find(key)
      received = job.transfers[0].received
      state.receive(
        number,
        0,
        received,
        contents.bytes[min(received, contents.size)..].first_items(
          min(3, job.transfers[0].known_size() - received)
        ),
      )
    }
    6 => state.delete(key)
    7 => state.sweep()
    8 => return report.listing(state.map_jobs_of(planner, report.summary))
    9 => return report.details(state.find(key).1, state.time())
    else => return state.read_file(state.released_file(key, "leeds", "a"), 0, 9).utf8_lossy()
  }

  "OK"
}

test "a planner gets the same replies as it would with the server to itself" (seed: u64) {
  var rng = random.new(seed), together = State {}, alone = State {}
  for _ in 0..150 {
    (step, pick) = (rng.below(11), rng.below(3))
    name = Name(["one", "two", "three"][pick])
    contents = ["pears", "figs", "bears"][if rng.below(6) == 0 { rng.below(3) } else { pick }]
    if rng.below(2) == 0 {
      _ = outcome(() => take_step(edit together, "anna", step, name, contents.upper_ascii()))
    } else {
      expect outcome(() => take_step(edit together, "ann", step, name, contents))
        == outcome(() => take_step(edit alone, "ann", step, name, contents))
    }
  }
}
