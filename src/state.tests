import sha256
import ./manifest { Entry }

fn manifest_of(contents: Str) -> Manifest {
  entry = Entry {
    warehouse: "leeds",
    name: "a",
    size: contents.size,
    digest: sha256.sha256(contents),
  }

  Manifest { wait_limit_ms: 50, entries: [entry] }
}

test "the clock carries on from where it was when the machine's is set back" {
  var state = State {}
  for (machine, expected) in [(500, 500), (100, 500), (130, 530)] {
    state.move_clock(Moment.from_ms(machine))
    expect state.now == expected
  }
}

test "the clock loses no time when it's moved more than once in a millisecond" {
  var state = State {}
  for step in 1..=100 { state.move_clock(Moment.epoch() + 700us * step) }

  expect state.now == 70
}

test "one planner's full quota of jobs doesn't stop a retry, or another planner" {
  var state = State {}
  for i in 0..1_000 {
    state.submit(("ann", "job-{i}"), manifest_of("pears"), 1 << 20)
  }

  expect state.submit(("ann", "extra"), manifest_of("pears"), 1 << 20) fails :over_quota
  state.submit(("ann", "job-7"), manifest_of("pears"), 1 << 20)
  state.submit(("anna", "extra"), manifest_of("pears"), 1 << 20)
}

test "only the part of an answer that carries on from what's received is kept" {
  var state = State {}
  state.submit(("ann", "monday"), manifest_of("pears"), 1 << 20)
  for (offset, bytes) in [(0, "pe"), (3, "XX"), (0, "XX"), (1, "Xar"), (4, "s"), (0, "XXXXX")] {
    state.receive(1, 0, offset, bytes)
  }

  state.report_missing(1, 0)
  expect state.find(("ann", "monday")).1.status is :released
  expect state.pieces.all().values().map(piece => piece.bytes).join("") == "pears"
}

test "a planner's jobs count against its quota of bytes until they're deleted" {
  var state = State {}
  for name in ["one", "two"] { state.submit(("ann", Name(name)), manifest_of("pears"), 10) }

  expect state.submit(("ann", "three"), manifest_of("x"), 10) fails :over_quota
  state.submit(("bo", "three"), manifest_of("x"), 10)
  state.delete(("ann", "one"))
  state.submit(("ann", "three"), manifest_of("x"), 10)
}

test "sweeping removes bad copies and deleted jobs' files, and nothing else" {
  var state = State {}
  contents = "0123456789".repeat(5)
  for name in ["kept", "deleted"] {
    state.submit(("ann", Name(name)), manifest_of(contents), 100)
  }

  for (job, sent) in [(1, "X".repeat(50)), (1, contents), (2, contents)] {
    for at in 0..50 { state.receive(job, 0, at, sent[at..at + 1]) }
  }

  state.delete(("ann", "deleted"))
  while state.has_discards() { state.sweep() }

  expect state.pieces.all().count() == 50
  file = state.released_file(("ann", "kept"), "leeds", "a")
  expect state.read_file(file, 0, 50) == contents.bytes
}
