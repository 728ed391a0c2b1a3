import sha256
import ./manifest { Entry }

fn manifest_of(contents: Str) -> Manifest {
  entry = Entry {
    warehouse: "leeds",
    name: "a",
    size: contents.size,
    digest: sha256.sha256(contents),
  }

  Manifest { wait_limit_ms: 50, entries: [entry] }
}

test "the clock carries on from where it was when the machine's is set back" {
  var state = State {}
  for (machine, expected) in [(500, 500), (100, 500), (130, 530)] {
    state.move_clock(Moment.from_ms(machine))
    expect state.now == expected
  }
}

test "one planner's full quota of jobs doesn't stop a retry, or another planner" {
  var state = State {}
  for i in 0..1_000 { state.submit(("ann", "job-{i}"), manifest_of("pears")) }

  expect state.submit(("ann", "extra"), manifest_of("pears")) fails :over_quota
  state.submit(("ann", "job-7"), manifest_of("pears"))
  state.submit(("anna", "extra"), manifest_of("pears"))
}

test "only the part of an answer that carries on from what's received is kept" {
  var state = State {}
  state.submit(("ann", "monday"), manifest_of("pears"))
  for (offset, bytes) in [(0, "pe"), (3, "XX"), (0, "XX"), (1, "Xar"), (4, "s"), (0, "XXXXX")] {
    state.receive(1, 0, offset, bytes)
  }

  state.report_missing(1, 0)
  expect state.find(("ann", "monday")).1.status is :released
  expect state.pieces.all().values().map(piece => piece.bytes).join("") == "pears"
}
