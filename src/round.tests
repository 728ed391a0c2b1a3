import sha256
import ./account { Time }
import ./credits { Session }
import ./links { Warehouse }
import ./manifest { Description, Entry, Manifest }
import ./names { Name }

const leeds_only = Links {
  interval_ms: 1_000,
  server_limit: 150,
  warehouses: [Warehouse { name: "leeds", limit: 4 }],
}

fn one_job(warehouse: Name) -> Map<JobNumber, Job> {
  description = Description { size: 10, digest: sha256.sha256("0123456789") }
  entry = Entry { warehouse, name: "a", terms: :ordinary(description) }
  Map.of_pairs([(7, Job("ann", "monday", Manifest { wait_limit_ms: 50, entries: [entry] }, 0))])
}

// Runs a round, and returns the offset and size of each credit.
fn next_ranges(
  edit ledger: Ledger,
  session: Session,
  jobs: Map<JobNumber, Job>,
) -> List<(Int, Int)> {
  _ = run(edit ledger, leeds_only, jobs, 1, 0)
  credits = ledger.take_outgoing(session)?.credits else panic("the session is current")
  credits.map(credit => (Int(credit.offset), Int(credit.size)))
}

test "credit carries on from the last, whether or not that has been answered" {
  var ledger = Ledger(), jobs = one_job("leeds")
  session = ledger.connect(0)
  expect next_ranges(edit ledger, session, jobs) == [(0, 4)]
  expect next_ranges(edit ledger, session, jobs) == [(4, 4)]

  jobs[7].receive(0, "0123", Time { ms: 0 })
  ledger.forget_answered(session, 1)
  expect next_ranges(edit ledger, session, jobs) == [(8, 2)]
  expect next_ranges(edit ledger, session, jobs) == []
}

test "a new connection is asked for whatever wasn't received" {
  var ledger = Ledger(), jobs = one_job("leeds")
  first = ledger.connect(0)
  for _ in 0..3 { _ = next_ranges(edit ledger, first, jobs) }

  ledger.note_answer(first)
  jobs[7].receive(0, "0123", Time { ms: 0 })
  second = ledger.connect(0)
  expect next_ranges(edit ledger, second, jobs) == [(4, 4)]
}

test "credit for a copy that was thrown away doesn't hold up the next copy" {
  var ledger = Ledger(), jobs = one_job("leeds")
  jobs[7].receive(0, "XXXXXX", Time { ms: 0 })
  session = ledger.connect(0)
  expect next_ranges(edit ledger, session, jobs) == [(6, 4)]

  // The answer from an earlier connection is saved late.
  jobs[7].receive(0, "XXXX", Time { ms: 0 })
  expect next_ranges(edit ledger, session, jobs) == [(0, 4)]
}

test "a job gets no credit if its warehouse has been removed" {
  var ledger = Ledger()
  session = ledger.connect(0)
  expect next_ranges(edit ledger, session, one_job("york")) == []
  expect run(edit ledger, leeds_only, one_job("york"), 1, 0)[7] == :offline("york")
}

test "a removed warehouse comes before a missing description, and stops a job's other files" {
  var ledger = Ledger()
  session = ledger.connect(0)
  (warehouse, cause, ranges) =
    each((Name("leeds"), Cause.not_ready("leeds"), 1), (Name("york"), Cause.offline("york"), 0))
  entries = one_job("leeds")[7].manifest().entries + [
    Entry { warehouse: "leeds", name: "b", terms: :booked(5) },
    Entry { warehouse, name: "c", terms: :booked(5) },
  ]
  jobs = Map.of_pairs([(7, Job("ann", "monday", Manifest { wait_limit_ms: 0, entries }, 0))])
  expect next_ranges(edit ledger, session, jobs).size == ranges
  expect run(edit ledger, leeds_only, jobs, 1, 0)[7] == cause
}

test "credit for an earlier export doesn't count toward the next, which may be smaller" {
  var ledger = Ledger()
  entries = [Entry { warehouse: "leeds", name: "a", terms: :booked(10) }]
  var jobs = Map.of_pairs([(7, Job("ann", "monday", Manifest { wait_limit_ms: 50, entries }, 0))])
  session = ledger.connect(0)
  for size in [10, 3] {
    description = Description { size, digest: [0; 32] }
    jobs[7].take_description(0, description, Time { ms: 0 })
    expect next_ranges(edit ledger, session, jobs) == [(0, min(size, 4))]

    // An earlier connection's answer is saved late, so the credit stays open.
    jobs[7].report_missing(0, Time { ms: 0 })
    expect next_ranges(edit ledger, session, jobs) == []
  }
}
