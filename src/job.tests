import sha256
import ./manifest { Entry, FileSize }

fn description_of(bytes: [u8]) -> Description {
  Description { size: FileSize(bytes.size), digest: sha256.sha256(bytes) }
}

// A job that's submitted at 100 with a limit of 50, for files with these contents.
fn job_for(files: [[u8]]) -> Job {
  entries = files.map(bytes => Entry {
    warehouse: "leeds",
    name: "a",
    terms: :ordinary(description_of(bytes)),
  })

  Job("ann", "monday", Manifest { wait_limit_ms: 50, entries }, 100)
}

test "a job is released by the last byte of its last file" {
  var job = job_for(["pears", "", "figs"])
  job.receive(2, "figs", Time { ms: 110 })
  job.receive(0, "pear", Time { ms: 120 })
  expect job.status is :waiting

  job.receive(0, "s", Time { ms: 130 })
  expect job.status is :released and job.waited_ms(999) == 30
  expect job.transfers.map(transfer => transfer.verified_at) == [130, 100, 110]
}

test "a job's account doesn't change once it has ended, however late the server gets" {
  var job = job_for(["pears"])
  job.change_cause(:behind(:server), Time { ms: 100 })
  end = Time { ms: 130, late_ms: 20 }
  if each(true, false) { job.receive(0, "pears", end) } else { job.give_up(:missing, 0, end) }
  expect job.delays(Time { ms: 999, late_ms: 500 })
    == [Charge { cause: :server_late, ms: 20 }, Charge { cause: :behind(:server), ms: 10 }]
}

test "a job of empty files is released at once" { expect job_for(["", ""]).status is :released }

test "a bad copy is thrown away, and a good one is still accepted" {
  var job = job_for(["pears"])
  for _ in 0..2 {
    job.receive(0, "be", Time { ms: 110 })
    job.receive(0, "ars", Time { ms: 110 })
    expect job.status is :waiting and job.transfers[0].received == 0
  }

  job.receive(0, "pears", Time { ms: 120 })
  expect job.status is :released and job.transfers[0].bad_copies == 2
}

test "the third bad copy fails the job" {
  var job = job_for(["figs", "pears"])
  for _ in 0..3 { job.receive(1, "bears", Time { ms: 110 }) }
  expect job.status == :failed(:corrupt, 1)
}

test "a job is overdue from the moment that it reaches its limit" {
  job = job_for(["pears"])
  expect [149, 150, 999].map(now => job.overdue_since(now)) == [none, 150, 150]
}

test "a new limit counts from submission, and a job that it makes overdue is so from then" {
  var job = job_for(["pears"])
  job.change_limit(10, 130)
  expect job.overdue_since(130) == 130 and job.manifest().wait_limit_ms == 50

  job.change_limit(70, 160)
  expect [160, 169, 170].map(now => job.overdue_since(now)) == [none, none, 170]

  job.change_limit(0, 165)
  expect job.overdue_since(165) == 165
}

test "a new limit never moves an overdue job forward, and only a higher one moves it back" {
  var job = job_for(["pears"])
  (limit, since) = each((0, 150), (50, 150), (60, 160), (100, 200))
  job.change_limit(limit, 200)
  expect job.overdue_since(200) == since
}

test "repeating a change of limit changes nothing" (limit: u8, first: u8, pause: u8) {
  var job = job_for(["pears"])
  job.change_limit(limit, 100 + Int(first))
  once = copy job
  job.change_limit(limit, 100 + Int(first) + pause)
  expect job == once
}

test "however a file is cut up, it's verified only if no byte was changed" (
  contents: List<u8>,
  piece_size: u8,
  flipped: u8?,
) {
  var job = job_for([contents]), sent = copy contents
  if flipped is some(at) and at < sent.size { sent[at] ^= 1 }
  for piece in sent.chunks(Int(piece_size) + 1) { job.receive(0, piece, Time { ms: 110 }) }

  expect (job.status is :released) == (sent == contents)
}
