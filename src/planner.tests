import sim
import tasks
import server/scenarios {
  checkpoint, close, power_loss, send_sigterm, set_disk_fault, start, wait, write_bytes,
}
import ./clients { ask, contents, entry, sign_in, status, submission, token_of, with_server }
import ./players { exchange, hello, upload }

with scenarios

test "nothing is run for a client that hasn't signed in" {
  with_server(() => {
    (line, refusal) =
      each(("HELLO guess", "ERR bad_token\n"), ("SUBMIT monday 0 1", "ERR bad_request\n"))
    reply = write_bytes("stranger", "{line}\nHELLO {token_of("ann")}\n", 1s)
    expect reply.bytes() == refusal and reply.is_closed()
  })
}

test "a job can be submitted again, but not changed, even after a power failure" {
  with_server(() => {
    sign_in("ann")
    clients.submit("ann", "monday", [entry("leeds", "a", 5)])

    power_loss()
    start([])
    close("ann")
    sign_in("ann")
    expect ask("ann", submission("monday", [entry("leeds", "a", 6)])) == "ERR exists"
    clients.submit("ann", "monday", [entry("leeds", "a", 5)])

    sign_in("bo")
    clients.submit("bo", "monday", [entry("leeds", "a", 6)])
  })
}

test "a job has to name known warehouses and different files" {
  with_server(() => {
    sign_in("ann")
    expect ask("ann", submission("x", [entry("paris", "a", 5)])) == "ERR unknown_warehouse"
    expect ask("ann", submission("x", [entry("york", "a", 5), entry("york", "a", 6)]))
      == "ERR repeated_file"
    clients.submit("ann", "x", [entry("york", "a", 5), entry("hull", "a", 6)])
  })
}

test "the longest limit on waiting is 2^56 ms" {
  with_server(() => {
    sign_in("ann")
    line = entry("york", "a", 5)
    expect ask("ann", "SUBMIT x 72057594037927936 1\n{line}") == "OK"
    _ = upload("york", 2s)
    report = ask("ann", "STATUS x").lines()
    expect report[1] == "status released" and report[2].ends_with(" on_time")
    expect ask("ann", "SUBMIT y 72057594037927937 1\n{line}") == "ERR bad_request"
  })
}

test "a malformed request closes the connection" {
  with_server(() => {
    sign_in("ann")
    zeros = "0".repeat(64)
    request = each(
      "SUBMIT x 5 0",
      "SUBMIT x 5 101",
      "SUBMIT x -5 1",
      "SUBMIT x 99999999999999999999 1",
      "SUBMIT x 5 1\nyork ../a 5 {zeros}",
      "SUBMIT x 5 1\nyork a 1099511627777 {zeros}",
      "SUBMIT x 5 1\nyork a 5 {zeros}00",
      "SUBMIT x 5 1\nyork empty 0 {zeros}",
      "SUBMIT x 5 1\nyork a upto 1099511627777",
      "SUBMIT x 5 1\nyork a upto -1",
      "SUBMIT x 5 1\nyork a upto",
      "SUBMIT x 5 1\nyork ../a upto 5",
      "LIMIT ../x 0",
      "x".repeat(2_000),
    )
    reply = write_bytes("ann", "{request}\n", 1s)
    expect reply.bytes() == "ERR bad_request\n" and reply.is_closed()
  })
}

test "of two different jobs that are submitted at once under one name, one is accepted" {
  with_server(() => {
    replies = simulate(only: [], () => tasks.map_index(2, i => {
      _ = ask("ann-{i}", "HELLO {token_of("ann")}")
      ask("ann-{i}", submission("monday", [entry("leeds", "a", i + 1)]))
    }))

    expect replies.sorted() == ["ERR exists", "OK"]
  })
}

test "a job that can't be saved isn't confirmed" {
  with_server(() => {
    sign_in("ann")
    set_disk_fault(:full)
    expect ask("ann", submission("monday", [entry("leeds", "a", 5)])) == "ERR down"
    set_disk_fault(:ok)
  })
}

test "only its planner can see a job" {
  with_server(() => {
    sign_in("ann")
    clients.submit("ann", "monday", [entry("leeds", "a", 0)])
    expect ask("ann", "STATUS monday")
      == "OK 3\nstatus released\nwaited 0 on_time\nfile leeds a 0/0 verified 0"

    sign_in("bo")
    expect ask("bo", "STATUS monday") == "ERR unknown_job"
  })
}

test "WAIT answers as soon as the job is released, and its files can then be fetched" {
  with_server(() => {
    sign_in("ann")
    clients.submit("ann", "monday", [entry("leeds", "a", 250), entry("leeds", "b", 0)])
    expect ask("ann", "FETCH monday leeds b") == "ERR not_released"

    began = Clock.monotonic()
    ((reply, waited), _) = tasks.all(
      () => (ask("ann", "WAIT monday"), Clock.monotonic() - began),
      () => upload("leeds", 4s),
    )
    expect reply.lines()[1] == "status released" and 2s < waited < 3200ms
    expect ask("ann", "WAIT monday") == reply

    expect ask("ann", "FETCH monday leeds a") == "OK 250\n{contents("a", 250)}"
    expect ask("ann", "FETCH monday leeds b") == "OK 0"
    expect ask("ann", "FETCH monday york a") == "ERR unknown_file"

    sign_in("bo")
    expect ask("bo", "FETCH monday leeds a") == "ERR unknown_job"
    expect ask("bo", "WAIT monday") == "ERR unknown_job"
  })
}

test "nothing of a bad copy is fetched" {
  with_server(() => {
    sign_in("ann")
    clients.submit("ann", "monday", [entry("hull", "a", 20)])
    _ = exchange("hull", hello("hull"))
    _ = exchange("hull", "DATA a 0 10\nXXXXXXXXXX")
    _ = exchange("hull", "DATA a 10 10\nXXXXXXXXXX")
    close("hull")

    _ = upload("hull", 3s)
    expect ask("ann", "FETCH monday hull a") == "OK 20\n{contents("a", 20)}"
  })
}

test "a shutdown isn't held up by a waiting planner or a connected warehouse" {
  with_server(() => {
    sign_in("ann")
    clients.submit("ann", "monday", [entry("leeds", "a", 250)])
    expect ask("ann", "WAIT monday") == ""
    _ = exchange("york", hello("york"))

    since = checkpoint()
    send_sigterm()
    expect since.exit_codes() == [0] and checkpoint().at - since.at < 1_500
  })
}

// This runs many times, with a crash, a power failure or a disk fault at each step of the upload.
test "whatever fails during an upload, the job is still released with the right bytes" {
  set_time_limit(120s)
  with_server(() => {
    sign_in("ann")
    clients.submit("ann", "monday", [entry("leeds", "a", 150), entry("leeds", "b", 20)])
    close("ann")
    _ = simulate(() => upload("leeds", 2s))

    _ = upload("leeds", 4s)
    power_loss()
    start([])
    sign_in("ann")
    expect ask("ann", "FETCH monday leeds a") == "OK 150\n{contents("a", 150)}"
    expect ask("ann", "FETCH monday leeds b") == "OK 20\n{contents("b", 20)}"
  })
}

test "a planner lists and deletes only its own jobs" {
  with_server(() => {
    sign_in("ann")
    clients.submit("ann", "tuesday", [entry("leeds", "a", 0)])
    clients.submit("ann", "monday", [entry("leeds", "a", 5)])

    sign_in("bo")
    expect ask("bo", "LIST") == "OK 0"
    expect ask("bo", "DELETE monday") == "ERR unknown_job"

    expect ask("ann", "LIST") == "OK 2\ntuesday released\nmonday waiting"
    expect ask("ann", "DELETE tuesday") == "OK"
    expect ask("ann", "LIST") == "OK 1\nmonday waiting"
  })
}

test "deleting a job ends a WAIT, and its credit can't fill a new job of the same name" {
  with_server(() => {
    sign_in("ann")
    clients.submit("ann", "monday", [entry("leeds", "a", 4)])
    _ = exchange("leeds", hello("leeds"))
    expect ask("waiter", "HELLO {token_of("ann")}\nWAIT monday") == "OK planner ann"

    expect ask("ann", "DELETE monday") == "OK"
    clients.submit("ann", "monday", [entry("york", "b", 4)])
    expect write_bytes("waiter", "", 2s).bytes() == "ERR unknown_job\n"

    expect exchange("leeds", "DATA a 0 4\nb000") == []
    expect ask("ann", "LIST") == "OK 1\nmonday waiting"
  })
}

// The same scene's steps come a few milliseconds apart from one run to the next, so two runs' times
// can't be compared. main.tests checks them against a model that no name or contents can affect.
fn without_times(reply: Str) -> Text {
  lines = reply.lines().map(line => {
    var words = line.split(' ').list()
    for i in 1..words.size {
      if words[i - 1] is "waited" | "verified" | "delay" { words[i] = "_" }
    }

    words.join(" ")
  })

  lines.join("\n")
}

// Everything that bo is sent, while ann has a job of this name with these files, and their jobs
// compete. Ann's job is released, and then deleted.
fn replies_to_bo(job: Str, first_file: Str, second_file: Str) -> List<Text> {
  var replies = List<Text>()
  with_server(() => {
    for planner in ["ann", "bo"] { sign_in(planner) }

    files = [entry("leeds", first_file, 120), entry("leeds", second_file, 30)]
    clients.submit("ann", job, files)
    replies.push(ask("bo", submission("monday", [entry("leeds", "a", 250)])))
    for stage in 0..4 {
      if stage == 1 { _ = upload("leeds", 1500ms) }
      if stage == 2 { _ = upload("leeds", 4s) }
      if stage == 3 {
        expect status("ann", job) == "status released" and ask("ann", "DELETE {job}") == "OK"
      }

      for request in [
        "LIST",
        "STATUS monday",
        "FETCH monday leeds a",
        "FETCH monday leeds s",
        "STATUS secret",
        "WAIT secret",
        "FETCH secret leeds s",
        "LIMIT secret 0",
        "DELETE secret",
        submission("secret", [entry("leeds", "s", 0)]),
        "DELETE secret",
      ] {
        replies.push(without_times(ask("bo", request)))
      }
    }
  })

  replies
}

// The sizes of another's files do show, in how long a job is `behind`.
test "nothing that a planner is sent depends on another's job names, file names or contents" {
  replies = replies_to_bo("other", "x", "y")
  expect replies.any(reply => reply.contains("behind uplink leeds"))
  expect replies.has("OK 250\n{contents("a", 250)}")
  others = replies_to_bo(each("secret", "monday"), each("a", "s"), "t")
  expect others.size == replies.size
  for at, reply in others { expect reply == replies[at] }
}

// Changes a byte wherever the store's tables have this text.
fn damage_tables(text: Str) {
  damaged = scenarios.main_host().edit_disk(disk => {
    var count = 0
    for path in disk.files.keys() {
      at = disk.files[path].find_bytes(text) else continue
      if not path.ends_with(".table") { continue }
      disk.files[path][at] ^= 1
      count += 1
    }

    count
  })

  expect damaged > 0
}

test "deleting a file that the disk has damaged doesn't stop the server" {
  sim.allow_panics(3)  // That's how the store ends a read that fails.
  with_server(() => {
    sign_in("ann")
    clients.submit("ann", "monday", [entry("leeds", "a", 100)])
    _ = upload("leeds", 2s)
    wait(24h, jumps: 10)  // By then, the store has moved the file from its journal to a table.
    damage_tables("a000")

    close("ann")
    sign_in("ann")
    reply = write_bytes("ann", "FETCH monday leeds a\n", 1s)
    expect reply.is_closed() and "OK 100\n".bytes.starts_with(reply.bytes())
    close("ann")
    sign_in("ann")

    since = checkpoint()
    expect ask("ann", "DELETE monday") == "OK"
    wait(15s)
    expect since.exit_codes() == [] and since.was_logged("can't remove discarded files")
    expect ask("ann", "LIST") == "OK 0"
  })
}
