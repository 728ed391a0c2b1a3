import tasks
import server/scenarios { close, power_loss, set_disk_fault, start, write_bytes }
import ./clients { ask, sign_in, submission, token_of, with_server }

with scenarios

test "nothing is run for a client that hasn't signed in" {
  with_server(() => {
    (line, refusal) =
      each(("HELLO guess", "ERR bad_token\n"), ("SUBMIT monday 0 1", "ERR bad_request\n"))
    reply = write_bytes("stranger", "{line}\nHELLO {token_of("ann")}\n", 1s)
    expect reply.bytes() == refusal and reply.is_closed()
  })
}

test "a job can be submitted again, but not changed, even after a power failure" {
  with_server(() => {
    sign_in("ann")
    expect ask("ann", submission("monday", [("leeds", "a", 5)])) == "OK"

    power_loss()
    start([])
    close("ann")
    sign_in("ann")
    expect ask("ann", submission("monday", [("leeds", "a", 6)])) == "ERR exists"
    expect ask("ann", submission("monday", [("leeds", "a", 5)])) == "OK"

    sign_in("bo")
    expect ask("bo", submission("monday", [("leeds", "a", 6)])) == "OK"
  })
}

test "a job has to name known warehouses and different files" {
  with_server(() => {
    sign_in("ann")
    expect ask("ann", submission("x", [("paris", "a", 5)])) == "ERR unknown_warehouse"
    expect ask("ann", submission("x", [("york", "a", 5), ("york", "a", 6)])) == "ERR repeated_file"
    expect ask("ann", submission("x", [("york", "a", 5), ("hull", "a", 6)])) == "OK"
  })
}

test "a malformed request closes the connection" {
  with_server(() => {
    sign_in("ann")
    zeros = "0".repeat(64)
    request = each(
      "SUBMIT x 5 0",
      "SUBMIT x 5 101",
      "SUBMIT x -5 1",
      "SUBMIT x 99999999999999999999 1",
      "SUBMIT x 5 1\nyork ../a 5 {zeros}",
      "SUBMIT x 5 1\nyork a 1099511627777 {zeros}",
      "SUBMIT x 5 1\nyork a 5 {zeros}00",
      "SUBMIT x 5 1\nyork empty 0 {zeros}",
      "x".repeat(2_000),
    )
    reply = write_bytes("ann", "{request}\n", 1s)
    expect reply.bytes() == "ERR bad_request\n" and reply.is_closed()
  })
}

test "of two different jobs that are submitted at once under one name, one is accepted" {
  with_server(() => {
    replies = simulate(only: [], () => tasks.map_index(2, i => {
      _ = ask("ann-{i}", "HELLO {token_of("ann")}")
      ask("ann-{i}", submission("monday", [("leeds", "a", i + 1)]))
    }))

    expect replies.sorted() == ["ERR exists", "OK"]
  })
}

test "a job that can't be saved isn't confirmed" {
  with_server(() => {
    sign_in("ann")
    set_disk_fault(:full)
    expect ask("ann", submission("monday", [("leeds", "a", 5)])) == "ERR down"
    set_disk_fault(:ok)
  })
}

test "only its planner can see a job" {
  with_server(() => {
    sign_in("ann")
    expect ask("ann", submission("monday", [("leeds", "a", 0)])) == "OK"
    expect ask("ann", "STATUS monday")
      == "OK 3\nstatus released\nwaited 0 on_time\nfile leeds a 0/0 verified 0"

    sign_in("bo")
    expect ask("bo", "STATUS monday") == "ERR unknown_job"
  })
}
