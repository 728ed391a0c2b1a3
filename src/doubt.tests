// Scenes in which a READY is empty or too large, and may be for an export that has been replaced.
import server/scenarios { close, kill, set_disk_fault, start, wait }
import ./clients { ask, checksum, contents, sign_in, status, submit }
import ./players { answers, connect, play, ready, send }
import ./reports { files }
import ./two_planners { with_planners }

with scenarios

// Leeds sends the text, and then answers for an export of that size until the server has no more to
// ask. The server mustn't send anything else.
fn answer_all(first: Str, size: Size) {
  _ = play("leeds", first, size, lines => {
    expect lines.lines().all(line => line.starts_with("WANT ") or line.starts_with("CREDIT "))
    lines == ""
  })
}

test "a READY for an export that has been replaced doesn't end a job that was booked since" {
  with_planners(() => {
    connect("leeds")
    submit("bo", "plan", ["leeds stock upto 10000"])
    expect send("leeds", "") == "WANT stock\n"
    submit("ann", "plan", ["leeds stock upto 2000"])
    (old_size, bad_copies) = each((Size(0), ""), (Size(5_000), " bad_copies 1"))
    var text = ready("stock", old_size)
    if each(false, true) { text.add(answers(send("leeds", ""), 1_000)) }
    answer_all(text, 1_000)

    (verified, digest) = ("leeds stock 1000/1000 verified T", "sha256 {checksum("stock", 1_000)}")
    expect files("ann", "plan") == ["{verified} {digest}"]
    expect files("bo", "plan") == ["{verified}{bad_copies} {digest}"]
    for planner in ["ann", "bo"] {
      expect ask(planner, "FETCH plan leeds stock") == "OK 1000\n{contents("stock", 1_000)}"
    }
  })
}

type Few = Int where 0 <= it <= 6

// Each booking has a `max`, and says whether an interval passes before the next step.
test "whatever an old READY says, each job ends as the file that's there deserves" (
  old_size: Few,
  size: Few,
  bookings: [(Few, Bool); 3],
) {
  with_planners(() => {
    connect("leeds")
    var wants = ""
    for job, (max_size, is_asked_for) in bookings {
      submit("ann", "plan-{job}", ["leeds stock upto {max_size}"])
      wants.add(send("leeds", "", if is_asked_for { 1100ms } else { 10ms }))
    }

    old_ready = "READY stock {old_size} {checksum("replaced", old_size)}\n"
    answer_all(old_ready + answers(wants, size), size)
    for job, (max_size, _) in bookings {
      if size > max_size {
        expect status("ann", "plan-{job}") == "status failed too_large leeds stock"
      } else {
        expect ask("ann", "FETCH plan-{job} leeds stock")
          == "OK {size}\n{contents("stock", size)}".trim_end()
      }
    }
  })
}

// Ann books a file, and leeds is asked for it.
fn with_want(scene: fn()) {
  with_planners(() => {
    connect("leeds")
    submit("ann", "plan", ["leeds stock upto 2000"])
    expect send("leeds", "") == "WANT stock\n"
    scene()
  })
}

// Sends the text, and expects it to bring one more WANT and do nothing else.
fn expect_doubted(text: Str) {
  before = files("ann", "plan")
  expect send("leeds", text) == "WANT stock\n" and send("leeds", "", 3s) == ""
  expect status("ann", "plan") == "status waiting" and files("ann", "plan") == before
}

test "an export that's really empty or too large counts once it has been asked for again" {
  with_want(() => {
    (first, second) = (each(Size(0), 2_001), each(Size(0), 2_001))
    expect_doubted(ready("stock", first).repeat(2))
    expect files("ann", "plan") == ["leeds stock 0/?"]

    expect send("leeds", ready("stock", second)) == ""
    if second == 0 {
      expect files("ann", "plan") == ["leeds stock 0/0 verified T sha256 {checksum("stock", 0)}"]
      expect ask("ann", "FETCH plan leeds stock") == "OK 0"
    } else {
      expect status("ann", "plan") == "status failed too_large leeds stock"
    }
  })
}

test "any other READY counts at once, even straight after one that didn't" {
  with_want(() => {
    before = each("", ready("stock", 0), ready("stock", 2_001))
    expect send("leeds", before + ready("stock", 2_000)) == "CREDIT 2 stock 0 2000\n"
  })
}

test "a new connection or a bad copy starts the doubt afresh" {
  with_want(() => {
    doubtful = ready("stock", each(0, 2_001))
    expect_doubted(doubtful)
    if each(false, true) {
      close("leeds")
      connect("leeds")
      expect send("leeds", "") == "WANT stock\n"
    } else {
      expect send("leeds", ready("stock", 4)).ends_with(" stock 0 4\n")
      expect send("leeds", "MISSING stock 0 4\n") == "WANT stock\n"
    }

    expect_doubted(doubtful)
    expect send("leeds", doubtful) == "" and status("ann", "plan") != "status waiting"
  })
}

test "so does a restart, even if the second WANT had been sent" {
  with_want(() => {
    expect_doubted(ready("stock", 0))
    kill()
    start([])
    for name in ["ann", "leeds"] { close(name) }
    sign_in("ann")
    connect("leeds")
    expect send("leeds", "") == "WANT stock\n"

    expect_doubted(ready("stock", 0))
    expect files("ann", "plan") == ["leeds stock 0/?"]
    expect send("leeds", ready("stock", 0)) == "" and status("ann", "plan") == "status released"
    expect ask("ann", "FETCH plan leeds stock") == "OK 0"
  })
}

test "a READY that confirms one job's file is still the first for a later job's" {
  with_want(() => {
    expect_doubted(ready("stock", 0))
    submit("bo", "plan", ["leeds stock upto 2000"])
    expect send("leeds", ready("stock", 0)) == "WANT stock\n"
    expect status("ann", "plan") == "status released" and files("bo", "plan") == ["leeds stock 0/?"]
  })
}

test "a READY that was read before the second WANT doesn't count, however long it takes to save" {
  with_want(() => {
    submit("bo", "plan", ["leeds stock upto 3000"])
    set_disk_fault(:slow(1500ms))
    expect send("leeds", ready("stock", 2_001).repeat(2), 2s).starts_with("WANT stock\n")
    set_disk_fault(:ok)
    wait(4s)
    expect files("bo", "plan")[0].starts_with("leeds stock 0/2001 ")
    expect status("ann", "plan") == "status waiting"
  })
}

test "a READY that changes no job doesn't wait for the disk, while a WANT overtakes the next" {
  with_want(() => {
    set_disk_fault(:slow(1500ms))
    expect send("leeds", ready("stock", 0), 10ms) == ""
    expect send("leeds", ready("stock", 0).repeat(each(1, 250)), 2s) == "WANT stock\n"
    set_disk_fault(:ok)
    wait(4s)
    expect files("ann", "plan") == ["leeds stock 0/?"]
  })
}
