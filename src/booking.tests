// Scenes in which a planner books a file, and its warehouse describes it.
import codec
import sha256
import tasks
import server/scenarios { close, set_disk_fault, wait, write_bytes, write_bytes_until }
import ./clients { ask, checksum, contents, entry, status, submission, submit }
import ./players { connect, exchange, hello, ready, send, upload }
import ./reports { causes, files, report_of }
import ./two_planners { restart, with_planners }

with scenarios

const leeds_stock = "leeds stock upto 500000"

// ## Booking

test "a job can mix booked and ordinary files, and be submitted again but not changed" {
  with_planners(() => {
    york = entry("york", "sales", 5)
    submit("ann", "plan", [leeds_stock, york, "hull empty upto 0"])
    restart()
    expect status("ann", "plan") == "status waiting"
    expect files("ann", "plan") == ["leeds stock 0/?", "york sales 0/5", "hull empty 0/?"]

    submit("ann", "plan", [leeds_stock, york, "hull empty upto 0"])
    other: Text = each("leeds stock upto 499999", entry("leeds", "stock", 500_000))
    expect ask("ann", submission("plan", [other, york, "hull empty upto 0"])) == "ERR exists"
  })
}

test "a booking has to name a known warehouse and a different file, and fit the quota" {
  with_planners(() => {
    (line, reply) = each(
      ("paris stock upto 5", "ERR unknown_warehouse"),
      ("leeds stock upto 5", "ERR repeated_file"),
      ("york stock upto 1099511627776", "ERR over_quota"),
      ("york stock upto 500001", "ERR over_quota"),
      ("york stock upto 500000", "OK"),
    )
    expect ask("ann", submission("plan", [leeds_stock, line])) == reply
  })
}

// ## Describing

test "a warehouse is asked once on each connection, and only for its own booked files" {
  with_planners(() => {
    submit("ann", "plan", [leeds_stock, "leeds sales upto 5", "hull stock upto 5"])
    submit("bo", "plan", [leeds_stock])
    connect("york")
    for _ in 0..2 {
      connect("leeds")
      expect send("leeds", "") == "WANT stock\nWANT sales\n"
      expect send("leeds", "", 20s) == ""
      close("leeds")
    }

    expect send("york", "") == ""
  })
}

test "booked files wait to be described, and then finish together" {
  with_planners(() => {
    for warehouse in ["leeds", "york"] { connect(warehouse) }

    submit("ann", "plan", [leeds_stock, "york stock upto 500000"])
    for warehouse in ["leeds", "york"] { expect send(warehouse, "") == "WANT stock\n" }

    expect send("leeds", "", 20s) == "" and send("york", "", 10ms) == ""
    expect files("ann", "plan") == ["leeds stock 0/?", "york stock 0/?"]
    expect causes("plan") == ["not_ready leeds", "starting"]

    sizes = [("leeds", Size(100_000)), ("york", Size(20_000))]
    _ = tasks.map(sizes, ((warehouse, size)) => {
      var text = ready("stock", size)
      for at in 0..10 {
        credits = exchange(warehouse, text)
        expect credits.map(it => [it.interval, it.offset, it.size])
          == [[22 + at, at * size / 10, size / 10]]
        text = credits[0].answer()
      }

      expect send(warehouse, text) == ""
    })

    expect files("ann", "plan")[0]
      == "leeds stock 100000/100000 verified T sha256 {checksum("stock", 100_000)}"
    for (warehouse, size) in sizes {
      expect ask("ann", "FETCH plan {warehouse} stock") == "OK {size}\n{contents("stock", size)}"
    }
  })
}

test "a description is for its own warehouse's file, in the jobs that it fits, and isn't remembered" {
  with_planners(() => {
    submit("ann", "plan", ["leeds stock upto 100000"])
    submit("bo", "plan", ["leeds stock upto 99999"])
    connect("york")
    expect send("york", ready("stock", 5)) == ""
    for planner in ["ann", "bo"] { expect files(planner, "plan") == ["leeds stock 0/?"] }

    _ = send("leeds", hello("leeds") + ready("stock", 100_000), 10ms)
    wait(1s)
    expect status("bo", "plan") == "status waiting"
    _ = send("leeds", ready("stock", 100_000), 10ms)
    expect status("bo", "plan") == "status failed too_large leeds stock"
    expect files("bo", "plan") == ["leeds stock 0/?"]
    close("leeds")
    _ = upload("leeds", 12s)
    expect status("ann", "plan") == "status released"

    connect("leeds")
    submit("ann", "next", ["leeds stock upto 100000"])
    expect send("leeds", "") == "WANT stock\n"
    expect files("ann", "next") == ["leeds stock 0/?"]
    _ = send("leeds", "READY stock 7 {checksum("stock", 7).upper_ascii()}\n", 10ms)
    restart()
    expect files("ann", "next") == ["leeds stock 0/7 sha256 {checksum("stock", 7)}"]
  })
}

test "a job that's submitted while a description is being saved doesn't get it" {
  with_planners(() => {
    connect("leeds")
    submit("ann", "plan", [leeds_stock])
    expect send("leeds", "") == "WANT stock\n"
    set_disk_fault(:slow(300ms))
    _ = send("leeds", ready("stock", 4), 10ms)
    submit("bo", "plan", [leeds_stock])
    set_disk_fault(:ok)
    expect send("leeds", "") == "WANT stock\nCREDIT 2 stock 0 4\n"
    expect files("ann", "plan") == ["leeds stock 0/4 sha256 {checksum("stock", 4)}"]
    expect files("bo", "plan") == ["leeds stock 0/?"]
  })
}

test "a booking holds its largest size of the quota until it's verified" {
  with_planners(() => {
    submit("ann", "a", ["leeds stock upto 600000"])
    expect ask("ann", submission("b", ["york stock upto 400001"])) == "ERR over_quota"
    _ = send("leeds", hello("leeds") + ready("stock", 100_000), 10ms)
    expect ask("ann", submission("b", ["york stock upto 400001"])) == "ERR over_quota"
    close("leeds")
    _ = upload("leeds", 11s)

    expect status("ann", "a") == "status released"
    expect ask("ann", submission("b", ["york stock upto 900001"])) == "ERR over_quota"
    submit("ann", "b", ["york stock upto 900000"])
    submit("ann", "a", ["leeds stock upto 600000"])
    expect ask("ann", submission("a", [entry("leeds", "stock", 100_000)])) == "ERR exists"
  })
}

test "a bad READY ends its connection, and an empty file is released with no credit" {
  with_planners(() => {
    submit("ann", "plan", ["leeds stock upto 0", "leeds sales upto 0"])
    zeros = "0".repeat(64)
    line = each(
      "READY stock 0 {zeros}",
      "READY unwanted 1099511627777 {zeros}",
      "READY stock 5 {zeros}00",
      "READY ../stock 5 {zeros}",
      "READY stock upto 5",
      "READY",
    )
    connect("leeds")
    expect send("leeds", ready("sales", 0)) == "WANT stock\nWANT sales\n"
    reply = write_bytes("leeds", "{ready("sales", 0)}{line}\n", 200ms)
    expect reply.bytes() == "ERR bad_request\n" and reply.is_closed()
    expect status("ann", "plan") == "status waiting"

    close("leeds")
    connect("leeds")
    expect send("leeds", ready("stock", 0)) == "WANT stock\n"
    began = Clock.monotonic()
    _ = tasks.all(
      () => {
        expect ask("ann", "WAIT plan").lines()[1] == "status released"
        expect Clock.monotonic() - began < 500ms
      },
      () => {
        wait(200ms)
        expect send("leeds", ready("stock", 0)) == ""
      },
    )

    expect ask("ann", "FETCH plan leeds stock") == "OK 0"
  })
}

test "a READY can come between answers, and the first for a file is the one that counts" {
  with_planners(() => {
    ordinary = ["a", "b"].map(name => entry("leeds", name, 4))
    submit("ann", "plan", ordinary + ["leeds c upto 9", "leeds d upto 9", "leeds e upto 9"])
    credits = exchange("leeds", hello("leeds") + ready("d", 0))
    text =
      ready("c", 4) + ready("c", 10) + credits[0].answer() + ready("d", 0) + credits[1].answer()
    cut = each(0, 3, 80, 170, 175, 250)
    expect send("leeds", text[..cut], 20ms) == ""
    expect send("leeds", text[cut..]) == "CREDIT 2 c 0 4\n"
    expect files("ann", "plan") == [
      "leeds a 4/4 verified T",
      "leeds b 4/4 verified T",
      "leeds c 0/4 sha256 {checksum("c", 4)}",
      "leeds d 0/0 verified T sha256 {checksum("d", 0)}",
      "leeds e 0/?",
    ]
  })
}

test "a file's name and contents may look like the protocol" {
  with_planners(() => {
    (ordinary, booked) = ("READY x 0 0\n", "MISSING upto 0 17")
    digests = [ordinary, booked].map(it => codec.hex(sha256.sha256(it)))
    connect("leeds")
    submit("ann", "plan", ["leeds READY 12 {digests[0]}", "leeds upto upto 100"])
    expect send("leeds", "") == "WANT upto\nCREDIT 1 READY 0 12\n"
    expect send("leeds", "READY upto 17 {digests[1]}\nDATA READY 0 12\n{ordinary}")
      == "CREDIT 2 upto 0 17\n"
    expect send("leeds", "DATA upto 0 17\n{booked}") == ""

    expect files("ann", "plan")
      == ["leeds READY 12/12 verified T", "leeds upto 17/17 verified T sha256 {digests[1]}"]
    expect send("ann", "FETCH plan leeds READY\n") == "OK 12\n{ordinary}"
    expect send("ann", "FETCH plan leeds upto\n") == "OK 17\n{booked}"
  })
}

test "a READY neither prevents a trial nor ends one" {
  with_planners(() => {
    connect("leeds")
    submit("ann", "plan", [leeds_stock])
    expect send("leeds", "") == "WANT stock\n"
    expect send("leeds", ready("stock", 100_000)) == "CREDIT 2 stock 0 10000\n"
    expect send("leeds", ready("stock", 100_000), 10ms) == ""
    close("leeds")

    connect("leeds")
    expect send("leeds", "") == "CREDIT 3 stock 0 1\n"
    expect send("leeds", ready("stock", 100_000), 20s) == ""
    longest = report_of("ann", "plan").delays[0]
    expect longest.cause == "awaiting leeds" and longest.ms >= 19_900
  })
}

// ## Scheduling

test "a job that's waiting for a description gives way until it's overdue" {
  with_planners(() => {
    (wait_limit, order) = each((1h, "bbbbbaa"), (0s, "aabbbbb"))
    connect("leeds")
    submit("ann", "plan", [entry("york", "a", 20_000), leeds_stock], wait_limit)
    submit("bo", "other", [entry("york", "b", 50_000)])
    asked = upload("york", 8s)
    expect asked.map(it => it.name).join("") == order
    for at, credit in asked { expect credit.interval == at + 1 and credit.size == 10_000 }

    expect status("bo", "other") == "status released"
    expect causes("plan") == ["not_ready leeds", "starting"]

    close("leeds")
    wait(2s)
    expect causes("plan") == ["not_ready leeds", "offline leeds", "starting"]
  })
}

// ## A file that's exported again

test "a file that's replaced partway is described again, and the job's other files are kept" {
  with_planners(() => {
    submit("ann", "plan", [leeds_stock, entry("york", "sales", 5)])
    _ = upload("york", 1s)
    for warehouse in ["leeds", "york"] { connect(warehouse) }

    var text = ready("stock", 100_000)
    for _ in 0..3 { text = exchange("leeds", text)[0].answer() }

    expect send("leeds", text + ready("stock", 25_000), 10ms) == ""
    expect files("ann", "plan")[0] == "leeds stock 30000/100000 sha256 {checksum("stock", 100_000)}"
    wait(6s)
    credits = exchange("leeds", "")
    expect credits.size == 4
    missing = credits.map(it => it.missing())
    expect send("leeds", missing.join("")) == "WANT stock\n"
    expect files("ann", "plan") == ["leeds stock 0/? bad_copies 1", "york sales 5/5 verified T"]

    text = ready("stock", 25_000)
    for _ in 0..3 { text = exchange("leeds", text)[0].answer() }

    expect send("leeds", text) == "" and send("york", "") == ""
    expect files("ann", "plan")[0]
      == "leeds stock 25000/25000 verified T bad_copies 1 sha256 {checksum("stock", 25_000)}"
    expect ask("ann", "FETCH plan leeds stock") == "OK 25000\n{contents("stock", 25_000)}"
  })
}

test "a booked file is wanted three times, and its last bad copy says why the job failed" {
  with_planners(() => {
    connect("leeds")
    submit("ann", "plan", [leeds_stock])
    (corrupt, missing) = ("DATA stock 0 4\nstoc", "MISSING stock 0 4\n")
    (last_answer, fault) = each((corrupt, "corrupt"), (missing, "missing"))
    var reply = send("leeds", "")
    for answer in [each(corrupt, missing), corrupt, last_answer] {
      expect reply == "WANT stock\n"
      expect exchange("leeds", "READY stock 4 {"0".repeat(64)}\n").size == 1
      reply = send("leeds", answer, 3s)
    }

    expect reply == "" and status("ann", "plan") == "status failed {fault} leeds stock"
    expect files("ann", "plan") == ["leeds stock 0/? bad_copies 3"]
  })
}

test "a READY that comes straight after a bad copy describes the next one" {
  with_planners(() => {
    submit("ann", "plan", [leeds_stock])
    _ = exchange("leeds", hello("leeds") + ready("stock", 20_000))
    _ = exchange("leeds", "")
    text = "MISSING stock 0 10000\n{ready("stock", 4)}MISSING stock 10000 10000\n"
    expect send("leeds", text) == "CREDIT 3 stock 0 4\n"
    expect files("ann", "plan") == ["leeds stock 0/4 bad_copies 1 sha256 {checksum("stock", 4)}"]
  })
}

// ## Crashes

// This runs many times, with a crash, a power failure or a disk fault at each step.
test "whatever fails while a file is described and uploaded, it's released with the right bytes" {
  set_time_limit(120s)
  with_planners(() => {
    submit("ann", "plan", [leeds_stock])
    _ = simulate(() => upload("leeds", 1500ms, export_size: 20))
    _ = upload("leeds", 4s, export_size: 20)
    restart()
    expect files("ann", "plan") == ["leeds stock 20/20 verified T sha256 {checksum("stock", 20)}"]
    expect ask("ann", "FETCH plan leeds stock") == "OK 20\n{contents("stock", 20)}"
  })
}

// Whether a job in each of the four changes that describe them shows its description.
fn are_described() -> List<Bool> {
  tasks
    .map(["ann", "bo"], planner => {
      reports = ask(planner, "STATUS job-0\nSTATUS job-999").lines()
      reports.filter(it => it.starts_with("file ")).map(it => not it.ends_with("0/?"))
    })
    .flat_map(it => it)
}

test "one READY describes 2,000 jobs' files, and a crash partway loses none that was shown" {
  set_time_limit(120s)
  with_planners(() => {
    requests = List.filled_by(1_000, i => submission("job-{i}", ["leeds stock upto 10"]) + "\n")
    for planner in ["ann", "bo"] {
      _ = write_bytes_until(planner, requests.join(""), 30s, it => it.bytes().size == 3_000)
    }

    connect("leeds")
    expect send("leeds", "") == "WANT stock\n"
    set_disk_fault(:slow(300ms))
    _ = send("leeds", ready("stock", 10), 10ms)
    saves = each(0, 1, 2, 6)
    wait(300ms * saves + 50ms)
    shown = are_described()
    expect shown.count(it => it) == min(saves, 4)

    restart()
    for at, is_described in are_described() { expect is_described or not shown[at] }

    close("leeds")
    _ = upload("leeds", 5s, export_size: 10)
    for planner in ["ann", "bo"] { expect ask(planner, "LIST").count(" released") == 1_000 }
  })
}
