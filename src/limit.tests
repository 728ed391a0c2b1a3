// Scenes in which a planner changes a waiting job's limit.
import tasks
import server/scenarios { close, kill, set_disk_fault, start, wait, write_bytes }
import ./clients { ask, checksum, contents, entry, sign_in, status, submission, submit, token_of }
import ./players { connect, exchange, ready, send, upload }
import ./reports { causes, files, parse_report, report_of }
import ./two_planners { restart, with_planners }

with scenarios

// Ann's job has the file a, and bo's has b.
fn big_file() -> Text { entry("leeds", "a", 100_000) }
fn small_file() -> Text { entry("leeds", "b", 50_000) }

fn timing(planner: Str, job: Str) -> Text { report_of(planner, job).timing }

// Answers a warehouse's credit at once. Expects all of its limit to go to each of these files in
// turn, from that interval on, and returns the offsets.
fn expect_credit(warehouse: Str, first_interval: Int, files: Str) -> List<Int> {
  List.filled_by(files.size, at => {
    credits = exchange(warehouse, "")
    expect credits.map(it => "{it.interval} {it.name} {it.size}")
      == ["{first_interval + at} {files[at..at + 1]} 10000"]
    expect send(warehouse, credits[0].answer(), 10ms) == ""
    Int(credits[0].offset)
  })
}

// ## Scheduling

test "a job whose limit is lowered is overdue at once, and goes first from the next interval" {
  with_planners(() => {
    connect("leeds")
    submit("ann", "big", [big_file()])
    submit("bo", "small", [small_file()])
    _ = expect_credit("leeds", 1, "bb")

    expect ask("ann", "LIMIT big 0") == "OK" and timing("ann", "big") == "overdue"
    _ = expect_credit("leeds", 3, "aaaaaaaaaabbb")
    expect status("ann", "big") == "status released" and status("bo", "small") == "status released"
    expect causes("big") == ["behind uplink leeds", "bottleneck uplink leeds", "starting"]
  })
}

test "a job whose limit is raised is on time again, and keeps what it has uploaded" {
  with_planners(() => {
    connect("leeds")
    submit("ann", "big", [big_file()], wait_limit: 0s)
    submit("bo", "small", [small_file()])
    _ = expect_credit("leeds", 1, "aa")

    expect ask("ann", "LIMIT big 3600000") == "OK" and timing("ann", "big") == "on_time"
    _ = expect_credit("leeds", 3, "bbbbb")
    expect expect_credit("leeds", 8, "aaaaaaaa")[0] == 20_000
    expect status("ann", "big") == "status released" and timing("ann", "big") == "on_time"
    expect ask("ann", "FETCH big leeds a") == "OK 100000\n{contents("a", 100_000)}"
  })
}

test "a job that's waiting for a description stops giving way, and isn't wanted again" {
  with_planners(() => {
    for warehouse in ["leeds", "york"] { connect(warehouse) }

    submit("ann", "a", [entry("york", "a", 20_000), "leeds stock upto 5"])
    submit("bo", "b", [entry("york", "b", 50_000)])
    _ = expect_credit("york", 1, "bb")

    expect ask("ann", "LIMIT a 0") == "OK"
    _ = expect_credit("york", 3, "aabbb")
    expect causes("a") == ["not_ready leeds", "starting"]
    expect send("leeds", "") == "WANT stock\n"
  })
}

test "lowering a limit doesn't take a job past one that's already overdue" {
  with_planners(() => {
    connect("leeds")
    submit("bo", "small", [small_file()], wait_limit: each(1h, 500ms))
    submit("ann", "big", [big_file()], wait_limit: 0s)
    _ = expect_credit("leeds", 1, "aa")

    expect ask("bo", "LIMIT small 0") == "OK" and timing("bo", "small") == "overdue"
    _ = expect_credit("leeds", 3, "aaaaaaaabbbbb")
  })
}

test "an overdue job keeps its place, unless its limit is raised past another job's" {
  with_planners(() => {
    connect("leeds")
    submit("ann", "big", [big_file()], wait_limit: 50ms)
    submit("bo", "small", [small_file()], wait_limit: 0s)
    _ = expect_credit("leeds", 1, "aa")

    (limit, order) = each((50, "aaaaaaaabbbbb"), (0, "aaaaaaaabbbbb"), (1_000, "bbbbbaaaaaaaa"))
    expect ask("ann", "LIMIT big {limit}") == "OK" and timing("ann", "big") == "overdue"
    _ = expect_credit("leeds", 3, order)
  })
}

// ## Replies

test "a new limit counts from submission, and the wait and its account carry on" {
  with_planners(() => {
    connect("leeds")
    submit("ann", "a", ["leeds stock upto 5"])
    wait(2s)
    var so_far = report_of("ann", "a").waited_ms, timings = List<Text>()
    expect ask("ann", "LIMIT a 3000") == "OK"
    for _ in 0..20 {
      report = report_of("ann", "a")
      expect report.waited_ms >= max(so_far, 2_000) and report.adds_up()
      expect report.timing == if report.waited_ms < 3_000 { "on_time" } else { "overdue" }
      so_far = report.waited_ms
      _ = timings.push_unique(report.timing)
    }

    expect timings == ["on_time", "overdue"]
  })
}

test "a LIMIT can be repeated, and a SUBMIT is still compared with the first" {
  with_planners(() => {
    submit("ann", "big", [big_file()])
    for _ in 0..2 { expect ask("ann", "LIMIT big 0") == "OK" }

    submit("ann", "big", [big_file()])
    expect timing("ann", "big") == "overdue"
    expect ask("ann", submission("big", [big_file()], wait_limit: 0s)) == "ERR exists"
  })
}

test "only its planner can change a job's limit, and only to one that SUBMIT allows" {
  with_planners(() => {
    submit("ann", "big", [big_file()])
    expect ask("bo", "LIMIT big 0") == "ERR unknown_job" and timing("ann", "big") == "on_time"

    submit("bo", "big", [big_file()])
    expect ask("bo", "LIMIT big 0") == "OK" and timing("ann", "big") == "on_time"
    expect ask("ann", "LIMIT big 72057594037927936") == "OK"
    wait(2s)
    expect timing("ann", "big") == "on_time" and timing("bo", "big") == "overdue"

    line = each("LIMIT big 72057594037927937", "LIMIT big -1", "LIMIT big", "LIMIT big 0 0")
    reply = write_bytes("ann", "{line}\n", 1s)
    expect reply.bytes() == "ERR bad_request\n" and reply.is_closed()
  })
}

test "a job that has been released or has failed keeps its limit" {
  with_planners(() => {
    connect("leeds")
    submit("ann", "done", [entry("leeds", "a", 4)])
    submit("ann", "lost", [entry("leeds", "b", 5)])
    _ = send("leeds", exchange("leeds", "")[0].answer() + "MISSING b 0 5\n", 10ms)

    for (job, ending) in [("done", "released"), ("lost", "failed missing leeds b")] {
      report = ask("ann", "STATUS {job}")
      expect report.lines()[1] == "status {ending}" and parse_report(report).timing == "on_time"
      expect ask("ann", "LIMIT {job} 0") == "ERR not_waiting"
      expect ask("ann", "STATUS {job}") == report
    }
  })
}

// ## Crashes, and requests at the same time

test "a new limit survives a kill, and the first SUBMIT can still be repeated" {
  with_planners(() => {
    connect("leeds")
    submit("ann", "big", [big_file()])
    submit("bo", "small", [small_file()])
    _ = expect_credit("leeds", 1, "bb")
    expect ask("ann", "LIMIT big 0") == "OK"
    kill()
    start([])

    for name in ["ann", "leeds"] { close(name) }
    sign_in("ann")
    expect timing("ann", "big") == "overdue"
    submit("ann", "big", [big_file()])
    connect("leeds")
    _ = expect_credit("leeds", 1, "aaaaaaaaaabbb")
  })
}

test "a job's description, uploads and place among overdue ones survive a power failure" {
  with_planners(() => {
    connect("leeds")
    submit("ann", "big", ["leeds a upto 100000"])
    _ = send("leeds", ready("a", 100_000), 10ms)
    _ = expect_credit("leeds", 1, "aa")
    submit("bo", "small", [small_file()], wait_limit: 0s)
    expect ask("ann", "LIMIT big 0") == "OK"
    restart()

    expect timing("ann", "big") == "overdue"
    expect files("ann", "big") == ["leeds a 20000/100000 sha256 {checksum("a", 100_000)}"]
    close("leeds")
    connect("leeds")
    _ = expect_credit("leeds", 1, "bbbbbaaaaaaaa")
    expect ask("ann", "FETCH big leeds a") == "OK 100000\n{contents("a", 100_000)}"
  })
}

test "a limit that can't be saved isn't confirmed" {
  with_planners(() => {
    submit("ann", "big", [big_file()])
    set_disk_fault(:full)
    expect ask("ann", "LIMIT big 0") == "ERR down"
    set_disk_fault(:ok)
  })
}

// This runs many times, with a crash, a power failure or a disk fault at each step.
test "whatever fails while a limit is changed, one that got OK is kept" {
  set_time_limit(120s)
  with_planners(() => {
    submit("ann", "big", [big_file()])
    reply = simulate(() => ask("ann", "LIMIT big 0"))
    restart()
    expect timing("ann", "big") == "overdue" or reply != "OK"
    submit("ann", "big", [big_file()])
  })
}

test "limits that are changed on two connections during an upload lose none of it" {
  with_planners(() => {
    submit("ann", "plan", [entry("hull", "a", 3)])
    set_disk_fault(:slow(50ms))
    (asked, _) = simulate(
      only: [],
      () => tasks.all(
        () => upload("hull", 4s),
        () => tasks.map([0, 3_600_000], limit => {
          expect ask("ann-{limit}", "HELLO {token_of("ann")}") == "OK planner ann"
          var reply = ask("ann-{limit}", "LIMIT plan {limit}")
          while reply == "OK" { reply = ask("ann-{limit}", "LIMIT plan {limit}") }
          expect reply == "ERR not_waiting"
        }),
      ),
    )

    expect asked.map(credit => Int(credit.offset)) == [0, 1, 2]
    expect ask("ann", "FETCH plan hull a") == "OK 3\n{contents("a", 3)}"
  })
}

test "a LIMIT that races a job's last answer either counts or is refused" {
  with_planners(() => {
    connect("leeds")
    submit("ann", "plan", [entry("leeds", "a", 4)])
    answer = exchange("leeds", "")[0].answer()
    (_, reply) = simulate(
      only: [],
      () => tasks.all(() => send("leeds", answer, 10ms), () => ask("ann", "LIMIT plan 0")),
    )

    expect status("ann", "plan") == "status released"
    expect reply == if timing("ann", "plan") == "overdue" { "OK" } else { "ERR not_waiting" }
  })
}
