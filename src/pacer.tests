// Scenes in which jobs compete, and the accounts that they're released with.
import tasks
import server/scenarios { close, kill, move_clock, start, wait }
import ./clients {
  ask, exchange, hello, number, sign_in, sizes, status, submission, upload, with_server,
}

with scenarios

// Returns the causes in one of ann's jobs' accounts, to the nearest second, leaving out any that
// round to nothing. It also checks that the exact times add up.
fn delays(job: Str) -> List<Text> {
  lines = ask("ann", "STATUS {job}").lines().map(line => line.words().list())
  charges = lines.filter(words => words[0] == "delay")
  expect charges.sum(words => number(words[1])) == number(lines[2][1])

  charges.filter_map(words => {
    seconds = (number(words[1]) + 500) / 1_000
    if seconds == 0 or words[2] == "starting" { none } else { "{seconds}s {words[2..].join(" ")}" }
  })
}

fn submit(job: Str, files: [(Str, Str, Size)], wait_limit: Duration = 1h) {
  expect ask("ann", submission(job, files, wait_limit)) == "OK"
}

fn with_ann(scene: fn()) {
  with_server(() => {
    sign_in("ann")
    scene()
  })
}

test "a smaller job overtakes a larger one, whose account says so" {
  with_ann(() => {
    submit("large", [("leeds", "a", 450)])
    (asked, _) = tasks.all(
      () => upload("leeds", 8s),
      () => {
        wait(1s)
        submit("small", [("leeds", "b", 200)])
      },
    )

    expect asked.map(credit => credit.name).join("") == "abbaaaa"
    expect delays("large") == ["4s bottleneck uplink leeds", "2s behind uplink leeds"]
    expect delays("small") == ["1s bottleneck uplink leeds"]
  })
}

test "a stream of small jobs overtakes a large one only until its limit, even if the clock is set back" {
  with_ann(() => {
    submit("large", [("leeds", "a", 400)], wait_limit: 3s)
    (asked, _) = tasks.all(
      () => upload("leeds", 9s),
      () => {
        for i in 0..8 {
          submit("small-{i}", [("leeds", "b", 100)])
          if i == 5 { move_clock(-1h) }
          wait(700ms)
        }
      },
    )

    expect asked.map(credit => credit.name).join("")[..8] == "bbbaaaab"
    expect ask("ann", "STATUS large").lines()[2].ends_with(" overdue")
  })
}

test "an account tells an offline warehouse from a slow one" {
  with_ann(() => {
    submit("monday", [("york", "a", 5)])
    wait(3s)
    credits = exchange("york", hello("york"))
    wait(6s)
    _ = exchange("york", credits[0].answer())
    expect delays("monday") == ["5s awaiting york", "3s offline york", "1s bottleneck uplink york"]

    // A job's account is closed when it's released.
    report = ask("ann", "STATUS monday")
    submit("tuesday", [("hull", "a", 5)])
    wait(3s)
    expect ask("ann", "STATUS monday") == report
  })
}

test "an account includes the time that the server was down, and the upload resumes after it" {
  with_ann(() => {
    submit("monday", [("leeds", "a", 400)])
    expect sizes(upload("leeds", 1500ms), "a") == [100, 100]
    kill()
    wait(59s)
    start([])

    expect upload("leeds", 3s).map(credit => Int(credit.offset)) == [200, 300]
    close("ann")
    sign_in("ann")
    expect delays("monday") == ["60s server_down", "2s bottleneck uplink leeds"]
  })
}

test "whatever the order of events, no interval's credit is over a limit, and every job is released" {
  with_ann(() => {
    submit("one", [("leeds", "a", 170), ("york", "b", 130), ("hull", "c", 7)])
    submit("two", [("york", "d", 90), ("hull", "e", 25), ("york", "f", 33)], wait_limit: 2s)
    submit("three", [("leeds", "g", 111)])
    asked = simulate(only: [], () => tasks.map(["leeds", "york", "hull"], name => upload(name, 7s)))

    for interval in 0..10 {
      used = asked.map(all => all.filter(it => it.interval == interval).sum(it => it.size))
      expect used[0] <= 100 and used[1] <= 100 and used[2] <= 10 and used.sum() <= 150
    }

    expect asked.sum(all => all.sum(it => it.size)) == 566
    for job in ["one", "two", "three"] {
      expect status("ann", job) == "status released"
      _ = delays(job)
    }
  })
}
