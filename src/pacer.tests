// Scenes in which jobs compete, and the accounts that they're released with.
import tasks
import server/scenarios {
  checkpoint, close, kill, move_clock, set_disk_fault, start, wait, write_bytes_until,
}
import ./clients { ask, entry, sign_in, status, submission, submit, wait_until, with_server }
import ./players { connect, exchange, hello, sizes, upload }
import ./reports { expect_delays, interval_start, parse_reports, report_of }

with scenarios

// Returns the causes in one of ann's jobs' accounts, to the nearest second, leaving out any that
// round to nothing. It also checks that the exact times add up.
fn delays(job: Str) -> List<Text> {
  report = report_of("ann", job)
  expect report.adds_up()

  report.delays.filter_map(delay => {
    seconds = (delay.ms + 500) / 1_000
    if seconds == 0 or delay.cause == "starting" { none } else { "{seconds}s {delay.cause}" }
  })
}

fn with_ann(scene: fn()) {
  with_server(() => {
    sign_in("ann")
    scene()
  })
}

test "a smaller job overtakes a larger one, whose account says so" {
  with_ann(() => {
    submit("ann", "large", [entry("leeds", "a", 450)])
    (asked, _) = tasks.all(
      () => upload("leeds", 8s),
      () => {
        wait(1s)
        submit("ann", "small", [entry("leeds", "b", 200)])
      },
    )

    expect asked.map(credit => credit.name).join("") == "abbaaaa"
    expect delays("large") == ["4s bottleneck uplink leeds", "2s behind uplink leeds"]
    expect delays("small") == ["1s bottleneck uplink leeds"]
  })
}

test "a stream of small jobs overtakes a large one only until its limit, even if the clock is set back" {
  with_ann(() => {
    submit("ann", "large", [entry("leeds", "a", 400)], wait_limit: 3s)
    (asked, _) = tasks.all(
      () => upload("leeds", 9s),
      () => {
        for i in 0..8 {
          submit("ann", "small-{i}", [entry("leeds", "b", 100)])
          if i == 5 { move_clock(-1h) }
          wait(700ms)
        }
      },
    )

    expect asked.map(credit => credit.name).join("")[..8] == "bbbaaaab"
    expect report_of("ann", "large").timing == "overdue"
  })
}

test "an account tells an offline warehouse from a slow one" {
  with_ann(() => {
    submit("ann", "monday", [entry("york", "a", 5)])
    wait(3s)
    credits = exchange("york", hello("york"))
    wait(6s)
    _ = exchange("york", credits[0].answer())
    expect delays("monday") == ["5s awaiting york", "3s offline york", "1s bottleneck uplink york"]

    // A job's account is closed when it's released.
    report = ask("ann", "STATUS monday")
    submit("ann", "tuesday", [entry("hull", "a", 5)])
    wait(3s)
    expect ask("ann", "STATUS monday") == report
  })
}

test "an account includes the time that the server was down, and the upload resumes after it" {
  with_ann(() => {
    submit("ann", "monday", [entry("leeds", "a", 400)])
    expect sizes(upload("leeds", 1500ms), "a") == [100, 100]
    kill()
    wait(59s)
    start([])

    expect upload("leeds", 3s).map(credit => Int(credit.offset)) == [200, 300]
    close("ann")
    sign_in("ann")
    expect delays("monday") == ["60s server_down", "2s bottleneck uplink leeds"]
  })
}

test "an outage is still put down to the server if the disk is full when it starts again" {
  with_ann(() => {
    submit("ann", "monday", [entry("leeds", "a", 400)])
    _ = upload("leeds", 1500ms)
    kill()
    wait(57s)
    set_disk_fault(:full)
    start([])
    wait(2500ms)
    set_disk_fault(:ok)
    wait(5s)  // The store takes a while to try the disk again.

    close("ann")
    sign_in("ann")
    submit("ann", "tuesday", [entry("leeds", "b", 1)])
    _ = upload("leeds", 5s)
    expect status("ann", "monday") == "status released"
    expect delays("monday") == [
      "62s server_down",
      "3s offline leeds",
      "2s bottleneck uplink leeds",
      "1s behind uplink leeds",
    ]
    expect not ask("ann", "STATUS tuesday").contains("server_down")
  })
}

// Sends the requests together, as ann, and returns all of the replies.
fn ask_all(requests: [Text]) -> Text {
  sign_in("ann")
  text = (requests + ["STATUS nothing\n"]).join("\n")
  reply = write_bytes_until("ann", text, 30s, it => it.bytes().ends_with("ERR unknown_job\n"))
  close("ann")
  reply.bytes().utf8_lossy()
}

// Starts the server on a disk where each sync takes 200 ms, and kills it partway through one.
// Returns whether it had begun to listen.
fn crash_while_starting(syncs: Int) -> Bool {
  since = checkpoint()
  set_disk_fault(:slow(200ms))
  _ = tasks.all(
    () => start([]),
    () => {
      wait(200ms * syncs + 100ms)
      kill()
    },
  )

  set_disk_fault(:ok)
  since.output().contains("listening")
}

// The outage takes two changes to save, for 500 jobs and then 100. Each start gets one sync further
// than the last, so one of them crashes between the two.
test "an outage is in every job's account, wherever the server crashes while it's saving that" {
  set_time_limit(120s)
  with_server(() => {
    jobs = List.filled_by(600, i => "job-{i}")
    _ = ask_all(jobs.map(job => submission(job, [entry("leeds", "a", 5)])))
    wait(2s)

    var syncs = 0, before = List.filled(600, 0), has_listened = false
    while not has_listened {
      kill()
      killed_at = Clock.monotonic()
      wait(10s)
      has_listened = crash_while_starting(syncs)
      start([])
      down = (Clock.monotonic() - killed_at).ms()
      syncs += 1
      wait(2s)

      replies = ask_all(jobs.map(job => "STATUS {job}")).trim_suffix("ERR unknown_job\n")
      times = parse_reports(replies).map(report => report.time_on("server_down"))
      expect times.size == 600

      // It also takes in the interval before the outage and the one after, with their saves.
      for job, time in times {
        expect down <= time - before[job] <= down + 2_050
        before[job] = time
      }
    }
  })
}

test "time that the server spends with a full disk isn't put down to a warehouse's uplink" {
  with_ann(() => {
    submit("ann", "monday", [entry("leeds", "a", 400)])
    _ = upload("leeds", 1500ms)
    set_disk_fault(:full)
    wait(20s)
    set_disk_fault(:ok)
    wait(5s)  // The store takes a while to try the disk again.

    _ = upload("leeds", 4s)
    expect status("ann", "monday") == "status released"
    expect delays("monday") == ["20s server_late", "5s offline leeds", "3s bottleneck uplink leeds"]
  })
}

test "whatever the order of events, no interval's credit is over a limit, and every job is released" {
  with_ann(() => {
    submit("ann", "one", [entry("leeds", "a", 170), entry("york", "b", 130), entry("hull", "c", 7)])
    submit(
      "ann",
      "two",
      [entry("york", "d", 90), entry("hull", "e", 25), entry("york", "f", 33)],
      wait_limit: 2s,
    )
    submit("ann", "three", [entry("leeds", "g", 111)])
    asked = simulate(only: [], () => tasks.map(["leeds", "york", "hull"], name => upload(name, 7s)))

    for interval in 0..10 {
      used = asked.map(all => all.filter(it => it.interval == interval).sum(it => it.size))
      expect used[0] <= 100 and used[1] <= 100 and used[2] <= 10 and used.sum() <= 150
    }

    expect asked.sum(all => all.sum(it => it.size)) == 566
    for job in ["one", "two", "three"] {
      expect status("ann", job) == "status released"
      _ = delays(job)
    }
  })
}

// ## Accounts, to the millisecond

test "a job is starting until its first interval, and the last bytes' journey is its bottleneck's" {
  with_ann(() => {
    began = interval_start()
    early = each(20, 300, 700)
    wait_until(began, Duration.from_ms(2_000 - early))
    _ = tasks.all(
      () => submit("ann", "monday", [entry("york", "a", 5)]),
      () => {
        credits = exchange("york", hello("york"))
        wait_until(began, 2150ms)
        _ = exchange("york", credits[0].answer())
      },
    )

    charges = [(early, "starting"), (150, "bottleneck uplink york")]
    expect_delays("monday", charges.sorted_by(((ms, _)) => -ms))
  })
}

test "each interval is charged to what held the job up in it, down to a last few milliseconds" {
  with_ann(() => {
    began = interval_start()
    wait_until(began, 600ms)
    submit("ann", "monday", [entry("york", "a", 150)])

    wait_until(began, 3500ms)
    credits = exchange("york", hello("york")) + exchange("york", "")
    wait_until(began, 6030ms)
    _ = exchange("york", credits.map(credit => credit.answer()).join(""))

    expect_delays("monday", [
      (3_000, "offline york"),
      (2_000, "bottleneck uplink york"),
      (400, "starting"),
      (30, "awaiting york"),
    ])
  })
}

test "the server's link is blamed when it's the bottleneck, or when an earlier job fills it" {
  with_ann(() => {
    began = interval_start()
    for name in ["leeds", "york", "hull"] { connect(name) }

    wait_until(began, 1300ms)
    submit("ann", "first", [entry("leeds", "a", 150), entry("york", "b", 150)])
    wait_until(began, 1550ms)
    submit("ann", "second", [entry("hull", "c", 30)])

    wait_until(began, 6200ms)
    expect_delays("first", [
      (2_000, "bottleneck server"),
      (2_000, "awaiting leeds"),
      (700, "starting"),
    ])
    expect_delays("second", [
      (2_000, "behind server"),
      (2_000, "bottleneck uplink hull"),
      (450, "starting"),
    ])
  })
}

test "a job's waiting goes on, and it reaches its limit, when the clock is set back" {
  with_ann(() => {
    began = interval_start()
    wait_until(began, 500ms)
    submit("ann", "monday", [entry("york", "a", 5)], wait_limit: 4s)
    wait_until(began, 1001ms)
    move_clock(each(-2s, -30s, -1h))

    // The interval in which the clock was set back isn't counted.
    wait_until(began, 6200ms)
    expect report_of("ann", "monday").timing == "overdue"
    expect_delays("monday", [(4_000, "offline york"), (500, "starting")])
  })
}

// ## A server that falls behind

type Trouble = full_disk | slow_disk | paused | clock_forward

fn suffer(trouble: Trouble, time: Duration) {
  match trouble {
    :full_disk => set_disk_fault(:full)
    :slow_disk => set_disk_fault(:slow(time / 4))
    :paused => scenarios.main_host().pause(time)
    :clock_forward => move_clock(time)
  }

  wait(time)
  set_disk_fault(:ok)
}

// Leeds's uplink carries these two jobs in six intervals. One more may be lost with the trouble,
// and an interval can run a tenth over.
test "however the server falls behind, a link is only blamed for the time that it needed" {
  set_time_limit(120s)
  with_ann(() => {
    submit("ann", "first", [entry("leeds", "a", 200)])
    submit("ann", "second", [entry("leeds", "b", 400)])
    (trouble, start_time) = (each(Trouble.all), each(1300ms, 3800ms))
    _ = tasks.all(
      () => {
        for _ in 0..3 { _ = upload("leeds", 12s) }
      },
      () => {
        wait(start_time)
        suffer(trouble, 16s)
      },
    )

    report = report_of("ann", "second")
    expect report.status == "released" and 5_000 <= report.time_on("uplink leeds") <= 7_700

    // The shortest hold-up is one save of 4 s.
    expect report.time_on("server_late") >= 2_900
  })
}

// ## The spacing of intervals

type Upset = slow_disk | clock_forward | clock_back | restart

test "intervals are never closer than their length, and lost time isn't made up for" {
  with_ann(() => {
    submit("ann", "large", [entry("leeds", "a", 3_000)])
    before = upload("leeds", 1500ms)
    upset = each(Upset.all)
    match upset {
      :slow_disk => set_disk_fault(:slow(2500ms))
      :clock_forward => move_clock(1m)
      :clock_back => move_clock(-1m)
      :restart => {
        kill()
        start([])
      }
    }

    upset_at = Clock.monotonic()
    (after, _) = tasks.all(
      () => upload("leeds", 9s),
      () => {
        wait(3s)
        set_disk_fault(:ok)
      },
    )

    // A scene looks for replies every 5 ms, so it can see one that much late.
    times = (before + after).map(credit => credit.at)
    for i in 1..times.size { expect times[i] - times[i - 1] >= 995ms }
    expect upset is not :restart or after[0].at - upset_at >= 995ms
    expect after.size >= if upset is :slow_disk { 5 } else { 9 }
  })
}
