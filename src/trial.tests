// Scenes in which a warehouse's connection ends before it has answered its credit.
import random
import tasks
import server/scenarios { close, set_disk_fault, start, wait, write_bytes }
import ./clients { ask, contents, entry, sign_in, status, submit, with_links }
import ./players { exchange, hello, upload, Asked }
import ./reports { causes, report_of }

with scenarios

// Either of leeds and york can fill the server's link. A scene takes 100 ms to read a reply, so
// shorter intervals are left to test/load.py.
const links = `
  {"interval_ms": 1000, "server_limit": 10000, "warehouses": [
    {"name": "leeds", "limit": 10000}, {"name": "york", "limit": 10000}, {"name": "hull", "limit": 1}
  ]}
  `

// Starts the server with ann's job, which is called plan.
fn with_plan(scene: fn(), wait_limit: Duration = 1h) {
  with_links(links, () => {
    sign_in("ann")
    submit("ann", "plan", [entry("leeds", "stock", 100_000)], wait_limit)
    scene()
  })
}

// For that long, leeds drops each connection at its first credit and signs in again at once.
fn keep_crashing(time: Duration) -> List<Asked> {
  until = Clock.monotonic() + time
  var asked = List<Asked>()
  while Clock.monotonic() < until {
    asked.extend(exchange("leeds", hello("leeds")))
    close("leeds")
  }

  asked
}

fn ranges(asked: [Asked]) -> List<Text> { asked.map(it => "{it.name} {it.offset} {it.size}") }

// The time for each cause in the account of one of ann's jobs.
fn account(job: Str) -> Map<Text, Int> {
  Map.of(report_of("ann", job).delays, delay => (delay.cause, delay.ms))
}

test "a warehouse that keeps reconnecting doesn't stop another's job, overdue or not" {
  wait_limit = each(1h, 0s)
  with_plan(wait_limit: wait_limit, () => {
    sign_in("bo")
    submit("bo", "other", [entry("york", "stock", 150_000)], wait_limit)
    (leeds, york) = tasks.all(() => keep_crashing(20s), () => upload("york", 20s))

    expect status("bo", "other") == "status released"
    expect york.all(credit => credit.interval < leeds[0].interval + 17)
    expect ranges(leeds[..1]) == ["stock 0 10000"]
    expect Set.of(ranges(leeds[1..])) == Set.of(["stock 0 1"])
  })
}

test "a warehouse has its limit back once it answers, and its crashes aren't put down to its uplink" {
  with_plan(() => {
    _ = keep_crashing(50s)
    expect status("ann", "plan") == "status waiting"  // A planner can only be idle for a minute.
    asked = upload("leeds", 12s)
    expect ranges(asked[..2]) == ["stock 0 1", "stock 1 10000"]
    expect asked[1].interval == asked[0].interval + 1
    expect ask("ann", "FETCH plan leeds stock") == "OK 100000\n{contents("stock", 100_000)}"

    delays = account("plan")
    expect delays.keys().sorted() == ["awaiting leeds", "bottleneck uplink leeds", "starting"]
    expect delays["bottleneck uplink leeds"] <= 11_000 and delays["awaiting leeds"] >= 49_000
  })
}

test "a connection that replaces a silent one is asked for one byte, and no more until it answers" {
  with_plan(() => {
    expect ranges(exchange("old", hello("leeds"))) == ["stock 0 10000"]
    expect ranges(exchange("leeds", hello("leeds"))) == ["stock 0 1"]

    var before = account("plan")
    expect write_bytes("leeds", "", 20s).bytes().is_empty()
    after = account("plan")
    expect after["awaiting leeds"] >= (before.get("awaiting leeds") else 0) + 20_000
    before["awaiting leeds"] = after["awaiting leeds"]
    expect after == before
  })
}

test "MISSING ends a trial too" {
  with_plan(() => {
    _ = exchange("old", hello("leeds"))
    expect ranges(exchange("leeds", hello("leeds"))) == ["stock 0 1"]
    expect exchange("leeds", "MISSING stock 0 1\n") == []
    expect status("ann", "plan") == "status failed missing leeds stock"

    submit("ann", "next", [entry("leeds", "sales", 100_000)])
    expect ranges(exchange("leeds", ""))[0] == "sales 0 10000"
  })
}

test "a connection that answered something starts no trial" {
  with_plan(() => {
    first = exchange("leeds", hello("leeds"))
    expect ranges(first) == ["stock 0 10000"]
    expect ranges(exchange("leeds", first[0].answer())) == ["stock 10000 10000"]
    close("leeds")
    expect ranges(exchange("leeds", hello("leeds"))) == ["stock 10000 10000"]
  })
}

test "a connection that never had credit starts no trial" {
  with_links(links, () => {
    for _ in 0..3 {
      expect exchange("leeds", hello("leeds")) == []
      close("leeds")
    }

    expect exchange("leeds", hello("leeds")) == []
    sign_in("ann")
    submit("ann", "plan", [entry("leeds", "stock", 100_000)])
    expect ranges(exchange("leeds", ""))[0] == "stock 0 10000"
  })
}

test "a restart ends a trial" {
  with_plan(() => {
    expect ranges(keep_crashing(2s)).last() == "stock 0 1"
    start([])
    expect ranges(exchange("leeds", hello("leeds"))) == ["stock 0 10000"]
  })
}

test "an answer counts even if the disk is too slow or full to save it before its connection ends" {
  with_plan(() => {
    if each(false, true) { _ = keep_crashing(2s) }
    credit = exchange("old", hello("leeds"))[0]
    set_disk_fault(each(:slow(600ms), :full))
    _ = write_bytes("old", credit.answer(), 10ms)
    _ = write_bytes("leeds", hello("leeds"), 10ms)
    set_disk_fault(:ok)
    expect exchange("leeds", "")[0].size == 10_000
  })
}

test "every job that a trial holds up shows it, whoever has the byte or the server's link" {
  with_plan(() => {
    _ = keep_crashing(2s)
    for (job, size) in [("first", Size(1)), ("second", Size(1))] {
      submit("ann", job, [entry("leeds", job, size)])
    }

    _ = keep_crashing(3s)
    expect causes("second") == ["awaiting leeds", "starting"]

    // Leeds is away for an interval, and then york's job takes all of the server's link.
    for job in ["first", "second"] { expect ask("ann", "DELETE {job}") == "OK" }
    submit("ann", "small", [entry("york", "stock", 40_000)])
    wait(1s)
    _ = tasks.all(() => keep_crashing(5s), () => upload("york", 5s))
    expect status("ann", "small") == "status released"
    expect causes("plan")
      == ["awaiting leeds", "bottleneck uplink leeds", "offline leeds", "starting"]
  })
}

// ## Any warehouse that never answers

// What a broken client does next, once it has been sent credit or has tired of waiting for some.
type Antic = stay | drop | sign_in_again | send_nonsense | send_part_and_drop | drop_twice

// Plays leeds, which never gives a whole answer. Its connections are numbered from 1.
data Broken { connections: Int = 0, asked: List<Asked> = [], has_lost_credit: Bool = false }

fn Broken.connection(self) -> Text { "leeds-{@connections}" }

fn Broken.connect(edit self) {
  @has_lost_credit = not @asked.is_empty()
  @connections += 1
  @asked.extend(exchange(@connection(), hello("leeds")))
}

fn Broken.act(edit self, antic: Antic) {
  match antic {
    :stay => return @asked.extend(exchange(@connection(), ""))
    :sign_in_again => return @connect()
    :drop => {}
    :send_nonsense => _ = write_bytes(@connection(), "DATA stock 7 0\n", 10ms)
    :send_part_and_drop => if @asked.last() is some(credit) {
      _ = write_bytes(@connection(), "DATA {credit.name} {credit.offset} {credit.size}\n", 10ms)
    }
    :drop_twice => {
      close(@connection())
      @connections += 1
      _ = write_bytes(@connection(), hello("leeds"), 10ms)
    }
  }

  close(@connection())
  @connect()
}

// Bo's job needs 15 intervals of the server's link. Leeds can waste four, and a few bytes. Each of
// ann's jobs needs more than one byte, so a trial always holds it up.
test "whatever a warehouse does without answering, it wastes little and its uplink isn't blamed" (
  seed: u64,
) {
  set_time_limit(120s)
  with_links(links, () => {
    var rng = random.new(seed), leeds = Broken {}
    for planner in ["ann", "bo"] { sign_in(planner) }

    jobs = List.filled_by(1 + rng.below(3), i => "plan-{i}")
    for job in jobs {
      size = Size(2 + rng.below(if rng.below(2) == 0 { 20 } else { 140_000 }))
      wait_limit = if rng.below(3) == 0 { 0s } else { 1h }
      submit("ann", job, [entry("leeds", job, size)], wait_limit)
    }

    submit("bo", "other", [entry("york", "stock", 150_000)])
    antics = List.filled_by(16, _ => Antic.all[rng.below(Antic.all.size)])
    (_, york) = tasks.all(
      () => {
        leeds.connect()
        var blamed: List<Int>? = none
        for antic in antics {
          leeds.act(antic)
          if not leeds.has_lost_credit { continue }
          times = jobs.map(job => report_of("ann", job).time_on("uplink leeds"))
          if blamed is some(before) { expect times == before }
          blamed = times
        }
      },
      () => upload("york", 22s),
    )

    expect leeds.asked.sum(credit => credit.size) <= 4 * 10_000 + leeds.connections
    expect status("bo", "other") == "status released"
    expect york.all(credit => credit.interval < york[0].interval + 15 + 5)
  })
}
