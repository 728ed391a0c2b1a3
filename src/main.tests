// Runs the whole server beside a plain model, through drawn jobs, connections and answers. Every
// CREDIT line, status and delay has to be the model's.
import random
import server/scenarios { close, wait, write_bytes }
import ./clients {
  ask, contents, hello, interval_start, number, sign_in, submission, wait_until, with_server,
}
import ./plain { PlainJob }

with scenarios

const names: List<Text> = ["leeds", "york", "hull"]
const limits: List<Int> = [100, 100, 10, 150]  // and then the server's

data ModelFile { warehouse: Int, name: Text, size: Int, asked: Int = 0, received: Int = 0 }

data ModelJob {
  files: List<ModelFile>,
  deadline: Int,
  status: Text = "waiting",
  cause: Text = "starting",
  delays: Map<Text, Int> = Map(),
}

data Owed { job: Int, file: Int, offset: Int, size: Int }

// Times are in milliseconds since `began`, which is when the first interval did.
data Model {
  began: MonotonicTime,
  now: Int = 0,
  jobs: List<ModelJob> = [],
  is_connected: List<Bool> = [false, false, false],
  owed: List<List<Owed>> = [[], [], []],
  has_answered: List<Bool> = [false, false, false],  // on its current connection
  is_on_trial: List<Bool> = [false, false, false],
}

fn Model.pass_time(edit self, until: Int) {
  wait_until(@began, Duration.from_ms(until))
  for edit job in @jobs {
    if job.status == "waiting" { job.delays.get_or_insert(job.cause, 0) += until - @now }
  }

  @now = until
}

// ## What the clients do

fn Model.submit(edit self, edit rng: random.Rng) {
  job = @jobs.size
  files = List.filled_by(1 + rng.below(3), file => {
    warehouse = rng.below(3)
    ModelFile { warehouse, name: "j{job}f{file}", size: 1 + rng.below(3 * limits[warehouse]) }
  })

  // The model's times can be a millisecond out, so no two jobs reach their limits that close
  // together.
  seconds = if rng.below(2) == 0 { rng.below(5) } else { 3_600 }
  wait_limit = Duration.from_seconds(seconds) + 20ms * (job * 7 % 16)
  entries = files.map(file => (names[file.warehouse][..], file.name[..], Size(file.size)))
  expect ask("ann", submission("job-{job}", entries, wait_limit)) == "OK"
  @jobs.push(ModelJob { files, deadline: @now + wait_limit.ms() })
}

fn Model.delete(edit self, job: Int) {
  expected = if @jobs[job].status == "deleted" { "ERR unknown_job" } else { "OK" }
  expect ask("ann", "DELETE job-{job}") == expected
  @jobs[job].status = "deleted"
}

fn Model.connect(edit self, warehouse: Int) {
  name = names[warehouse]
  expect ask(name, hello(name).trim_end()) == "OK warehouse {name}"
  @is_connected[warehouse] = true
}

fn Model.disconnect(edit self, warehouse: Int) {
  close(names[warehouse])
  @is_connected[warehouse] = false
  if not @has_answered[warehouse] and not @owed[warehouse].is_empty() {
    @is_on_trial[warehouse] = true
  }

  @has_answered[warehouse] = false
  for owed in replace(edit @owed[warehouse], []) {
    edit file = @jobs[owed.job].files[owed.file]
    file.asked = file.received
  }
}

// Answers all of a warehouse's credit.
fn Model.answer(edit self, warehouse: Int) {
  var text = ""
  for owed in replace(edit @owed[warehouse], []) {
    @has_answered[warehouse] = true
    @is_on_trial[warehouse] = false
    edit job = @jobs[owed.job]
    name = job.files[owed.file].name
    text.add("DATA {name} {owed.offset} {owed.size}\n")
    text.add(contents(name, owed.offset + owed.size)[owed.offset..])
    job.files[owed.file].received += owed.size
    if job.status == "waiting" and job.files.all(file => file.received == file.size) {
      job.status = "released"
    }
  }

  expect write_bytes(names[warehouse], text, 10ms).bytes().is_empty()
}

// ## What the server should do

// Shares out an interval, and returns the lines that each warehouse should be sent.
fn Model.share(edit self, interval: Int) -> List<Text> {
  room = List.filled_by(3, warehouse => {
    unanswered = @owed[warehouse].sum(owed => owed.size)
    limit = limits[warehouse]
    most_unanswered = if @is_on_trial[warehouse] { 1 } else { 4 * limit }
    if @is_connected[warehouse] { min(limit, most_unanswered - unanswered) } else { 0 }
  })

  var queue = List<PlainJob>()
  for at, edit job in @jobs {
    if job.status != "waiting" { continue }
    files = job.files
      .filter(file => file.asked < file.size)
      .map(file => plain.File { warehouse: file.warehouse, left: file.size - file.asked })
    if files.is_empty() {
      job.cause = "awaiting {names[job.files.filter(it => it.received < it.size)[0].warehouse]}"
    } else {
      overdue_since = if @now >= job.deadline { job.deadline } else { none }
      queue.push(PlainJob { number: at, overdue_since, files })
    }
  }

  var lines: List<Text> = ["", "", ""]
  for turn in plain.share(limits, room + [limits[plain.server]], queue) {
    cause = @cause_of(turn)
    edit job = @jobs[turn.number]
    job.cause = cause
    var grants = turn.files.map(file => file.granted)
    for at, edit file in job.files {
      if file.asked == file.size { continue }
      size = grants.remove(0)
      if size == 0 { continue }
      lines[file.warehouse].add("CREDIT {interval} {file.name} {file.asked} {size}\n")
      @owed[file.warehouse].push(Owed { job: turn.number, file: at, offset: file.asked, size })
      file.asked += size
    }
  }

  lines
}

fn Model.cause_of(self, turn: PlainJob) -> Text {
  (reason, link) = turn.delay
  if reason is :unready {
    return "{if @is_connected[link] { "awaiting" } else { "offline" }} {names[link]}"
  }

  // A trial holds a job up if others have taken its one byte, or a byte at a time is too slow.
  if reason is :behind {
    for file in turn.files {
      at = file.warehouse
      if @is_on_trial[at] and (at == link or turn.load(at) > turn.intervals(limits)) {
        return "awaiting {names[at]}"
      }
    }
  }

  "{reason.name} {if link == plain.server { "server" } else { "uplink {names[link]}" }}"
}

// The server's clock counts whole milliseconds, so each time can be one out.
fn expect_report(report: Str, job: ModelJob) {
  lines = report.lines()
  expect lines[1] == "status {job.status}"
  charges = lines.map(line => line.words().list()).filter(words => words[0] == "delay")
  expect charges.map(words => words[2..].join(" ")).sorted() == job.delays.keys().sorted()
  expect charges.map(words => -number(words[1])).is_sorted()
  for words in charges {
    expect (number(words[1]) - job.delays[words[2..].join(" ")]).abs() <= 1
  }
}

// Each second has an interval, time to read its credit, and a turn for each client.
test "the server's credit, releases and accounts are the model's" (seed: u64) {
  set_time_limit(120s)
  with_server(() => {
    sign_in("ann")
    var rng = random.new(seed), model = Model { began: interval_start() }
    crashes_until = List.filled_by(3, _ => if rng.below(3) == 0 { rng.below(12) } else { 0 })
    for second in 0..16 {
      start = second * 1_000
      model.pass_time(start + 450)
      if second < 3 or rng.below(2) == 0 {
        model.submit(edit rng)
      } else if rng.below(4) == 0 {
        model.delete(rng.below(model.jobs.size))
      }

      for warehouse in 0..3 {
        model.pass_time(start + 600 + 130 * warehouse)
        is_stalled = (seed >> warehouse) % 4 == 0 and 3 < second < 11
        if not model.is_connected[warehouse] {
          if rng.below(3) > 0 { model.connect(warehouse) }
        } else if second < crashes_until[warehouse] {
          model.disconnect(warehouse)
          model.connect(warehouse)
        } else if rng.below(12) == 0 {
          model.disconnect(warehouse)
        } else if not is_stalled and rng.below(4) > 0 {
          model.answer(warehouse)
        }
      }

      model.pass_time(start + 1_000)
      for warehouse, lines in model.share(second + 2) {
        if not model.is_connected[warehouse] { continue }
        expect write_bytes(names[warehouse], "", 10ms).bytes().utf8_lossy() == lines
      }
    }

    // The reports are asked for together, once the last interval is saved and before the next.
    wait(20ms)
    kept =
      List.filled_by(model.jobs.size, at => at).filter(at => model.jobs[at].status != "deleted")
    reports =
      ask("ann", kept.map(at => "STATUS job-{at}\n").join("") + "LIST").split_text("OK ").list()
    expect reports.size == kept.size + 2
    for i, at in kept { expect_report(reports[i + 1], model.jobs[at]) }
  })
}
