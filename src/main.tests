// Runs the whole server beside a plain model, through drawn jobs, limits, connections and answers.
// Every WANT and CREDIT line, status and delay has to be the model's.
import random
import server/scenarios { close, wait, write_bytes }
import ./clients { ask, contents, description, entry, sign_in, submit, wait_until, with_server }
import ./players { hello }
import ./reports { interval_start, parse_report, Report }
import ./plain { PlainJob }

with scenarios

const names: List<Text> = ["leeds", "york", "hull"]
const limits: List<Int> = [100, 100, 10, 150]  // and then the server's

// `size` is 0 while a booked file is undescribed.
data ModelFile {
  warehouse: Int,
  name: Text,
  size: Int,
  asked: Int = 0,
  received: Int = 0,
  upto: Int? = none,
  is_described: Bool = true,
  was_wanted: Bool = false,   // on its warehouse's current connection
  was_doubted: Bool = false,  // If so, `was_wanted` is whether there's been a WANT since.
  bad_copies: Int = 0,
}

fn ModelFile.is_verified(self) -> Bool { @is_described and @received == @size }

data ModelJob {
  files: List<ModelFile>,
  submitted: Int,
  limit: Int,
  deadline: Int,  // when it reached its limit, or will
  status: Text = "waiting",
  cause: Text = "starting",
  delays: Map<Text, Int> = Map(),
}

data Owed { job: Int, file: Int, offset: Int, size: Int, is_ignored: Bool = false }

// Times are in milliseconds since `began`, which is when the first interval did.
data Model {
  began: MonotonicTime,
  now: Int = 0,
  jobs: List<ModelJob> = [],
  is_connected: List<Bool> = [false, false, false],
  owed: List<List<Owed>> = [[], [], []],
  has_answered: List<Bool> = [false, false, false],  // on its current connection
  is_on_trial: List<Bool> = [false, false, false],
}

fn Model.pass_time(edit self, until: Int) {
  wait_until(@began, Duration.from_ms(until))
  @charge(until)
}

fn Model.charge(edit self, until: Int) {
  for edit job in @jobs {
    if job.status == "waiting" { job.delays.get_or_insert(job.cause, 0) += until - @now }
  }

  @now = until
}

// ## What the clients do

// The model's times can be a millisecond out, so no two jobs reach their limits that close
// together.
fn draw_limit(edit rng: random.Rng, job: Int) -> Int {
  seconds = if rng.below(2) == 0 { rng.below(5) } else { 3_600 }
  1_000 * seconds + 20 * (job * 7 % 16)
}

fn Model.submit(edit self, edit rng: random.Rng, has_bookings: Bool) {
  job = @jobs.size
  files = List.filled_by(1 + rng.below(3), file => {
    warehouse = rng.below(3)
    size = 1 + rng.below(3 * limits[warehouse])
    if has_bookings and rng.below(2) == 0 {
      ModelFile { warehouse, name: "b{file}", size: 0, upto: size, is_described: false }
    } else {
      ModelFile { warehouse, name: "j{job}f{file}", size }
    }
  })

  limit = draw_limit(edit rng, job)
  entries = files.map(file => match file.upto {
    some(max) => "{names[file.warehouse]} {file.name} upto {max}"
    none => entry(names[file.warehouse], file.name, Size(file.size))
  })

  submit("ann", "job-{job}", entries, Duration.from_ms(limit))
  @jobs.push(ModelJob { files, submitted: @now, limit, deadline: @now + limit })
}

fn Model.change_limit(edit self, edit rng: random.Rng, at: Int) {
  limit = draw_limit(edit rng, at)
  reply = ask("ann", "LIMIT job-{at} {limit}")
  edit job = @jobs[at]
  if job.status != "waiting" {
    expect reply == if job.status == "deleted" { "ERR unknown_job" } else { "ERR not_waiting" }
    return
  }

  expect reply == "OK"
  job.limit = limit
  if @now - job.submitted < limit {
    job.deadline = job.submitted + limit  // It's on time, even if it wasn't.
  } else if @now < job.deadline {
    job.deadline = @now  // It's overdue at once, behind those that already are.
  } else if job.deadline < job.submitted + limit {
    job.deadline = job.submitted + limit  // It's still overdue, but passed this limit later.
  }
}

fn Model.delete(edit self, job: Int) {
  expected = if @jobs[job].status == "deleted" { "ERR unknown_job" } else { "OK" }
  expect ask("ann", "DELETE job-{job}") == expected
  @jobs[job].status = "deleted"
}

fn Model.connect(edit self, warehouse: Int) {
  name = names[warehouse]
  expect ask(name, hello(name).trim_end()) == "OK warehouse {name}"
  @is_connected[warehouse] = true
  for edit job in @jobs {
    for edit file in job.files {
      if file.warehouse == warehouse {
        file.was_wanted = false
        file.was_doubted = false
      }
    }
  }
}

fn Model.disconnect(edit self, warehouse: Int) {
  close(names[warehouse])
  @is_connected[warehouse] = false
  if not @has_answered[warehouse] and not @owed[warehouse].is_empty() {
    @is_on_trial[warehouse] = true
  }

  @has_answered[warehouse] = false
  for owed in replace(edit @owed[warehouse], []) {
    edit file = @jobs[owed.job].files[owed.file]
    file.asked = file.received
  }
}

fn ModelJob.release_if_complete(edit self) {
  if @status == "waiting" and @files.all(file => file.is_verified()) { @status = "released" }
}

// Returns a READY for a drawn size, whether or not any job wants it.
fn Model.describe(edit self, edit rng: random.Rng, warehouse: Int, name: Str) -> Text {
  size = if rng.below(8) == 0 { 0 } else { rng.below(limits[warehouse] * (1 + rng.below(2))) }
  for edit job in @jobs {
    if job.status != "waiting" { continue }
    edit file =
      job.files.first_where(it => it.warehouse == warehouse and it.name == name) else continue
    if file.is_described { continue }
    is_too_large = file.upto is some(max) and size > max
    if (size == 0 or is_too_large) and not (file.was_doubted and file.was_wanted) {
      file.was_doubted = true
      file.was_wanted = false
    } else if is_too_large {
      job.status = "failed too_large {names[warehouse]} {name}"
    } else {
      file.is_described = true
      file.size = size
      job.release_if_complete()
    }
  }

  "READY {description(name, Size(size))}\n"
}

// Sends descriptions before and between the answers. Each run of one kind is saved after the last,
// so they're sent far enough apart for the model to know when.
fn Model.describe_and_answer(edit self, edit rng: random.Rng, warehouse: Int) {
  first = rng.below(@owed[warehouse].size + 1)
  for count in [first, @owed[warehouse].size - first] {
    var text = ""
    for file in 0..3 {
      if rng.below(3) == 0 { text.add(@describe(edit rng, warehouse, "b{file}")) }
    }

    expect write_bytes(names[warehouse], text, 10ms).bytes().is_empty()
    @pass_time(@now + 25)
    @answer(edit rng, warehouse, count)
    @pass_time(@now + 25)
  }
}

// The warehouse has answered MISSING for a booked file.
fn Model.lose_copy(edit self, warehouse: Int, lost: Owed) {
  edit job = @jobs[lost.job]
  if job.status != "waiting" or lost.is_ignored { return }
  was = copy job.files[lost.file]
  job.files[lost.file] = ModelFile {
    warehouse,
    name: was.name,
    size: 0,
    upto: was.upto,
    is_described: false,
    bad_copies: was.bad_copies + 1,
  }

  if was.bad_copies == 2 { job.status = "failed missing {names[warehouse]} {was.name}" }
  for edit owed in @owed[warehouse] {
    if (owed.job, owed.file) == (lost.job, lost.file) { owed.is_ignored = true }
  }
}

// Answers a warehouse's oldest credits.
fn Model.answer(edit self, edit rng: random.Rng, warehouse: Int, count: Int) {
  // Before it saves some of the answers that it's owed, the server waits 5 ms for the rest.
  if 0 < count < @owed[warehouse].size { @charge(@now + 5) }
  var text = ""
  for _ in 0..count {
    owed = @owed[warehouse].remove(0)
    @has_answered[warehouse] = true
    @is_on_trial[warehouse] = false
    file = copy @jobs[owed.job].files[owed.file]
    if file.upto is not none and rng.below(3) == 0 {
      text.add("MISSING {file.name} {owed.offset} {owed.size}\n")
      @lose_copy(warehouse, owed)
      continue
    }

    text.add("DATA {file.name} {owed.offset} {owed.size}\n")
    text.add(contents(file.name, owed.offset + owed.size)[owed.offset..])
    if owed.is_ignored { continue }
    @jobs[owed.job].files[owed.file].received += owed.size
    @jobs[owed.job].release_if_complete()
  }

  expect write_bytes(names[warehouse], text, 10ms).bytes().is_empty()
}

// ## What the server should do

// Returns the WANT lines that a warehouse should be sent in this interval.
fn Model.want(edit self, warehouse: Int) -> Text {
  var lines = List<Text>()
  for edit job in @jobs {
    if job.status != "waiting" { continue }
    for edit file in job.files {
      if file.warehouse != warehouse or file.is_described or file.was_wanted { continue }
      file.was_wanted = true
      _ = lines.push_unique("WANT {file.name}\n")
    }
  }

  lines.join("")
}

// Shares out an interval, and returns the lines that each warehouse should be sent.
fn Model.share(edit self, interval: Int) -> List<Text> {
  room = List.filled_by(3, warehouse => {
    unanswered = @owed[warehouse].sum(owed => owed.size)
    limit = limits[warehouse]
    most_unanswered = if @is_on_trial[warehouse] { 1 } else { 4 * limit }
    if @is_connected[warehouse] { min(limit, most_unanswered - unanswered) } else { 0 }
  })

  var queue = List<PlainJob>()
  for at, edit job in @jobs {
    if job.status != "waiting" { continue }
    files = job.files
      .filter(file => file.asked < file.size)
      .map(file => plain.File { warehouse: file.warehouse, left: file.size - file.asked })
    undescribed = job.files.filter(file => not file.is_described).map(file => file.warehouse)
    if undescribed.first() is some(first) {
      job.cause = "{if @is_connected[first] { "not_ready" } else { "offline" }} {names[first]}"
    } else if files.is_empty() {
      job.cause = "awaiting {names[job.files.filter(it => it.received < it.size)[0].warehouse]}"
    }

    if not files.is_empty() {
      overdue_since = if @now >= job.deadline { job.deadline } else { none }
      queue.push(PlainJob {
        number: at,
        overdue_since,
        files,
        is_described: undescribed.is_empty(),
      })
    }
  }

  var lines: List<Text> = ["", "", ""]
  for turn in plain.share(limits, room + [limits[plain.server]], queue) {
    if turn.is_described { @jobs[turn.number].cause = @cause_of(turn) }
    edit job = @jobs[turn.number]
    var grants = turn.files.map(file => file.granted)
    for at, edit file in job.files {
      if file.asked == file.size { continue }
      size = grants.remove(0)
      if size == 0 { continue }
      lines[file.warehouse].add("CREDIT {interval} {file.name} {file.asked} {size}\n")
      @owed[file.warehouse].push(Owed { job: turn.number, file: at, offset: file.asked, size })
      file.asked += size
    }
  }

  lines
}

fn Model.cause_of(self, turn: PlainJob) -> Text {
  (reason, link) = turn.delay
  if reason is :lacks_room {
    return "{if @is_connected[link] { "awaiting" } else { "offline" }} {names[link]}"
  }

  // A trial holds a job up if others have taken its one byte, or a byte at a time is too slow.
  if reason is :behind {
    for file in turn.files {
      at = file.warehouse
      if @is_on_trial[at] and (at == link or turn.load(at) > turn.intervals(limits)) {
        return "awaiting {names[at]}"
      }
    }
  }

  "{reason.name} {if link == plain.server { "server" } else { "uplink {names[link]}" }}"
}

// The server's clock counts whole milliseconds, so each time can be one out.
fn expect_report(report: Report, job: ModelJob) {
  expect report.status == job.status
  expect report.timing == if report.waited_ms < job.limit { "on_time" } else { "overdue" }
  expect report.causes() == job.delays.keys().sorted()
  expect report.delays.map(delay => -delay.ms).is_sorted()
  for delay in report.delays { expect (delay.ms - job.delays[delay.cause]).abs() <= 1 }
}

// Each second has an interval, time to read its credit, and a turn for each client.
fn expect_the_model(seed: u64, has_bookings: Bool, changes_limits: Bool = false) {
  with_server(() => {
    sign_in("ann")
    var rng = random.new(seed), model = Model { began: interval_start() }
    crashes_until = List.filled_by(3, _ => if rng.below(3) == 0 { rng.below(12) } else { 0 })
    for second in 0..16 {
      start = second * 1_000
      model.pass_time(start + 450)
      if changes_limits and second >= 3 and rng.below(3) > 0 {
        model.pass_time(start + 460)  // No job reaches its limit by itself at this moment.
        model.change_limit(edit rng, rng.below(model.jobs.size))
      } else if second < 3 or rng.below(2) == 0 {
        model.submit(edit rng, has_bookings)
      } else if rng.below(4) == 0 {
        model.delete(rng.below(model.jobs.size))
      }

      for warehouse in 0..3 {
        model.pass_time(start + 600 + 130 * warehouse)
        is_stalled = (seed >> warehouse) % 4 == 0 and 3 < second < 11
        if not model.is_connected[warehouse] {
          if rng.below(3) > 0 { model.connect(warehouse) }
        } else if second < crashes_until[warehouse] {
          model.disconnect(warehouse)
          model.connect(warehouse)
        } else if rng.below(12) == 0 {
          model.disconnect(warehouse)
        } else if not is_stalled and rng.below(4) > 0 {
          if has_bookings {
            model.describe_and_answer(edit rng, warehouse)
          } else {
            model.answer(edit rng, warehouse, model.owed[warehouse].size)
          }
        }
      }

      model.pass_time(start + 1_000)
      for warehouse, lines in model.share(second + 2) {
        if not model.is_connected[warehouse] { continue }
        expect write_bytes(names[warehouse], "", 10ms).bytes().utf8_lossy()
          == model.want(warehouse) + lines
      }
    }

    // The reports are asked for together, once the last interval is saved and before the next.
    wait(20ms)
    kept =
      List.filled_by(model.jobs.size, at => at).filter(at => model.jobs[at].status != "deleted")
    reports =
      ask("ann", kept.map(at => "STATUS job-{at}\n").join("") + "LIST").split_text("OK ").list()
    expect reports.size == kept.size + 2
    for i, at in kept { expect_report(parse_report(reports[i + 1]), model.jobs[at]) }
  })
}

test "the server's credit, releases and accounts are the model's" (seed: u64) {
  set_time_limit(120s)
  expect_the_model(seed, has_bookings: false)
}

test "so are its WANT lines and failures, when files are booked, described and lost" (seed: u64) {
  set_time_limit(120s)
  expect_the_model(seed, has_bookings: true)
}

test "they're still the model's when limits are raised and lowered" (
  seed: u64,
  has_bookings: Bool,
) {
  set_time_limit(120s)
  expect_the_model(seed, has_bookings, changes_limits: true)
}
