// Reads jobs' reports, for the scenes.
import server/scenarios { wait }
import ./clients { ask, entry, number, submit }

pub data Delay { ms: Int, cause: Text }

// `timing` is "on_time" or "overdue". `files` and `delays` are in the order of their lines.
pub data Report {
  status: Text,
  waited_ms: Int,
  timing: Text,
  files: List<Text>,  // with T in place of each time
  delays: List<Delay>,
}

// Takes a whole reply to STATUS or WAIT.
pub fn parse_report(reply: Str) -> Report {
  lines = reply.lines().map(line => line.words().list())
  ["waited", waited, timing] = lines[2] else panic("not a report")
  expect lines[1][0] == "status"

  var files = List<Text>(), delays = List<Delay>()
  for words in lines[3..] {
    match words {
      ["file", warehouse, name, progress, "verified", _, ..] =>
        files.push(([warehouse, name, progress, "verified", "T"] + words[6..]).join(" "))
      ["file", ..] => files.push(words[1..].join(" "))
      ["delay", ms, ..] => delays.push(Delay { ms: number(ms), cause: words[2..].join(" ") })
      else => panic("a report has no other lines")
    }
  }

  Report { status: lines[1][1..].join(" "), waited_ms: number(waited), timing, files, delays }
}

// Takes several of those replies, one after another.
pub fn parse_reports(replies: Str) -> List<Report> {
  replies.split_text("OK ").list()[1..].map(reply => parse_report(reply))
}

// The planner has to have signed in.
pub fn report_of(planner: Str, job: Str) -> Report { parse_report(ask(planner, "STATUS {job}")) }

pub fn files(planner: Str, job: Str) -> List<Text> { report_of(planner, job).files }

// In alphabetical order.
pub fn Report.causes(self) -> List<Text> { @delays.map(delay => delay.cause).sorted() }

// The time for all causes that end with these words.
pub fn Report.time_on(self, words: Str) -> Int {
  @delays.filter(delay => delay.cause.ends_with(words)).sum(delay => delay.ms)
}

pub fn Report.adds_up(self) -> Bool { @delays.sum(delay => delay.ms) == @waited_ms }

// ## For a scene in which ann has signed in

pub fn causes(job: Str) -> List<Text> { report_of("ann", job).causes() }

// Expects just these causes in a job's account, in this order. The server's clock counts whole
// milliseconds, so each time can be one out.
pub fn expect_delays(job: Str, expected: [(Int, Str)]) {
  delays = report_of("ann", job).delays
  expect delays.map(delay => delay.cause) == expected.map(((_, cause)) => Text(cause))
  for at, delay in delays { expect (delay.ms - expected[at].0).abs() <= 1 }
}

// Finds when an interval began, from a job that's then deleted: a waiting job's report is as of the
// last interval.
pub fn interval_start() -> MonotonicTime {
  submitted = Clock.monotonic()
  submit("ann", "probe", [entry("hull", "p", 1)])
  wait(900ms)
  waited_ms = report_of("ann", "probe").waited_ms
  expect ask("ann", "DELETE probe") == "OK"
  submitted + Duration.from_ms(waited_ms)
}
