// Scenes in which a planner books a file, and its warehouse describes it.
import server/scenarios { close, power_loss, start, wait, write_bytes }
import ./clients { ask, description, hello, sign_in, status, submission_of, upload, with_links }

with scenarios

// A scene takes 100 ms to read a reply, so shorter intervals are left to test/load.py.
const links = `
  {"interval_ms": 1000, "server_limit": 15000, "warehouses": [
    {"name": "leeds", "limit": 10000}, {"name": "york", "limit": 10000}, {"name": "hull", "limit": 1}
  ]}
  `

const leeds_stock = "leeds stock upto 500000"

fn with_planners(scene: fn()) {
  with_links(links, () => {
    for planner in ["ann", "bo"] { sign_in(planner) }

    scene()
  })
}

fn submit(planner: Str, job: Str, lines: [Text], wait_limit: Duration = 1h) {
  expect ask(planner, submission_of(job, lines, wait_limit)) == "OK"
}

// The `file` lines of a job's report, without their times.
fn files(planner: Str, job: Str) -> List<Text> {
  ask(planner, "STATUS {job}").lines().filter(it => it.starts_with("file ")).map(line => {
    var words = line.words().list()
    if words.get(4) == "verified" { words[5] = "T" }
    words[1..].join(" ")
  })
}

// The causes in one of ann's jobs' accounts, in alphabetical order.
fn causes(job: Str) -> List<Text> {
  lines = ask("ann", "STATUS {job}").lines().map(line => line.words().list())
  lines.filter(words => words[0] == "delay").map(words => words[2..].join(" ")).sorted()
}

fn connect(warehouse: Str) {
  expect ask(warehouse, hello(warehouse).trim_end()) == "OK warehouse {warehouse}"
}

// Sends text on a warehouse's connection, and returns the next lines, if any come in time.
fn send(warehouse: Str, text: Str, time: Duration = 1100ms) -> Text {
  write_bytes(warehouse, text, time).bytes().utf8_lossy()
}

fn restart() {
  power_loss()
  start([])
  for planner in ["ann", "bo"] {
    close(planner)
    sign_in(planner)
  }
}

// ## Booking

test "a job can mix booked and ordinary files, and be submitted again but not changed" {
  with_planners(() => {
    york = "york {description("sales", 5)}"
    submit("ann", "plan", [leeds_stock, york, "hull empty upto 0"])
    restart()
    expect status("ann", "plan") == "status waiting"
    expect files("ann", "plan") == ["leeds stock 0/?", "york sales 0/5", "hull empty 0/?"]

    submit("ann", "plan", [leeds_stock, york, "hull empty upto 0"])
    other: Text = each("leeds stock upto 499999", "leeds {description("stock", 500_000)}")
    expect ask("ann", submission_of("plan", [other, york, "hull empty upto 0"])) == "ERR exists"
  })
}

test "a booking has to name a known warehouse and a different file, and fit the quota" {
  with_planners(() => {
    (line, reply) = each(
      ("paris stock upto 5", "ERR unknown_warehouse"),
      ("leeds stock upto 5", "ERR repeated_file"),
      ("york stock upto 1099511627776", "ERR over_quota"),
      ("york stock upto 500001", "ERR over_quota"),
      ("york stock upto 500000", "OK"),
    )
    expect ask("ann", submission_of("plan", [leeds_stock, line])) == reply
  })
}

// ## Describing

test "a warehouse is asked once on each connection, and only for its own booked files" {
  with_planners(() => {
    submit("ann", "plan", [leeds_stock, "leeds sales upto 5", "hull stock upto 5"])
    submit("bo", "plan", [leeds_stock])
    connect("york")
    for _ in 0..2 {
      connect("leeds")
      expect send("leeds", "") == "WANT stock\nWANT sales\n"
      expect send("leeds", "", 20s) == ""
      close("leeds")
    }

    expect send("york", "") == ""
  })
}

// ## Scheduling

test "a job that's waiting for a description gives way until it's overdue" {
  with_planners(() => {
    (wait_limit, order) = each((1h, "bbbbbaa"), (0s, "aabbbbb"))
    connect("leeds")
    submit("ann", "plan", ["york {description("a", 20_000)}", leeds_stock], wait_limit)
    submit("bo", "other", ["york {description("b", 50_000)}"])
    asked = upload("york", 8s)
    expect asked.map(it => it.name).join("") == order
    for at, credit in asked { expect credit.interval == at + 1 and credit.size == 10_000 }

    expect status("bo", "other") == "status released"
    expect causes("plan") == ["not_ready leeds", "starting"]

    close("leeds")
    wait(2s)
    expect causes("plan") == ["not_ready leeds", "offline leeds", "starting"]
  })
}
