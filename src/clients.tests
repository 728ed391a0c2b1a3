// Helpers for the scenes, which run the real main on a simulated network, disk and clock.
import codec
import sha256
import server/scenarios { wait, write_bytes }
import ./main

// With intervals of a second, a limit is also a rate in bytes a second.
const usual_links = `
  {"interval_ms": 1000, "server_limit": 150, "warehouses": [
    {"name": "leeds", "limit": 100}, {"name": "york", "limit": 100}, {"name": "hull", "limit": 10}
  ]}
  `

pub fn token_of(name: Str) -> Text { "the-secret-token-of-{name}" }

fn tokens(names: [Str]) -> Text { names.map(name => "{name}:{token_of(name)}").join(",") }

pub fn with_server(scene: fn()) { with_links(usual_links, scene) }

// `links` has to list leeds, york and hull.
pub fn with_links(links: Str, scene: fn()) {
  settings = [
    "PLANNERS={tokens(["ann", "bo"])}",
    "WAREHOUSES={tokens(["leeds", "york", "hull"])}",
    "--listen",
    "127.0.0.1:8090",
    "--links",
    "links.json",
    "--quota",
    "1000000",
  ]
  scenarios.run(main.main, settings: settings, files: [("links.json", links)], scene)
}

// Sends a request on the named connection, which stays open. Returns the reply without its last
// newline, or "" if there's none within five seconds.
pub fn ask(connection: Str, request: Str) -> Text {
  write_bytes(connection, "{request}\n", 5s).bytes().utf8_lossy().trim_end()
}

// Opens a connection that's named after the planner.
pub fn sign_in(planner: Str) {
  expect ask(planner, "HELLO {token_of(planner)}") == "OK planner {planner}"
}

// What a warehouse's file holds. Each name and each offset gives different text.
pub fn contents(file: Str, size: Size) -> Text {
  List.filled_by(size.ceil_div(4), i => "{file}{i.zero_pad(3)}").join("").first_bytes(size)
}

pub fn checksum(file: Str, size: Size) -> Text { codec.hex(sha256.sha256(contents(file, size))) }

// A file's name, size and checksum.
pub fn description(file: Str, size: Size) -> Text { "{file} {size} {checksum(file, size)}" }

// The line that submits an ordinary file.
pub fn entry(warehouse: Str, file: Str, size: Size) -> Text {
  "{warehouse} {description(file, size)}"
}

pub fn submission(job: Str, entries: [Text], wait_limit: Duration = 1h) -> Text {
  "SUBMIT {job} {wait_limit.ms()} {entries.size}\n{entries.join("\n")}"
}

// Expects the job to be accepted.
pub fn submit(planner: Str, job: Str, entries: [Text], wait_limit: Duration = 1h) {
  expect ask(planner, submission(job, entries, wait_limit)) == "OK"
}

pub fn number(word: Str) -> Size { Size(word.to_int() else panic("not a number")) }

// The first line of a job's report, from a planner that has signed in.
pub fn status(planner: Str, job: Str) -> Text { ask(planner, "STATUS {job}").lines()[1] }

// Waits until that long after `moment`.
pub fn wait_until(moment: MonotonicTime, later: Duration) {
  wait(moment + later - Clock.monotonic())
}
