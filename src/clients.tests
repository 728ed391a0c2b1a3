// Helpers for the scenes, which run the real main on a simulated network, disk and clock.
import codec
import sha256
import server/scenarios { write_bytes }
import ./main

// With intervals of a second, a limit is also a rate in bytes a second.
const links = `
  {"interval_ms": 1000, "server_limit": 150, "warehouses": [
    {"name": "leeds", "limit": 100}, {"name": "york", "limit": 100}, {"name": "hull", "limit": 10}
  ]}
  `

pub fn token_of(name: Str) -> Text { "the-secret-token-of-{name}" }

fn tokens(names: [Str]) -> Text { names.map(name => "{name}:{token_of(name)}").join(",") }

pub fn with_server(scene: fn()) {
  settings = [
    "PLANNERS={tokens(["ann", "bo"])}",
    "WAREHOUSES={tokens(["leeds", "york", "hull"])}",
    "--listen",
    "127.0.0.1:8090",
    "--links",
    "links.json",
  ]
  scenarios.run(main.main, settings: settings, files: [("links.json", links)], scene)
}

// Sends a request on the named connection, which stays open. Returns the reply without its last
// newline, or "" if there's none within five seconds.
pub fn ask(connection: Str, request: Str) -> Text {
  write_bytes(connection, "{request}\n", 5s).bytes().utf8_lossy().trim_end()
}

// Opens a connection that's named after the planner.
pub fn sign_in(planner: Str) {
  expect ask(planner, "HELLO {token_of(planner)}") == "OK planner {planner}"
}

// What a warehouse's file holds. Each name and each offset gives different text.
pub fn contents(file: Str, size: Size) -> Text {
  List.filled_by(size.ceil_div(4), i => "{file}{i.zero_pad(3)}").join("").first_bytes(size)
}

// Each file is a warehouse, a name and a size.
pub fn submission(job: Str, files: [(Str, Str, Size)], wait_limit: Duration = 1h) -> Text {
  var text = "SUBMIT {job} {wait_limit.ms()} {files.size}"
  for (warehouse, name, size) in files {
    text.add("\n{warehouse} {name} {size} {codec.hex(sha256.sha256(contents(name, size)))}")
  }

  text
}
