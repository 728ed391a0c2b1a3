// Plays warehouses in the scenes. A connection is usually named after its warehouse.
import server/scenarios { close, write_bytes, write_bytes_until }
import ./clients { ask, contents, description, number, token_of }

// One credit, and when the scene read it.
pub data Asked { interval: Int, name: Text, offset: Size, size: Size, at: MonotonicTime }

// The sizes of one file's credits.
pub fn sizes(asked: [Asked], file: Str) -> List<Int> {
  asked.filter(credit => credit.name == file).map(credit => Int(credit.size))
}

fn parse_credit(line: Str) -> Asked? {
  ["CREDIT", interval, name, offset, size] = line.words().list() else return none
  at = Clock.monotonic()
  Asked { interval: number(interval), name, offset: number(offset), size: number(size), at }
}

// ## What a warehouse says

pub fn hello(warehouse: Str) -> Text { "HELLO {token_of(warehouse)}\n" }

pub fn ready(file: Str, size: Size) -> Text { "READY {description(file, size)}\n" }

pub fn Asked.answer(self) -> Text {
  "DATA {@name} {@offset} {@size}\n{contents(@name, @offset + @size)[@offset..]}"
}

pub fn Asked.missing(self) -> Text { "MISSING {@name} {@offset} {@size}\n" }

// An honest warehouse's answers to these lines. With an `export_size`, each of its files has that
// size. Without one, it has any bytes that it's asked for, and describes nothing.
pub fn answers(lines: Str, export_size: Size?) -> Text {
  var text = ""
  for line in lines.lines() {
    if parse_credit(line) is some(credit) {
      is_missing = export_size is some(size) and credit.offset + credit.size > size
      text.add(if is_missing { credit.missing() } else { credit.answer() })
    } else if line.strip_prefix("WANT ") is some(name) and export_size is some(size) {
      text.add(ready(name, size))
    }
  }

  text
}

// ## One step at a time

pub fn connect(warehouse: Str) {
  expect ask(warehouse, hello(warehouse).trim_end()) == "OK warehouse {warehouse}"
}

// Sends text on a connection, and returns the next lines, if any come in time.
pub fn send(connection: Str, text: Str, time: Duration = 1100ms) -> Text {
  write_bytes(connection, text, time).bytes().utf8_lossy()
}

// The same, but it reads on until a line has one of the words, or for 1.5 s.
fn send_until(connection: Str, text: Str, words: [Str]) -> Text {
  reply =
    write_bytes_until(connection, text, 1500ms, it => words.any(word => it.bytes().contains(word)))
  reply.bytes().utf8_lossy()
}

// Sends text on a connection, and returns the next credits, if any come within 1.5 s.
pub fn exchange(connection: Str, text: Str) -> List<Asked> {
  send_until(connection, text, ["CREDIT"]).lines().filter_map(parse_credit)
}

// ## Answering everything

// Sends `first`, and then answers the server until `is_last` says so of the lines that have just
// come. Returns all of the credits.
pub fn play(
  connection: Str,
  first: Str,
  export_size: Size?,
  is_last: fn(Str) -> Bool,
) -> List<Asked> {
  requests: List<Str> = if export_size is none { ["CREDIT"] } else { ["CREDIT", "WANT"] }
  var asked = List<Asked>(), text = Text(first)
  loop {
    lines = send_until(connection, text, requests)
    asked.extend(lines.lines().filter_map(parse_credit))
    text = answers(lines, export_size)
    if is_last(lines) { break }
  }

  _ = send(connection, text, 100ms)
  asked
}

// Connects a warehouse, plays it for that long, and closes its connection.
pub fn upload(warehouse: Str, time: Duration, export_size: Size? = none) -> List<Asked> {
  until = Clock.monotonic() + time
  asked = play(warehouse, hello(warehouse), export_size, _ => Clock.monotonic() >= until)
  close(warehouse)
  asked
}
