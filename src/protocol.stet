// The lines that clients send, and those that warehouses are sent. README.md describes the
// protocol.
import codec
import ./credits { Credit }
import ./manifest { Description, Digest, Entry, FileSize, Ready, Terms, max_files }
import ./names { Name }

pub const max_line_size = 1_024

pub type FileCount = Int where 1 <= it <= max_files

pub type Request =
  | submit(job: Name, wait_limit_ms: Size, file_count: FileCount)
  | status(job: Name)
  | wait(job: Name)
  | limit(job: Name, wait_limit_ms: Size)
  | delete(job: Name)
  | list
  | fetch(job: Name, warehouse: Name, file: Name)

// Returns the token.
pub fn parse_hello(line: [u8]) -> Text? {
  ["HELLO", token] = try words_of(line) else return none
  token
}

pub fn parse_request(line: [u8]) -> Request? {
  match try words_of(line) {
    ["SUBMIT", job, wait_limit, count] => :submit(
      try Name.of(job),
      try parse_number(wait_limit),
      try FileCount.of(try parse_number(count)),
    )
    ["STATUS", job] => :status(try Name.of(job))
    ["WAIT", job] => :wait(try Name.of(job))
    ["FETCH", job, warehouse, file] =>
      :fetch(try Name.of(job), try Name.of(warehouse), try Name.of(file))
    ["LIMIT", job, wait_limit] => :limit(try Name.of(job), try parse_number(wait_limit))
    ["DELETE", job] => :delete(try Name.of(job))
    ["LIST"] => :list
    else => none
  }
}

// Parses one of the lines that follow SUBMIT.
pub fn parse_entry(line: [u8]) -> Entry? {
  words = try words_of(line)
  terms: Terms = match words {
    [_, _, "upto", max_size] => :booked(try parse_size(max_size))
    [_, _, size, hex] => :ordinary(try parse_description(size, hex))
    else => return none
  }

  Entry { warehouse: try Name.of(words[0]), name: try Name.of(words[1]), terms }
}

// Whether a warehouse's next line is meant as a READY, and not as an answer to credit.
pub fn begins_ready(input: [u8]) -> Bool { input.starts_with("READY") }

pub fn parse_ready(line: [u8]) -> Ready? {
  ["READY", name, size, hex] = try words_of(line) else return none
  Ready { name: try Name.of(name), description: try parse_description(size, hex) }
}

fn parse_description(size_word: Str, hex: Str) -> Description? {
  size = try parse_size(size_word)
  digest = try parse_digest(hex)
  if manifest.is_possible(size, digest) { Description { size, digest } } else { none }
}

fn parse_size(word: Str) -> FileSize? { FileSize.of(try parse_number(word)) }

fn parse_digest(hex: Str) -> Digest? {
  bytes = try codec.from_hex(hex)
  var digest: Digest = [0; 32]
  if bytes.size != digest.size { return none }
  for at, byte in bytes { digest[at] = byte }
  digest
}

pub fn credit_lines(credits: [Credit]) -> Text {
  claim result.bytes
    == credits.flat_map(it => "CREDIT {it.interval} {it.name} {it.offset} {it.size}\n".bytes)

  credits.map(credit => "CREDIT {credit.interval} {range_of(credit)}\n").join("")
}

pub fn want_lines(names: [Text]) -> Text { names.map(name => "WANT {name}\n").join("") }

// The two lines that may answer a credit, without their newlines.
pub fn data_line(credit: Credit) -> Text { "DATA {range_of(credit)}" }
pub fn missing_line(credit: Credit) -> Text { "MISSING {range_of(credit)}" }

fn range_of(credit: Credit) -> Text { "{credit.name} {credit.offset} {credit.size}" }

fn words_of(line: [u8]) -> List<Str>? { (try line.utf8()).words().list() }

fn parse_number(word: Str) -> Size? { Size.of(try word.parse_digits(10)) }
