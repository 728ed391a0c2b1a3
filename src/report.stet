// Words the replies about jobs.
import codec
import ./account { Cause, NamedLink, Time }
import ./job { Job }
import ./transfer { Transfer }

// A count of lines, and then the lines.
pub fn listing(lines: [Text]) -> Text {
  "OK {lines.size}\n" + lines.map(line => "{line}\n").join("")
}

// The reply to STATUS or WAIT.
pub fn details(job: Job, now: Time) -> Text {
  timing = if job.overdue_since(now.ms) is none { "on_time" } else { "overdue" }
  var lines: List<Text> = ["status {status_of(job)}", "waited {job.waited_ms(now.ms)} {timing}"]
  for transfer in job.transfers { lines.push(file_line(transfer, job.submitted_at())) }
  for charge in job.delays(now) { lines.push("delay {charge.ms} {cause_words(charge.cause)}") }

  listing(lines)
}

// A job's line in the reply to LIST.
pub fn summary(job: Job) -> Text { "{job.name} {status_of(job)}" }

fn status_of(job: Job) -> Text {
  match job.status {
    :waiting => "waiting"
    :released => "released"
    :failed(fault, file) => {
      entry = job.transfers[file].entry
      "failed {fault.name} {entry.warehouse} {entry.name}"
    }
  }
}

fn file_line(transfer: Transfer, submitted_at: Size) -> Text {
  entry = transfer.entry
  size: Text = if transfer.is_described() { "{transfer.known_size()}" } else { "?" }
  var line = "file {entry.warehouse} {entry.name} {transfer.received}/{size}"
  if transfer.verified_at is some(at) { line.add(" verified {at - submitted_at}") }
  if transfer.bad_copies > 0 { line.add(" bad_copies {transfer.bad_copies}") }
  if entry.is_booked() and transfer.description() is some(description) {
    line.add(" sha256 {codec.hex(description.digest)}")
  }

  line
}

fn cause_words(cause: Cause) -> Text {
  match cause {
    :starting => "starting"
    :bottleneck(link) => "bottleneck {link_words(link)}"
    :behind(link) => "behind {link_words(link)}"
    :offline(warehouse) => "offline {warehouse}"
    :awaiting(warehouse) => "awaiting {warehouse}"
    :not_ready(warehouse) => "not_ready {warehouse}"
    :server_down => "server_down"
    :server_late => "server_late"
  }
}

fn link_words(link: NamedLink) -> Text {
  match link {
    :server => "server"
    :uplink(warehouse) => "uplink {warehouse}"
  }
}
