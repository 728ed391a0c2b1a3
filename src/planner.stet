// Serves a planner, which submits jobs and collects their files.
import server/listener
import ./links { Links }
import ./manifest { Entry, Manifest }
import ./protocol { max_line_size, FileCount }
import ./refusal { Refusal }
import ./report
import ./state { database, JobKey }

pub fn serve(edit connection: listener.Connection, links: Links, planner: Str) {
  loop {
    connection.mark_idle()
    line = connection.read_line(max_line_size)
    respond(edit connection, links, planner, line) catch Refusal(refusal) {
      // After a bad line, there's no telling where the next request starts.
      if refusal is :bad_request { fail refusal }
      connection.send("ERR {refusal.name}\n")
    }
  }
}

fn respond(edit connection: listener.Connection, links: Links, planner: Str, line: [u8]) {
  match protocol.parse_request(line) else fail Refusal.bad_request {
    :submit(name, wait_limit_ms, file_count) => {
      entries = read_entries(edit connection, file_count)
      submit(links, (planner, name), Manifest { wait_limit_ms, entries })
      connection.send("OK\n")
    }
    :status(name) => connection.send(describe((planner, name)))
  }
}

fn read_entries(edit connection: listener.Connection, count: FileCount) -> List<Entry> {
  var entries = List<Entry>()
  for _ in 0..count {
    line = connection.read_line(max_line_size)
    entries.push(protocol.parse_entry(line) else fail Refusal.bad_request)
  }

  entries
}

fn submit(links: Links, key: JobKey, manifest: Manifest) {
  warehouses = links.numbers()
  if manifest.entries.any(entry => not warehouses.has(entry.warehouse)) {
    fail Refusal.unknown_warehouse
  }

  state.change(saved => saved.submit(key, manifest))
}

fn describe(key: JobKey) -> Text {
  saved = database.state()
  (_, job) = saved.find(key)
  report.describe(job, saved.now)
}
