// Serves a planner, which submits jobs and collects their files.
import server/listener
import server/store
import ./keys { JobKey, JobNumber }
import ./manifest { Entry, Manifest }
import ./protocol { max_line_size, FileCount }
import ./refusal { Refusal }
import ./report
import ./setup { Setup }
import ./state { database, ReleasedFile, State }

const fetch_block_size = 256 << 10

pub fn serve(edit connection: listener.Connection, setup: Setup, planner: Str) {
  // **Privacy.** Every request is about the jobs of the planner that signed in.
  claim before State.find(_, key) { key.0 == planner }
  claim before State.released_file(_, key, _, _) { key.0 == planner }
  claim before State.submit(_, key, _, _, _) { key.0 == planner }
  claim before State.change_limit(_, key, _) { key.0 == planner }
  claim before State.delete(_, key) { key.0 == planner }
  claim before State.numbers_of(_, owner) { owner == planner }

  loop {
    connection.mark_idle()
    line = connection.read_line(max_line_size)
    respond(edit connection, setup, planner, line) catch Refusal(refusal) {
      // After a bad line, there's no telling where the next request starts.
      if refusal is :bad_request { fail refusal }
      connection.send("ERR {refusal.name}\n")
    }
  }
}

fn respond(edit connection: listener.Connection, setup: Setup, planner: Str, line: [u8]) {
  match protocol.parse_request(line) else fail Refusal.bad_request {
    :submit(name, wait_limit_ms, file_count) => {
      entries = read_entries(edit connection, file_count)
      submit(setup, (planner, name), Manifest { wait_limit_ms, entries })
      connection.send("OK\n")
    }
    :status(name) => connection.send(report_on(database.state().find((planner, name)).0))
    :wait(name) => {
      (number, _) = database.state().find((planner, name))
      wait_for_end(edit connection, number)
      connection.send(report_on(number))
    }
    :fetch(name, warehouse, file) => {
      send_file(edit connection, database.state().released_file((planner, name), warehouse, file))
    }
    :limit(name, wait_limit_ms) => {
      state.change(saved => saved.change_limit((planner, name), wait_limit_ms))
      connection.send("OK\n")
    }
    :delete(name) => {
      state.change_to_free_space(saved => saved.delete((planner, name)))
      connection.send("OK\n")
    }
    :list => connection.send(report.listing(database.state().map_jobs_of(planner, report.summary)))
  }
}

fn read_entries(edit connection: listener.Connection, count: FileCount) -> List<Entry> {
  var entries = List<Entry>()
  for _ in 0..count {
    line = connection.read_line(max_line_size)
    entries.push(protocol.parse_entry(line) else fail Refusal.bad_request)
  }

  entries
}

fn submit(setup: Setup, key: JobKey, manifest: Manifest) {
  warehouses = setup.links.numbers()
  if manifest.entries.any(entry => not warehouses.has(entry.warehouse)) {
    fail Refusal.unknown_warehouse
  }

  state.change(saved => saved.submit(key, manifest, setup.quota, setup.max_slots))
}

fn report_on(number: JobNumber) -> Text {
  saved = database.state()
  report.details(saved.job(number), saved.time())
}

fn wait_for_end(edit connection: listener.Connection, number: JobNumber) {
  connection.flush()
  loop {
    // The timeout is for what sends no wake, such as a shutdown.
    waited = connection.wait_for(
      state.job_progressed.derive(number),
      1s,
      () => not database.state().is_waiting(number),
    )
    match waited {
      :condition_met => return
      :peer_closed => fail listener.EndReason.closed
      :timed_out => if listener.is_draining() { fail listener.EndReason.draining }
    }
  }
}

// Once the size has been sent, an error can't be reported without looking like part of the file. So
// it ends the connection instead.
fn send_file(edit connection: listener.Connection, file: ReleasedFile) {
  connection.send("OK {file.size}\n")
  var sent = 0
  while sent < file.size {
    block = store.read_state(
      database.state(),
      saved => saved.read_file(file, sent, fetch_block_size),
    ) catch e {
      Log.line("can't read a released file: {e}")
      fail listener.EndReason.aborted
    }

    if block.is_empty() { fail listener.EndReason.aborted }  // The job has been deleted.
    connection.send(block)
    sent += block.size
  }
}
