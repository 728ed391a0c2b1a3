// Serves a warehouse: sends it WANT lines and credit, and saves its descriptions and bytes.
//
// One task sends and another receives, so that a slow answer or a slow disk doesn't delay credit.
import net
import shared_state
import tasks
import server/listener
import ./credits { Answer, Credit, Credits, Ledger, Outgoing, Session }
import ./keys { JobNumber }
import ./manifest { Ready }
import ./names { Name }
import ./protocol { max_line_size }
import ./refusal { Refusal }
import ./state { database, max_jobs_per_change, State }

// Answers that arrive close together are saved in one change, and share its wait for the disk.
const batch_wait = 5ms
const max_batch_bytes = 1 << 20

// So are descriptions, as many as one job can want. Each is tried on every job in the change.
const max_batch_readies = manifest.max_files

// The pacer wakes this when it may have queued WANT lines or credit.
pub const lines_queued = tasks.Notify.new()

const session_replaced = tasks.Notify.new()

// A wait for input has to name a Notify, even if nothing else should end it.
const never_woken = tasks.Notify.new()

// However the connection ends, even in a panic, its credit is withdrawn.
unique type Presence { session: Session } cleanup leave(session)

fn leave(session: Session) {
  shared_state.change(Credits, (ledger, _) => ledger.disconnect(session))
}

pub fn serve(edit connection: listener.Connection, warehouse: Size, name: Name) {
  presence = Presence {
    session: shared_state.change(Credits, (ledger, tx) => {
      tx.wake_all(session_replaced)
      ledger.connect(warehouse)
    }),
  }

  connection.idle_timeout = forever  // There may be no jobs. TCP keepalive drops a dead peer.
  socket = connection.socket
  tasks.cancel_when(
    () => receive(edit connection, presence.session, name),
    () => tasks.cancel_when(
      // A write would otherwise time out if the warehouse read slowly, or paused.
      () => tasks.idle_write_timeout(forever, () => send_outgoing(socket, presence.session)),
      () => wait_until_replaced(presence.session),
    ),
  )
}

// This has a task of its own, since a write can wait for any time.
fn wait_until_replaced(session: Session) {
  _ = session_replaced.wait_until(
    forever,
    () => not shared_state.read(Credits, ledger => ledger.is_current(session)),
  )
}

// Returns when the connection ends.
fn send_outgoing(socket: net.ConnId, session: Session) {
  // **Sending.** A warehouse is sent nothing but the lines for the wants and the credit that it has
  // just taken, and is sent those once.
  claim before Net.write(to, bytes) {
    to == socket
      and (last take_outgoing(taker) returned some(taken)
        and taker == session
        and bytes
          == protocol.want_lines(taken.wants).bytes + protocol.credit_lines(taken.credits).bytes)
      and Net.write.calls.size + 1 == take_outgoing.calls.size
  }

  while lines_queued.wait_until(forever, () => has_outgoing(session)) {
    outgoing = take_outgoing(session) else return
    lines = protocol.want_lines(outgoing.wants) + protocol.credit_lines(outgoing.credits)
    if Net.write(socket, lines) is not :sent { return }
  }
}

fn has_outgoing(session: Session) -> Bool {
  shared_state.read(Credits, ledger => ledger.has_outgoing(session))
}

fn take_outgoing(session: Session) -> Outgoing? {
  claim any Ledger.take_outgoing(_, taker) returned taken { taker == session and taken == result }

  shared_state.change(Credits, (ledger, _) => ledger.take_outgoing(session))
}

// Descriptions and answers take effect in the order that they were sent.
fn receive(edit connection: listener.Connection, session: Session, warehouse: Name) {
  loop {
    connection.mark_idle()
    line = connection.read_line(max_line_size)
    if protocol.begins_ready(line) {
      receive_readies(session, warehouse, read_readies(edit connection, line))
    } else {
      receive_answers(edit connection, session, line)
    }
  }
}

// Gives them to the jobs that want them now, and to none that's submitted while they're being
// saved. Whether they count is decided now too, since a WANT may be sent meanwhile.
fn receive_readies(session: Session, warehouse: Name, readies: [Ready]) {
  // **Describing.** The jobs are found once, before anything is saved, and no others are described.
  // Only this session's inquiries say which copies are confirmed.
  claim before state.save_readies(numbers, describer, given, copies) {
    describer == warehouse
      and given == readies
      and State.match_readies.calls.size == 1
      and (last State.match_readies(_, _, _) returned found and every number: JobNumber {
        numbers.has(number) == (found.get(number)?.counts(copies) == true)
      })
      and any Ledger.confirmed_among(_, asker, _) returned answer {
        asker == session and answer == copies
      }
  }

  matches = database.state().match_readies(warehouse, readies)
  doubtful = matches.values().flat_map(it => it.doubtful_copies)
  confirmed = shared_state.read(Credits, ledger => ledger.confirmed_among(session, doubtful))
  shared_state.change(Credits, (ledger, _) => ledger.doubt(session, doubtful))

  // Saving a job for which no READY counts would only keep the next line from being read, perhaps
  // until the new WANT had been sent.
  numbers = matches.keys().filter(number => matches[number].counts(confirmed))
  state.save_readies(numbers, warehouse, readies, confirmed)
}

// Adds the valid READY lines that have already arrived behind the first. It never waits, since a
// job that was submitted meanwhile would be given a description that's older than it is.
fn read_readies(edit connection: listener.Connection, first_line: [u8]) -> List<Ready> {
  var readies: List<Ready> = [protocol.parse_ready(first_line) else fail Refusal.bad_request]
  while readies.size < max_batch_readies {
    end = connection.buffered().first_items(max_line_size).find('\n') else break
    line = connection.buffered()[..end]
    if not protocol.begins_ready(line) { break }
    readies.push(protocol.parse_ready(line) else break)
    connection.skip(end + 1)
  }

  readies
}

fn receive_answers(edit connection: listener.Connection, session: Session, first_line: [u8]) {
  answers = read_batch(edit connection, session, first_line)
  state.change(saved => saved.take_answers(answers))

  // Until now, the open credit has kept these bytes from being asked for again.
  shared_state.change(Credits, (ledger, _) => ledger.forget_answered(session, answers.size))
  for answer in answers { state.job_progressed.derive(answer.credit.job()).wake_all() }
}

// Waits for the rest of one answer, and adds those that follow it promptly.
fn read_batch(
  edit connection: listener.Connection,
  session: Session,
  first_line: [u8],
) -> List<Answer> {
  claim if succeeds { result.size <= max_jobs_per_change }

  var answers = List<Answer>(), size = 0
  answers.push(read_answer(edit connection, session, 0, first_line))
  shared_state.change(Credits, (ledger, _) => ledger.note_answer(session))

  deadline = Clock.monotonic() + batch_wait
  while answers.size < max_jobs_per_change {
    size += answers[answers.size - 1].credit.size
    next = next_owed(session, answers.size) else break
    if size + next.size > max_batch_bytes or not arrives_by(edit connection, next, deadline) {
      break
    }

    line = connection.read_line(max_line_size)
    answers.push(read_answer(edit connection, session, answers.size, line))
  }

  answers
}

fn next_owed(session: Session, skipped: Size) -> Credit? {
  shared_state.read(Credits, ledger => ledger.next_owed(session, skipped))
}

// An answer can be for nothing but the exact range of the oldest unanswered credit.
fn read_answer(
  edit connection: listener.Connection,
  session: Session,
  skipped: Size,
  line: [u8],
) -> Answer {
  credit = next_owed(session, skipped) else fail Refusal.no_credit
  if line == protocol.missing_line(credit).bytes { return Answer { credit, bytes: none } }
  if line != protocol.data_line(credit).bytes { fail Refusal.no_credit }
  Answer { credit, bytes: connection.read_exact(credit.size) }
}

// Returns true once the whole answer is buffered, so that reading it can't hold up the batch.
// Returns false if a READY comes first.
fn arrives_by(
  edit connection: listener.Connection,
  credit: Credit,
  deadline: MonotonicTime,
) -> Bool {
  needed = protocol.data_line(credit).size + 1 + credit.size
  loop {
    input = connection.buffered()
    if protocol.begins_ready(input) { return false }
    if input.size >= needed or input.starts_with("{protocol.missing_line(credit)}\n") {
      return true
    }

    left = deadline - Clock.monotonic()
    if left <= 0s { return false }

    // If the connection has ended, the batch is still saved, and the next read fails.
    waited = connection.wait_for_more_input_or(never_woken, left, () => false) catch _ {
      return false
    }

    if waited is not :input { return false }
  }
}
