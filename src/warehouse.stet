// Serves a warehouse: sends it credit, and saves the bytes that it answers with.
//
// One task sends and another receives, so that a slow answer or a slow disk doesn't delay credit.
import net
import shared_state
import tasks
import server/listener
import ./credits { Answer, Batch, Credit, Credits, Ledger, Session }
import ./protocol { max_line_size }
import ./refusal { Refusal }
import ./state { max_jobs_per_change }

// Answers that arrive close together are saved in one change, and share its wait for the disk.
const batch_wait = 5ms
const max_batch_bytes = 1 << 20

pub const credit_issued = tasks.Notify.new()

// However the connection ends, even in a panic, its credit is withdrawn.
unique type Presence { session: Session } cleanup leave(session)

fn leave(session: Session) {
  shared_state.change(Credits, (ledger, _) => ledger.disconnect(session))
}

pub fn serve(edit connection: listener.Connection, warehouse: Size) {
  presence = Presence {
    session: shared_state.change(Credits, (ledger, tx) => {
      tx.wake_all(credit_issued)  // An earlier session has to find that it's been replaced.
      ledger.connect(warehouse)
    }),
  }

  connection.idle_timeout = forever  // There may be no jobs. TCP keepalive drops a dead peer.
  socket = connection.socket
  tasks.cancel_when(
    () => receive_answers(edit connection, presence.session),
    () => send_credits(socket, presence.session),
  )
}

// Returns when the session is replaced, or the connection ends.
fn send_credits(socket: net.ConnId, session: Session) {
  // **Sending.** A warehouse is sent nothing but the lines for the wants and the batch that it has
  // just taken, and is sent those once.
  claim before Net.write(to, bytes) {
    to == socket
      and (last take_batch(taker) returned some(batch)
        and taker == session
        and (last take_wants(asker) returned names
          and asker == session
          and bytes == protocol.want_lines(names).bytes + protocol.credit_lines(batch).bytes))
      and Net.write.calls.size + 1 == take_batch.calls.size
  }

  while credit_issued.wait_until(forever, () => has_news(session)) {
    batch = take_batch(session) else return
    lines = protocol.want_lines(take_wants(session)) + protocol.credit_lines(batch)
    if Net.write(socket, lines) is not :sent { return }
  }
}

fn take_wants(session: Session) -> List<Text> {
  shared_state.change(Credits, (ledger, _) => ledger.take_wants(session))
}

fn take_batch(session: Session) -> Batch? {
  claim any Ledger.take_unsent(_, taker) returned batch { taker == session and batch == result }

  shared_state.change(Credits, (ledger, _) => ledger.take_unsent(session))
}

fn has_news(session: Session) -> Bool {
  shared_state.read(Credits, ledger => ledger.has_unsent(session) or not ledger.is_current(session))
}

fn receive_answers(edit connection: listener.Connection, session: Session) {
  loop {
    connection.mark_idle()
    answers = read_batch(edit connection, session)
    state.change(saved => saved.take_answers(answers))

    // Until now, the open credit has kept these bytes from being asked for again.
    shared_state.change(Credits, (ledger, _) => ledger.settle(session, answers.size))
    for answer in answers { state.job_progressed.derive(answer.credit.job).wake_all() }
  }
}

// Waits for one answer, and adds those that follow it promptly.
fn read_batch(edit connection: listener.Connection, session: Session) -> List<Answer> {
  claim if succeeds { result.size <= max_jobs_per_change }

  var answers = List<Answer>(), size = 0
  answers.push(read_answer(edit connection, session, 0))
  shared_state.change(Credits, (ledger, _) => ledger.note_answer(session))

  deadline = Clock.monotonic() + batch_wait
  while answers.size < max_jobs_per_change {
    size += answers[answers.size - 1].credit.size
    next = next_owed(session, answers.size) else break
    if size + next.size > max_batch_bytes or not arrives_by(edit connection, next, deadline) {
      break
    }

    answers.push(read_answer(edit connection, session, answers.size))
  }

  answers
}

fn next_owed(session: Session, skipped: Size) -> Credit? {
  shared_state.read(Credits, ledger => ledger.next_owed(session, skipped))
}

// A warehouse can send nothing but the exact range of its oldest unanswered credit.
fn read_answer(edit connection: listener.Connection, session: Session, skipped: Size) -> Answer {
  line = connection.read_line(max_line_size)
  credit = next_owed(session, skipped) else fail Refusal.no_credit
  if line == protocol.missing_line(credit).bytes { return Answer { credit, bytes: none } }
  if line != protocol.data_line(credit).bytes { fail Refusal.no_credit }
  Answer { credit, bytes: connection.read_exact(credit.size) }
}

// Returns true once the whole answer is buffered, so that reading it can't hold up the batch.
fn arrives_by(
  edit connection: listener.Connection,
  credit: Credit,
  deadline: MonotonicTime,
) -> Bool {
  needed = protocol.data_line(credit).size + 1 + credit.size
  while connection.buffered_size() < needed {
    left = deadline - Clock.monotonic()
    if left <= 0s { return false }

    // If the connection has ended, the batch is still saved, and the next read fails.
    waited = connection.wait_for_more_input_or(credit_issued, left, () => false) catch _ {
      return false
    }

    if waited is not :input { return false }
  }

  true
}
