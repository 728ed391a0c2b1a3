// Which warehouses are connected, the credit that each has yet to use, and the files that it has
// been asked to describe. None of this is saved: it ends with its connection, and the same bytes
// and descriptions are then asked for again.
//
// A warehouse whose connection ends with credit, and without having answered any, is on trial until
// it answers. Otherwise it could take the server's link afresh with each new connection.
import shared_state { Queue, SharedState, Table, Visitor }
import ./inquiries { Inquiries, Want }
import ./keys { CopyKey, JobNumber }
import ./links { Limit }
import ./manifest { FileSize }
import ./names { Name }

// A larger grant is split, so that an answer fits in memory.
pub const max_credit_size = 512 << 10

// A warehouse can have this many intervals' credit unanswered. That covers a slow round trip, and
// stops one that has stalled from taking any more of the server's link.
const window_intervals = 4

// What a warehouse on trial can have unanswered instead, in bytes.
pub const trial_window = 1

// A request for one range of a file. The key tells one copy's credit from the next's.
pub data Credit { interval: Int, copy_key: CopyKey, name: Name, offset: FileSize, size: FileSize }

pub fn Credit.job(self) -> JobNumber { @copy_key.0 }

// The file's position in its job.
pub fn Credit.file(self) -> Size { @copy_key.1 }

// `bytes` is none if the warehouse doesn't have them.
pub data Answer { credit: Credit, bytes: List<u8>? }

// The credit that one warehouse is given in one interval.
pub type Batch = List<Credit>

pub spec fn total_size(credits: [Credit]) -> Int { credits.sum(credit => credit.size) }

pub fn Credit.split(self) -> List<Credit> {
  // **Splitting.** The parts cover the range exactly, in order.
  claim total_size(result) == @size
  claim every part in result { part.is_part_of(self) }
  claim every i in 0..result.size { result[i].offset == @offset + total_size(result[..i]) }

  var parts = List<Credit>(), start = 0
  while start < @size {
    invariant 0 <= start <= @size and total_size(parts) == start

    size = min(@size - start, max_credit_size)
    parts.push(Credit { ..self, offset: @offset + start, size })
    start += size
  }

  parts
}

pub spec fn Credit.is_part_of(self, grant: Credit) -> Bool {
  @interval == grant.interval
    and @copy_key == grant.copy_key
    and @name == grant.name
    and 1 <= @size <= 512 * 1_024
    and grant.offset <= @offset
    and @offset + @size <= grant.offset + grant.size
}

// What a warehouse is sent in one write: the names that it's to describe, and then its credit.
pub data Outgoing { wants: List<Text>, credits: Batch = [] }

// One connection of a warehouse.
pub data Session { warehouse: Size, id: Int }

// What the ledger holds for a warehouse's current session.
data SessionState {
  session_id: Int,
  unsent_credit: Frozen<Batch> = Frozen.of([]),
  owed: Queue<Credit> = Queue(),  // sent, oldest first, and with no answer saved yet
  owed_bytes: Size = 0,
  has_answered: Bool = false,  // whether or not the answer has been saved
  inquiries: Inquiries = Inquiries(),
}

pub type Ledger {
  sessions: Table<Size, SessionState> = Table(),  // by warehouse
  on_trial: Set<Size> = Set(),
  sessions_begun: Int = 0,
}
  // Only `issue` adds to the credit that's waiting to be sent.
  claim every method except [issue, visit_tables] {
    every warehouse: Size {
      @unsent_credit(warehouse).size == 0
        or @unsent_credit(warehouse) == (old self).unsent_credit(warehouse)
    }
  }

  // Only an answer or a new session adds to what a silent warehouse can still be given.
  claim every method except [connect, note_answer, forget_answered, visit_tables] {
    every warehouse: Size {
      every limit: Limit { @allows_no_more(old self, warehouse, limit, 0) }
    }
  }

  // A trial only starts when a session ends with credit, and hasn't answered any.
  claim every method except [visit_tables] {
    every warehouse: Size {
      if @is_on_trial(warehouse) and not (old self).is_on_trial(warehouse) {
        (old @sessions).get(warehouse) is some(current)
          and not current.has_answered
          and (current.owed_bytes > 0 or not current.unsent_credit.is_empty())
          and (not @is_connected(warehouse) or @sessions_begun > old @sessions_begun)
      }
    }
  }

pub shared port Credits = SharedState<Ledger>

pub fn Ledger.new() -> Ledger {
  claim every warehouse: Size {
    every limit: Limit {
      result.is_silent(warehouse) and result.allowance(warehouse, limit) == 4 * limit
    }
  }

  Ledger {}
}

pub fn new() -> SharedState<Ledger> { shared_state.new(Ledger(), Ledger.visit_tables) }

fn Ledger.visit_tables(edit self, edit visitor: Visitor) {
  @sessions.visit_with_rows(edit visitor, SessionState.visit_tables)
}

fn SessionState.visit_tables(edit self, edit visitor: Visitor) {
  @owed.visit(edit visitor)
  @inquiries.visit_tables(edit visitor)
}

// The credit that's waiting to be sent to a warehouse.
pub spec fn Ledger.unsent_credit(self, warehouse: Size) -> [Credit] {
  if @sessions.get(warehouse) is some(current) { current.unsent_credit.value } else { [] }
}

// ## Sessions

// This replaces any earlier session, which may be a dead connection that hasn't been noticed yet.
pub fn Ledger.connect(edit self, warehouse: Size) -> Session {
  // **Reconnecting.** It gains a silent warehouse one byte at most.
  claim every each: Size {
    every limit: Limit {
      @allows_no_more(old self, each, limit, if each == warehouse { 1 } else { 0 })
    }
  }

  @end_session(warehouse)
  @sessions_begun += 1
  @sessions.put(warehouse, SessionState { session_id: @sessions_begun })
  Session { warehouse, id: @sessions_begun }
}

pub fn Ledger.disconnect(edit self, session: Session) {
  if @is_current(session) { @end_session(session.warehouse) }
}

fn Ledger.end_session(edit self, warehouse: Size) {
  current = @sessions.get(warehouse) else return
  if current.has_answered {
    @on_trial.swap_remove(warehouse)
  } else if current.owed_bytes > 0 or not current.unsent_credit.is_empty() {
    @on_trial.add(warehouse)
  }

  @sessions.remove(warehouse)
}

pub fn Ledger.is_on_trial(self, warehouse: Size) -> Bool { @on_trial.has(warehouse) }

pub fn Ledger.is_connected(self, warehouse: Size) -> Bool { @sessions.has(warehouse) }

pub fn Ledger.is_current(self, session: Session) -> Bool {
  @sessions.get(session.warehouse)?.session_id == session.id
}

// ## Granting credit

// How much credit a warehouse can be given in this interval.
pub fn Ledger.room(self, warehouse: Size, limit: Limit) -> Size {
  claim result <= limit and result <= @allowance(warehouse, limit)
  claim if not @is_connected(warehouse) or @unsent_credit(warehouse).size > 0 { result == 0 }

  // A warehouse that's keeping up has all of its limit.
  claim if @sessions.get(warehouse) is some(current)
      and not @is_on_trial(warehouse)
      and current.unsent_credit.is_empty()
      and current.owed_bytes <= 3 * limit {
    result == limit
  }

  current = @sessions.get(warehouse) else return 0

  // Two intervals' credit mustn't queue up and then go out together.
  if not current.unsent_credit.is_empty() { return 0 }
  window = if @is_on_trial(warehouse) { trial_window } else { window_intervals * limit }
  (window - current.owed_bytes).clamp(0, limit)
}

// Queues each warehouse's batch, to be sent on its connection.
pub fn Ledger.issue(edit self, take batches: List<Batch>) {
  claim every warehouse: Size {
    @unsent_credit(warehouse)
      == (old self).unsent_credit(warehouse) + ((old batches).get(warehouse) else [])
  }

  claim every warehouse: Size {
    every limit: Limit {
      @allowance(warehouse, limit) == max(
        (old self).allowance(warehouse, limit) - total_size((old batches).get(warehouse) else []),
        0,
      )
    }
  }

  for at, batch in take batches {
    invariant every warehouse: Size {
      @unsent_credit(warehouse)
        == (old self).unsent_credit(warehouse)
          + if warehouse < at { (old batches)[warehouse] } else { [] }
    }

    if batch.is_empty() { continue }
    edit current = @sessions.at_to_edit(at)
    current.unsent_credit.edit_value(unsent => unsent.append(batch))
  }
}

// Visits all credit that has no answer saved yet, and each warehouse's in the order it was issued.
pub fn Ledger.each_open(self, visit: fn(Credit)) {
  @sessions.each((_, current) => {
    current.owed.each(visit)
    for credit in current.unsent_credit.value { visit(credit) }
  })
}

// ## Asking for descriptions

pub fn Ledger.ask_for(edit self, warehouse: Size, wants: [Want]) {
  if @is_connected(warehouse) { @sessions.at_to_edit(warehouse).inquiries.ask_for(wants) }
}

pub fn Ledger.doubt(edit self, session: Session, copy_keys: [CopyKey]) {
  if @is_current(session) {
    @sessions.at_to_edit(session.warehouse).inquiries.doubt(copy_keys)
  }
}

pub fn Ledger.confirmed_among(self, session: Session, copy_keys: [CopyKey]) -> Set<CopyKey> {
  if not @is_current(session) { return Set() }
  @sessions.at(session.warehouse).inquiries.confirmed_among(copy_keys)
}

// ## Sending

pub fn Ledger.has_outgoing(self, session: Session) -> Bool {
  if not @is_current(session) { return false }
  current = @sessions.at(session.warehouse)
  current.inquiries.has_unsent_wants() or not current.unsent_credit.is_empty()
}

// Takes what the session is to be sent next. Returns none if it has been replaced.
pub fn Ledger.take_outgoing(edit self, session: Session) -> Outgoing? {
  // **Sending.** Credit is handed over once, unchanged, and only to its warehouse's current
  // session. It goes with the last of the WANT lines, or alone if there are none.
  claim (result is not none) == (old self).is_current(session)
  claim every warehouse: Size {
    if result is some(outgoing)
        and warehouse == session.warehouse
        and not @has_unsent_wants(warehouse) {
      outgoing.credits == (old self).unsent_credit(warehouse)
        and @unsent_credit(warehouse).size == 0
    } else {
      @unsent_credit(warehouse) == (old self).unsent_credit(warehouse)
    }
  }

  claim if result is some(outgoing) and @has_unsent_wants(session.warehouse) {
    outgoing.credits.is_empty()
  }

  if not @is_current(session) { return none }
  edit current = @sessions.at_to_edit(session.warehouse)
  var outgoing = Outgoing { wants: current.inquiries.take_wants() }
  if not current.inquiries.has_unsent_wants() { outgoing.credits = current.take_credit() }
  outgoing
}

// From now on, the warehouse owes an answer to it.
fn SessionState.take_credit(edit self) -> Batch {
  batch = replace(edit @unsent_credit, Frozen.of([]))
  for at, credit in batch.value {
    invariant @owed_bytes == old @owed_bytes + total_size(batch.value[..at])
    invariant @has_answered == old @has_answered

    @owed.push_back(credit)
    @owed_bytes += credit.size
  }

  batch.value
}

spec fn Ledger.has_unsent_wants(self, warehouse: Size) -> Bool {
  @sessions.get(warehouse) is some(current) and current.inquiries.has_unsent_wants()
}

// ## Answers

// The credit that the session has to answer after `skipped` others.
pub fn Ledger.next_owed(self, session: Session, skipped: Size) -> Credit? {
  if @is_current(session) { @sessions.at(session.warehouse).owed.get(skipped) } else { none }
}

// Call this as soon as a whole answer has been read. The session may end before that's saved, and a
// slow or full disk mustn't put a warehouse on trial.
pub fn Ledger.note_answer(edit self, session: Session) {
  claim @gains_only_for(session.warehouse, old self)

  if @is_current(session) { @sessions.at_to_edit(session.warehouse).has_answered = true }
}

// Forgets the session's oldest credits, once their answers are saved, and ends any trial.
pub fn Ledger.forget_answered(edit self, session: Session, count: Size) {
  claim @gains_only_for(session.warehouse, old self)

  if not @is_current(session) { return }
  @on_trial.swap_remove(session.warehouse)
  edit current = @sessions.at_to_edit(session.warehouse)
  for _ in 0..count {
    credit = current.owed.pop_front() else panic("each answer was read for a credit that's owed")
    current.owed_bytes -= credit.size
  }
}

// ## The claims' terms for a warehouse that never answers

// Whether the warehouse has no session, or one that hasn't answered.
pub spec fn Ledger.is_silent(self, warehouse: Size) -> Bool {
  @sessions.get(warehouse)?.has_answered != true
}

// How much more credit a warehouse can be given until it answers, or begins a session on trial.
pub spec fn Ledger.allowance(self, warehouse: Size, limit: Int) -> Int {
  window = if not @on_trial.has(warehouse) {
    4 * limit
  } else if @sessions.has(warehouse) {
    1
  } else {
    0
  }

  max(
    window - (@sessions.get(warehouse)?.owed_bytes else 0) - total_size(@unsent_credit(warehouse)),
    0,
  )
}

// Whether a warehouse that was silent still is, and its allowance has grown by at most `extra`.
pub spec fn Ledger.allows_no_more(
  self,
  was: Ledger,
  warehouse: Size,
  limit: Int,
  extra: Int,
) -> Bool {
  not was.is_silent(warehouse)
    or (@is_silent(warehouse)
      and @allowance(warehouse, limit) <= was.allowance(warehouse, limit) + extra)
}

// Whether one warehouse's answer has done nothing for any other that's silent.
spec fn Ledger.gains_only_for(self, warehouse: Size, was: Ledger) -> Bool {
  every other: Size {
    every limit: Limit { other == warehouse or @allows_no_more(was, other, limit, 0) }
  }
}
