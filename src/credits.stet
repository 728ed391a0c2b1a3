// Which warehouses are connected, and the credit that each has yet to use. None of this is saved:
// credit ends with its connection, and the same bytes are then asked for again.
import shared_state { Queue, SharedState, Table, Visitor }
import ./links { Limit }
import ./manifest { FileSize }
import ./names { Name }

// A larger grant is split, so that an answer fits in memory.
pub const max_credit_size = 512 << 10

// A warehouse can have this many intervals' credit unanswered. That covers a slow round trip, and
// stops one that has stalled from taking any more of the server's link.
const window_intervals = 4

// A request for one range of a file. `job` is the job's number, and `file` is a position in it.
pub data Credit {
  interval: Int,
  job: Int,
  file: Size,
  name: Name,
  offset: FileSize,
  size: FileSize,
}

// One connection of a warehouse.
pub data Session { warehouse: Size, id: Int }

data Line {
  session_id: Int,
  unsent: Queue<Credit> = Queue(),
  owed: Queue<Credit> = Queue(),  // sent, oldest first, and with no answer saved yet
  owed_bytes: Size = 0,
}

pub type Ledger { lines: Table<Size, Line> = Table(), sessions_begun: Int = 0 }

pub shared port Credits = SharedState<Ledger>

pub fn Ledger.new() -> Ledger { Ledger {} }

pub fn new() -> SharedState<Ledger> { shared_state.new(Ledger(), Ledger.visit_tables) }

fn Ledger.visit_tables(edit self, edit visitor: Visitor) {
  @lines.visit_with_rows(edit visitor, Line.visit_tables)
}

fn Line.visit_tables(edit self, edit visitor: Visitor) {
  @unsent.visit(edit visitor)
  @owed.visit(edit visitor)
}

// ## Sessions

// This replaces any earlier session, which may be a dead connection that hasn't been noticed yet.
pub fn Ledger.connect(edit self, warehouse: Size) -> Session {
  @sessions_begun += 1
  @lines.put(warehouse, Line { session_id: @sessions_begun })
  Session { warehouse, id: @sessions_begun }
}

pub fn Ledger.disconnect(edit self, session: Session) {
  if @is_current(session) { @lines.remove(session.warehouse) }
}

pub fn Ledger.is_connected(self, warehouse: Size) -> Bool { @lines.has(warehouse) }

pub fn Ledger.is_current(self, session: Session) -> Bool {
  @lines.get(session.warehouse)?.session_id == session.id
}

// ## Granting credit

// How much credit a warehouse can be given in this interval.
pub fn Ledger.room(self, warehouse: Size, limit: Limit) -> Size {
  claim result <= limit

  line = @lines.get(warehouse) else return 0

  // Two intervals' credit mustn't queue up and then go out together.
  if not line.unsent.is_empty() { return 0 }
  (window_intervals * limit - line.owed_bytes).clamp(0, limit)
}

pub fn Ledger.issue(edit self, warehouse: Size, grant: Credit) {
  edit line = @lines.at_to_edit(warehouse)
  for start in 0..grant.size by max_credit_size {
    size = min(grant.size - start, max_credit_size)
    line.unsent.push_back(Credit { ..grant, offset: grant.offset + start, size })
  }
}

// Visits all credit that has no answer saved yet, and each warehouse's in the order it was issued.
pub fn Ledger.each_open(self, visit: fn(Credit)) {
  @lines.each((_, line) => {
    line.owed.each(visit)
    line.unsent.each(visit)
  })
}

// ## Using credit

pub fn Ledger.has_unsent(self, session: Session) -> Bool {
  @is_current(session) and not @lines.at(session.warehouse).unsent.is_empty()
}

// Returns none if the session has been replaced.
pub fn Ledger.take_unsent(edit self, session: Session) -> List<Credit>? {
  if not @is_current(session) { return none }
  edit line = @lines.at_to_edit(session.warehouse)
  var taken = List<Credit>()
  while line.unsent.pop_front() is some(credit) {
    line.owed.push_back(credit)
    line.owed_bytes += credit.size
    taken.push(credit)
  }

  taken
}

// The credit that the session has to answer after `skipped` others.
pub fn Ledger.next_owed(self, session: Session, skipped: Size) -> Credit? {
  if @is_current(session) { @lines.at(session.warehouse).owed.get(skipped) } else { none }
}

// Forgets the session's oldest credits, once their answers are saved.
pub fn Ledger.settle(edit self, session: Session, count: Size) {
  if not @is_current(session) { return }
  edit line = @lines.at_to_edit(session.warehouse)
  for _ in 0..count {
    credit = line.owed.pop_front() else panic("each answer was read for a credit that's owed")
    line.owed_bytes -= credit.size
  }
}
