// Where a job's waiting went. Each millisecond is charged to exactly one cause.
import server/store
import ./names { Name }

pub type NamedLink = server | uplink(Name)

pub type Cause =
  | starting               // The job hasn't had its first interval yet.
  | bottleneck(NamedLink)  // It's going as fast as this link's limit allows.
  | behind(NamedLink)      // Jobs that go before it are using this link.
  | offline(Name)          // This warehouse isn't connected.
  | awaiting(Name)         // This warehouse has credit, and the bytes aren't saved yet.
  | server_down
  | server_late      // The server is running, but hasn't begun and saved an interval on time.
  | not_ready(Name)  // This warehouse has yet to describe a booked file.

pub data Charge { cause: Cause, ms: Size }

// A reading of the state's clock, and how long the server had been late for in all by then.
pub data Time { ms: Size, late_ms: Size = 0 }

// `cause` has applied since `charged_until`, except while the server was late, and that time isn't
// in `charges` yet. So an account only has to be saved when the cause changes.
pub type Account {
  pub readonly opened_at: Size,
  pub readonly charged_until: Size,
  pub readonly late_ms: Size = 0,  // the clock's, at `charged_until`
  pub readonly cause: Cause = :starting,
  charges: List<Charge> = [],
}
  claim @charges.sum(charge => charge.ms) == @charged_until - @opened_at

pub Account is store.Row
pub Account is Equal

pub spec fn total_for(charges: [Charge], cause: Cause) -> Int {
  charges.sum(charge => if charge.cause == cause { charge.ms } else { 0 })
}

// How long a cause will have applied by `now`, unless the account is changed first.
pub spec fn Account.time_on(self, cause: Cause, now: Time) -> Int {
  late = @late_part(now)
  total_for(@charges, cause)
    + (if cause == @cause { now.ms - @charged_until - late } else { 0 })
    + if cause is :server_late { late } else { 0 }
}

// How much of the time since `charged_until` goes to `server_late`. Two causes last until the next
// interval, however late that is.
fn Account.late_part(self, now: Time) -> Int {
  if @cause is :starting | :server_down { 0 } else { now.late_ms - @late_ms }
}

pub fn Account.new(now: Size) -> Account {
  claim result.cause is :starting
  claim every cause: Cause { result.time_on(cause, Time { ms: now }) == 0 }

  Account { opened_at: now, charged_until: now }
}

pub fn Account.change_cause(edit self, cause: Cause, now: Time) {
  // The new cause gets the time from now on, and none of the time so far moves to another cause.
  claim @cause == cause and @opened_at == old @opened_at
  claim every each: Cause { @time_on(each, now) == (old self).time_on(each, now) }

  charges = @charges_at(now)
  self = Account { ..self, charges, charged_until: now.ms, late_ms: now.late_ms, cause }
}

// Charges the time so far, so that the account doesn't depend on how late the server is later.
pub fn Account.close(edit self, now: Time) { @change_cause(copy @cause, now) }

// Returns each cause that has cost any time, once, in the order that they first did.
pub fn Account.charges_at(self, now: Time) -> List<Charge> {
  require 0 <= @late_part(now) <= now.ms - @charged_until
  claim result.sum(charge => charge.ms) == now.ms - @opened_at
  claim every cause: Cause { total_for(result, cause) == @time_on(cause, now) }

  // A link or a warehouse is never blamed for time in which the server was late.
  claim if @cause is :bottleneck(_) | :behind(_) | :offline(_) | :awaiting(_) | :not_ready(_) {
    total_for(result, @cause) - total_for(@charges, @cause)
      == (now.ms - now.late_ms) - (@charged_until - @late_ms)
  }

  var charges = copy @charges
  late = @late_part(now)
  add_charge(edit charges, @cause, now.ms - @charged_until - late)
  add_charge(edit charges, :server_late, late)
  charges
}

fn add_charge(edit charges: List<Charge>, cause: Cause, ms: Size) {
  claim charges.sum(charge => charge.ms) == (old charges).sum(charge => charge.ms) + ms
  claim every each: Cause {
    total_for(charges, each) == total_for(old charges, each) + if each == cause { ms } else { 0 }
  }

  match charges.find_where(charge => charge.cause == cause) {
    some(at) => charges[at].ms += ms
    none => if ms > 0 { charges.push(Charge { cause, ms }) }
  }
}

test "a cause that comes back adds to its total, and one that took no time is left out" {
  var account = Account(100)
  account.change_cause(:offline("york"), Time { ms: 100 })
  account.change_cause(:behind(:server), Time { ms: 130 })
  account.change_cause(:offline("york"), Time { ms: 135 })
  expect account.charges_at(Time { ms: 137 })
    == [Charge { cause: :offline("york"), ms: 32 }, Charge { cause: :behind(:server), ms: 5 }]
}

test "the server's lateness is taken out of a link's time, but not out of starting" {
  var account = Account(100)
  account.change_cause(:behind(:server), Time { ms: 110, late_ms: 70 })
  expect account.charges_at(Time { ms: 140, late_ms: 95 }) == [
    Charge { cause: :starting, ms: 10 },
    Charge { cause: :behind(:server), ms: 5 },
    Charge { cause: :server_late, ms: 25 },
  ]
}
