// Where a job's waiting went. Each millisecond is charged to exactly one cause.
import server/store
import ./names { Name }

pub type NamedLink = server | uplink(Name)

pub type Cause =
  | starting               // The job hasn't had its first interval yet.
  | bottleneck(NamedLink)  // It's going as fast as this link's limit allows.
  | behind(NamedLink)      // Jobs that go before it are using this link.
  | offline(Name)          // This warehouse isn't connected.
  | awaiting(Name)         // This warehouse has credit, and the bytes aren't saved yet.
  | server_down

pub data Charge { cause: Cause, ms: Size }

// `cause` has applied since `charged_until`, and that time isn't in `charges` yet. So an account
// only has to be saved when the cause changes.
pub type Account {
  pub readonly opened_at: Size,
  pub readonly charged_until: Size,
  pub readonly cause: Cause = :starting,
  charges: List<Charge> = [],
}
  claim @charges.sum(charge => charge.ms) == @charged_until - @opened_at

pub Account is store.Row
pub Account is Equal

pub spec fn total_for(charges: [Charge], cause: Cause) -> Int {
  charges.sum(charge => if charge.cause == cause { charge.ms } else { 0 })
}

// How long a cause will have applied by `now`, unless the account is changed first.
pub spec fn Account.time_on(self, cause: Cause, now: Int) -> Int {
  total_for(@charges, cause) + if cause == @cause { now - @charged_until } else { 0 }
}

pub fn Account.new(now: Size) -> Account {
  claim result.cause is :starting and every cause: Cause { result.time_on(cause, now) == 0 }

  Account { opened_at: now, charged_until: now }
}

pub fn Account.change_cause(edit self, cause: Cause, now: Size) {
  require now >= @charged_until

  // The new cause gets the time from now on, and none of the time so far moves to another cause.
  claim @cause == cause and @opened_at == old @opened_at
  claim every each: Cause { @time_on(each, now) == (old self).time_on(each, now) }

  self = Account { ..self, charges: @charges_at(now), charged_until: now, cause }
}

// Returns each cause that has cost any time, once, in the order that they first did.
pub fn Account.charges_at(self, now: Size) -> List<Charge> {
  require now >= @charged_until
  claim result.sum(charge => charge.ms) == now - @opened_at
  claim every cause: Cause { total_for(result, cause) == @time_on(cause, now) }

  var charges = copy @charges
  ms = now - @charged_until
  match charges.find_where(charge => charge.cause == @cause) {
    some(at) => charges[at].ms += ms
    none => if ms > 0 { charges.push(Charge { cause: @cause, ms }) }
  }

  charges
}

test "a cause that comes back adds to its total, and one that took no time is left out" {
  var account = Account(100)
  account.change_cause(:offline("york"), 100)
  account.change_cause(:behind(:server), 130)
  account.change_cause(:offline("york"), 135)
  expect account.charges_at(137)
    == [Charge { cause: :offline("york"), ms: 32 }, Charge { cause: :behind(:server), ms: 5 }]
}
