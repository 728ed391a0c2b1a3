// Divides one interval's capacity among the jobs that are waiting.
//
// The jobs take turns, shortest bottleneck first. Each works out how soon it could finish on what
// the earlier ones have left, and takes just enough for all of its files to finish then. What's
// left after every turn goes to the jobs that were held up, in the same order.
//
// Overdue jobs go before all others, and one that's held up takes its spare capacity at once, so a
// later job only ever gets what wouldn't have helped it.
import ./capacity { loads_of, Bottleneck, Capacity, Flow, Link, Load }

// What one job has yet to be given credit for. Jobs are numbered in order of arrival.
// `overdue_since` is the time at which the job reached its limit on waiting, if it has.
pub data Demand { job: Int, flows: List<Flow>, overdue_since: Int? = none }
  where not flows.is_empty()

// What keeps a job from finishing sooner.
pub type Constraint =
  | bottleneck(Link)  // Only its own size: it's going as fast as it would alone.
  | behind(Link)      // Earlier jobs are using this link.
  | unready(Link)     // This link can't take all the credit that its limit allows.

pub data Turn {
  job: Int,
  overdue_since: Int?,
  flows: List<Flow>,
  loads: List<Load>,
  alone: Bottleneck,  // with every link to itself
  constraint: Constraint,
}

// `available` is the part of `limits` that can be used in this interval. Returns the jobs in the
// order that they were served, with each flow's grant filled in.
pub fn plan(limits: Capacity, available: Capacity, demands: [Demand]) -> List<Turn> {
  var turns = demands.map(demand => Turn(demand, limits))
  turns.sort_by(turn => turn.rank())

  var free = copy available
  for edit turn in turns {
    turn.take_share(available, edit free)
    if turn.overdue_since is not none and turn.is_held_up() { turn.take_spare(edit free) }
  }

  for edit turn in turns {
    if turn.is_held_up() { turn.take_spare(edit free) }
  }

  turns
}

fn Turn.new(demand: Demand, limits: Capacity) -> Turn {
  loads = loads_of(demand.flows)
  alone = limits.bottleneck(loads)
  Turn {
    job: demand.job,
    overdue_since: demand.overdue_since,
    flows: demand.flows,
    loads,
    alone,
    constraint: :bottleneck(alone.link),
  }
}

// The lowest goes first. An overdue job's rank never changes, and doesn't depend on its size.
fn Turn.rank(self) -> (Int, Int, Int, Int) {
  match @overdue_since {
    some(since) => (0, since, 0, @job)
    none => (1, @alone.intervals(), @flows.sum(flow => flow.bytes), @job)
  }
}

fn Turn.is_held_up(self) -> Bool { @constraint is not :bottleneck(_) }

fn Turn.take_share(edit self, available: Capacity, edit free: Capacity) {
  if_first = available.bottleneck(@loads)
  actual = free.bottleneck(@loads)
  if actual.intervals() > if_first.intervals() {
    @constraint = :behind(actual.link)
  } else if actual.intervals() > @alone.intervals() {
    @constraint = :unready(if_first.link)
  }

  // If one file can't move, the pace is 0, since credit for the others wouldn't bring the job's
  // release any nearer.
  for edit flow in @flows { free.grant(edit flow, actual.pace(flow.bytes)) }
}

fn Turn.take_spare(edit self, edit free: Capacity) {
  for edit flow in @flows { free.grant(edit flow, flow.bytes - flow.granted) }
}
