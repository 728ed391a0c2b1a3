// Divides one interval's capacity among the jobs that are waiting.
//
// The jobs take turns, shortest bottleneck first. Each works out how soon it could finish on what
// the earlier ones have left, and takes just enough at each warehouse to finish then. Its files
// there take that share one after another. What's left after every turn goes to the jobs that were
// held up, in the same order. A job with an undescribed file can't finish yet, so it has no pace,
// and is always held up.
//
// Overdue jobs go before all others, and one that's held up takes its spare capacity at once, so a
// later job only ever gets what wouldn't have helped it.
import ./capacity {
  are_filled_in_order, are_loads_of, are_same_files, bottleneck_sets_the_time, bytes_from,
  bytes_over, slower_link_has_less, granted_over, unending, granted_to, loads_of, total_granted,
  Bottleneck, Capacity, Flow, Link, Load,
}
import ./keys { JobNumber }

// What one job has yet to be given credit for. Jobs are numbered in order of arrival.
// `overdue_since` is the time at which the job reached its limit on waiting, if it has. An
// undescribed file has no flow.
pub data Demand {
  job: JobNumber,
  flows: List<Flow>,
  overdue_since: Int? = none,
  is_described: Bool = true,
} where not flows.is_empty(), flows.all(flow => flow.granted == 0)

// What keeps a job from finishing sooner.
pub type Constraint =
  | bottleneck(Link)  // Only its own size: it's going as fast as it would alone.
  | behind(Link)      // Earlier jobs are using this link.
  | lacks_room(Link)  // This link can't take all the credit that its limit allows.
  | undescribed       // One of its files has yet to be described.

pub data Turn {
  job: JobNumber,
  overdue_since: Int?,
  is_described: Bool,
  flows: List<Flow>,
  loads: List<Load>,
  alone: Bottleneck,  // with every link to itself
  constraint: Constraint,
}

// `available` is the part of `limits` that can be used in this interval. Returns the jobs in the
// order that they were served, with each flow's grant filled in.
pub fn plan(limits: Capacity, available: Capacity, demands: [Demand]) -> List<Turn> {
  proved require available.is_within(limits)

  // **Limits.** The grants never add up to more than a warehouse's capacity, or the server's.
  claim every warehouse in 0..available.uplinks.size {
    result.sum(turn => granted_to(turn.flows, warehouse)) <= available.uplinks[warehouse]
  }

  claim result.sum(turn => total_granted(turn.flows)) <= available.server

  // **Order.** Every job gets a turn, overdue ones first, and the rest by their bottlenecks.
  claim result.size == demands.size and is_in_order(result)
  claim every demand in demands {
    any turn in result { turn.serves(demand) }
  }

  claim every turn in result {
    any demand in demands { turn.serves(demand) }
  }

  claim every turn in result { limits.has_bottleneck(turn.flows, turn.alone) }

  // Unless it's overdue, a job never goes before one that could finish in fewer intervals.
  claim every first in 0..result.size {
    every later in first + 1..result.size {
      every intervals in 0..unending {
        if result[first].overdue_since is none and limits.carries(result[later].flows, intervals) {
          limits.carries(result[first].flows, intervals)
        }
      }
    }
  } by {
    bottleneck_sets_the_time(limits, result[first].flows, result[first].alone, intervals)
    bottleneck_sets_the_time(limits, result[later].flows, result[later].alone, intervals)
  }

  // **Just enough.** Unless it's held up, a job gets no more at a warehouse than keeps pace with
  // its bottleneck.
  claim every turn in result { turn.has_no_excess() }

  // **No lost interval.** A job that isn't held up is left needing an interval less than it did.
  // Nothing holds up a described job that goes first, if every link has all of its limit.
  claim every turn in result { turn.loses_no_interval(limits) }
  claim if result.first() is some(turn) and turn.is_described and available == limits {
    turn.constraint is :bottleneck(_) or turn.alone.intervals() == unending
  }

  // **One file at a time.** A file only gets credit once its job's earlier files at that warehouse
  // have credit for everything.
  claim every turn in result { are_filled_in_order(turn.flows) }

  // **Nothing idle.** A job only goes without credit that would help it if a link is full.
  claim every turn in result {
    every warehouse in 0..available.uplinks.size {
      if turn.wants_more_at(warehouse) {
        result.sum(each => total_granted(each.flows)) == available.server
          or result.sum(each => granted_to(each.flows, warehouse)) == available.uplinks[warehouse]
      }
    }
  }

  // **No overtaking.** Where a job that's overdue or on pace goes short, no later job gets a byte.
  claim has_no_overtaking(result)

  // **Giving way.** A job with an undescribed file is held up. Until it's overdue, it gets nothing
  // where a job that's overdue or on pace goes short, whichever of them is first.
  claim every turn in result { (turn.constraint is :undescribed) == not turn.is_described }
  claim gives_way_to_shortfalls(result)

  // **Causes.** A link is only blamed if it keeps the job from finishing as soon as it could alone.
  // A job that's giving way is never the reason.
  claim every i in 0..result.size { result[i].is_explained(result[..i], limits, available) }

  var turns = demands.map(demand => Turn(demand, limits))
  turns.sort_by(turn => turn.rank())

  var free = copy available
  spec queue = turns
  for at in 0..turns.size {
    invariant turns.size == queue.size and is_accounted_for(turns, free, available)
    invariant every i in 0..turns.size { turns[i].is_for(queue[i]) }
    invariant every turn in turns { turn.is_measured(limits) }
    invariant every turn in turns { turn.has_no_excess() and are_filled_in_order(turn.flows) }
    invariant every i in 0..at { turns[i].loses_no_interval(limits) }
    invariant every i in at..turns.size { turns[i].is_fresh() }
    invariant free.is_within(available)
    invariant every link: Link {
      used_by(turns[..at], link) + free.rate(link) == available.rate(link)
    }

    invariant every i in 0..at { turns[i].is_explained(turns[..i], limits, available) }
    invariant protects_shortfalls(turns, at, free)
    invariant every i in 0..at {
      (turns[i].constraint is :undescribed) == not turns[i].is_described
    }

    invariant every turn in turns {
      if turn.is_giving_way() {
        every flow in turn.flows { flow.granted == 0 }
      }
    }

    spec before = turns
    turns[at].take_turn(proof_only(limits), available, edit free)
    prove every i in 0..=at { turns[..i] == before[..i] }
    prove turns[at].is_explained(turns[..at], limits, available)
  }

  spec paced = turns
  for at in 0..turns.size {
    invariant turns.size == queue.size and is_accounted_for(turns, free, available)
    invariant every i in 0..turns.size { turns[i].is_for(queue[i]) }
    invariant every turn in turns { turn.is_measured(limits) }
    invariant every turn in turns { turn.has_no_excess() and are_filled_in_order(turn.flows) }
    invariant every turn in turns { turn.loses_no_interval(limits) }
    invariant protects_shortfalls(turns, turns.size, free)
    invariant gives_way_to_shortfalls(turns)
    invariant every i in 0..turns.size { turns[i].is_raised_from(paced[i]) }
    invariant every i in 0..at {
      every warehouse: Int {
        if turns[i].wants_more_at(warehouse) { free.is_used_up(warehouse) }
      }
    }

    if turns[at].is_held_up() { turns[at].take_spare(edit free) }
  }

  prove every i in 0..turns.size { turns[i].is_explained(turns[..i], limits, available) } by {
    more_is_used(turns[..i], paced[..i])
  }

  turns
}

fn Turn.new(demand: Demand, limits: Capacity) -> Turn {
  claim result.is_fresh()
  claim result.job == demand.job and result.overdue_since == demand.overdue_since
  claim result.is_described == demand.is_described and result.flows == demand.flows
  claim result.is_measured(limits)

  loads = loads_of(demand.flows)
  alone = limits.bottleneck(loads)
  Turn {
    job: demand.job,
    overdue_since: demand.overdue_since,
    is_described: demand.is_described,
    flows: demand.flows,
    loads,
    alone,
    constraint: :bottleneck(alone.link),
  }
}

// The lowest goes first. An overdue job's rank doesn't depend on its size.
fn Turn.rank(self) -> (Int, Int, Int, JobNumber) {
  match @overdue_since {
    some(since) => (0, since, 0, @job)
    none => (1, @alone.intervals(), @flows.sum(flow => flow.bytes), @job)
  }
}

fn Turn.is_held_up(self) -> Bool { @constraint is not :bottleneck(_) }

fn Turn.take_turn(
  edit self,
  limits: ProofOnly<Capacity>,
  available: Capacity,
  edit free: Capacity,
) {
  proved require @is_fresh() and @is_measured(limits)
  proved require free.is_within(available) and available.is_within(limits)
  claim @is_for(old self) and free.has_granted(old free, @flows, old @flows)
  claim (@constraint is :undescribed) == not @is_described
  claim if @is_giving_way() { @flows == old @flows }

  claim @is_explained_by(old free, limits, available)
  claim @has_no_excess() and @loses_no_interval(limits) and are_filled_in_order(@flows)
  claim every warehouse: Int {
    if @is_short_at(warehouse) { free.is_used_up(warehouse) }
  }

  if not @is_described {
    @constraint = :undescribed
    if @overdue_since is not none { @take_spare(edit free) }
    return
  }

  actual = free.bottleneck(@loads)
  prove free.has_bottleneck(@flows, actual)
  prove every intervals in 0..unending {
    limits.carries(@flows, intervals) == (@alone.intervals() <= intervals)
      and free.carries(@flows, intervals) == (actual.intervals() <= intervals)
  } by {
    bottleneck_sets_the_time(limits, @flows, @alone, intervals)
  }

  prove @alone.bytes * actual.capacity <= actual.bytes * @alone.capacity
  if actual.capacity == 0 or actual.intervals() > @alone.intervals() {
    if_first = available.bottleneck(@loads)
    proof slower_link_has_less(@flows, free, actual, available, if_first)
    proof slower_link_has_less(@flows, available, if_first, limits, @alone)
    @constraint = if actual.intervals() > if_first.intervals() {
      :behind(actual.link)
    } else {
      :lacks_room(if_first.link)
    }
  }

  free.grant_pace(edit @flows, @loads, actual)
  if @overdue_since is not none and @is_held_up() { @take_spare(edit free) }
}

fn Turn.take_spare(edit self, edit free: Capacity) {
  claim @is_for(old self) and @is_raised_from(old self)
  claim free.has_granted(old free, @flows, old @flows)
  claim every warehouse: Int {
    if @wants_more_at(warehouse) {
      (old self).wants_more_at(warehouse) and free.is_used_up(warehouse)
    }
  }

  free.grant_all(edit @flows)
}

// ## The claims' terms

// Whether more credit for one of the job's files at this warehouse could help it. That's so unless
// they have credit for everything, or nothing holds the job up and together they have enough to
// finish as soon as the job could if it were alone.
pub spec fn Turn.wants_more_at(self, warehouse: Int) -> Bool {
  (any flow in @flows { flow.warehouse == warehouse and flow.granted < flow.bytes })
    and (@constraint is not :bottleneck(_)
      or granted_to(@flows, warehouse) * @alone.intervals() < bytes_from(@flows, warehouse))
}

// A job that's held up and isn't overdue lets later jobs have their pace first. No other does.
pub spec fn Turn.is_short_at(self, warehouse: Int) -> Bool {
  (@overdue_since is not none or @constraint is :bottleneck(_)) and @wants_more_at(warehouse)
}

// Whether the job is held up, or each warehouse would fall behind the bottleneck with a byte less.
spec fn Turn.has_no_excess(self) -> Bool {
  @constraint is not :bottleneck(_) or @alone.allows_all(@flows, :up)
}

// Whether the job is held up, or what it wasn't granted takes an interval less than the job needed.
spec fn Turn.loses_no_interval(self, limits: Capacity) -> Bool {
  @constraint is not :bottleneck(_) or limits.carries_rest(@flows, @alone.intervals() - 1)
}

// Whether the job's constraint is true, given the turns that went before it.
pub spec fn Turn.is_explained(
  self,
  earlier: [Turn],
  limits: Capacity,
  available: Capacity,
) -> Bool {
  time = @alone.intervals()
  time == unending or match @constraint {
    :bottleneck(link) => link == @alone.link and available.carries(@flows, time)
    :behind(link) => used_by(earlier, link) > 0
      and bytes_over(@flows, link) > time * (available.rate(link) - used_by(earlier, link))
    :lacks_room(link) => available.rate(link) < limits.rate(link)
      and bytes_over(@flows, link) > time * available.rate(link)
    :undescribed => not @is_described
  }
}

// The same, given what those turns have left.
spec fn Turn.is_explained_by(self, free: Capacity, limits: Capacity, available: Capacity) -> Bool {
  time = @alone.intervals()
  time == unending or match @constraint {
    :bottleneck(link) => link == @alone.link and available.carries(@flows, time)
    :behind(link) =>
      free.rate(link) < available.rate(link) and bytes_over(@flows, link) > time * free.rate(link)
    :lacks_room(link) => available.rate(link) < limits.rate(link)
      and bytes_over(@flows, link) > time * available.rate(link)
    :undescribed => not @is_described
  }
}

// This leaves out the jobs that are giving way.
spec fn used_by(turns: [Turn], link: Link) -> Int {
  turns.sum(turn => if turn.is_giving_way() { 0 } else { granted_over(turn.flows, link) })
}

spec fn Turn.is_giving_way(self) -> Bool { not @is_described and @overdue_since is none }

spec fn gives_way_to_shortfalls(turns: [Turn]) -> Bool {
  every turn in turns {
    every other in turns {
      every warehouse: Int {
        if turn.is_giving_way() and other.is_short_at(warehouse) {
          granted_to(turn.flows, warehouse) == 0
        }
      }
    }
  }
}

spec fn Turn.is_raised_from(self, was: Turn) -> Bool {
  @constraint == was.constraint
    and @is_giving_way() == was.is_giving_way()
    and every link: Link { granted_over(@flows, link) >= granted_over(was.flows, link) }
}

proof fn more_is_used(turns: [Turn], was: [Turn]) {
  require turns.size == was.size, every i in 0..turns.size { turns[i].is_raised_from(was[i]) }
  claim every link: Link { used_by(turns, link) >= used_by(was, link) }
}

pub spec fn has_no_overtaking(turns: [Turn]) -> Bool {
  every first in 0..turns.size {
    every later in first + 1..turns.size {
      every warehouse: Int {
        if turns[first].is_short_at(warehouse) { granted_to(turns[later].flows, warehouse) == 0 }
      }
    }
  }
}

pub spec fn is_in_order(turns: [Turn]) -> Bool {
  every first in 0..turns.size {
    every later in first + 1..turns.size { turns[first].may_precede(turns[later]) }
  }
}

spec fn Turn.may_precede(self, other: Turn) -> Bool {
  match (@overdue_since, other.overdue_since) {
    (some(since), some(other_since)) =>
      since < other_since or (since == other_since and @job <= other.job)
    (some(_), none) => true
    (none, some(_)) => false
    (none, none) => @alone.intervals() <= other.alone.intervals()
  }
}

spec fn Turn.is_fresh(self) -> Bool {
  @constraint == :bottleneck(@alone.link) and every flow in @flows { flow.granted == 0 }
}

spec fn Turn.is_for(self, other: Turn) -> Bool {
  @job == other.job
    and @overdue_since == other.overdue_since
    and @is_described == other.is_described
    and @loads == other.loads
    and @alone == other.alone
    and are_same_files(@flows, other.flows)
    and every link: Link { bytes_over(@flows, link) == bytes_over(other.flows, link) }
}

pub spec fn Turn.serves(self, demand: Demand) -> Bool {
  @job == demand.job
    and @overdue_since == demand.overdue_since
    and @is_described == demand.is_described
    and are_same_files(@flows, demand.flows)
}

spec fn Turn.is_measured(self, limits: Capacity) -> Bool {
  are_loads_of(@loads, @flows) and limits.has_bottleneck(@flows, @alone)
}

// What has been granted and what's free add up to what was available.
spec fn is_accounted_for(turns: [Turn], free: Capacity, available: Capacity) -> Bool {
  free.uplinks.size == available.uplinks.size
    and turns.sum(turn => total_granted(turn.flows)) + free.server == available.server
    and every warehouse in 0..free.uplinks.size {
      turns.sum(turn => granted_to(turn.flows, warehouse)) + free.uplinks[warehouse]
        == available.uplinks[warehouse]
    }
}

// Where one of the first `served` turns went short, there's nothing left, and no later one has any.
spec fn protects_shortfalls(turns: [Turn], served: Int, free: Capacity) -> Bool {
  every first in 0..min(served, turns.size) {
    every warehouse: Int {
      if turns[first].is_short_at(warehouse) {
        free.is_used_up(warehouse) and every later in first + 1..turns.size {
          granted_to(turns[later].flows, warehouse) == 0
        }
      }
    }
  }
}
