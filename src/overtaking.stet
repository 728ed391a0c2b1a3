// What it means for a warehouse's credit not to overtake an overdue job, and why the schedule's own
// rule makes that so. Only proofs use this file.
import ./account { Cause }
import ./batches { are_grants_of, credit_for, credit_for_job, credit_has_a_turn, grant_has_credit }
import ./capacity { bottleneck_sets_the_time, granted_to, unending, Capacity }
import ./credits { Credit }
import ./job { Job }
import ./keys { JobNumber }
import ./links { Links }
import ./needs {
  are_flows_of, are_limits_of, can_be_served, could_finish_in, is_for_needs, left_at,
  limits_carry_flows, uncredited, Frontiers,
}
import ./schedule { has_no_overtaking, is_in_order, Turn }

// Whether no job that has reached its limit is overtaken, unless it needs a warehouse that has been
// removed. A job counts as on pace only if its account is told so.
pub spec fn respects_limits_on_waiting(
  batches: [[Credit]],
  causes: Map<JobNumber, Cause>,
  jobs: Map<JobNumber, Job>,
  frontiers: Frontiers,
  links: Links,
  now: Int,
) -> Bool {
  every number, job in jobs {
    left = uncredited(number, job, frontiers)
    if now >= deadline(job) and can_be_served(job, left, links) {
      is_not_overtaken(
        number,
        left,
        causes.get(number) is some(:bottleneck(_)),
        batches,
        jobs,
        links,
        now,
      )
    }
  }
}

// When the job has waited for as long as its latest limit.
spec fn deadline(job: Job) -> Int {
  job.submitted_at() + (job.changed_limit?.ms else job.submitted_limit_ms)
}

// When it reaches that limit, which can be later if it was lowered.
spec fn place(job: Job) -> Int { job.changed_limit?.reached_at else deadline(job) }

// Whether the credit is for a job that isn't overdue, or that reached its limit after this one did,
// or at the same time but arrived later.
spec fn is_for_later_job(
  credit: Credit,
  number: JobNumber,
  jobs: Map<JobNumber, Job>,
  now: Int,
) -> Bool {
  jobs.get(number) is some(job)
    and jobs.get(credit.job()) is some(other)
    and (now < deadline(other)
      or place(job) < place(other)
      or (place(job) == place(other) and number < credit.job()))
}

// Whether each of the job's files at this warehouse has credit for all that's `left` of it, or, if
// the job is on pace, they have enough together to finish as soon as it could with every link to
// itself.
spec fn has_enough(
  number: JobNumber,
  job: Job,
  left: [Int],
  is_on_pace: Bool,
  warehouse: Str,
  batch: [Credit],
  links: Links,
) -> Bool {
  (every file in 0..min(job.transfers.size, left.size) {
    job.transfers[file].entry.warehouse != warehouse
      or credit_for(batch, number, file) >= left[file]
  })
    or (is_on_pace and every intervals in 0..unending {
      if could_finish_in(job, left, links, intervals) {
        credit_for_job(batch, number) * intervals >= left_at(job, left, warehouse, left.size)
      }
    })
}

// Whether each warehouse that has credit for a later job has enough for this one.
spec fn is_not_overtaken(
  number: JobNumber,
  left: [Int],
  is_on_pace: Bool,
  batches: [[Credit]],
  jobs: Map<JobNumber, Job>,
  links: Links,
  now: Int,
) -> Bool {
  jobs.get(number) is some(job) and every at in 0..min(batches.size, links.warehouses.size) {
    if any credit in batches[at] { is_for_later_job(credit, number, jobs, now) } {
      has_enough(number, job, left, is_on_pace, links.warehouses[at].name, batches[at], links)
    }
  }
}

// ## The proof

// Whether the turn is overdue from its job's limit on.
pub spec fn is_timed_right(turn: Turn, jobs: Map<JobNumber, Job>, now: Int) -> Bool {
  jobs.get(turn.job) is some(job) and match turn.overdue_since {
    some(since) => since == place(job) and deadline(job) <= now
    none => now < deadline(job)
  }
}

// Whether each job's cause says that it's on pace just if its turn does.
pub spec fn are_paces_of(causes: Map<JobNumber, Cause>, turns: [Turn]) -> Bool {
  every turn in turns {
    any same in turns {
      same.job == turn.job
        and (same.constraint is :bottleneck(_)) == (causes.get(turn.job) is some(:bottleneck(_)))
    }
  }
}

pub proof fn no_job_is_overtaken(
  turns: [Turn],
  causes: Map<JobNumber, Cause>,
  batches: [[Credit]],
  jobs: Map<JobNumber, Job>,
  frontiers: Frontiers,
  limits: Capacity,
  links: Links,
  now: Int,
) {
  require is_in_order(turns),
    has_no_overtaking(turns),
    are_paces_of(causes, turns),
    are_limits_of(limits, links)
  require every turn in turns {
    is_timed_right(turn, jobs, now)
      and is_for_needs(turn.job, turn.flows, jobs, frontiers, links)
      and limits.has_bottleneck(turn.flows, turn.alone)
  }

  require every number, job in jobs {
    left = uncredited(number, job, frontiers)
    if can_be_served(job, left, links) and left.any(bytes => bytes != 0) {
      any turn in turns { turn.job == number }
    }
  }

  require are_grants_of(batches, turns), batches.size == links.warehouses.size
  require every batch in batches {
    every credit in batch { credit.size > 0 }
  }

  claim respects_limits_on_waiting(batches, causes, jobs, frontiers, links, now)

  prove every number, job in jobs {
    if now >= deadline(job) and can_be_served(job, uncredited(number, job, frontiers), links) {
      is_not_overtaken(
        number,
        uncredited(number, job, frontiers),
        causes.get(number) is some(:bottleneck(_)),
        batches,
        jobs,
        links,
        now,
      )
    }
  } by {
    left = uncredited(number, job, frontiers)
    is_on_pace = causes.get(number) is some(:bottleneck(_))
    match turns.find_where(
      turn => turn.job == number and (turn.constraint is :bottleneck(_)) == is_on_pace
    ) {
      some(at) => overdue_turn_is_not_overtaken(turns, at, left, batches, jobs, limits, links, now)
      none => {
        // A job with no turn already has credit for everything.
        prove every bytes in left { bytes == 0 }
      }
    }
  }
}

proof fn overdue_turn_is_not_overtaken(
  turns: [Turn],
  first: Size,
  left: [Int],
  batches: [[Credit]],
  jobs: Map<JobNumber, Job>,
  limits: Capacity,
  links: Links,
  now: Int,
) {
  require first < turns.size, turns[first].overdue_since is not none
  require is_in_order(turns),
    has_no_overtaking(turns),
    every turn in turns { is_timed_right(turn, jobs, now) }
  require are_limits_of(limits, links),
    limits.has_bottleneck(turns[first].flows, turns[first].alone)
  require are_flows_of(turns[first].flows, jobs[turns[first].job], left, links),
    left.size == jobs[turns[first].job].transfers.size
  require are_grants_of(batches, turns), batches.size == links.warehouses.size
  require every batch in batches {
    every credit in batch { credit.size > 0 }
  }

  claim is_not_overtaken(
    turns[first].job,
    left,
    turns[first].constraint is :bottleneck(_),
    batches,
    jobs,
    links,
    now,
  )

  turn = turns[first]
  grant_has_credit(batches, turns, turn)
  prove every at in 0..batches.size {
    every credit in batches[at] {
      if is_for_later_job(credit, turn.job, jobs, now) { not turn.wants_more_at(at) }
    }
  } by {
    credit_has_a_turn(batches, turns, at, credit)

    // A later job's turn comes after this one's.
    prove every later in 0..turns.size {
      if turns[later].job == credit.job() { later > first }
    }
  }

  prove every intervals in 0..unending {
    if could_finish_in(jobs[turn.job], left, links, intervals) {
      turn.alone.intervals() <= intervals
    }
  } by {
    // Links that could carry the job's files could carry its flows,
    limits_carry_flows(limits, turn.flows, jobs[turn.job], left, links, intervals)

    // and those take as long as their bottleneck does.
    bottleneck_sets_the_time(limits, turn.flows, turn.alone, intervals)
  }

  prove every at in 0..batches.size {
    if not turn.wants_more_at(at) {
      has_enough(
        turn.job,
        jobs[turn.job],
        left,
        turn.constraint is :bottleneck(_),
        links.warehouses[at].name,
        batches[at],
        links,
      )
    }
  } by {
    // Its files there either have credit for everything, or enough together for its pace.
    (job, name) = (jobs[turn.job], links.warehouses[at].name)
    if turn.flows.all(flow => flow.warehouse != at or flow.granted == flow.bytes) {
      // Each file's credit includes all that its flow was granted.
      prove every file in 0..left.size {
        job.transfers[file].entry.warehouse != name
          or credit_for(batches[at], turn.job, file) >= left[file]
      }
    } else {
      // The job's credit there includes all that its turn was granted.
      prove credit_for_job(batches[at], turn.job) * turn.alone.intervals()
        >= left_at(job, left, name, left.size)
    }
  }
}
