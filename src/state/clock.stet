// The state's own clock, by which jobs wait.
part of state

// The state's clock follows the machine's, except when that's set back. So a job that's overdue
// stays overdue.
pub fn State.clock_at(self, time: Moment) -> Size { @now + max((time - @clock_moved_at).ms(), 0) }

pub fn State.time(self) -> Time { Time { ms: @now, late_ms: @late_ms } }

fn State.move_clock(edit self, time: Moment) {
  now = @clock_at(time)
  @late_ms += max(now - max(@now, @late_from), 0)
  @now = now
  @clock_moved_at = time.round_down(1ms)  // The rest counts toward the next move.
}
