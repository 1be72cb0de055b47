// Tries a job at every time that it could be moved to, and finds those that are clear.
import ./clear_times {
  is_clear_time, is_steady, meets, overlaps_itself, overlaps_job, starts_run_going_in,
}
import ./clock { Instant, Span }
import ./inquiry { Inquiry }
import ./jobs { Job }
import ./lengths { Length }
import ./runs { Run, is_wanted, starts_at }
import ./schedule { Schedule, Slot, is_rising }
import ./stretches { Stretch, is_nearest_first }

// Both are positions in the inquiry's jobs. `allowed` is those that the moved job may overlap.
pub data Move { job: Size, allowed: List<Size> }

// The job in one slot. `starts` is those of its runs that are going in the range, in order.
data Trial { schedule: Schedule, starts: List<Instant> }

// The starts of the runs of that duration that are going at some time in `span`.
fn starts_going(
  inquiry: Inquiry,
  schedule: Schedule,
  duration: Length,
  span: Span,
) -> List<Instant> {
  claim is_rising(result)
  claim every start: Instant {
    result.has(start) == starts_run_going_in(inquiry, schedule, duration, span, start)
  }

  if span.end <= span.start { return [] }
  runs.starts_in(inquiry.clock, schedule, Span { start: span.start - duration + 1, end: span.end })
}

spec fn Trial.is_complete(self, inquiry: Inquiry, range: Span, duration: Int) -> Bool {
  every start: Instant {
    @starts.has(start) == starts_run_going_in(inquiry, @schedule, duration, range, start)
  }
}

fn Trial.new(inquiry: Inquiry, moved: Size, slot: Slot) -> Trial {
  claim result.schedule == inquiry.jobs[moved].entry.schedule.moved_to(slot)
  claim result.is_complete(inquiry, inquiry.span(), inquiry.jobs[moved].duration)

  job = inquiry.jobs[moved]
  schedule = job.entry.schedule.moved_to(slot)
  Trial { schedule, starts: starts_going(inquiry, schedule, job.duration, inquiry.span()) }
}

// Whether it starts in the range, and, if its hour can move, is never skipped or repeated there.
fn Trial.runs_steadily(self, inquiry: Inquiry) -> Bool {
  claim every duration: Length {
    if @is_complete(inquiry, inquiry.span(), duration) {
      result == is_steady(inquiry, inquiry.span(), @schedule)
    }
  }

  range = inquiry.span()
  if not @starts.any(start => start >= range.start) { return false }
  if not @schedule.can_move_hour() { return true }
  due = runs.due_readings(@schedule, inquiry.first_reading(), inquiry.end_reading())
  due.all(reading => inquiry.clock.find(reading) is :once(_))
}

// Whether any of the starts, which are in order, is after `low` and before `high`.
fn has_start_between(starts: [Instant], low: Instant, high: Instant) -> Bool {
  proved require is_rising(starts)
  claim result == any start in starts { low < start < high }

  starts.get(starts.partition_point(start => start <= low)) is some(next) and next < high
}

// The real time in which a run of that duration can be going, if it's going in the range.
fn around_range(inquiry: Inquiry, duration: Int) -> Span {
  range = inquiry.span()
  Span { start: range.start - duration, end: range.end + duration }
}

fn Trial.meets_itself(self, inquiry: Inquiry, duration: Length) -> Bool {
  proved require @is_complete(inquiry, inquiry.span(), duration)
  claim result == overlaps_itself(inquiry, inquiry.span(), @schedule, duration)

  own = starts_going(inquiry, @schedule, duration, around_range(inquiry, duration))
  prove every start in own { starts_at(inquiry.clock, @schedule, start) }
  prove every start in @starts {
    starts_run_going_in(inquiry, @schedule, duration, inquiry.span(), start)
  }

  @starts.any(start => {
    has_start_between(own, start - duration, start)
      or has_start_between(own, start, start + duration)
  })
}

// Whether `theirs` has only `other`'s starts, and all those that could matter to a run of
// `duration`.
spec fn has_all_around(
  inquiry: Inquiry,
  range: Span,
  duration: Int,
  other: Job,
  theirs: [Instant],
) -> Bool {
  (every start in theirs { starts_at(inquiry.clock, other.entry.schedule, start) })
    and every start: Instant {
      if starts_at(inquiry.clock, other.entry.schedule, start)
          and range.start < range.end
          and range.start - duration < start + other.duration
          and start < range.end + duration {
        theirs.has(start)
      }
    }
}

// `theirs` is the starts of `other`'s runs around the range, which all the trials share.
fn Trial.meets_job(
  self,
  inquiry: Inquiry,
  duration: Length,
  other: Job,
  theirs: [Instant],
) -> Bool {
  proved require @is_complete(inquiry, inquiry.span(), duration) and is_rising(theirs)
  proved require has_all_around(inquiry, inquiry.span(), duration, other, theirs)
  claim result == overlaps_job(inquiry, inquiry.span(), @schedule, duration, other)

  prove every start in @starts {
    starts_run_going_in(inquiry, @schedule, duration, inquiry.span(), start)
  }

  @starts.any(start => has_start_between(theirs, start - other.duration, start + duration))
}

// For each trial, whether the moved job overlaps the job at `other`.
fn meetings(inquiry: Inquiry, moved: Size, trials: [Trial], other: Size) -> List<Bool> {
  proved require moved < inquiry.jobs.size
  proved require every trial in trials {
    trial.is_complete(inquiry, inquiry.span(), inquiry.jobs[moved].duration)
  }

  claim result.size == trials.size
  claim every slot, trial in trials {
    result[slot] == meets(inquiry, inquiry.span(), moved, trial.schedule, other)
  }

  duration = inquiry.jobs[moved].duration
  if other == moved {
    return trials.map(trial => trial.meets_itself(inquiry, duration))
  }

  job = inquiry.jobs[other]
  theirs = starts_going(inquiry, job.entry.schedule, job.duration, around_range(inquiry, duration))
  trials.map(trial => trial.meets_job(inquiry, duration, job, theirs))
}

// A job that isn't allowed, and the number of slots in which the moved job overlaps it.
pub data Obstacle { job: Size, count: Int }

pub data Survey {
  is_clear: List<Bool>,       // For each slot.
  obstacles: List<Obstacle>,  // The highest count comes first, and then the order of the jobs.
}

// Whether it has each job that isn't allowed and is ever in the way, once, and no others.
spec fn lists_obstacles(
  obstacles: [Obstacle],
  inquiry: Inquiry,
  range: Span,
  move: Move,
  tried: [Schedule],
  job_count: Int,
) -> Bool {
  (every obstacle in obstacles {
    obstacle.job < job_count
      and not move.allowed.has(obstacle.job)
      and obstacle.count > 0
      and obstacle.count
        == tried.count(schedule => meets(inquiry, range, move.job, schedule, obstacle.job))
  })
    and obstacles.all_distinct(obstacle => obstacle.job)
    and every other in 0..job_count {
      move.allowed.has(other)
        or (any obstacle in obstacles { obstacle.job == other })
        or tried.count(schedule => meets(inquiry, range, move.job, schedule, other)) == 0
    }
}

// It takes the other jobs one by one, so that only one's starts are in memory at once.
pub fn survey(inquiry: Inquiry, move: Move) -> Survey {
  spec range = inquiry.span()
  spec schedule = inquiry.jobs[move.job].entry.schedule
  claim result.is_clear.size == schedule.slot_count()
  claim every slot, verdict in result.is_clear {
    verdict == is_clear_time(inquiry, range, move, schedule.moved_to(slot))
  }

  claim lists_obstacles(
    result.obstacles,
    inquiry,
    range,
    move,
    List.filled_by(schedule.slot_count(), slot => schedule.moved_to(slot)),
    inquiry.jobs.size,
  )

  slot_count = inquiry.jobs[move.job].entry.schedule.slot_count()
  trials = List.filled_by(slot_count, slot => Trial(inquiry, move.job, slot))
  var is_clear = trials.map(trial => trial.runs_steadily(inquiry)), obstacles = List<Obstacle>()
  spec tried = trials.map(trial => trial.schedule)
  prove tried == List.filled_by(schedule.slot_count(), slot => schedule.moved_to(slot))
  for other in 0..inquiry.jobs.size {
    invariant lists_obstacles(obstacles, inquiry, range, move, tried, other)
    invariant is_clear.size == slot_count
    invariant every slot, trial in trials {
      is_clear[slot]
        == (is_steady(inquiry, range, trial.schedule) and every done in 0..other {
          move.allowed.has(done) or not meets(inquiry, range, move.job, trial.schedule, done)
        })
    }

    if move.allowed.has(other) { continue }
    met = meetings(inquiry, move.job, trials, other)
    is_clear = List.filled_by(slot_count, slot => is_clear[slot] and not met[slot])
    count = met.count(does_meet => does_meet)
    if count > 0 { obstacles.push(Obstacle { job: other, count }) }
  }

  obstacles.sort_by(obstacle => (-obstacle.count, obstacle.job))
  Survey { is_clear, obstacles }
}

pub data Advice { move: Move, stretches: List<Stretch>, obstacles: List<Obstacle> }

pub fn advise(inquiry: Inquiry, move: Move) -> Advice {
  spec schedule = inquiry.jobs[move.job].entry.schedule
  claim result.move == move and result.obstacles == survey(inquiry, move).obstacles

  // Every clear time is in exactly one stretch, and no other time is in any.
  claim every slot in 0..schedule.slot_count() {
    result.stretches.count(stretch => stretch.holds(slot))
      == if is_clear_time(inquiry, inquiry.span(), move, schedule.moved_to(slot)) { 1 } else { 0 }
  }

  claim every stretch in result.stretches {
    0 <= stretch.first <= stretch.last < schedule.slot_count()
  }

  // No stretch could have been joined to another.
  claim every a in result.stretches {
    every b in result.stretches { a.last + 1 != b.first }
  }

  claim is_nearest_first(result.stretches, schedule.present_slot())

  found = survey(inquiry, move)
  present = inquiry.jobs[move.job].entry.schedule.present_slot()
  Advice {
    move,
    stretches: stretches.nearest_first(found.is_clear, present),
    obstacles: found.obstacles,
  }
}

// The harm to rule out: the line is edited as advised, and the report then shows a collision.
// `a` and `b` are any two of the runs that the report on the same dates would pair up.
pub proof fn advice_is_safe(
  inquiry: Inquiry,
  move: Move,
  slot: Slot,
  edited: Inquiry,
  a: Run,
  b: Run,
) {
  require advise(inquiry, move).stretches.any(stretch => stretch.holds(slot))
  require identical(edited, Inquiry { ..inquiry, jobs: edited.jobs })
  require edited.jobs.size == inquiry.jobs.size
  require every index, job in inquiry.jobs {
    edited.jobs[index].duration == job.duration
      and edited.jobs[index].entry.schedule
        == if index == move.job { job.entry.schedule.moved_to(slot) } else { job.entry.schedule }
  }

  require is_wanted(edited, edited.span(), a) and is_wanted(edited, edited.span(), b)
  require a != b and max(a.start, b.start) < min(a.end, b.end)
  require a.job == move.job
  claim move.allowed.has(b.job)

  spec range = inquiry.span()
  spec job = inquiry.jobs[move.job]
  spec schedule = job.entry.schedule.moved_to(slot)

  // The slot is clear, and yet `a` and `b` would show that b's job is in the way there.
  prove is_clear_time(inquiry, range, move, schedule)
  prove starts_run_going_in(inquiry, schedule, job.duration, range, a.start)
  prove starts_at(inquiry.clock, edited.jobs[b.job].entry.schedule, b.start)
}
