// Tries a job at every time that it could be moved to, and finds those that are clear.
import ./clock { Instant, Span }
import ./inquiry { Inquiry }
import ./runs
import ./schedule { Schedule, Slot }
import ./stretches { Stretch }

// Both are positions in the inquiry's jobs. `allowed` is those that the moved job may overlap.
pub data Move { job: Size, allowed: List<Size> }

// The job in one slot. `starts` is those of its runs that are going in the range, in order.
data Trial { schedule: Schedule, starts: List<Instant> }

// The starts of the runs of that duration that are going at some time in `span`.
fn starts_going(inquiry: Inquiry, schedule: Schedule, duration: Int, span: Span) -> List<Instant> {
  if span.end <= span.start { return [] }
  runs.starts_in(inquiry.clock, schedule, Span { start: span.start - duration + 1, end: span.end })
}

fn Trial.new(inquiry: Inquiry, moved: Size, slot: Slot) -> Trial {
  job = inquiry.jobs[moved]
  schedule = job.entry.schedule.moved_to(slot)
  Trial { schedule, starts: starts_going(inquiry, schedule, job.duration, inquiry.span()) }
}

// Whether it starts in the range, and, if its hour can move, is never skipped or repeated there.
fn Trial.runs_as_due(self, inquiry: Inquiry) -> Bool {
  range = inquiry.span()
  if not @starts.any(start => start >= range.start) { return false }
  if not @schedule.can_move_hour() { return true }
  due = runs.due_readings(@schedule, inquiry.first_reading(), inquiry.end_reading())
  due.all(reading => inquiry.clock.find(reading) is :once(_))
}

// Whether any of the starts, which are in order, is after `low` and before `high`.
fn has_start_between(starts: [Instant], low: Instant, high: Instant) -> Bool {
  starts.get(starts.partition_point(start => start <= low)) is some(next) and next < high
}

// The real time in which a run of that duration can be going, if it's going in the range.
fn around_range(inquiry: Inquiry, duration: Int) -> Span {
  range = inquiry.span()
  Span { start: range.start - duration, end: range.end + duration }
}

fn Trial.meets_itself(self, inquiry: Inquiry, duration: Int) -> Bool {
  own = starts_going(inquiry, @schedule, duration, around_range(inquiry, duration))
  @starts.any(start => {
    has_start_between(own, start - duration, start)
      or has_start_between(own, start, start + duration)
  })
}

// For each trial, whether the moved job overlaps the job at `other`.
fn meetings(inquiry: Inquiry, moved: Size, trials: [Trial], other: Size) -> List<Bool> {
  duration = inquiry.jobs[moved].duration
  if other == moved {
    return trials.map(trial => trial.meets_itself(inquiry, duration))
  }

  job = inquiry.jobs[other]
  theirs = starts_going(inquiry, job.entry.schedule, job.duration, around_range(inquiry, duration))
  trials.map(trial => {
    trial.starts.any(start => has_start_between(theirs, start - job.duration, start + duration))
  })
}

// A job that isn't allowed, and the number of slots in which the moved job overlaps it.
pub data Obstacle { job: Size, count: Int }

pub data Survey {
  is_clear: List<Bool>,       // For each slot.
  obstacles: List<Obstacle>,  // The highest count comes first, and then the order of the jobs.
}

// It takes the other jobs one by one, so that only one's starts are in memory at once.
pub fn survey(inquiry: Inquiry, move: Move) -> Survey {
  slot_count = inquiry.jobs[move.job].entry.schedule.slot_count()
  trials = List.filled_by(slot_count, slot => Trial(inquiry, move.job, slot))
  var is_clear = trials.map(trial => trial.runs_as_due(inquiry)), obstacles = List<Obstacle>()
  for other in 0..inquiry.jobs.size {
    if move.allowed.has(other) { continue }
    meets = meetings(inquiry, move.job, trials, other)
    is_clear = List.filled_by(slot_count, slot => is_clear[slot] and not meets[slot])
    count = meets.count(does_meet => does_meet)
    if count > 0 { obstacles.push(Obstacle { job: other, count }) }
  }

  obstacles.sort_by(obstacle => (-obstacle.count, obstacle.job))
  Survey { is_clear, obstacles }
}

pub data Advice { move: Move, stretches: List<Stretch>, obstacles: List<Obstacle> }

pub fn advise(inquiry: Inquiry, move: Move) -> Advice {
  found = survey(inquiry, move)
  present = inquiry.jobs[move.job].entry.schedule.present_slot()
  Advice {
    move,
    stretches: stretches.nearest_first(found.is_clear, present),
    obstacles: found.obstacles,
  }
}
