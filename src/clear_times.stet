// What it means for a time to be clear. The search in moves.stet is proved against these terms.
import ./clock { Instant, Span }
import ./inquiry { Inquiry }
import ./jobs { Job }
import ./moves { Move }
import ./runs { names_reading, starts_at }
import ./schedule { Schedule }

// Whether a run of that duration starts at `start`, and is going at some time in `span`.
pub spec fn starts_run_going_in(
  inquiry: Inquiry,
  schedule: Schedule,
  duration: Int,
  span: Span,
  start: Instant,
) -> Bool {
  starts_at(inquiry.clock, schedule, start)
    and max(start, span.start) < min(start + duration, span.end)
}

// Whether one of its runs that's going in the range shares some time with any run of `other`.
pub spec fn overlaps_job(
  inquiry: Inquiry,
  range: Span,
  schedule: Schedule,
  duration: Int,
  other: Job,
) -> Bool {
  any start: Instant {
    starts_run_going_in(inquiry, schedule, duration, range, start) and any theirs: Instant {
      starts_at(inquiry.clock, other.entry.schedule, theirs)
        and max(start, theirs) < min(start + duration, theirs + other.duration)
    }
  }
}

// The same, with any other run of its own.
pub spec fn overlaps_itself(
  inquiry: Inquiry,
  range: Span,
  schedule: Schedule,
  duration: Int,
) -> Bool {
  any start: Instant {
    starts_run_going_in(inquiry, schedule, duration, range, start) and any own: Instant {
      starts_at(inquiry.clock, schedule, own)
        and own != start
        and max(start, own) < min(start, own) + duration
    }
  }
}

// Whether the job at `other` is in the way of the one at `moved`, once that has `schedule`.
pub spec fn meets(
  inquiry: Inquiry,
  range: Span,
  moved: Size,
  schedule: Schedule,
  other: Size,
) -> Bool {
  inquiry.jobs.get(moved) is some(job)
    and inquiry.jobs.get(other) is some(their_job)
    and if other == moved {
      overlaps_itself(inquiry, range, schedule, job.duration)
    } else {
      overlaps_job(inquiry, range, schedule, job.duration, their_job)
    }
}

spec fn starts_in_range(inquiry: Inquiry, range: Span, schedule: Schedule) -> Bool {
  any start in range.start..range.end { starts_at(inquiry.clock, schedule, start) }
}

// Whether any of its times on the dates is skipped or repeated.
spec fn is_disturbed(inquiry: Inquiry, schedule: Schedule) -> Bool {
  any reading in inquiry.first_reading()..inquiry.end_reading() {
    names_reading(schedule, reading)
      and any change in inquiry.clock.changes { change.disturbs(reading) }
  }
}

// Whether it starts in the range, and, if its hour can move, is never skipped or repeated there.
pub spec fn is_steady(inquiry: Inquiry, range: Span, schedule: Schedule) -> Bool {
  starts_in_range(inquiry, range, schedule)
    and (schedule.hours.values.size != 1 or not is_disturbed(inquiry, schedule))
}

// Whether the time that `schedule` moves the job to is clear.
pub spec fn is_clear_time(inquiry: Inquiry, range: Span, move: Move, schedule: Schedule) -> Bool {
  is_steady(inquiry, range, schedule) and every other in 0..inquiry.jobs.size {
    move.allowed.has(other) or not meets(inquiry, range, move.job, schedule, other)
  }
}
