// What the administrator is asking about: some jobs, on a clock, over a range of dates.
import time { Date }
import ./clock { Change, Clock, Instant, Reading, Span, day_seconds }
import ./jobs { Job }
import ./readings

// The range includes both of its dates.
pub data Inquiry { jobs: List<Job>, clock: Clock, first_date: Date, last_date: Date }

pub fn Inquiry.first_reading(self) -> Reading { readings.midnight(@first_date) }

// The first reading after the range.
pub fn Inquiry.end_reading(self) -> Reading { readings.end_of(@last_date) }

// The number of the date that the clock shows.
spec fn day_at(clock: Clock, instant: Instant) -> Int {
  (instant + clock.offset_at(instant)).floor_div(86_400)
}

// The range in real time.
pub fn Inquiry.span(self) -> Span {
  // It has every instant at which the clock shows one of the dates.
  claim every instant: Instant {
    if @first_date.day_number() <= day_at(@clock, instant) <= @last_date.day_number() {
      result.start <= instant < result.end
    }
  }

  // It starts just as the clock first gets to the first date, and ends just as the clock leaves the
  // last date for good.
  claim day_at(@clock, result.start) >= @first_date.day_number()
  claim every last: Instant {
    last + 1 != result.end or day_at(@clock, last) <= @last_date.day_number()
  }

  claim every instant: Instant {
    (instant >= result.start or day_at(@clock, instant) < @first_date.day_number())
      and (instant < result.end or day_at(@clock, instant) > @last_date.day_number())
  }

  @clock.span_of(@first_reading(), @end_reading())
}

// The changes that skip or repeat some of the range.
pub fn Inquiry.changes(self) -> List<Change> {
  @clock.changes.filter(
    change => change.low() < @end_reading() and @first_reading() < change.high()
  )
}

// The real time in which a change can affect the report on those dates, whatever the clock. It's
// none if that goes past the years that a Date can hold.
//
// `moved_duration` is that of a job that's to be moved. Its runs can begin that long before the
// dates, and there meet runs that began earlier still.
pub fn reach(timed: [Job], first_date: Date, last_date: Date, moved_duration: Size = 0) -> Span? {
  // An offset is less than a day, so the two showings of a reading are less than two days apart.
  margin = jobs.longest_duration(timed) + 3 * day_seconds
  start = readings.midnight(first_date) - margin - moved_duration
  end = readings.end_of(last_date) + margin
  fits = readings.midnight(Date { year: 0, month: 1, day: 2 }) <= start
    and end <= readings.midnight(Date { year: 9999, month: 12, day: 31 })
  if fits { Span { start, end } } else { none }
}

// A zone's clock has only the changes within `reach`, so it has to hold all that a report looks at.
pub proof fn reach_is_enough(
  inquiry: Inquiry,
  moved_duration: Size,
  needed: Span,
  job: Job,
  start: Instant,
  change: Change,
) {
  require reach(inquiry.jobs, inquiry.first_date, inquiry.last_date, moved_duration) == needed
  require inquiry.jobs.has(job) and moved_duration <= jobs.longest_duration(inquiry.jobs)

  spec range = inquiry.span()
  spec is_within_reach = needed.start < change.at <= needed.end

  // It has any change that skips or repeats some of the dates.
  claim if change.low() < inquiry.end_reading() and inquiry.first_reading() < change.high() {
    is_within_reach
  }

  // It has the whole of any run that's going in the range, and any change that repeats its start.
  claim if start < range.end and range.start < start + job.duration {
    needed.start <= start
      and start + job.duration <= needed.end
      and if change.low() <= start + inquiry.clock.offset_at(start) < change.high() {
        is_within_reach
      } else {
        true
      }
  }

  // It has the start of any run that could meet a run of the moved job that's going in the range.
  claim if start < range.end + moved_duration
      and range.start - moved_duration < start + job.duration {
    needed.start <= start <= needed.end
  }
}
