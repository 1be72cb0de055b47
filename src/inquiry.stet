// What the administrator is asking about: some jobs, on a clock, over a range of dates.
import time { Date }
import ./clock { Change, Clock, Reading, Span, day_seconds }
import ./jobs { Job }
import ./readings

// The range includes both of its dates.
pub data Inquiry { jobs: List<Job>, clock: Clock, first_date: Date, last_date: Date }

pub fn Inquiry.first_reading(self) -> Reading { readings.midnight(@first_date) }

// The first reading after the range.
pub fn Inquiry.end_reading(self) -> Reading { readings.midnight(@last_date) + day_seconds }

// The range in real time.
pub fn Inquiry.span(self) -> Span { @clock.span_of(@first_reading(), @end_reading()) }

// The changes that skip or repeat some of the range.
pub fn Inquiry.changes(self) -> List<Change> {
  @clock.changes.filter(
    change => change.low() < @end_reading() and @first_reading() < change.high()
  )
}

// The real time that a run can touch if it's going on those dates, whatever the clock. It's none if
// that goes past the years that a Date can hold.
pub fn reach(timed: [Job], first_date: Date, last_date: Date) -> Span? {
  margin = jobs.longest_duration(timed) + day_seconds  // An offset is less than a day.
  start = readings.midnight(first_date) - margin
  end = readings.midnight(last_date) + day_seconds + margin
  fits = readings.midnight(Date { year: 0, month: 1, day: 2 }) <= start
    and end <= readings.midnight(Date { year: 9999, month: 12, day: 31 })
  if fits { Span { start, end } } else { none }
}
