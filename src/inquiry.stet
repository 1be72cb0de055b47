// What the administrator is asking about: some jobs, on a clock, over a range of dates.
import time { Date }
import ./clock { Change, Clock, Reading, Span, day_seconds }
import ./jobs { Job }
import ./readings

// The range includes both of its dates.
pub data Inquiry { jobs: List<Job>, clock: Clock, first_date: Date, last_date: Date }

pub fn Inquiry.first_reading(self) -> Reading { readings.midnight(@first_date) }

// The first reading after the range.
pub fn Inquiry.end_reading(self) -> Reading { readings.midnight(@last_date) + day_seconds }

// The range in real time.
pub fn Inquiry.span(self) -> Span { @clock.span_of(@first_reading(), @end_reading()) }

// The changes that skip or repeat some of the range.
pub fn Inquiry.changes(self) -> List<Change> {
  @clock.changes.filter(
    change => change.low() < @end_reading() and @first_reading() < change.high()
  )
}

pub fn Inquiry.longest_duration(self) -> Int { @jobs.map(job => job.duration).max() else 0 }

// Whether every run that touches the range starts and ends in the years that a Date can hold.
pub fn Inquiry.fits_calendar(self) -> Bool {
  // Offsets can move a reading by less than two days.
  reach = @longest_duration() + 2 * day_seconds
  @first_reading() - reach >= readings.midnight(Date { year: 0, month: 1, day: 1 })
    and @end_reading() + reach <= readings.midnight(Date { year: 9999, month: 12, day: 31 })
}
