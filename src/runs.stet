// Expands schedules into runs in real time.
import time { Date, DayNumber }
import ./clock { Instant, Offset, Reading, Span, day_seconds }
import ./inquiry { Inquiry }
import ./jobs
import ./readings
import ./schedule { Schedule, is_rising }

// `job` is a position in the inquiry's jobs, and `offset` is the clock's at `start`. A run is going
// from `start` up to, but not including, `end`.
pub data Run { job: Size, start: Instant, end: Instant, offset: Offset } where start < end

// The time that the crontab asked for.
pub fn Run.reading(self) -> Reading { @start + @offset }

// The times of day that the schedule names, in seconds from midnight and in order.
fn times_of_day(schedule: Schedule) -> List<Int> {
  claim every second: Int { result.has(second) == names_time(schedule, second) }
  claim is_rising(result)

  var times = List<Int>()
  for hour_index, hour in schedule.hours.values {
    invariant is_rising(times)
    invariant every second in times {
      hour_index > 0 and second < (schedule.hours.values[hour_index - 1] + 1) * 3600
    }

    spec before = times
    for minute_index, minute in schedule.minutes.values {
      invariant is_rising(times)
      invariant every second in times {
        second < hour * 3600
          or (minute_index > 0
            and second <= hour * 3600 + schedule.minutes.values[minute_index - 1] * 60)
      }

      invariant every second: Int {
        times.has(second)
          == (before.has(second)
            or (names_time(schedule, second)
              and second / 3600 == hour
              and schedule.minutes.values[..minute_index].has(second / 60 % 60)))
      }

      times.push(hour * 3600 + minute * 60)
    }
  }

  times
}

spec fn names_time(schedule: Schedule, second: Int) -> Bool {
  second >= 0
    and second % 60 == 0
    and schedule.hours.values.has(second / 3600)
    and schedule.minutes.values.has(second / 60 % 60)
}

spec fn names_reading(schedule: Schedule, reading: Reading) -> Bool {
  day = reading.floor_div(day_seconds)
  names_time(schedule, reading - day * day_seconds)
    and DayNumber.of(day) is some(number)
    and schedule.match_day(Date.from_day_number(number)) is not none
}

// The readings from `first` up to `until` that the schedule names, in order.
pub fn due_readings(schedule: Schedule, first: Reading, until: Reading) -> List<Reading> {
  claim every reading: Reading {
    result.has(reading) == (first <= reading < until and names_reading(schedule, reading))
  }

  // So no reading is there twice.
  claim is_rising(result)

  var due = List<Reading>()
  for day in first.floor_div(day_seconds)..until.ceil_div(day_seconds) {
    invariant is_rising(due)
    invariant every reading: Reading {
      due.has(reading)
        == (first <= reading < min(until, day * day_seconds) and names_reading(schedule, reading))
    }

    if schedule.match_day(Date.from_day_number(day)) is none { continue }
    midnight = day * day_seconds
    times = times_of_day(schedule)
    spec before = due
    for index, second in times {
      invariant is_rising(due)
      invariant every reading in due {
        reading < midnight or (index > 0 and reading <= midnight + times[index - 1])
      }

      invariant every reading: Reading {
        due.has(reading)
          == (before.has(reading)
            or (first <= reading < until and times[..index].has(reading - midnight)))
      }

      if first <= midnight + second < until { due.push(midnight + second) }
    }
  }

  due
}

// The runs that start during `stretch` and are still going at `wanted_from` or later, in order of
// their starts. The clock has `offset` for the whole stretch.
fn runs_in(inquiry: Inquiry, stretch: Span, offset: Offset, wanted_from: Instant) -> List<Run> {
  var found = List<Run>()
  for index, job in inquiry.jobs {
    earliest = max(stretch.start, wanted_from - job.duration + 1)
    for reading in due_readings(job.entry.schedule, earliest + offset, stretch.end + offset) {
      start = reading - offset
      found.push(Run { job: index, start, end: start + job.duration, offset })
    }
  }

  found.sort_by_int(run => run.start)
  found
}

// Visits each run that's going at some time in the range, in order of their starts, including those
// that began before it. It follows real time, so it never meets a reading that's skipped, and it
// meets one that's repeated twice. Only a day's runs are in memory at once.
pub fn each_run(inquiry: Inquiry, visit: fn(Run)) {
  span = inquiry.span()
  if span.end <= span.start { return }  // The clock jumped over the whole range.

  var now = span.start - jobs.longest_duration(inquiry.jobs)
  while now < span.end {
    offset = inquiry.clock.offset_at(now)
    next_midnight = now + day_seconds - (now + offset).floor_mod(day_seconds)
    var end = min(next_midnight, span.end)
    if inquiry.clock.next_change(now) is some(change) { end = min(end, change.at) }
    for run in runs_in(inquiry, Span { start: now, end }, offset, span.start) { visit(run) }
    now = end
  }
}
