// Expands schedules into runs in real time.
import time { Date, DayNumber }
import ./clock { Clock, Instant, Offset, Reading, Span, day_seconds }
import ./inquiry { Inquiry }
import ./jobs
import ./readings
import ./schedule { Schedule, is_rising }

// `job` is a position in the inquiry's jobs, and `offset` is the clock's at `start`. A run is going
// from `start` up to, but not including, `end`.
pub data Run { job: Size, start: Instant, end: Instant, offset: Offset } where start < end

// The time that the crontab asked for.
pub fn Run.reading(self) -> Reading { @start + @offset }

// The times of day that the schedule names, in seconds from midnight and in order.
fn times_of_day(schedule: Schedule) -> List<Int> {
  claim every second: Int { result.has(second) == names_time(schedule, second) }
  claim is_rising(result)

  var times = List<Int>()
  for hour_index, hour in schedule.hours.values {
    // The times so far are all before this hour, which keeps them in order.
    invariant every second in times {
      hour_index > 0 and second < (schedule.hours.values[hour_index - 1] + 1) * 3600
    }

    spec before = times
    for minute_index, minute in schedule.minutes.values {
      invariant every second: Int {
        times.has(second)
          == (before.has(second)
            or (names_time(schedule, second)
              and second / 3600 == hour
              and schedule.minutes.values[..minute_index].has(second / 60 % 60)))
      }

      times.push(hour * 3600 + minute * 60)
    }
  }

  times
}

spec fn names_time(schedule: Schedule, second: Int) -> Bool {
  second >= 0
    and second % 60 == 0
    and schedule.hours.values.has(second / 3600)
    and schedule.minutes.values.has(second / 60 % 60)
}

pub spec fn names_reading(schedule: Schedule, reading: Reading) -> Bool {
  day = reading.floor_div(day_seconds)
  names_time(schedule, reading - day * day_seconds)
    and DayNumber.of(day) is some(number)
    and schedule.match_day(Date.from_day_number(number)) is not none
}

// The readings from `first` up to `until` that the schedule names, in order.
pub fn due_readings(schedule: Schedule, first: Reading, until: Reading) -> List<Reading> {
  claim every reading: Reading {
    result.has(reading) == (first <= reading < until and names_reading(schedule, reading))
  }

  // So no reading is there twice.
  claim is_rising(result)

  var due = List<Reading>()
  for day in first.floor_div(day_seconds)..until.ceil_div(day_seconds) {
    invariant every reading: Reading {
      due.has(reading)
        == (first <= reading < min(until, day * day_seconds) and names_reading(schedule, reading))
    }

    if schedule.match_day(Date.from_day_number(day)) is none { continue }
    midnight = day * day_seconds
    times = times_of_day(schedule)
    spec before = due
    for index, second in times {
      invariant is_rising(due)
      invariant every reading in due {
        reading < midnight or (index > 0 and reading <= midnight + times[index - 1])
      }

      invariant every reading: Reading {
        due.has(reading)
          == (before.has(reading)
            or (first <= reading < until and times[..index].has(reading - midnight)))
      }

      if first <= midnight + second < until { due.push(midnight + second) }
    }
  }

  due
}

// Whether a job starts this run, and it's going at some time in `range`. A job starts whenever the
// clock shows a time that its line names, so a skipped reading has no run and a repeated one has
// two.
pub spec fn is_wanted(inquiry: Inquiry, range: Span, run: Run) -> Bool {
  inquiry.jobs.get(run.job) is some(job)
    and run.offset == inquiry.clock.offset_at(run.start)
    and names_reading(job.entry.schedule, run.start + run.offset)
    and run.end == run.start + job.duration
    and max(run.start, range.start) < min(run.end, range.end)
}

// Whether they're in order of their starts, and no run is there twice.
pub spec fn is_in_order(runs: [Run]) -> Bool {
  every j in 0..runs.size {
    every i in 0..j { runs[i].start <= runs[j].start and runs[i] != runs[j] }
  }
}

// One job's wanted runs that start during `stretch`, for all of which the clock has `offset`.
fn runs_of(inquiry: Inquiry, range: Span, index: Size, stretch: Span, offset: Offset) -> List<Run> {
  proved require range.start < range.end and stretch.end <= range.end
  proved require every instant in stretch.start..stretch.end {
    inquiry.clock.offset_at(instant) == offset
  }

  claim is_in_order(result)
  claim every run: Run {
    result.has(run)
      == (run.job == index
        and is_wanted(inquiry, range, run)
        and stretch.start <= run.start < stretch.end)
  }

  job = inquiry.jobs[index]
  earliest = max(stretch.start, range.start - job.duration + 1)
  due = due_readings(job.entry.schedule, earliest + offset, stretch.end + offset)
  due.map(reading => {
    start = reading - offset
    Run { job: index, start, end: start + job.duration, offset }
  })
}

// The same for all the jobs.
fn runs_in(inquiry: Inquiry, range: Span, stretch: Span, offset: Offset) -> List<Run> {
  proved require range.start < range.end and stretch.end <= range.end
  proved require every instant in stretch.start..stretch.end {
    inquiry.clock.offset_at(instant) == offset
  }

  claim is_in_order(result)
  claim every run: Run {
    result.has(run) == (is_wanted(inquiry, range, run) and stretch.start <= run.start < stretch.end)
  }

  var found = List<Run>()
  for index in 0..inquiry.jobs.size {
    invariant every j in 0..found.size {
      every i in 0..j { found[i] != found[j] }
    }

    invariant every run: Run {
      found.has(run)
        == (run.job < index
          and is_wanted(inquiry, range, run)
          and stretch.start <= run.start < stretch.end)
    }

    found.append(runs_of(inquiry, range, index, stretch, offset))
  }

  found.sort_by_int(run => run.start)
  found
}

// Gives each run that's going at some time in the range, in order of their starts, including those
// that began before it. It follows real time, so it never meets a reading that's skipped, and it
// meets one that's repeated twice. Only a day's runs are in memory at once.
pub type Expansion {
  pub readonly inquiry: read Inquiry,
  pub readonly range: Span,
  pub readonly given: ProofOnly<List<Run>>,
  now: Instant,
}
  claim is_in_order(@given)
  claim every run: Run {
    @given.has(run) == (is_wanted(@inquiry, @range, run) and run.start < @now)
  }

pub fn Expansion.new(inquiry: Inquiry) -> Expansion {
  claim identical(result.inquiry, inquiry) and result.range == inquiry.span() and result.given == []

  range = inquiry.span()
  now = range.start - jobs.longest_duration(inquiry.jobs)
  Expansion { inquiry, range, given: proof_only([]), now }
}

// Returns the runs that start before the next midnight or clock change.
pub fn Expansion.next_batch(edit self) -> List<Run>? {
  claim identical(@inquiry, old @inquiry) and @range == old @range
  claim @given == old @given + (result else [])

  // It doesn't stop until it has given every wanted run.
  claim if result is none {
    every run: Run { @given.has(run) == is_wanted(@inquiry, @range, run) }
  }

  // The range is empty if the clock jumped over all of it.
  if @range.end <= max(@now, @range.start) { return none }

  offset = @inquiry.clock.offset_at(@now)
  next_midnight = @now + day_seconds - (@now + offset).floor_mod(day_seconds)
  var end = min(next_midnight, @range.end)
  if @inquiry.clock.next_change(@now) is some(change) { end = min(end, change.at) }
  batch = runs_in(@inquiry, @range, Span { start: @now, end }, offset)
  @now = end
  @given = proof_only(@given + batch)
  batch
}

pub spec fn starts_at(clock: Clock, schedule: Schedule, instant: Instant) -> Bool {
  names_reading(schedule, instant + clock.offset_at(instant))
}

// The instants in `span` at which a job with this schedule starts, in order.
pub fn starts_in(clock: Clock, schedule: Schedule, span: Span) -> List<Instant> {
  claim is_rising(result)
  claim every instant: Instant {
    result.has(instant)
      == (span.start <= instant < span.end and starts_at(clock, schedule, instant))
  }

  var starts = List<Instant>(), now = span.start
  while now < span.end {
    invariant is_rising(starts) and span.start <= now <= max(span.start, span.end)
    invariant every instant: Instant {
      starts.has(instant) == (span.start <= instant < now and starts_at(clock, schedule, instant))
    }

    offset = clock.offset_at(now)
    end = if clock.next_change(now) is some(change) { min(change.at, span.end) } else { span.end }
    due = due_readings(schedule, now + offset, end + offset)
    starts.append(due.map(reading => reading - offset))
    now = end
  }

  starts
}
