// Compares the findings with a model that watches the clock tick, and compares every pair of runs.
// The model is written from SPEC.md, and calls none of the program's code. It counts minutes from
// midnight on Friday 2026-02-27, and the range is in the four days from Saturday the 28th.
import time { Date }
import ./clock_options
import ./crontab
import ./jobs

table Minutes | text: Str  | values: List<Int> {
  zero        | "0"        | [0]
  ends        | "0,59"     | [0, 59]
  halves      | "*/30"     | [0, 30]
  stepped     | "15-50/30" | [15, 45]
}

table Hours | text: Str | values: List<Int> {
  two       | "2"       | [2]
  night     | "0-3,23"  | [0, 1, 2, 3, 23]
  stepped   | "*/11"    | [0, 11, 22]
}

table Days | text: Str | values: List<Int> {
  star     | "*"       | []
  first    | "1"       | [1]
  several  | "2,26-28" | [2, 26, 27, 28]
}

table Months | text: Str | values: List<Int> {
  star       | "*"       | [2, 3]
  march      | "3"       | [3]
}

table Weekdays | text: Str | values: List<Int> {
  star         | "*"       | []
  sunday       | "0"       | [0]
  weekend      | "6-7"     | [6, 0]
  monday       | "1"       | [1]
}

table Takes | minutes: Int {
  brief     | 1
  half_hour | 30
  hour      | 60
  over_hour | 61
  long      | 150
  all_day   | 1440
}

data ModelJob {
  minutes: Minutes,
  hours: Hours,
  days: Days,
  months: Months,
  weekdays: Weekdays,
  takes: Takes,
}

fn ModelJob.line(self) -> Text {
  fields = "{@minutes.text} {@hours.text} {@days.text} {@months.text} {@weekdays.text}"
  "# duration: {@takes.minutes}m\n{fields} job\n"
}

fn month_and_day(minute: Int) -> (Int, Int) {
  day = 27 + minute.floor_div(1440)
  if day <= 28 { (2, day) } else { (3, day - 28) }
}

fn ModelJob.is_due(self, minute: Int) -> Bool {
  (month, day) = month_and_day(minute)
  on_day = @days.values.has(day)
  on_weekday = @weekdays.values.has((5 + minute.floor_div(1440)).floor_mod(7))
  is_right_day = match (@days, @weekdays) {
    (:star, :star) => true
    (:star, _) => on_weekday
    (_, :star) => on_day
    else => on_day or on_weekday
  }

  is_right_day
    and @months.values.has(month)
    and @minutes.values.has(minute.floor_mod(60))
    and @hours.values.has(minute.floor_mod(1440) / 60)
}

// The clock is moved by `shift` minutes on reaching the minute `at`.
table ModelChange     | at: Int        | shift: Int {
  forward             | 2 * 1440 + 120 | 60
  back                | 2 * 1440 + 180 | -60
  forward_half_hour   | 2 * 1440 + 120 | 30
  forward_at_midnight | 2 * 1440       | 60
  back_to_midnight    | 2 * 1440 + 60  | -60
  back_from_midnight  | 2 * 1440       | -60
  back_over_midnight  | 2 * 1440 + 1   | -60
  forward_whole_day   | 2 * 1440       | 1440
  back_whole_day      | 3 * 1440       | -1440
}

data World { jobs: [ModelJob; 3], change: ModelChange, first_day: u8, more_days: u8 }
  where 1 <= first_day <= 3, more_days <= 1

// What the clock reads after `tick` real minutes.
fn World.reading(self, tick: Int) -> Int {
  if tick < @change.at { tick } else { tick + @change.shift }
}

fn World.is_in_range(self, minute: Int) -> Bool {
  @first_day <= minute.floor_div(1440) <= Int(@first_day) + @more_days
}

fn date_of_minute(minute: Int) -> Date {
  (month, day) = month_and_day(minute)
  Date.of(2026, month, day) else panic("the model stays in February and March")
}

fn clock_text(minutes: Int) -> Text { "{(minutes / 60).zero_pad(2)}:{(minutes % 60).zero_pad(2)}" }

fn World.inquiry(self) -> Inquiry {
  (before, after) = if @change.shift > 0 {
    ("-12:00", @change.shift - 720)
  } else {
    ("+12:00", @change.shift + 720)
  }

  when = "{date_of_minute(@change.at)}T{clock_text(@change.at % 1440)}"
  change = "{when}={if after < 0 { "-" } else { "+" }}{clock_text(after.abs())}"
  Inquiry {
    jobs: jobs.with_durations(
      crontab.parse("tab", @jobs.map(job => job.line()).join("")),
      [],
      none,
    ),
    clock: clock_options.from_changes(before, [change]),
    first_date: date_of_minute(Int(@first_day) * 1440),
    last_date: date_of_minute((Int(@first_day) + @more_days) * 1440),
  }
}

// These two convert the program's seconds to the model's minutes.
fn minute_of(reading: Int) -> Int { (reading - 1_772_150_400) / 60 }

fn World.tick_of(self, instant: Int) -> Int {
  minute_of(instant) + if @change.shift > 0 { -720 } else { 720 }
}

const ticks: List<Int> = List.filled_by(7 * 1440, tick => tick)

// Returns each overlap as (job, start, later job, later start, length), and each job's count of
// runs.
fn World.watch(self) -> (List<(Int, Int, Int, Int, Int)>, List<Int>) {
  in_range = ticks.filter(tick => @is_in_range(@reading(tick)))
  first = in_range.first() else return ([], [0, 0, 0])
  last = in_range[in_range.size - 1]

  var started = List<(Int, Int, Int)>(), found = List<(Int, Int, Int, Int, Int)>()
  var counts: List<Int> = [0, 0, 0]
  for tick in 0..=last {
    for index, job in @jobs {
      if not job.is_due(@reading(tick)) { continue }
      end = tick + job.takes.minutes
      for (other, other_start, other_end) in started {
        shared_end = min(end, other_end)
        if shared_end > max(tick, first) {
          found.push((other, other_start, index, tick, shared_end - tick))
        }
      }

      started.push((index, tick, end))
      if tick >= first { counts[index] += 1 }
    }
  }

  (found.sorted(), counts)
}

test "the overlaps and the counts of runs are the model's" (world: World) {
  found = gather(world.inquiry(), Size.largest())
  var listed = List<(Int, Int, Int, Int, Int)>()
  for collision in found.collisions {
    for overlap in collision.listed {
      (a, b) = (overlap.earlier, overlap.later)
      expect collision.first_job == min(a.job, b.job) and collision.second_job == max(a.job, b.job)
      listed.push(
        (a.job, world.tick_of(a.start), b.job, world.tick_of(b.start), overlap.length() / 60)
      )
    }
  }

  expect (listed.sorted(), found.run_counts) == world.watch()
}

test "the skipped and repeated runs are the model's" (world: World) {
  var showings = Map<Int, Int>()
  for tick in ticks { showings.increment(world.reading(tick)) }
  var expected = List<(Int, Int, Int)>()
  for minute in ticks.filter(minute => world.is_in_range(minute) and showings.get(minute) != 1) {
    for index, job in world.jobs {
      if job.is_due(minute) { expected.push((index, minute, showings.get(minute) else 0)) }
    }
  }

  var reported = List<(Int, Int, Int)>()
  for effects in gather(world.inquiry(), 0).changes {
    times = if effects.change.after > effects.change.before { 0 } else { 2 }
    for disturbed in effects.disturbed {
      for reading in disturbed.readings {
        reported.push((disturbed.job, minute_of(reading), times))
      }
    }
  }

  expect reported.sorted() == expected.sorted()
}

test "a summary agrees with the full list" (world: World) {
  full = gather(world.inquiry(), Size.largest()).collisions
  brief = gather(world.inquiry(), 1).collisions
  expect brief.size == full.size
  for index, collision in brief {
    whole = full[index].listed
    expect collision.count() == whole.size
    expect collision.due_to_clock_count == whole.count(overlap => overlap.is_due_to_clock())
    expect collision.longest == whole.map(overlap => overlap.length()).max()
    expect collision.last_start == whole.map(overlap => overlap.later.start).max()
    expect collision.listed[0] == whole[0] and collision.listed.size <= 2
  }
}
