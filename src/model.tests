// A model that watches the clock tick, and compares every pair of runs. It's written from SPEC.md
// and NOTES.md, and calls none of the program's code. It counts minutes from midnight on Friday
// 2026-02-27, and the range is in the four days from Saturday the 28th. A `tick` is a real minute,
// and a `minute` is one that the clock shows.

pub table Minutes | text: Str  | values: List<Int> {
  zero            | "0"        | [0]
  ends            | "0,59"     | [0, 59]
  halves          | "*/30"     | [0, 30]
  stepped         | "15-50/30" | [15, 45]
  single          | "47-59/30" | [47]
}

pub table Hours | text: Str | values: List<Int> {
  two           | "2"       | [2]
  night         | "0-3,23"  | [0, 1, 2, 3, 23]
  stepped       | "*/11"    | [0, 11, 22]
}

pub table Days | text: Str | values: List<Int> {
  star         | "*"       | []
  first        | "1"       | [1]
  several      | "2,26-28" | [2, 26, 27, 28]
  stepped      | "*/2"     | [1, 3, 5, 7, 23, 25, 27]
  odd          | "1-31/2"  | [1, 3, 5, 7, 23, 25, 27]
}

pub table Months | text: Str | values: List<Int> {
  star           | "*"       | [2, 3]
  march          | "3"       | [3]
}

pub table Weekdays | text: Str | values: List<Int> {
  star             | "*"       | []
  sunday           | "0"       | [0]
  weekend          | "6-7"     | [6, 0]
  monday           | "1"       | [1]
  stepped          | "*/2"     | [0, 2, 4, 6]
}

pub table Takes | seconds: Int {
  brief         | 60
  second        | 1
  half_hour     | 1800
  hour          | 3600
  just_over     | 3601
  over_hour     | 3660
  long          | 9000
  all_day       | 86_400
  two_days      | 180_030
}

pub data ModelJob {
  minutes: Minutes,
  hours: Hours,
  days: Days,
  months: Months,
  weekdays: Weekdays,
  takes: Takes,
}

pub fn ModelJob.seconds(self) -> Int { @takes.seconds }

pub fn ModelJob.fields(self) -> Text {
  "{@minutes.text} {@hours.text} {@days.text} {@months.text} {@weekdays.text}"
}

pub fn month_and_day(minute: Int) -> (Int, Int) {
  day = 27 + minute.floor_div(1440)
  if day <= 28 { (2, day) } else { (3, day - 28) }
}

// Sunday is 0.
pub fn weekday_of(minute: Int) -> Int { (5 + minute.floor_div(1440)).floor_mod(7) }

// These two are none if the field is a plain star.
pub fn ModelJob.is_on_day(self, minute: Int) -> Bool? {
  if @days is :star { none } else { @days.values.has(month_and_day(minute).1) }
}

pub fn ModelJob.is_on_weekday(self, minute: Int) -> Bool? {
  if @weekdays is :star { none } else { @weekdays.values.has(weekday_of(minute)) }
}

pub fn ModelJob.has_stepped_star(self) -> Bool { @days is :stepped or @weekdays is :stepped }

pub fn ModelJob.is_due(self, minute: Int) -> Bool {
  if not @minutes.values.has(minute.floor_mod(60)) { return false }
  is_right_day = match (@is_on_day(minute), @is_on_weekday(minute)) {
    (some(on_day), some(on_weekday)) if not @has_stepped_star() => on_day or on_weekday
    (on_day, on_weekday) => (on_day else true) and (on_weekday else true)
  }

  is_right_day
    and @months.values.has(month_and_day(minute).0)
    and @hours.values.has(minute.floor_mod(1440) / 60)
}

const sunday = 2 * 1440

// Each change is (at, shift): the clock is moved by `shift` minutes on reaching the minute `at`.
// Most offsets are large, so that the date in UTC is often not the local one.
pub table ModelClock  | offset: Int | changes: List<(Int, Int)> {
  forward             | -720        | [(sunday + 120, 60)]
  back                | 720         | [(sunday + 180, -60)]
  forward_half_hour   | -720        | [(sunday + 120, 30)]
  forward_at_midnight | -720        | [(sunday, 60)]
  back_to_midnight    | 720         | [(sunday + 60, -60)]
  back_from_midnight  | 720         | [(sunday, -60)]
  back_over_midnight  | 720         | [(sunday + 1, -60)]
  forward_whole_day   | -720        | [(sunday, 1440)]
  back_whole_day      | 720         | [(sunday + 1440, -1440)]
  steady              | 345         | []
  forward_then_back   | -30         | [(sunday + 60, 60), (sunday + 180, -60)]
  back_then_forward   | 720         | [(sunday + 120, -60), (sunday + 120, 90)]
  every_night         | -570        | [(-1320, 60), (180, -60), (1440 + 180, -120), (sunday + 1380, 90)]
}

pub data World {
  jobs: [ModelJob; 3],
  clock: ModelClock,
  first_day: u8,
  more_days: u8,
  has_placeholder: Bool = false,  // Whether an empty file is named before the crontab.
  sets_tz: Bool = false,          // Whether the crontab's first line sets TZ.
} where 1 <= first_day <= 3, more_days <= 1

// How many minutes the clock has been moved by `tick`.
pub fn World.shift_at(self, tick: Int) -> Int {
  var total = 0
  for (at, shift) in @clock.changes {
    if tick + total < at { break }
    total += shift
  }

  total
}

pub fn World.reading(self, tick: Int) -> Int { tick + @shift_at(tick) }

pub fn World.first_minute(self) -> Int { Int(@first_day) * 1440 }

pub fn World.last_minute(self) -> Int { (Int(@first_day) + @more_days) * 1440 + 1439 }

pub fn World.is_in_range(self, minute: Int) -> Bool { @first_minute() <= minute <= @last_minute() }

pub const ticks: List<Int> = List.filled_by(9 * 1440, index => index - 2 * 1440)

// `end` is in seconds.
pub data ModelRun { job: Int, tick: Int, minute: Int, end: Int }
pub data ModelOverlap { earlier: ModelRun, later: ModelRun, seconds: Int, is_due_to_clock: Bool }
pub data Watched { overlaps: List<ModelOverlap>, run_counts: List<Int> }

fn World.is_due_to_clock(self, a: ModelRun, b: ModelRun) -> Bool {
  steady_end = min(a.minute * 60 + @jobs[a.job].seconds(), b.minute * 60 + @jobs[b.job].seconds())
  steady_end <= max(a.minute, b.minute) * 60 or (a.job, a.minute) == (b.job, b.minute)
}

// The overlaps are in the order in which they begin.
pub fn World.watch(self) -> Watched {
  var watched = Watched { overlaps: [], run_counts: [0, 0, 0] }
  first = ticks.first_where(tick => @is_in_range(@reading(tick))) else return watched
  last = ticks.last_where(tick => @is_in_range(@reading(tick))) else first

  var started = List<ModelRun>()
  for tick in ticks[0]..=last {
    minute = @reading(tick)
    for index, job in @jobs {
      if not job.is_due(minute) { continue }
      later = ModelRun { job: index, tick, minute, end: tick * 60 + job.seconds() }
      for earlier in started {
        shared_end = min(earlier.end, later.end)
        if shared_end <= max(tick, first) * 60 { continue }
        is_due_to_clock = @is_due_to_clock(earlier, later)
        seconds = shared_end - tick * 60
        watched.overlaps.push(ModelOverlap { earlier, later, seconds, is_due_to_clock })
      }

      started.push(later)
      if tick >= first { watched.run_counts[index] += 1 }
    }
  }

  watched
}

// Whether the job has a run that starts before the range ends, and ends after it.
pub fn World.is_still_going(self, job: Int) -> Bool {
  last = ticks.last_where(tick => @reading(tick) <= @last_minute())
    else panic("the model's clock starts before the range")
  ticks.any(tick => {
    tick <= last
      and tick * 60 + @jobs[job].seconds() > (last + 1) * 60
      and @jobs[job].is_due(@reading(tick))
  })
}

// The rest is the world as the program is told of it.

pub fn date_text(minute: Int) -> Text {
  (month, day) = month_and_day(minute)
  "2026-{month.zero_pad(2)}-{day.zero_pad(2)}"
}

pub fn time_text(minute: Int) -> Text {
  "{(minute.floor_mod(1440) / 60).zero_pad(2)}:{minute.floor_mod(60).zero_pad(2)}"
}

pub fn offset_text(minutes: Int) -> Text {
  "{if minutes < 0 { "-" } else { "+" }}{time_text(minutes.abs())}"
}

// Line 1 is blank or sets TZ. Then each job has a line for its duration, and one of its own.
pub fn World.crontab(self) -> Text {
  var text = if @sets_tz { "TZ=Asia/Tokyo\n" } else { "\n" }
  for index, job in @jobs {
    text.add("# duration: {job.seconds()}s\n{job.fields()} job{index}\n")
  }

  text
}

// The job's FILE:LINE, if that crontab is given on standard input.
pub fn place(job: Int) -> Text {
  line_numbers = [3, 5, 7]
  "stdin:{line_numbers[job]}"
}

// The latest comes first, since they may be given in any order.
pub fn World.change_texts(self) -> List<Text> {
  var texts = List<Text>(), offset = @clock.offset
  for (at, shift) in @clock.changes {
    offset += shift
    texts.push("{date_text(at)}T{time_text(at)}={offset_text(offset)}")
  }

  texts.reversed()
}
