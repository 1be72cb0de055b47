// The five time fields of a crontab line, and the rule for which days they name.
import time { Date }

pub table FieldKind | title: Str     | low: Int | high: Int {
  minute            | "minute"       | 0        | 59
  hour              | "hour"         | 0        | 23
  day_of_month      | "day of month" | 1        | 31
  month             | "month"        | 1        | 12
  weekday           | "weekday"      | 0        | 7  // Sunday is both 0 and 7.
}

pub table Mistake | advice: Str {
  not_a_number    | "expected numbers, as in 5, 1-5, 1,3 or */2 (names aren't supported)"
  out_of_range    | "a number is out of range"
  backward_range  | "a range has to go from low to high"
  bad_step        | "a step has to be a number above 0"
  stray_step      | "a step has to follow * or a range"
}

pub data BadField { kind: FieldKind, written: Text, mistake: Mistake }

pub fn BadField.message(self) -> Text {
  "bad {@kind.title} \"{@written}\" ({@kind.low}-{@kind.high}): {@mistake.advice}"
}

// One item of a field's list. A single number is a range that ends where it starts.
data Term { first: Int, last: Int, step: Int } where step > 0

spec fn names(term: Term, value: Int) -> Bool {
  term.first <= value <= term.last and value.floor_mod(term.step) == term.first.floor_mod(term.step)
}

fn parse_value(kind: FieldKind, text: Str) -> Int {
  if text.is_empty() or not text.bytes.all(byte => byte.is_digit()) { fail Mistake.not_a_number }
  value = text.to_int() else fail Mistake.out_of_range
  if not (kind.low <= value <= kind.high) { fail Mistake.out_of_range }
  value
}

fn parse_step(text: Str) -> Int {
  step = text.to_int() else fail Mistake.bad_step
  if step <= 0 or text.starts_with("+") { fail Mistake.bad_step }
  step
}

fn parse_term(kind: FieldKind, text: Str) -> Term {
  (range, step_text) = text.cut('/')
  step = if step_text is some(written) { parse_step(written) } else { 1 }
  if range == "*" { return Term { first: kind.low, last: kind.high, step } }

  (first_text, last_text) = range.cut('-')
  first = parse_value(kind, first_text)
  last = parse_value(kind, last_text else first_text)
  if last_text is none and step_text is not none { fail Mistake.stray_step }
  if last < first { fail Mistake.backward_range }
  Term { first, last, step }
}

// The values that a field names, in rising order and without repeats.
pub type Field { pub readonly values: List<Int>, pub readonly starts_with_star: Bool }
  claim is_rising(@values)

pub spec fn is_rising(values: [Int]) -> Bool {
  every j in 0..values.size {
    every i in 0..j { values[i] < values[j] }
  }
}

fn expand(kind: FieldKind, terms: [Term]) -> List<Int> {
  claim every value: Int {
    result.has(value) == (kind.low <= value <= kind.high and terms.any(term => names(term, value)))
  }

  claim is_rising(result)

  var values = List<Int>()
  for value in kind.low..kind.high + 1 {
    invariant every other: Int {
      values.has(other) == (kind.low <= other < value and terms.any(term => names(term, other)))
    }

    if terms.any(
      term => term.first <= value <= term.last and (value - term.first) % term.step == 0
    ) {
      values.push(value)
    }
  }

  values
}

fn parse_field(kind: FieldKind, text: Str) -> Field {
  terms = text.split(',').map(item => parse_term(kind, item)) catch mistake {
    fail BadField { kind, written: text, mistake }
  }

  Field { values: expand(kind, terms), starts_with_star: text.starts_with("*") }
}

pub data Schedule { minutes: Field, hours: Field, days: Field, months: Field, weekdays: Field }
  where every minute in minutes.values { 0 <= minute < 60 },
    every hour in hours.values { 0 <= hour < 24 }

pub fn parse(fields: [Str]) -> Schedule {
  require fields.size == 5

  Schedule {
    minutes: parse_field(:minute, fields[0]),
    hours: parse_field(:hour, fields[1]),
    days: parse_field(:day_of_month, fields[2]),
    months: parse_field(:month, fields[3]),
    weekdays: parse_field(:weekday, fields[4]),
  }
}

// Which of the two day fields name a date.
pub data DayMatch { by_day: Bool, by_weekday: Bool }

// As in crontab(5), a field is restricted unless it starts with `*`.
pub fn Schedule.restricts_both_day_fields(self) -> Bool {
  not @days.starts_with_star and not @weekdays.starts_with_star
}

// Says why the job runs on `date`, or returns none if it doesn't.
pub fn Schedule.match_day(self, date: Date) -> DayMatch? {
  spec in_month = @months.values.has(date.month)
  spec on_day = @days.values.has(date.day)
  spec on_weekday = any value in @weekdays.values {
    value == date.weekday() or (value == 0 and date.weekday() == 7)
  }

  claim (result is not none)
    == if @days.starts_with_star or @weekdays.starts_with_star {
      in_month and on_day and on_weekday
    } else {
      in_month and (on_day or on_weekday)
    }

  // The explanation names every field that matched, and none that didn't.
  claim if result is some(found) { found.by_day == on_day and found.by_weekday == on_weekday }

  if not @months.values.has(date.month) { return none }
  by_day = @days.values.has(date.day)
  by_weekday = @weekdays.values.has(date.weekday()) or @weekdays.values.has(date.weekday() % 7)
  is_due = if @restricts_both_day_fields() { by_day or by_weekday } else { by_day and by_weekday }
  if is_due { DayMatch { by_day, by_weekday } } else { none }
}

// A job with one hour can move to any time of day. Any other keeps its hours.
pub fn Schedule.can_move_hour(self) -> Bool { @hours.values.size == 1 }

// Where a job can be moved to, in minutes past midnight, or past the hour if only the minute moves.
pub type Slot = Int where 0 <= it < 1440

pub fn Schedule.slot_count(self) -> Int {
  if @can_move_hour() { 1440 } else { 60 }
}

pub fn Schedule.present_slot(self) -> Slot {
  require @minutes.values.size == 1
  claim result < @slot_count()
  claim @moved_to(result).minutes.values == @minutes.values
    and @moved_to(result).hours.values == @hours.values

  if @can_move_hour() { @hours.values[0] * 60 + @minutes.values[0] } else { @minutes.values[0] }
}

pub fn Schedule.moved_to(self, slot: Slot) -> Schedule {
  claim result.days == @days and result.months == @months and result.weekdays == @weekdays
  claim if slot < @slot_count() {
    match (result.minutes.values, result.hours.values) {
      ([minute], [hour]) => @hours.values.size == 1 and hour * 60 + minute == slot
      ([minute], _) => @hours.values.size != 1 and result.hours == @hours and minute == slot
      else => false
    }
  }

  minutes = Field { values: [slot % 60], starts_with_star: false }
  if not @can_move_hour() { return Schedule { ..self, minutes } }
  Schedule { ..self, minutes, hours: Field { values: [slot / 60], starts_with_star: false } }
}
